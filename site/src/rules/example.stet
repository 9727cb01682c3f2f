// A made-up branch with twelve weeks of visits, so that a first look has something to show.
import random { Rng }
import time { Date }
import ./branch { Book, Branch }
import ./history { Change, History }
import ./language { Language }
import ./roster { Person, Shift }
import ./swaps { Swap, swapped }
import ./visits { Visit }
import ./week { Minute, Weekday, days_after, weekday_of }

const weeks = 12
const seed = 3

const early: Shift? = Shift { from: 9 * 60, to: 15 * 60 }
const late: Shift? = Shift { from: 12 * 60, to: 18 * 60 }
const short: Shift? = Shift { from: 10 * 60, to: 14 * 60 }
const pinned: Shift? = Shift { from: 12 * 60, to: 18 * 60, is_pinned: true }
const off: Shift? = none

const staff: List<Person> = [
  person("Darius", ["Farsi"], [off, late, late, off, early, short, off]),
  person("Harpreet", ["Punjabi", "Urdu"], [late, late, off, late, late, early, off]),
  person("Inês", ["Portuguese", "Spanish"], [off, early, early, early, early, off, off]),
  person("Joy", ["Tagalog"], [off, late, late, off, pinned, off, off]),
  person("Jun", ["Mandarin"], [late, off, off, early, off, early, off]),
  person("Kavitha", ["Tamil"], [early, off, early, early, off, off, off]),
  person("Marco", ["Italian"], [early, off, off, late, off, early, off]),
  person("Mei", ["Cantonese", "Mandarin"], [early, early, early, off, early, early, off]),
]

// For the last six weeks, Darius and Inês have worked each other's Tuesdays.
const past_swap = Swap { first: 0, first_day: :tuesday, second: 2, second_day: :tuesday }
const weeks_since_swap = 6

fn person(name: Str, languages: List<Language>, shifts: [Shift?; 7]) -> Person {
  Person { id: name, name, languages, week: shifts }
}

// A group of customers, who come between two hours. `then` and `now` are how many come on one of
// their days, in the first week and in the last. Half of them accept the second language.
data Habit {
  language: Language,
  second: Language? = none,
  days: List<Weekday>,
  hours: (Int, Int),
  then: F64,
  now: F64,
}

const weekdays: List<Weekday> = [:monday, :tuesday, :wednesday, :thursday, :friday]

const habits = [
  habit("Cantonese", weekdays, (9, 14), 2.4, second: "Mandarin"),
  habit("Cantonese", [:saturday], (9, 14), 1.5),
  habit("Mandarin", weekdays, (10, 15), 1.5),
  habit("Mandarin", [:saturday], (10, 15), 2.2),
  habit("Punjabi", [:monday, :tuesday, :thursday, :friday], (13, 18), 1.7, second: "Urdu"),
  habit("Punjabi", [:saturday], (10, 15), 1.5),
  habit("Urdu", [:monday, :friday], (14, 18), 0.9, second: "Punjabi"),
  habit("Tamil", [:thursday], (15, 18), 3.2),
  habit("Tamil", [:monday, :wednesday, :thursday], (9, 14), 0.7),
  habit("Tagalog", [:saturday], (10, 14), 2.2),
  habit("Tagalog", [:tuesday, :wednesday, :friday], (15, 18), 0.6),
  habit("Portuguese", [:tuesday, :wednesday, :friday], (9, 13), 1.5, second: "Spanish"),
  habit("Spanish", weekdays, (11, 16), 0.5),
  habit("Arabic", weekdays, (11, 18), 0.15),
  Habit { ..habit("Italian", [:monday, :saturday], (9, 12), 0.2), then: 2.5 },
  Habit { ..habit("Farsi", [:tuesday, :wednesday], (13, 18), 3.2), then: 0.3 },
  Habit { ..habit("Ukrainian", [:monday, :wednesday], (13, 17), 2.6), then: 0.0 },
]

fn habit(
  language: Language,
  days: List<Weekday>,
  hours: (Int, Int),
  rate: F64,
  second: Language? = none,
) -> Habit {
  Habit { language, second, days, hours, then: rate, now: rate }
}

// The change is slow at first, so that most of it falls in the weeks that the page looks at.
fn Habit.rate(self, weeks_ago: Int) -> F64 {
  progress = 1.0 - F64(weeks_ago) / F64(weeks - 1)
  @then + (@now - @then) * progress * progress * progress
}

fn Habit.draw_visit(self, date: Date, rosters: History, edit rng: Rng) -> Visit {
  minute = @hours.0 * 60 + rng.below((@hours.1 - @hours.0) * 60)
  second = if rng.chance(0.5) { @second } else { none }
  visit = Visit { date, minute, language: @language, second, was_helped: false }

  // A speaker is sometimes busy, and staff sometimes manage without one.
  Visit { ..visit, was_helped: rng.chance(if rosters.covered(visit) { 0.94 } else { 0.12 }) }
}

// The draws depend on the weekday and not on the date, so the example always tells the same story.
fn draw_day(date: Date, weeks_ago: Int, rosters: History) -> List<Visit> {
  weekday = weekday_of(date)
  var rng = random.stream(seed, weeks_ago * 7 + Int(weekday)), visits = List<Visit>()
  was_forgotten = weeks_ago > 0 and rng.chance(0.12)
  if was_forgotten { return visits }

  for group in habits.filter(it => it.days.has(weekday)) {
    for _ in 0..6 {
      if rng.chance(group.rate(weeks_ago) / 6.0) {
        visits.push(group.draw_visit(date, rosters, edit rng))
      }
    }
  }

  visits
}

pub fn example_book(today: Date, now: Minute) -> Book {
  start = days_after(today, 1 - weeks_since_swap * 7)
  rosters = History { staff, changes: [Change { start, before: swapped(staff, past_swap) }] }
  var visits = Map<Text, Visit>()
  for days_ago in reverse 0..weeks * 7 {
    for visit in draw_day(days_after(today, -days_ago), days_ago / 7, rosters) {
      if days_ago > 0 or visit.minute <= now { visits["example-{visits.size}"] = visit }
    }
  }

  Book { branch: Branch { ..Branch(), rosters }, visits }
}
