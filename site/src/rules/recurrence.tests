import ./fixtures { asked, at, day, tally_of, teller }
import ./language { Language }
import ./tally { recent_weeks }
import ./week { days_after }

const today = day("2027-03-01")

// January 5, 2027 is a Tuesday.
fn on_tuesdays(weeks: [Int]) -> List<Visit> {
  weeks.map(number => asked("{days_after(day("2027-01-05"), number * 7)} 1{number}:30", "Tamil"))
}

test "a need is regular on three days, and not on two" {
  expect regular_weekdays("Tamil", tally_of(on_tuesdays([0, 1, 2])), today) == [:tuesday]
  expect regular_weekdays("Tamil", tally_of(on_tuesdays([0, 0, 0, 1, 1])), today).is_empty()
}

test "quiet Tuesdays count against a need, and Tuesdays that nobody kept don't" {
  visits = on_tuesdays([0, 1, 9])
  quiet = ["2027-01-19", "2027-01-26", "2027-02-02", "2027-02-09"]
  expect regular_weekdays("Tamil", tally_of(visits), today) == [:tuesday]
  expect regular_weekdays("Tamil", tally_of(visits, quiet: quiet[..3]), today) == [:tuesday]
  expect regular_weekdays("Tamil", tally_of(visits, quiet: quiet), today).is_empty()
}

test "a gap is made of the uncovered visits alone" {
  kept = tally_of(on_tuesdays([0, 2, 3, 3, 4]))
  expect recurring_gaps(kept, [teller("Ravi", ["Tamil"], [(:tuesday, 9, 12)])], today) == [
    Gap {
      languages: ["Tamil"],
      weekday: :tuesday,
      visits: 4,
      shared: 0,
      recurrence: Recurrence { seen: 3, kept: 4 },
      earliest: at("12:30"),
      latest: at("14:30"),
    },
  ]
  expect recurring_gaps(kept, [teller("Ravi", ["Tamil"], [(:tuesday, 9, 13)])], today).is_empty()
  expect recurring_gaps(tally_of([]), [], today).is_empty()
}

test "the largest gap comes first, and each language and weekday has its own" {
  urdu = on_tuesdays([0, 0, 1, 2]).map(visit => Visit { ..visit, language: "Urdu" })
  mondays = on_tuesdays([0, 1, 2]).map(it => Visit { ..it, date: days_after(it.date, -1) })
  gaps = recurring_gaps(tally_of(on_tuesdays([0, 1, 2]) + urdu + mondays), [], today)
  expect gaps.map(gap => "{gap.visits} {gap.languages.join(" or ")} {gap.weekday.short}")
    == ["4 Urdu Tue", "3 Tamil Mon", "3 Tamil Tue"]
}

// Ravi covers Tamil on Monday mornings.
const mornings = [teller("Ravi", ["Tamil"], [(:monday, 9, 12)])]

test "no entry for today takes away a regular need or a gap, whichever Mondays came before" {
  // Each of the seven Mondays before today had Tamil, had something else, or wasn't kept.
  (with_tamil, kept) = (each(0..=7), each(0..=7))
  earlier = List.filled_by(
    kept,
    i => asked(
      "{days_after(today, -7 - i * 7)} 14:00",
      if i < with_tamil { "Tamil" } else { "Urdu" },
    ),
  )
  entry = asked("{today} {each("09:00", "14:00")}", each("Tamil", "Urdu", "Farsi"))
  before = Tally(recent_weeks(8, today), earlier, [])
  after = Tally(recent_weeks(8, today), earlier + [entry], [])

  for language in ["Tamil", "Urdu"] {
    expect regular_weekdays(language, before, today)
      .all(it => regular_weekdays(language, after, today).has(it))
  }

  for gap in recurring_gaps(before, mornings, today) {
    expect recurring_gaps(after, mornings, today).any(it => it.languages == gap.languages)
  }
}

test "today counts for a need once it's asked for, and for a gap once it goes uncovered" {
  earlier = ["08", "15", "22"].map(date => asked("2027-02-{date} 14:00", "Tamil"))
  (entries, kept): (List<Visit>, Int) = each(
    ([], 3),
    ([asked("{today} 14:00", "Urdu")], 3),
    ([asked("{today} 09:00", "Tamil")], 3),
    ([asked("{today} 14:00", "Tamil")], 4),
  )
  tally = tally_of(earlier + entries, quiet: ["2027-03-01"])
  expect recurring_gaps(tally, mornings, today)[0].recurrence == Recurrence { seen: kept, kept }

  third = tally_of(earlier[1..] + [asked("{today} 09:00", "Tamil")])
  expect regular_weekdays("Tamil", third, today) == [:monday]
}

// With so few languages and days, drawn visits often recur, and often share a gap.
const spoken: List<Language> = ["Punjabi", "Tamil", "Urdu"]

type Choice = Int where 0 <= it < 3
type WeeksAgo = Int where 0 <= it < 7

// Each is on a Monday or a Sunday, and has no second language if it drew its first one twice.
data Drawn { weeks_ago: WeeksAgo, is_sunday: Bool, is_late: Bool, first: Choice, second: Choice }

fn Drawn.visit(self) -> Visit {
  date = days_after(today, -7 * @weeks_ago - Int(@is_sunday))
  second: Language? = if @second == @first { none } else { spoken[@second] }
  asked("{date} {if @is_late { "14:00" } else { "09:00" }}", spoken[@first], second: second)
}

test "the order in which customers name their languages changes no gap or regular weekday" (
  drawn: [Drawn; 16],
) {
  as_named = tally_of(drawn.map(it => it.visit()))
  turned = tally_of(drawn.map(it => Drawn { ..it, first: it.second, second: it.first }.visit()))
  expect recurring_gaps(turned, mornings, today) == recurring_gaps(as_named, mornings, today)
  for language in spoken {
    expect regular_weekdays(language, turned, today) == regular_weekdays(language, as_named, today)
  }
}

// The ticket's rules, worked slowly. A gap's visits are known by their places in `drawn`.
fn plain_gaps(drawn: [Drawn]) -> List<Text> {
  var found = List<(List<Language>, Bool, List<Int>, Int, Int)>()
  for is_sunday in [false, true] {
    for choice, language in spoken {
      places = List.filled_by(drawn.size, i => i).filter(i => {
        accepted: List<Int> = [drawn[i].first, drawn[i].second]
        is_met = not is_sunday and not drawn[i].is_late and accepted.has(1)
        drawn[i].is_sunday == is_sunday and accepted.has(choice) and not is_met
      })

      seen = Set.of(places.map(i => drawn[i].weeks_ago))
      past = drawn.filter(it => it.is_sunday == is_sunday and (is_sunday or it.weeks_ago > 0))
      kept = Set.of(past.map(it => it.weeks_ago)).size + Int(not is_sunday and seen.has(0))
      if seen.size < 3 or seen.size * 2 < kept { continue }
      if found.find_where(it => it.2 == places) is some(twin) {
        found[twin].0.push(language)
      } else {
        found.push(([language], is_sunday, places, seen.size, kept))
      }
    }
  }

  found.map(((names, is_sunday, places, seen, kept)) => {
    shared = places.count(place => found.count(it => it.2.has(place)) > 1)
    weekday = if is_sunday { "Sundays" } else { "Mondays" }
    "{names.join(" or ")} on {weekday}: {places.size}, {shared} shared, {seen} of {kept}"
  })
}

test "the gaps agree with a plain model" (drawn: [Drawn; 16], are_paired: Bool) {
  // Two gaps seldom have just the same visits by chance.
  chosen = drawn.map(it => if are_paired and it.first != 1 {
    Drawn { ..it, second: 2 - it.first }
  } else {
    it
  })

  gaps = recurring_gaps(tally_of(chosen.map(it => it.visit())), mornings, today)
  lines = gaps.map(
    it => "{it.title()}: {it.visits}, {it.shared} shared, {it.recurrence.seen} of {it.recurrence.kept}"
  )
  expect lines.sorted() == plain_gaps(chosen).sorted()
}
