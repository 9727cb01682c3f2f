// A person as the roster's form holds them, which may be half filled.
import time { TimeOfDay }
import unicode
import ./language { Language, with_language_edits }
import ./roster { Person, Shift }
import ./spelling { is_blank }
import ./week { Weekday, minute_of, time_of }

const usual_shift = Shift { from: 9 * 60, to: 17 * 60 }

pub data DayDraft { is_working: Bool, from: TimeOfDay?, to: TimeOfDay?, is_pinned: Bool }
pub data PersonDraft { id: Text, name: Text, languages: List<Language>, days: List<DayDraft> }
pub data Mistake { message: Text }

pub fn PersonDraft.new(person: Person) -> PersonDraft {
  days = person.week.map(found => {
    shift = found else usual_shift
    DayDraft {
      is_working: found is not none,
      from: time_of(shift.from),
      to: time_of(shift.to),
      is_pinned: shift.is_pinned,
    }
  })

  PersonDraft { id: person.id, name: person.name, languages: person.languages, days }
}

pub fn PersonDraft.to_person(self) -> Person {
  name = unicode.trim(@name)
  if is_blank(name) { fail Mistake { message: "Give a name or initials." } }

  var person = Person { id: @id, name, languages: @languages, week: [none; 7] }
  for day in Weekday.all { person.week[Int(day)] = @days[Int(day)].to_shift(day) }

  person
}

fn DayDraft.to_shift(self, day: Weekday) -> Shift? {
  if not @is_working { return none }
  (some(from), some(to)) = (@from.map(minute_of), @to.map(minute_of))
    else fail Mistake { message: "{day.label}'s shift needs a start and an end." }
  if from >= to {
    fail Mistake { message: "{day.label}'s shift has to end after it starts." }
  }

  Shift { from, to, is_pinned: @is_pinned }
}

// What to save for a form that was `opened` on a person, who may since have been changed to
// `saved`, as by a swap or an Undo.
pub fn with_edits(saved: Person, opened: Person, edited: Person) -> Person {
  // A form changes nothing that wasn't touched in it.
  claim if edited.name == opened.name { result.name == saved.name }
  claim if edited.languages == opened.languages { result.languages == saved.languages }
  claim every i in 0..7 {
    edited.week[i] != opened.week[i] or result.week[i] == saved.week[i]
  }

  // It loses nothing that was.
  claim edited.name == opened.name or result.name == edited.name
  claim every i in 0..7 {
    edited.week[i] == opened.week[i]
      or result.week[i]
        == if new_pin(opened.week[i], edited.week[i]) is some(is_pinned) {
          saved.week[i].map(shift => Shift { ..shift, is_pinned })
        } else {
          edited.week[i]
        }
  }

  // Each language is a thing of its own: it's as the form has it only if it was touched there.
  claim every language: Language {
    result.languages.has(language)
      == if opened.languages.has(language) == edited.languages.has(language) {
        saved.languages.has(language)
      } else {
        edited.languages.has(language)
      }
  }

  claim result.id == edited.id

  var person = edited
  if edited.name == opened.name { person.name = saved.name }
  person.languages = with_language_edits(saved.languages, opened.languages, edited.languages)
  for i in 0..7 {
    if edited.week[i] == opened.week[i] { person.week[i] = saved.week[i] }
    if new_pin(opened.week[i], edited.week[i]) is some(is_pinned) {
      person.week[i] = saved.week[i].map(shift => Shift { ..shift, is_pinned })
    }
  }

  person
}

// The shift's pin, if that's all that was touched. A pin isn't a change, so it mustn't bring back
// hours that have since been swapped.
fn new_pin(opened: Shift?, edited: Shift?) -> Bool? {
  (some(was), some(now)) = (opened, edited) else return none
  if now == Shift { ..was, is_pinned: not was.is_pinned } { now.is_pinned } else { none }
}

test "opening the form and saving it changes nothing" (anyone: Person) {
  person = Person { ..anyone, name: "Mei" }
  expect PersonDraft(person).to_person() == person
}
