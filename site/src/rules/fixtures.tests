// Short ways to write the values that tests need.
import json
import time { Date, TimeOfDay }
import ./branch { Book, Branch }
import ./history { History }
import ./language { Language }
import ./roster { Person, Shift }
import ./saved_form { SavedBranch, read_backup }
import ./tally { Period, Tally }
import ./visits { Visit }
import ./week { Minute, Weekday, minute_of }

pub fn day(text: Str) -> Date { Date.parse(text) else panic("that isn't a date") }

pub fn at(text: Str) -> Minute {
  minute_of(TimeOfDay.parse(text) else panic("that isn't a time"))
}

// `when` is a date and a time, such as "2027-01-04 09:30".
pub fn asked(
  when: Str,
  language: Language,
  second: Language? = none,
  was_helped: Bool = false,
) -> Visit {
  Visit { date: day(when[..10]), minute: at(when[11..]), language, second, was_helped }
}

// Each shift is a day, and the whole hours at which it begins and ends.
pub fn teller(name: Str, languages: List<Language>, shifts: [(Weekday, Int, Int)]) -> Person {
  var person = Person { id: name, name, languages, week: [none; 7] }
  for (weekday, from, to) in shifts {
    person.week[Int(weekday)] = Shift { from: from * 60, to: to * 60 }
  }

  person
}

// Each change is its starting day, and the roster from then on.
pub fn history_of(first: [Person], changes: [(Str, List<Person>)]) -> History {
  var made = History { staff: first }
  for (start, after) in changes { made.change(day(start), after) }

  made
}

pub fn branch_with(rosters: History) -> Branch { Branch { ..Branch(), rosters } }

// A branch with one roster, and no changes.
pub fn staffed_by(staff: [Person], buttons: [Language] = Branch().languages) -> Branch {
  Branch { languages: buttons, rosters: History { staff }, quiet_days: [] }
}

pub fn branch_text(branch: Branch) -> Text { json.encode(SavedBranch(branch)) }

pub fn branch_in(text: Str) -> Branch { json.decode<SavedBranch>(text).opened() }

pub fn book_in(text: Str) -> Book { read_backup(text) else panic("that isn't a backup") }

pub fn tally_of(visits: [Visit], quiet: [Str] = []) -> Tally {
  Tally(Period { first: day("2027-01-01"), last: day("2027-12-31") }, visits, quiet.map(day))
}
