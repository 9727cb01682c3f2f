// Taking a tally out of the browser, and bringing one back in.
import csv
import time { Date }
import ./branch { Book, Branch, are_distinct, languages_in_use }
import ./history { Change, History, altered_days }
import ./language { Language }
import ./roster { Person }
import ./spelling { Speller, is_blank, is_same_name }
import ./visits { Visit }
import ./week { Minute, has_come, time_of }

// A backup that was edited by hand may have a language that's blank. An entry that has one
// first is left out.
pub fn without_blanks(found: Book) -> Book {
  claim every id: Text {
    result.visits.get(id)
      == if found.visits.get(id) is some(visit) and not is_blank(visit.language) {
        if visit.second is some(second) and is_blank(second) {
          some(Visit { ..visit, second: none })
        } else {
          some(visit)
        }
      } else {
        none
      }
  }

  claim result.branch.languages == found.branch.languages.filter(it => not is_blank(it))
  claim result.branch.quiet_days == found.branch.quiet_days
  claim result.branch.rosters.staff.size == found.branch.rosters.staff.size
  claim every i, person in found.branch.rosters.staff {
    result.branch.rosters.staff[i]
      == Person { ..person, languages: person.languages.filter(it => not is_blank(it)) }
  }

  claim result.branch.rosters.changes.size == found.branch.rosters.changes.size
  claim every i, change in found.branch.rosters.changes {
    result.branch.rosters.changes[i] == Change {
      ..change,
      before: change.before.map(person => Person {
        ..person,
        languages: person.languages.filter(it => not is_blank(it)),
      }),
    }
  }

  languages = found.branch.languages.filter(it => not is_blank(it))
  rosters = found.branch.rosters.map_people(person => Person {
    ..person,
    languages: person.languages.filter(it => not is_blank(it)),
  })

  var visits = Map<Text, Visit>()
  for id, visit in found.visits {
    if is_blank(visit.language) { continue }
    has_blank = visit.second is some(second) and is_blank(second)
    visits[id] = if has_blank { Visit { ..visit, second: none } } else { visit }
  }

  Book { branch: Branch { ..found.branch, languages, rosters }, visits }
}

// Another counter may have typed "somali" where this one has "Somali", or may have both.
pub fn respelled(found: Book, known: [Language]) -> Book {
  claim every id: Text { result.visits.has(id) == found.visits.has(id) }
  claim result.branch.quiet_days == found.branch.quiet_days

  // Nothing but a spelling changes, so no visit moves, and nobody loses a shift.
  claim every id, visit in found.visits {
    result.visits.get(id) is some(kept)
      and (kept.date, kept.minute, kept.was_helped) == (visit.date, visit.minute, visit.was_helped)
  }

  claim result.branch.rosters.staff.size == found.branch.rosters.staff.size
  claim every i, person in result.branch.rosters.staff {
    person == Person { ..found.branch.rosters.staff[i], languages: person.languages }
  }

  claim result.branch.rosters.changes.size == found.branch.rosters.changes.size
  claim every i, change in result.branch.rosters.changes {
    change.start == found.branch.rosters.changes[i].start
      and change.before.size == found.branch.rosters.changes[i].before.size
      and every j, person in change.before {
        person
          == Person { ..found.branch.rosters.changes[i].before[j], languages: person.languages }
      }
  }

  speller = Speller { known, incoming: languages_in_use(found.branch, found.visits.values()) }
  languages = speller.languages(found.branch.languages)
  rosters = found.branch.rosters.map_people(it => speller.person(it))
  var visits = Map<Text, Visit>()
  for id, visit in found.visits { visits[id] = speller.visit(visit) }

  Book { branch: Branch { ..found.branch, languages, rosters }, visits }
}

// The entries in a backup that aren't here yet, apart from any that were removed here, or whose
// time hasn't come.
pub fn new_entries(
  own: Map<Text, Visit>,
  removed: Set<Text>,
  incoming: Map<Text, Visit>,
  today: Date,
  now: Minute,
) -> Map<Text, Visit> {
  // Opening a backup twice never counts a visit twice, or replaces one.
  claim every id: Text {
    result.get(id)
      == if not own.has(id)
          and not removed.has(id)
          and incoming.get(id) is some(visit)
          and has_come(visit.date, visit.minute, today, now) {
            incoming.get(id)
          } else {
            none
          }
  }

  // A visit that was corrected never counts twice.
  claim every id in removed { not result.has(id) }

  var found = Map<Text, Visit>()
  for id, visit in incoming {
    if own.has(id) or removed.has(id) { continue }
    if has_come(visit.date, visit.minute, today, now) { found[id] = visit }
  }

  found
}

// Two histories can't be combined, so the other's is taken only if nobody is on any roster here.
// Returns the names of any who were then left off one of its rosters.
pub fn take_in(edit own: Branch, other: Branch, today: Date, has_entries: Bool) -> List<Text> {
  // A day that was marked ahead of time would later count as a zero, though nobody had kept it.
  claim every date: Date {
    own.quiet_days.has(date)
      == ((old own.quiet_days).has(date) or (other.quiet_days.has(date) and date <= today))
  }

  // A tally that's as new is left with just the backup's buttons. No other ever loses one.
  claim if (old own).is_as_new(has_entries) and not other.languages.is_empty() {
    every language in own.languages { other.languages.has(language) }
  } else {
    every language in old own.languages { own.languages.has(language) }
  }

  claim every language in other.languages { own.languages.has(language) }
  claim if are_distinct(old own.rosters.staff) { are_distinct(own.rosters.staff) }
  claim if (old own.rosters).everyone().is_empty() {
    every person in other.rosters.staff { own.rosters.staff.has(person) or result.has(person.name) }
  } else {
    own.rosters == old own.rosters
  }

  // Nobody is made up.
  claim every person in own.rosters.staff {
    (old own.rosters.staff).has(person) or other.rosters.staff.has(person)
  }

  // Nobody is left off a roster that the form would have allowed.
  claim if is_sound(other.rosters) { result.is_empty() }

  takes_buttons = own.is_as_new(has_entries) and not other.languages.is_empty()
  if takes_buttons { own.languages = [] }
  own.add_buttons(other.languages)
  for date in other.quiet_days {
    if date <= today { own.set_quiet(date, true) }
  }

  if not own.rosters.everyone().is_empty() { return [] }

  var left_off = List<Text>()
  own.rosters = mended(other.rosters, edit left_off)
  if not takes_buttons {
    own.add_buttons(own.rosters.staff.flat_map(person => person.languages))
  }

  left_off
}

// A backup that was edited by hand may describe one person in two ways, and then the newest wins.
// It may also have a change that alters nothing.
fn mended(found: History, edit left_off: List<Text>) -> History {
  claim if is_sound(found) { left_off == old left_off }

  prove found.roster(found.changes.size) == found.staff
  staff = sound_part(found.staff, edit left_off)
  var newest = Map.of(staff, person => (person.id, person)), changes = List<Change>()
  for at, change in reverse found.changes {
    invariant if is_sound(found) { left_off == old left_off }
    invariant every id, person in newest {
      person.id == id and (not is_sound(found) or is_named_alike(person, found))
    }

    prove found.roster(at) == change.before
    described = change.before.map(it => it.described_as(newest.get(it.id) else it))
    for person in change.before {
      if not newest.has(person.id) { newest[person.id] = person }
    }

    prove if is_sound(found) {
      every i, person in described {
        person.name == change.before[i].name and person.id == change.before[i].id
      }
    }

    var names = List<Text>()
    before = sound_part(described, edit names)
    left_off += names.filter(name => not left_off.has(name))
    if not altered_days(before, changes.first()?.before else staff).is_empty() {
      changes.insert(0, Change { ..change, before })
    }
  }

  History { staff, changes }
}

// Leaves off anyone who has no name, or repeats an earlier person's name or id.
fn sound_part(staff: [Person], edit left_off: List<Text>) -> List<Person> {
  claim are_distinct(result)
  claim every person in result { staff.has(person) }
  claim every person in staff { result.has(person) or left_off.has(person.name) }
  claim if are_distinct(staff) and staff.all(it => not is_blank(it.name)) {
    left_off == old left_off
  }

  var kept = List<Person>()
  for done, person in staff {
    invariant every saved in kept { staff[..done].has(saved) }

    is_repeat = kept.any(it => it.id == person.id or is_same_name(it.name, person.name))
    if is_repeat or is_blank(person.name) { left_off.push(person.name) } else { kept.push(person) }
  }

  kept
}

// Each roster keeps the rules, and a person has the same name on all of them.
spec fn is_sound(found: History) -> Bool {
  every i in 0..=found.changes.size {
    are_distinct(found.roster(i)) and every person in found.roster(i) {
      not is_blank(person.name) and is_named_alike(person, found)
    }
  }
}

spec fn is_named_alike(person: Person, found: History) -> Bool {
  every i in 0..=found.changes.size {
    every other in found.roster(i) { other.id != person.id or other.name == person.name }
  }
}

// What came of adding a backup that had `total` entries.
pub data Receipt {
  total: Size,
  added: Size,
  removed: Size,
  blank: Size,
  too_early: Size,
  left_off: List<Text>,
  is_roster_unused: Bool,
}

pub fn Receipt.text(self) -> Text {
  var text = "Added {@added} of its {@total.with_noun("entry", "entries")}."
  if @removed > 0 { text += " Left out {@removed} as removed here." }
  if @blank > 0 { text += " Left out {@blank} for having no language." }
  if @too_early > 0 { text += " Left out {@too_early} whose time hasn't come yet." }
  text += " Any others were already here."
  if @is_roster_unused { text += " Its roster wasn't used, since there's one here." }
  if not @left_off.is_empty() {
    names = @left_off.map(name => "“{name}”").join(", ")
    text += " Left off the roster, as repeated or unnamed: {names}."
  }

  text
}

pub fn spreadsheet_of(visits: [Visit], rosters: History) -> Text {
  var writer = csv.Writer.for_people(',')
  writer.write_row(["Date", "Time", "Language", "Second language", "Helped", "Covered"])
  for visit in visits.sorted_by(it => (it.date.day_number(), it.minute)) {
    second: Text = if visit.second is some(language) { language } else { "" }
    helped: Text = if visit.was_helped { "yes" } else { "no" }
    covered: Text = if rosters.covered(visit) { "yes" } else { "no" }
    clock = "{time_of(visit.minute)}"
    writer.write_row(["{visit.date}", clock, visit.language, second, helped, covered])
  }

  // Excel needs this mark to read the file as UTF-8.
  "\u{feff}{writer.take_text()}"
}
