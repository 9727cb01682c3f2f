// Making a backup keep this tally's rules on names, before any of it is added.
import ./branch { Book, Branch, are_distinct, languages_in_use }
import ./history { Change, History, altered_days }
import ./language { Language }
import ./roster { Person }
import ./spelling { Speller, is_blank, is_same_name }
import ./visits { Visit }

// A backup that was edited by hand may have a language that's blank. An entry that has one
// first is left out.
pub fn without_blanks(found: Book) -> Book {
  claim every id: Text {
    result.visits.get(id)
      == if found.visits.get(id) is some(visit) and not is_blank(visit.language) {
        if visit.second is some(second) and is_blank(second) {
          some(Visit { ..visit, second: none })
        } else {
          some(visit)
        }
      } else {
        none
      }
  }

  claim result.branch.languages == found.branch.languages.filter(it => not is_blank(it))
  claim result.branch.quiet_days == found.branch.quiet_days
  claim result.branch.rosters.staff.size == found.branch.rosters.staff.size
  claim every i, person in found.branch.rosters.staff {
    result.branch.rosters.staff[i]
      == Person { ..person, languages: person.languages.filter(it => not is_blank(it)) }
  }

  claim result.branch.rosters.changes.size == found.branch.rosters.changes.size
  claim every i, change in found.branch.rosters.changes {
    result.branch.rosters.changes[i] == Change {
      ..change,
      before: change.before.map(person => Person {
        ..person,
        languages: person.languages.filter(it => not is_blank(it)),
      }),
    }
  }

  languages = found.branch.languages.filter(it => not is_blank(it))
  rosters = found.branch.rosters.map_people(person => Person {
    ..person,
    languages: person.languages.filter(it => not is_blank(it)),
  })

  var visits = Map<Text, Visit>()
  for id, visit in found.visits {
    if is_blank(visit.language) { continue }
    has_blank = visit.second is some(second) and is_blank(second)
    visits[id] = if has_blank { Visit { ..visit, second: none } } else { visit }
  }

  Book { branch: Branch { ..found.branch, languages, rosters }, visits }
}

// Another counter may have typed "somali" where this one has "Somali", or may have both.
pub fn respelled(found: Book, known: [Language]) -> Book {
  claim every id: Text { result.visits.has(id) == found.visits.has(id) }
  claim result.branch.quiet_days == found.branch.quiet_days

  // Nothing but a spelling changes, so no visit moves, and nobody loses a shift.
  claim every id, visit in found.visits {
    result.visits.get(id) is some(kept)
      and (kept.date, kept.minute, kept.was_helped) == (visit.date, visit.minute, visit.was_helped)
  }

  claim result.branch.rosters.staff.size == found.branch.rosters.staff.size
  claim every i, person in result.branch.rosters.staff {
    person == Person { ..found.branch.rosters.staff[i], languages: person.languages }
  }

  claim result.branch.rosters.changes.size == found.branch.rosters.changes.size
  claim every i, change in result.branch.rosters.changes {
    change.start == found.branch.rosters.changes[i].start
      and change.before.size == found.branch.rosters.changes[i].before.size
      and every j, person in change.before {
        person
          == Person { ..found.branch.rosters.changes[i].before[j], languages: person.languages }
      }
  }

  speller = Speller { known, incoming: languages_in_use(found.branch, found.visits.values()) }
  languages = speller.languages(found.branch.languages)
  rosters = found.branch.rosters.map_people(it => speller.person(it))
  var visits = Map<Text, Visit>()
  for id, visit in found.visits { visits[id] = speller.visit(visit) }

  Book { branch: Branch { ..found.branch, languages, rosters }, visits }
}

// A backup that was edited by hand may describe one person in two ways, and then the newest wins.
// It may also have a change that alters nothing.
pub fn mended(found: History, edit left_off: List<Text>) -> History {
  claim if is_sound(found) { left_off == old left_off }

  prove found.roster(found.changes.size) == found.staff
  staff = sound_part(found.staff, edit left_off)
  var newest = Map.of(staff, person => (person.id, person)), changes = List<Change>()
  for at, change in reverse found.changes {
    invariant if is_sound(found) { left_off == old left_off }
    invariant every id, person in newest {
      person.id == id and (not is_sound(found) or is_named_alike(person, found))
    }

    prove found.roster(at) == change.before
    described = change.before.map(it => it.described_as(newest.get(it.id) else it))
    for person in change.before {
      if not newest.has(person.id) { newest[person.id] = person }
    }

    prove if is_sound(found) {
      every i, person in described {
        person.name == change.before[i].name and person.id == change.before[i].id
      }
    }

    var names = List<Text>()
    before = sound_part(described, edit names)
    left_off += names.filter(name => not left_off.has(name))
    if not altered_days(before, changes.first()?.before else staff).is_empty() {
      changes.insert(0, Change { ..change, before })
    }
  }

  History { staff, changes }
}

// Leaves off anyone who has no name, or repeats an earlier person's name or id.
fn sound_part(staff: [Person], edit left_off: List<Text>) -> List<Person> {
  claim are_distinct(result)
  claim every person in result { staff.has(person) }
  claim every person in staff { result.has(person) or left_off.has(person.name) }
  claim if are_distinct(staff) and staff.all(it => not is_blank(it.name)) {
    left_off == old left_off
  }

  var kept = List<Person>()
  for done, person in staff {
    invariant every saved in kept { staff[..done].has(saved) }

    is_repeat = kept.any(it => it.id == person.id or is_same_name(it.name, person.name))
    if is_repeat or is_blank(person.name) { left_off.push(person.name) } else { kept.push(person) }
  }

  kept
}

// Each roster keeps the rules, and a person has the same name on all of them.
pub spec fn is_sound(found: History) -> Bool {
  every i in 0..=found.changes.size {
    are_distinct(found.roster(i)) and every person in found.roster(i) {
      not is_blank(person.name) and is_named_alike(person, found)
    }
  }
}

spec fn is_named_alike(person: Person, found: History) -> Bool {
  every i in 0..=found.changes.size {
    every other in found.roster(i) { other.id != person.id or other.name == person.name }
  }
}
