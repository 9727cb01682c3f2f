// All that's known about a branch, apart from its visits.
import json { Json }
import time { Date }
import ./history { Changes, History }
import ./roster { Person }
import ./spelling { is_same_name }
import ./visits { Language, Visit, with_language_edits }

const toronto_languages: List<Language> = [
  "Arabic", "Cantonese", "Farsi", "Italian", "Mandarin", "Portuguese",
  "Punjabi", "Spanish", "Tagalog", "Tamil", "Ukrainian", "Urdu",
]

// `languages` are those that have a button at the counter. On `quiet_days` the tally was kept,
// whether or not anybody asked. `staff` is the latest roster, and `changes` has the earlier ones.
pub data Branch {
  languages: List<Language>,
  staff: List<Person>,
  quiet_days: List<Date>,
  changes: Changes = [],
}

pub Branch is Json { omits_defaults = true }

pub fn Branch.new() -> Branch {
  Branch { languages: toronto_languages, staff: [], quiet_days: [] }
}

pub fn Branch.history(self) -> History { History { staff: @staff, changes: @changes } }

pub fn Branch.is_as_new(self, has_entries: Bool) -> Bool {
  claim result
    == (not has_entries
      and @quiet_days.is_empty()
      and @staff.is_empty()
      and (every change in @changes { change.before.is_empty() })
      and every language: Language { @languages.has(language) == toronto_languages.has(language) })

  is_usual = @languages.all(it => toronto_languages.has(it))
    and toronto_languages.all(it => @languages.has(it))
  not has_entries and @quiet_days.is_empty() and @history().everyone().is_empty() and is_usual
}

pub fn Branch.add_language(edit self, language: Language) {
  if not @languages.has(language) { @languages.push(language) }
}

// Adds and removes just what was changed from the `shown` list, which may be out of date.
pub fn Branch.choose_languages(edit self, shown: [Language], chosen: [Language]) {
  claim every language: Language {
    @languages.has(language)
      == if shown.has(language) == chosen.has(language) {
        (old @languages).has(language)
      } else {
        chosen.has(language)
      }
  }

  claim identical(self, Branch { ..old self, languages: @languages })

  @languages = with_language_edits(@languages, shown, chosen)
}

// Names have to differ, since a suggested swap has no other way to say whom it means. This isn't a
// claim on Branch, since a roster that an older page saved with a repeat would become unreadable.
pub spec fn are_distinct(staff: [Person]) -> Bool {
  every i, one in staff {
    every j, other in staff {
      i == j or (one.id != other.id and not is_same_name(one.name, other.name))
    }
  }
}

// `too_early` has the latest change's day.
pub type Saving = saved | name_taken | too_early(Date)

// The person's name and languages go on every roster that they're on. Their shifts count from
// `start`, or from the beginning. Each language but those that they already `spoke` gets a button.
pub fn Branch.save_person(edit self, person: Person, spoke: [Language], start: Date?) -> Saving {
  claim (result != :name_taken) == every other in (old self).history().colleagues_of(person.id) {
    not is_same_name(other.name, person.name)
  }

  spec is_undated =
    (old @staff).first_where(it => it.id == person.id) is some(was) and was.works_like(person)
  claim (result == :saved)
    == (result != :name_taken and (is_undated or (old self).history().may_start(start)))

  // A name, a language or a pin isn't a change, and the first two hold on every past roster too.
  claim if is_undated {
    @changes.map(it => it.start) == (old @changes).map(it => it.start)
  }

  claim result != :saved or every change in @changes {
    every other in change.before { other.id != person.id or other == other.described_as(person) }
  }

  // Only new languages can alter whether an earlier visit was covered.
  claim if (old self).history().has_languages_of(person) and start is some(day) {
    every visit: Visit {
      visit.date >= day or @history().covered(visit) == (old self).history().covered(visit)
    }
  }

  claim if result == :saved { @staff.has(person) } else { identical(self, old self) }
  claim every other in old @staff { other.id == person.id or @staff.has(other) }
  claim every other in @staff { other == person or (old @staff).has(other) }
  claim if are_distinct(old @staff) { are_distinct(@staff) }
  claim @quiet_days == old @quiet_days
  claim every language: Language {
    @languages.has(language)
      == ((old @languages).has(language)
        or (result == :saved and person.languages.has(language) and not spoke.has(language)))
  }

  if @history().colleagues_of(person.id).any(other => is_same_name(other.name, person.name)) {
    return :name_taken
  }

  place = @staff.find_where(other => other.id == person.id)
  is_dated = not (place is some(i) and @staff[i].works_like(person))
  if is_dated and @history().blocked_by(start) is some(latest) { return :too_early(latest) }

  @languages = with_language_edits(@languages, [], person.languages.filter(it => not spoke.has(it)))
  var rosters = @history().with_description_of(person)
  prove @history() == (old self).history()
  var after = copy @staff
  if place is some(i) { after[i] = person } else { after.push(person) }
  if is_dated { rosters.change(start, after) } else { rosters.staff = after }
  (@staff, @changes) = (rosters.staff, rosters.changes)
  :saved
}

// Returns false if the rosters are no longer `before`, as when another tab has changed them.
pub fn Branch.replace_history(edit self, before: History, after: History) -> Bool {
  claim result == ((old self).history() == before)
  claim if result { @history() == after } else { identical(self, old self) }
  claim identical(self, Branch { ..old self, staff: @staff, changes: @changes })

  if @history() != before { return false }
  (@staff, @changes) = (after.staff, after.changes)
  true
}

pub fn Branch.set_quiet(edit self, date: Date, is_quiet: Bool) {
  claim every day: Date {
    @quiet_days.has(day) == if day == date { is_quiet } else { (old @quiet_days).has(day) }
  }

  claim identical(self, Branch { ..old self, quiet_days: @quiet_days })

  @quiet_days.retain(other => other != date)
  if is_quiet { @quiet_days.push(date) }
}

pub fn languages_in_use(branch: Branch, visits: [Visit]) -> List<Language> {
  claim every language in branch.languages { result.has(language) }
  claim every person in branch.history().everyone() {
    every language in person.languages { result.has(language) }
  }

  claim every visit in visits {
    every language in visit.languages() { result.has(language) }
  }

  var found = branch.languages
  for language in branch.history().everyone().flat_map(it => it.languages)
      + visits.flat_map(it => it.languages()) {
    if not found.has(language) { found.push(language) }
  }

  found
}

// A branch with its visits, each under an id of its own.
pub data Book { branch: Branch, visits: Map<Text, Visit> }

pub Book is Json { is_saved = true }
