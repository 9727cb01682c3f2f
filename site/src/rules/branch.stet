// All that's known about a branch, apart from its visits.
import time { Date }
import ./history { History }
import ./language { Language, with_language_edits }
import ./roster { Person }
import ./spelling { is_same_name }
import ./visits { Visit }

const toronto_languages: List<Language> = [
  "Arabic", "Cantonese", "Farsi", "Italian", "Mandarin", "Portuguese",
  "Punjabi", "Spanish", "Tagalog", "Tamil", "Ukrainian", "Urdu",
]

// `languages` are those that have a button at the counter. On `quiet_days` the tally was kept,
// whether or not anybody asked.
pub data Branch { languages: List<Language>, rosters: History, quiet_days: List<Date> }

pub fn Branch.new() -> Branch {
  Branch { languages: toronto_languages, rosters: History { staff: [] }, quiet_days: [] }
}

pub fn Branch.is_as_new(self, has_entries: Bool) -> Bool {
  claim result
    == (not has_entries
      and @quiet_days.is_empty()
      and @rosters.staff.is_empty()
      and (every change in @rosters.changes { change.before.is_empty() })
      and every language: Language { @languages.has(language) == toronto_languages.has(language) })

  is_usual = @languages.all(it => toronto_languages.has(it))
    and toronto_languages.all(it => @languages.has(it))
  not has_entries and @quiet_days.is_empty() and @rosters.everyone().is_empty() and is_usual
}

pub fn Branch.add_buttons(edit self, languages: [Language]) {
  claim every language: Language {
    @languages.has(language) == ((old @languages).has(language) or languages.has(language))
  }

  claim identical(self, Branch { ..old self, languages: @languages })

  for language in languages {
    if not @languages.has(language) { @languages.push(language) }
  }
}

// Adds and removes just what was changed from the `shown` list, which may be out of date.
pub fn Branch.choose_languages(edit self, shown: [Language], chosen: [Language]) {
  claim every language: Language {
    @languages.has(language)
      == if shown.has(language) == chosen.has(language) {
        (old @languages).has(language)
      } else {
        chosen.has(language)
      }
  }

  claim identical(self, Branch { ..old self, languages: @languages })

  @languages = with_language_edits(@languages, shown, chosen)
}

// Names have to differ, since a suggested swap has no other way to say whom it means. This isn't a
// claim on Branch, since a roster that an older page saved with a repeat would become unreadable.
pub spec fn are_distinct(staff: [Person]) -> Bool {
  every i, one in staff {
    every j, other in staff {
      i == j or (one.id != other.id and not is_same_name(one.name, other.name))
    }
  }
}

// `too_early` has the latest change's day.
pub type Saving = saved | name_taken | too_early(Date)

// The person's name and languages go on every roster that they're on. Their shifts count from
// `start`, or from the beginning. Each language but those that they already `spoke` gets a button.
pub fn Branch.save_person(edit self, person: Person, spoke: [Language], start: Date?) -> Saving {
  claim (result != :name_taken) == every other in (old @rosters).colleagues_of(person.id) {
    not is_same_name(other.name, person.name)
  }

  spec is_undated = (old @rosters.staff).first_where(it => it.id == person.id) is some(was)
    and was.works_like(person)
  claim (result == :saved)
    == (result != :name_taken and (is_undated or (old @rosters).may_start(start)))

  // A name, a language or a pin isn't a change, and the first two hold on every past roster too.
  claim if is_undated {
    @rosters.changes.map(it => it.start) == (old @rosters.changes).map(it => it.start)
  }

  claim result != :saved or every change in @rosters.changes {
    every other in change.before { other.id != person.id or other == other.described_as(person) }
  }

  // Only new languages can alter whether an earlier visit was covered.
  claim if (old @rosters).has_languages_of(person) and start is some(day) {
    every visit: Visit {
      visit.date >= day or @rosters.covered(visit) == (old @rosters).covered(visit)
    }
  }

  claim if result == :saved { @rosters.staff.has(person) } else { identical(self, old self) }
  claim every other in old @rosters.staff { other.id == person.id or @rosters.staff.has(other) }
  claim every other in @rosters.staff { other == person or (old @rosters.staff).has(other) }
  claim if are_distinct(old @rosters.staff) { are_distinct(@rosters.staff) }
  claim @quiet_days == old @quiet_days
  claim every language: Language {
    @languages.has(language)
      == ((old @languages).has(language)
        or (result == :saved and person.languages.has(language) and not spoke.has(language)))
  }

  if @rosters.colleagues_of(person.id).any(other => is_same_name(other.name, person.name)) {
    return :name_taken
  }

  place = @rosters.staff.find_where(other => other.id == person.id)
  is_dated = not (place is some(i) and @rosters.staff[i].works_like(person))
  if is_dated and @rosters.blocked_by(start) is some(latest) { return :too_early(latest) }

  @add_buttons(person.languages.filter(it => not spoke.has(it)))
  var after = copy @rosters.staff
  if place is some(i) { after[i] = person } else { after.push(person) }
  @rosters = @rosters.with_description_of(person)
  if is_dated { @rosters.change(start, after) } else { @rosters.staff = after }
  :saved
}

// Returns false if the rosters are no longer `before`, as when another tab has changed them.
pub fn Branch.replace_rosters(edit self, before: History, after: History) -> Bool {
  claim result == (old @rosters == before)
  claim if result { @rosters == after } else { identical(self, old self) }
  claim identical(self, Branch { ..old self, rosters: @rosters })

  if @rosters != before { return false }
  @rosters = after
  true
}

pub fn Branch.set_quiet(edit self, date: Date, is_quiet: Bool) {
  claim every day: Date {
    @quiet_days.has(day) == if day == date { is_quiet } else { (old @quiet_days).has(day) }
  }

  claim identical(self, Branch { ..old self, quiet_days: @quiet_days })

  @quiet_days.retain(other => other != date)
  if is_quiet { @quiet_days.push(date) }
}

pub fn languages_in_use(branch: Branch, visits: [Visit]) -> List<Language> {
  claim every language in branch.languages { result.has(language) }
  claim every person in branch.rosters.everyone() {
    every language in person.languages { result.has(language) }
  }

  claim every visit in visits {
    every language in visit.languages() { result.has(language) }
  }

  var found = branch.languages
  for language in branch.rosters.everyone().flat_map(it => it.languages)
      + visits.flat_map(it => it.languages()) {
    if not found.has(language) { found.push(language) }
  }

  found
}

// A branch with its visits, each under an id of its own.
pub data Book { branch: Branch, visits: Map<Text, Visit> }
