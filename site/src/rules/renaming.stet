// Giving a language a new name, which joins it to another if that one has the name already.
import unicode
import ./branch { Branch }
import ./history { History }
import ./roster { Person }
import ./spelling { is_same_name }
import ./visits { Language, Visit }

const longest_name = 40

// In a join, `to` is in use already.
pub data Renaming { from: Language, to: Language, is_join: Bool } where from != to

pub table BadName | message: Str {
  blank           | "Give the new name."
  too_long        | "A name can have up to 40 characters."
  unchanged       | "That's its name already."
}

pub fn Renaming.new(from: Language, typed: Str, in_use: [Language]) -> Renaming {
  name = unicode.trim(typed)
  if name.is_empty() { fail BadName.blank }
  if name.char_count() > longest_name { fail BadName.too_long }

  // An older tally may have several spellings of the name.
  alike = in_use.filter(other => other != from and is_same_name(other, name))
  if alike.first() is some(first) {
    return Renaming { from, to: alike.first_where(it => it == name) else first, is_join: true }
  }

  if name == from { fail BadName.unchanged }
  Renaming { from, to: name, is_join: false }
}

// Another tab may have changed the languages since, and a join must never go unasked.
pub fn Renaming.still_fits(self, in_use: [Language]) -> Bool {
  if not in_use.has(@from) { return false }
  if @is_join {
    in_use.has(@to)
  } else {
    not in_use.any(it => it != @from and is_same_name(it, @to))
  }
}

pub fn Renaming.language(self, given: Language) -> Language {
  if given == @from { @to } else { given }
}

pub fn Renaming.languages(self, given: [Language]) -> List<Language> {
  if given.has(@to) { given.filter(it => it != @from) } else { given.map(it => @language(it)) }
}

pub fn Renaming.person(self, given: Person) -> Person {
  Person { ..given, languages: @languages(given.languages) }
}

pub fn Renaming.history(self, given: History) -> History { given.map_people(it => @person(it)) }

pub fn Renaming.apply_to(self, edit branch: Branch) {
  History { staff, changes } = @history(branch.history())
  (branch.languages, branch.staff, branch.changes) = (@languages(branch.languages), staff, changes)
}

pub fn Renaming.visit(self, given: Visit) -> Visit {
  language = @language(given.language)
  second = given.second.map(it => @language(it))
  Visit { ..given, language, second: if second == language { none } else { second } }
}

// Just the entries that have to be saved again, as they'll then be.
pub fn Renaming.altered_entries(self, entries: Map<Text, Visit>) -> Map<Text, Visit> {
  var altered = Map<Text, Visit>()
  for id, visit in entries {
    if visit.accepts(@from) { altered[id] = @visit(visit) }
  }

  altered
}

// How many of the visits will have the new name, first or second.
pub fn Renaming.count_named(self, visits: [Visit]) -> Size {
  visits.count(visit => visit.accepts(@from) or visit.accepts(@to))
}
