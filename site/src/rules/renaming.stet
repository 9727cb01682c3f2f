// Giving a language a new name, which joins it to another if that one has the name already.
import unicode
import ./branch { Branch }
import ./history { History }
import ./language { Language, longest_name }
import ./roster { Person, is_covered }
import ./spelling { is_blank, is_same_name, known_spelling }
import ./visits { Visit }

// In a join, `to` is in use already.
pub data Renaming { from: Language, to: Language, is_join: Bool } where from != to

pub table BadName | message: Str {
  blank           | "Give the new name."
  too_long        | "A name can have up to 40 characters."
  unchanged       | "That's its name already."
}

pub fn Renaming.new(from: Language, typed: Str, in_use: [Language]) -> Renaming {
  spec wanted = unicode.trim(typed)
  spec is_taken = in_use.any(other => other != from and is_same_name(other, wanted))
  claim succeeds
    == (not is_blank(wanted) and 1 <= wanted.char_count() <= 40 and (is_taken or wanted != from))
  claim if succeeds { result.from == from and result.is_join == is_taken }
  claim if succeeds and is_taken { in_use.has(result.to) and is_same_name(result.to, wanted) }
  claim if succeeds and not is_taken { result.to == wanted }
  claim if succeeds and in_use.has(from) { result.still_fits(in_use) }

  name = unicode.trim(typed)
  if is_blank(name) { fail BadName.blank }
  if name.char_count() > longest_name { fail BadName.too_long }
  if known_spelling(name, in_use.filter(other => other != from)) is some(to) {
    return Renaming { from, to, is_join: true }
  }

  if name == from { fail BadName.unchanged }
  Renaming { from, to: name, is_join: false }
}

// Another tab may have changed the languages since, and a join must never go unasked.
pub fn Renaming.still_fits(self, in_use: [Language]) -> Bool {
  claim if result { in_use.has(@from) and in_use.has(@to) == @is_join }

  if not in_use.has(@from) { return false }
  if @is_join {
    in_use.has(@to)
  } else {
    not in_use.any(it => it != @from and is_same_name(it, @to))
  }
}

pub fn Renaming.language(self, given: Language) -> Language {
  if given == @from { @to } else { given }
}

pub fn Renaming.languages(self, given: [Language]) -> List<Language> {
  claim @carries_over(given, result)

  if given.has(@to) { given.filter(it => it != @from) } else { given.map(it => @language(it)) }
}

// The old name is gone, the new one is there if either was, and no other comes or goes.
spec fn Renaming.carries_over(self, before: [Language], after: [Language]) -> Bool {
  not after.has(@from)
    and after.has(@to) == (before.has(@from) or before.has(@to))
    and every other: Language {
      other == @from or other == @to or after.has(other) == before.has(other)
    }
}

pub fn Renaming.person(self, given: Person) -> Person {
  Person { ..given, languages: @languages(given.languages) }
}

pub fn Renaming.history(self, given: History) -> History {
  // It isn't a dated change, and it alters nothing about anyone but their languages.
  claim result.changes.map(it => it.start) == given.changes.map(it => it.start)
  claim every i in 0..=given.changes.size {
    result.roster(i).size == given.roster(i).size and every j, was in given.roster(i) {
      result.roster(i)[j] == Person { ..was, languages: @languages(was.languages) }
    }
  }

  given.map_people(it => @person(it))
}

pub fn Renaming.apply_to(self, edit branch: Branch) {
  claim @carries_over(old branch.languages, branch.languages)
  claim branch.rosters == @history(old branch.rosters)
  claim branch.quiet_days == old branch.quiet_days
  claim every person in branch.rosters.everyone() { not person.speaks(@from) }

  branch.languages = @languages(branch.languages)
  branch.rosters = @history(branch.rosters)
}

pub fn Renaming.visit(self, given: Visit) -> Visit {
  claim (result.date, result.minute, result.was_helped)
    == (given.date, given.minute, given.was_helped)
  claim result.language == if given.language == @from { @to } else { given.language }
  claim @carries_over(given.languages(), result.languages())

  given.map_languages(it => @language(it))
}

// Just the entries that have to be saved again, as they'll then be.
pub fn Renaming.altered_entries(self, entries: Map<Text, Visit>) -> Map<Text, Visit> {
  // Saving them adds no entry, and leaves none with the old name.
  claim every id, _ in result { entries.has(id) }
  claim every id, was in entries {
    (result.get(id) else was) == @visit(was) and not (result.get(id) else was).accepts(@from)
  }

  var altered = Map<Text, Visit>()
  for id, visit in entries {
    if visit.accepts(@from) { altered[id] = @visit(visit) }
  }

  altered
}

// How many of the visits will have the new name, first or second.
pub fn Renaming.count_named(self, visits: [Visit]) -> Size {
  claim result == visits.count(visit => @visit(visit).accepts(@to))

  visits.count(visit => visit.accepts(@from) or visit.accepts(@to))
}

// No rename or join uncovers a visit, and a rename to an unused name covers none either. This is
// for any roster, so it goes for past ones, and for those that a swap would make.
pub proof fn cover_is_kept(renaming: Renaming, visit: Visit, staff: [Person]) {
  spec after = is_covered(renaming.visit(visit), staff.map(it => renaming.person(it)))
  claim if is_covered(visit, staff) { after }
  claim if not visit.accepts(renaming.to) and not staff.any(it => it.speaks(renaming.to)) {
    after == is_covered(visit, staff)
  }
}

// After a rename to an unused name, each language has just the visits that it had, first and
// second.
pub proof fn visits_are_kept(renaming: Renaming, visit: Visit, language: Language) {
  require not visit.accepts(renaming.to) and language != renaming.to

  spec after = renaming.visit(visit)
  claim (after.language == renaming.language(language)) == (visit.language == language)
  claim (after.second == renaming.language(language)) == (visit.second == language)
}
