// When two names, of people or of languages, are one name.
import text_search
import unicode
import ./language { Language }
import ./roster { Person }
import ./visits { Visit }

pub fn is_same_name(first: Str, second: Str) -> Bool { key_of(first) == key_of(second) }

// A page draws any run of spaces as one.
fn key_of(name: Str) -> Text { unicode.name_key(unicode.words(seen_part(name)).join(" ")) }

// This is only for comparing. A name keeps its unseen characters, since Persian script needs some.
fn seen_part(name: Str) -> Text {
  var seen = ""
  for c in name.chars {
    if not unicode.is_default_ignorable(c) { seen.push_char(c) }
  }

  seen
}

expect is_same_name("Inês", " INE\u{302}S ")
expect not is_same_name("Inês", "Ines") and not is_same_name("Mei", "Mei L")

pub fn is_blank(name: Str) -> Bool { unicode.trim(seen_part(name)).is_empty() }

pub fn in_alphabetical_order(languages: [Language]) -> List<Language> {
  claim is_permutation(result, languages)

  languages.sorted_by(language => (text_search.fold(language), language))
}

expect in_alphabetical_order(["Urdu", "somali", "Farsi", "Éwé"])
  == ["Éwé", "Farsi", "somali", "Urdu"]

// A known spelling wins, so that "tamil" doesn't become a second language beside "Tamil".
pub fn read_language(typed: Str, known: [Language]) -> Language? {
  claim if known.any(it => is_same_name(it, typed)) {
    result is some(found) and known.has(found) and is_same_name(found, typed)
  }

  claim if not known.any(it => is_same_name(it, typed)) {
    result == Language.of(unicode.trim(typed))
  }

  if known.first_where(it => is_same_name(it, typed)) is some(found) { return found }
  Language.of(unicode.trim(typed))
}

expect read_language(" tAMIL ", ["Urdu", "Tamil"]) == "Tamil"
expect read_language(" Somali ", ["Urdu", "Tamil"]) == "Somali"
expect read_language("  ", ["Urdu", "Tamil"]) is none

// Gives each of the `incoming` languages one spelling: a known one, or else the first that came in.
pub data Speller { known: List<Language>, incoming: List<Language> }

pub fn Speller.language(self, given: Language) -> Language {
  // One language never turns into another: it's a spelling of the same name, perhaps trimmed.
  claim result == given
    or result == unicode.trim(given)
    or is_same_name(result, given)
    or @incoming.any(it => is_same_name(it, given) and result == unicode.trim(it))

  if @known.has(given) { return given }
  first = @incoming.first_where(it => is_same_name(it, given)) else given
  read_language(first, @known) else first
}

pub proof fn known_spellings_win(speller: Speller, given: Language) {
  require speller.known.any(it => is_same_name(it, given))
  claim speller.known.has(speller.language(given)) and is_same_name(speller.language(given), given)
}

// Two spellings of a language never come out as two, unless both were known already.
pub proof fn spellings_agree(speller: Speller, one: Language, other: Language) {
  require speller.incoming.has(one) and is_same_name(one, other)
  require every first in speller.known {
    every second in speller.known { first == second or not is_same_name(first, second) }
  }

  claim speller.language(one) == speller.language(other)
}

pub fn Speller.languages(self, given: [Language]) -> List<Language> {
  claim every wanted: Language {
    result.count(it => it == wanted) == Int(given.any(it => @language(it) == wanted))
  }

  var found = List<Language>()
  for spoken in given {
    language = @language(spoken)
    if not found.has(language) { found.push(language) }
  }

  found
}

pub fn Speller.person(self, given: Person) -> Person {
  Person { ..given, languages: @languages(given.languages) }
}

pub fn Speller.visit(self, given: Visit) -> Visit {
  claim (result.date, result.minute, result.was_helped)
    == (given.date, given.minute, given.was_helped)
  claim result.language == @language(given.language)
  claim if given.second is some(other) {
    result.accepts(@language(other))
  } else {
    result.second is none
  }

  given.map_languages(it => @language(it))
}
