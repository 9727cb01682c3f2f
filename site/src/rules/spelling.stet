// When two names, of people or of languages, are one name, and which spelling a language takes.
import text_search
import unicode
import ./language { Language }
import ./roster { Person }
import ./visits { Visit }

pub fn is_same_name(first: Str, second: Str) -> Bool { key_of(first) == key_of(second) }

// A page draws any run of spaces as one.
fn key_of(name: Str) -> Text { unicode.name_key(unicode.words(seen_part(name)).join(" ")) }

// This is only for comparing. A name keeps its unseen characters, since Persian script needs some.
fn seen_part(name: Str) -> Text {
  var seen = ""
  for c in name.chars {
    if not unicode.is_default_ignorable(c) { seen.push_char(c) }
  }

  seen
}

expect is_same_name("Inês", " INE\u{302}S ")
expect not is_same_name("Inês", "Ines") and not is_same_name("Mei", "Mei L")

pub fn is_blank(name: Str) -> Bool { unicode.trim(seen_part(name)).is_empty() }

pub fn in_alphabetical_order(languages: [Language]) -> List<Language> {
  claim is_permutation(result, languages)

  languages.sorted_by(language => (text_search.fold(language), language))
}

expect in_alphabetical_order(["Urdu", "somali", "Farsi", "Éwé"])
  == ["Éwé", "Farsi", "somali", "Urdu"]

// The spelling that a name has here already, so that "tamil" doesn't become a second language
// beside "Tamil". An older tally may have several. Then the very one that was given wins, and after
// that one that's `listed` in the field where it was typed.
pub fn known_spelling(name: Str, known: [Language], listed: [Language] = []) -> Language? {
  claim (result is not none)
    == (known.any(it => is_same_name(it, name)) or listed.any(it => is_same_name(it, name)))
  claim if result is some(found) {
    (known.has(found) or listed.has(found)) and is_same_name(found, name)
  }

  claim if known.any(it => it == name) { result == name }

  if known.first_where(it => it == name) is some(found) { return found }
  if listed.first_where(it => is_same_name(it, name)) is some(found) { return found }
  known.first_where(it => is_same_name(it, name))
}

// An empty field never names a language, even in a tally that already has a blank one.
pub fn read_language(typed: Str, known: [Language], listed: [Language] = []) -> Language? {
  spec wanted = unicode.trim(typed)
  claim result
    == if is_blank(typed) {
      none
    } else if known_spelling(wanted, known, listed: listed) is some(found) {
      some(found)
    } else {
      Language.of(wanted)
    }

  if is_blank(typed) { return none }
  name = unicode.trim(typed)
  if known_spelling(name, known, listed: listed) is some(found) { return found }
  Language.of(name)
}

expect read_language(" tAMIL ", ["Urdu", "Tamil"]) == "Tamil"
expect read_language(" Somali ", ["Urdu", "Tamil"]) == "Somali"
expect read_language("  ", ["Urdu", "Tamil"]) is none

// One of a field's several languages. Its `value` tells whether it was there before the edit.
pub data FieldItem { value: Text, typed: Text }

// Those that were `listed` already aren't read again, since an older tally may have odd spellings.
pub fn read_languages(items: [FieldItem], known: [Language], listed: [Language]) -> List<Language> {
  var languages = List<Language>()
  for item in items {
    kept = listed.first_where(it => it == item.value)
    language = kept else (read_language(item.typed, known, listed: listed) else continue)
    if not languages.has(language) { languages.push(language) }
  }

  languages
}

// Gives each of the `incoming` languages one spelling: a known one, or else the first that came in.
pub data Speller { known: List<Language>, incoming: List<Language> }

pub fn Speller.language(self, given: Language) -> Language {
  // One language never turns into another: it's a spelling of the same name, perhaps trimmed.
  claim result == given
    or result == unicode.trim(given)
    or is_same_name(result, given)
    or @incoming.any(it => is_same_name(it, given) and result == unicode.trim(it))

  if known_spelling(given, @known) is some(found) { return found }
  first = @incoming.first_where(it => is_same_name(it, given)) else given
  Language.of(unicode.trim(first)) else first
}

pub proof fn known_spellings_win(speller: Speller, given: Language) {
  require speller.known.any(it => is_same_name(it, given))
  claim speller.known.has(speller.language(given)) and is_same_name(speller.language(given), given)
}

// Two spellings of a language never come out as two, unless both were known already.
pub proof fn spellings_agree(speller: Speller, one: Language, other: Language) {
  require speller.incoming.has(one) and is_same_name(one, other)
  require every first in speller.known {
    every second in speller.known { first == second or not is_same_name(first, second) }
  }

  claim speller.language(one) == speller.language(other)
}

pub fn Speller.languages(self, given: [Language]) -> List<Language> {
  claim every wanted: Language {
    result.count(it => it == wanted) == Int(given.any(it => @language(it) == wanted))
  }

  var found = List<Language>()
  for spoken in given {
    language = @language(spoken)
    if not found.has(language) { found.push(language) }
  }

  found
}

pub fn Speller.person(self, given: Person) -> Person {
  Person { ..given, languages: @languages(given.languages) }
}

pub fn Speller.visit(self, given: Visit) -> Visit {
  claim (result.date, result.minute, result.was_helped)
    == (given.date, given.minute, given.was_helped)
  claim result.language == @language(given.language)
  claim if given.second is some(other) {
    result.accepts(@language(other))
  } else {
    result.second is none
  }

  given.map_languages(it => @language(it))
}
