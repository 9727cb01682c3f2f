// What staff write down about a customer who asks for help in another language.
import json { Json }
import time { Date }
import ./language { Language }
import ./week { Minute, Weekday, weekday_of }

// One customer's request, however many languages they accept. It has no room for a name or a note.
pub data Visit {
  date: Date,
  minute: Minute,
  language: Language,
  second: Language? = none,
  was_helped: Bool,
} where second != some(language)

pub Visit is Json

pub fn Visit.weekday(self) -> Weekday { weekday_of(@date) }

pub fn Visit.accepts(self, language: Str) -> Bool { @language == language or @second == language }

pub fn Visit.languages(self) -> List<Language> {
  if @second is some(second) { [@language, second] } else { [@language] }
}

// A visit whose two languages become one has no second.
pub fn Visit.map_languages(self, revise: pure fn(Language) -> Language) -> Visit {
  language = revise(@language)
  second = @second.map(it => revise(it))
  Visit { ..self, language, second: if second == language { none } else { second } }
}

// Each language that any of the visits accepts, once.
pub fn languages_accepted(visits: [Visit]) -> List<Language> {
  claim every language: Language {
    result.count(it => it == language) == Int(visits.any(visit => visit.accepts(language)))
  }

  claim every language: Language {
    result.has(language) == visits.any(visit => visit.accepts(language))
  }

  var found = List<Language>()
  for visit in visits {
    if not found.has(visit.language) { found.push(visit.language) }
    if visit.second is some(second) and not found.has(second) { found.push(second) }
  }

  found
}

// Counts each visit under the language that was asked for first.
pub fn count_by_language(visits: [Visit]) -> Map<Text, Int> {
  claim every language: Text {
    (result.get(language) else 0) == visits.count(visit => visit.language == language)
  }

  // Nobody is counted twice for accepting two languages, and nobody is dropped.
  claim result.values().sum() == visits.size
  claim every _, count in result { count > 0 }
  claim every visit in visits { result.has(visit.language) }

  var counts = Map<Text, Int>()
  for visit in visits { counts.get_or_insert(visit.language, 0) += 1 }

  counts
}

pub fn busiest_languages(visits: [Visit]) -> List<(Text, Int)> {
  claim every row in result { 0 < row.1 == visits.count(visit => visit.language == row.0) }
  claim every visit in visits { result.any(row => row.0 == visit.language) }
  claim result.sum(row => row.1) == visits.size
  claim every i in 1..result.size { result[i - 1].1 >= result[i].1 }

  count_by_language(visits)
    .map((language, count) => (language, count))
    .sorted_by(((language, count)) => (-count, language))
}
