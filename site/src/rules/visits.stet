// What staff write down about a customer who asks for help in another language.
import json { Json }
import time { Date }
import ./week { Minute, Weekday, weekday_of }

pub type Language = Text where 1 <= it.size <= 160

// One customer's request, however many languages they accept. It has no room for a name or a note.
pub data Visit {
  date: Date,
  minute: Minute,
  language: Language,
  second: Language? = none,
  was_helped: Bool,
} where second != some(language)

pub Visit is Json

pub fn Visit.weekday(self) -> Weekday { weekday_of(@date) }

pub fn Visit.accepts(self, language: Str) -> Bool { @language == language or @second == language }

pub fn Visit.languages(self) -> List<Language> {
  if @second is some(second) { [@language, second] } else { [@language] }
}

// Counts each visit under the language that was asked for first.
pub fn count_by_language(visits: [Visit]) -> Map<Text, Int> {
  claim every language: Text {
    (result.get(language) else 0) == visits.count(visit => visit.language == language)
  }

  // Nobody is counted twice for accepting two languages, and nobody is dropped.
  claim result.values().sum() == visits.size

  var counts = Map<Text, Int>()
  for visit in visits { counts.get_or_insert(visit.language, 0) += 1 }

  counts
}

pub fn busiest_languages(visits: [Visit]) -> List<(Text, Int)> {
  count_by_language(visits)
    .map((language, count) => (language, count))
    .sorted_by(((language, count)) => (-count, language))
}
