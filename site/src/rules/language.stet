// A language's name, and lists of them.

// In Unicode code points.
pub const longest_name = 40

// A size is in bytes, and a code point takes up to four, so the longest name always fits.
pub type Language = Text where 1 <= it.size <= 4 * longest_name

// What to save for a list that was edited from `shown` to `chosen`, and is `saved` by now.
pub fn with_language_edits(
  saved: [Language],
  shown: [Language],
  chosen: [Language],
) -> List<Language> {
  claim every language: Language {
    result.has(language)
      == if shown.has(language) == chosen.has(language) {
        saved.has(language)
      } else {
        chosen.has(language)
      }
  }

  var languages = saved.filter(language => chosen.has(language) or not shown.has(language))
  for language in chosen {
    if not shown.has(language) and not languages.has(language) { languages.push(language) }
  }

  languages
}
