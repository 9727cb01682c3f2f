import text_search
import widgets/combobox { MultiSelect, Option }
import ../rules/language { Language }
import ../rules/spelling { FieldItem, read_languages }
import ../state/book

// Several languages, picked from those at the counter or typed in.
pub view LanguageField(id: HtmlName, label: Str, chosen: [Language], on.change: List<Language>) {
  var typed = ""
  live suggestions = book.branch.languages.sorted()
    .filter(it => not chosen.has(it) and text_search.contains(it, @typed))
    .map(option_for)

  // MultiSelect starts on its first option, and Enter takes that. So the first is what was typed,
  // under a value that no language has, and the style sheet hides it.
  live options: List<Option> = if @suggestions.is_empty() {
    []
  } else {
    [Option { value: "", label: @typed }][..] + @suggestions
  }

  <div class="stack" style.gap="0.4rem">
    <label for={id}>{label}</label>
    <MultiSelect
      id={id}
      allows_custom={true}
      chosen={chosen.map(option_for)}
      options={@options}
      on.search={@typed = value}
      on.change={on.change(languages_in(value, chosen))}
    />
  </div>
}

fn option_for(language: Language) -> Option { Option { value: language, label: language } }

fn languages_in(options: [Option], chosen: [Language]) -> List<Language> {
  items = options.map(option => FieldItem { value: option.value, typed: option.label })
  read_languages(items, book.known_languages, chosen)
}
