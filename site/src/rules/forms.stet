// Saving a form that has a list of languages. Another tab may have respelled one while the form was
// open, so the list that it began with is respelled too, or that would pass for an edit.
import time { Date }
import ./branch { Branch, Saving, languages_in_use }
import ./language { Language }
import ./person_draft { with_edits }
import ./roster { Person }
import ./spelling { Speller }
import ./visits { Visit }

// "Buttons at the counter" was edited from `shown` to `chosen`.
pub fn save_buttons(edit branch: Branch, shown: [Language], chosen: [Language], visits: [Visit]) {
  speller = speller_in(branch, visits, chosen)
  branch.choose_languages(speller.languages(shown), speller.languages(chosen))
}

// A person's form was edited from `opened` to `typed`.
pub fn save_person_form(
  edit branch: Branch,
  opened: Person,
  typed: Person,
  start: Date?,
  visits: [Visit],
) -> Saving {
  speller = speller_in(branch, visits, typed.languages)
  (shown, edited) = (speller.person(opened), speller.person(typed))
  saved = branch.rosters.everyone().last_where(person => person.id == opened.id) else shown
  branch.save_person(with_edits(saved, shown, edited), saved.languages, start)
}

fn speller_in(branch: Branch, visits: [Visit], incoming: [Language]) -> Speller {
  Speller { known: languages_in_use(branch, visits), incoming }
}
