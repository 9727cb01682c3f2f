// The languages' buttons, and renaming a language.
import ../rules/forms { save_buttons }
import ../rules/language { Language }
import ../rules/renaming { Renaming }
import ./book
import ./own_tally

// Returns false if the user canceled.
pub fn add_language(language: Language) -> Bool {
  (await book.change_branch(it => it.add_buttons([language]))) is not none
}

pub fn choose_languages(chosen: [Language]) {
  (shown, visits) = (copy book.branch.languages, book.entries.values())
  _ = await book.change_branch(it => save_buttons(edit it, shown, chosen, visits))
}

pub table NotRenamed | reason: Str {
  out_of_date        | "The languages have changed in another tab, so nothing was renamed. Try again."
  unread             | "This browser wouldn't read the entries, so nothing was renamed. Reload, and try again."
  unsaved            | "This browser wouldn't save the new name, so nothing was renamed."
}

// Returns false if the user canceled.
pub fn rename_language(renaming: Renaming) -> Bool {
  outcome = await book.change_branch(
    it => {
      was = copy it
      renaming.apply_to(edit it)
      was
    },
    before_saving: () => {
      if book.are_entries_unread { fail NotRenamed.unread }
      if not renaming.still_fits(book.known_languages) { fail NotRenamed.out_of_date }
    },
  )
  before = outcome else return false

  // The branch has far less room than the entries, which mustn't take the new name without it.
  if book.is_branch_unsaved {
    own_tally.put_back_branch(before)
    fail NotRenamed.unsaved
  }

  altered = renaming.altered_entries(book.entries)
  for id, visit in altered { book.set_entry(id, visit) }
  true
}
