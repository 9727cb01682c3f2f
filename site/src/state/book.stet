// The branch and the entries that the page shows. They're either the user's own, which are saved in
// the browser, or the example's, which never are.
import ../rules/branch { Book, Branch, languages_in_use }
import ../rules/example { example_book }
import ../rules/language { Language }
import ../rules/spelling { Speller }
import ../rules/visits { Visit }
import ./consent
import ./own_tally
import ./undo
import ./wall_clock

var example: Book? = if own_tally.exists { none } else { made_up_book() }

pub live is_example = @example is not none
pub live has_own = own_tally.exists

pub live branch: Branch = if @example is some(shown) { shown.branch } else { own_tally.branch }

pub live entries: Map<Text, Visit> = if @example is some(shown) {
  shown.visits
} else {
  own_tally.entries
}

// `staff` is the latest of the `rosters`.
pub live rosters = @branch.rosters
pub live staff = @rosters.staff

// A language that has left the counter keeps its spelling, in case it comes back.
pub live known_languages = languages_in_use(@branch, @entries.values())

// The browser's troubles don't touch the example.
pub live is_loading = not @is_example and own_tally.is_loading
pub live is_damaged = not @is_example and own_tally.is_damaged
pub live are_entries_unread = not @is_example and own_tally.are_entries_unread
pub live is_branch_unsaved = not @is_example and own_tally.is_branch_unsaved

// For languages that a form or an Undo was holding, which another tab may since have respelled.
pub fn speller_for(incoming: [Language]) -> Speller {
  Speller { known: @known_languages, incoming }
}

fn made_up_book() -> Book { example_book(wall_clock.today, wall_clock.minute) }

// An Undo is withdrawn on the way in and out, or it would be applied to the wrong branch.
pub fn open_example() {
  undo.withdraw()
  @example = made_up_book()
}

pub fn open_own() {
  undo.withdraw()
  own_tally.start()
  @example = none
}

// Every change to what's showing is made by these two.

// Returns none if the user was asked, and canceled. Another tab may have been busy during that
// question, so `before_saving` gets a last chance to fail.
pub fn change_branch<R: Owned, E>(
  make_change: pure fn(edit Branch) -> R,
  before_saving: fn() fails E = go_ahead,
) -> R? fails E {
  if edit @example is some(shown) { return make_change(edit shown.branch) }
  if not await consent.may_save_branch() { return none }
  before_saving()
  own_tally.save_branch(make_change)
}

// What most changes do before saving.
pub fn go_ahead() {}

// Removes the entry if `visit` is none.
pub fn set_entry(id: Str, visit: Visit?) {
  if edit @example is some(shown) {
    if visit is some(kept) { shown.visits[id] = kept } else { _ = shown.visits.swap_remove(id) }
  } else {
    if visit is some(kept) { own_tally.put_entry(id, kept) } else { own_tally.remove_entry(id) }
  }
}
