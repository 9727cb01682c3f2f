// The branch and the visits that the page shows. They're either the user's own, which are saved in
// the browser, or the example's, which never are.
import locale
import page
import time { Date }
import widgets/toasts
import ../rules/branch { Book, Branch, Saving, languages_in_use }
import ../rules/example { example_book }
import ../rules/forms { save_buttons, save_person_form }
import ../rules/history { History }
import ../rules/language { Language }
import ../rules/renaming { Renaming }
import ../rules/roster { Person }
import ../rules/spelling { Speller }
import ../rules/visits { Visit }
import ./consent
import ./own_tally
import ./wall_clock

var example: Book? = if own_tally.exists { none } else { made_up_book() }

pub live is_example = @example is not none
pub live has_own = own_tally.exists

pub live branch: Branch = if @example is some(shown) { shown.branch } else { own_tally.branch }

pub live entries: Map<Text, Visit> = if @example is some(shown) {
  shown.visits
} else {
  own_tally.entries
}

// `staff` is the latest of the `rosters`.
pub live rosters = @branch.rosters
pub live staff = @rosters.staff

// The browser's troubles don't touch the example.
pub live is_loading = not @is_example and own_tally.is_loading
pub live is_damaged = not @is_example and own_tally.is_damaged
pub live are_entries_unread = not @is_example and own_tally.are_entries_unread
pub live is_branch_unsaved = not @is_example and own_tally.is_branch_unsaved

fn made_up_book() -> Book { example_book(wall_clock.today, wall_clock.minute) }

pub fn withdraw_undo() { offer_undo.stop() }

// An Undo is withdrawn on the way in and out, or it would be applied to the wrong branch.
pub fn open_example() {
  offer_undo.stop()
  @example = made_up_book()
}

pub fn open_own() {
  offer_undo.stop()
  own_tally.start()
  @example = none
}

// Every change to what's showing is made by these two.

// Returns none if the user was asked, and canceled. Another tab may have been busy during that
// question, so `before_saving` gets a last chance to fail.
fn change_branch<R: Owned, E>(
  make_change: pure fn(edit Branch) -> R,
  before_saving: fn() fails E = go_ahead,
) -> R? fails E {
  if edit @example is some(shown) { return make_change(edit shown.branch) }
  if not await consent.may_save_branch() { return none }
  before_saving()
  own_tally.save_branch(make_change)
}

fn go_ahead() {}

// Removes the entry if `visit` is none.
fn set_entry(id: Str, visit: Visit?) {
  if edit @example is some(shown) {
    if visit is some(kept) { shown.visits[id] = kept } else { _ = shown.visits.swap_remove(id) }
  } else {
    if visit is some(kept) { own_tally.put_entry(id, kept) } else { own_tally.remove_entry(id) }
  }
}

fn put_visit(id: Str, visit: Visit) { set_entry(id, speller_for(visit.languages()).visit(visit)) }

// How to take a change back.
type Undo = drop_visit(Text) | put_visit(Text, Visit) | replace_rosters(History, History)

// Only the latest change is on offer.
action offer_undo(message: Text, undo: Undo) {
  restart if running

  if not await toasts.show_with_button(message, "Undo") { return }
  match undo {
    :drop_visit(id) => set_entry(id, none)
    :put_visit(id, visit) => put_visit(id, visit)
    :replace_rosters(before, after) => {
      speller = speller_for(after.everyone().flat_map(person => person.languages))
      _ = await replace_rosters(before, after.map_people(person => speller.person(person)))
    }
  }
}

pub fn record(visit: Visit) {
  id = page.uuid()
  put_visit(id, visit)

  // A mistyped date would otherwise go unnoticed, since the counter lists only today's entries.
  day: Text = if visit.date == wall_clock.today { "today" } else { "on {locale.date(visit.date)}" }
  offer_undo("Counted one visit for {visit.language} {day}.", :drop_visit(id))
}

pub fn remove_entry(id: Str) {
  visit = copy (@entries.get(id) else return)
  set_entry(id, none)
  offer_undo("Removed one visit for {visit.language}.", :put_visit(id, visit))
}

pub fn set_quiet(date: Date, is_quiet: Bool) {
  _ = await change_branch(it => it.set_quiet(date, is_quiet))
}

// A language that has left the counter keeps its spelling, in case it comes back.
pub live known_languages = languages_in_use(@branch, @entries.values())

// Another tab may have brought in a language since a form was opened, or something was removed.
fn speller_for(incoming: [Language]) -> Speller { Speller { known: @known_languages, incoming } }

// Returns false if the user canceled.
pub fn add_language(language: Language) -> Bool {
  (await change_branch(it => it.add_buttons([language]))) is not none
}

pub fn choose_languages(chosen: [Language]) {
  (shown, visits) = (copy @branch.languages, @entries.values())
  _ = await change_branch(it => save_buttons(edit it, shown, chosen, visits))
}

pub table NotRenamed | reason: Str {
  out_of_date        | "The languages have changed in another tab, so nothing was renamed. Try again."
  unread             | "This browser wouldn't read the entries, so nothing was renamed. Reload, and try again."
  unsaved            | "This browser wouldn't save the new name, so nothing was renamed."
}

// Returns false if the user canceled.
pub fn rename_language(renaming: Renaming) -> Bool {
  outcome = await change_branch(
    it => {
      was = copy it
      renaming.apply_to(edit it)
      was
    },
    before_saving: () => {
      if @are_entries_unread { fail NotRenamed.unread }
      if not renaming.still_fits(@known_languages) { fail NotRenamed.out_of_date }
    },
  )
  before = outcome else return false

  // The branch has far less room than the entries, which mustn't take the new name without it.
  if @is_branch_unsaved {
    own_tally.put_back_branch(before)
    fail NotRenamed.unsaved
  }

  altered = renaming.altered_entries(@entries)
  for id, visit in altered { set_entry(id, visit) }
  true
}

// Saves a form that was `opened` on a person. Returns none if the user canceled.
pub fn save_person(opened: Person, typed: Person, start: Date?) -> Saving? {
  visits = @entries.values()
  await change_branch(it => save_person_form(edit it, opened, typed, start, visits))
}

pub fn remove_person(person: Person, start: Date?) {
  others = @staff.filter(other => other.id != person.id)
  when: Text = if start is some(day) { " from {locale.date(day)}" } else { "" }
  await change_staff(copy @rosters, start, others, "Took {person.name} off the roster{when}.")
}

// Makes `after` the roster from `start` on, if the rosters are still as they were `before`.
pub fn change_staff(before: History, start: Date?, after: [Person], message: Str) {
  require before.may_start(start)

  var changed = before
  changed.change(start, after)
  if await replace_rosters(before, changed) {
    offer_undo(message, :replace_rosters(changed, before))
  }
}

// Deletes the latest change, if the rosters are still as they were `before`.
pub fn delete_change(before: History) { _ = await replace_rosters(before, before.without_latest()) }

fn replace_rosters(before: History, after: History) -> Bool {
  was_replaced = (await change_branch(it => it.replace_rosters(before, after))) else return false
  if not was_replaced {
    toasts.show("The roster has changed since then, so it was left as it is.", kind: :warning)
  }

  was_replaced
}
