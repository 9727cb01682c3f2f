// The branch and the visits that the page shows. They're either the user's own, which are saved in
// the browser, or the example's, which never are.
import json
import locale
import page
import storage
import time { Date }
import widgets/dialog
import widgets/toasts
import ../rules/backup { Receipt, sort_entries, take_in }
import ../rules/branch { Book, Branch, Saving, languages_in_use }
import ../rules/example { example_book }
import ../rules/forms { save_buttons, save_person_form }
import ../rules/history { History }
import ../rules/language { Language }
import ../rules/mending { respelled, without_blanks }
import ../rules/renaming { Renaming }
import ../rules/roster { Person }
import ../rules/saved_form { SavedBranch }
import ../rules/spelling { Speller }
import ../rules/visits { Visit }
import ./wall_clock

live saved_branch = storage.slot("branch", SavedBranch(Branch()), area: :unsent)
live own_branch = @saved_branch.value.opened()
live saved_visits = storage.records<Visit>("visits")
const entry_prefix = "visits/"

// The ids of the entries that were removed or undone since the last erase. Only the keys matter.
live saved_removals = storage.records<Bool>("removed")
live removed_ids = Set.of(@saved_removals.all.keys() + @saved_removals.unreadable)
live own_entries = @saved_visits.all.filter((id, _) => not @removed_ids.has(id))

pub live has_own = @saved_branch.found is not none or @saved_branch.is_unreadable

var sample: Book? = if @has_own { none } else { example_book(wall_clock.today, wall_clock.minute) }

pub live is_example = @sample is not none
pub live is_loading = not @is_example and (@saved_visits.is_loading or @saved_removals.is_loading)

// The browser refused to read them, which isn't so of one that's only damaged.
pub live are_entries_unread =
  not @is_example and (@saved_visits.is_unavailable or @saved_removals.is_unavailable)

pub live is_damaged = @are_entries_unread
  or (not @is_example and (@saved_branch.is_unreadable or not @saved_visits.unreadable.is_empty()))

pub live setup: Branch = if @sample is some(shown) { shown.branch } else { @own_branch }

pub live entries: Map<Text, Visit> = if @sample is some(shown) {
  shown.visits
} else {
  @own_entries
}

// `staff` is the latest of the `rosters`.
pub live rosters = @setup.rosters
pub live staff = @rosters.staff

// An Undo is withdrawn on the way in and out, or it would be applied to the wrong branch.
pub fn open_example() {
  offer_undo.stop()
  @sample = example_book(wall_clock.today, wall_clock.minute)
}

pub fn open_own() {
  offer_undo.stop()

  // Once a branch has been saved, it's what the page opens with. Another tab may just have saved
  // one, which `set` would wipe.
  if not @has_own {
    @saved_branch.change(_ => {})
  }

  @sample = none
}

// Returns none if the user was asked, and canceled.
fn change_branch<R: Owned>(make_change: pure fn(edit Branch) -> R) -> R? {
  if edit @sample is some(shown) { return make_change(edit shown.branch) }
  if not await may_save_branch() { return none }
  save_branch(make_change)
}

// Saving replaces a branch that can't be read, so that takes a yes.
fn may_save_branch() -> Bool {
  // A tab that was frozen may not have heard of the damage.
  @saved_branch.read_again()
  if not @saved_branch.is_unreadable { return true }
  await dialog.confirm(
    "Replace the roster that can't be read?",
    "This change saves the roster as this page has it. Any other staff, shifts, past rosters, language buttons and quiet days in the saved one will be lost. The entries stay.",
    accept: "Replace it",
    is_destructive: true,
  )
}

// Ask `may_save_branch` first.
fn save_branch<R: Owned>(make_change: pure fn(edit Branch) -> R) -> R {
  answer = @saved_branch.change(saved => {
    var changed = saved.opened()
    returned = make_change(edit changed)
    saved = SavedBranch(changed)
    returned
  })

  replace_if_unreadable()
  answer
}

// The slot skips a save that doesn't alter the value it has, even if what's saved can't be read.
fn replace_if_unreadable() {
  if not @saved_branch.is_unreadable { return }
  _ = Storage.set(:unsent, "branch", json.encode(@saved_branch.value))
  @saved_branch.read_again()
}

fn put_visit(id: Str, given: Visit) {
  visit = speller_for(given.languages()).visit(given)
  if edit @sample is some(shown) {
    shown.visits[id] = visit
  } else {
    @saved_visits.set(id, visit)
    if @removed_ids.has(id) { @saved_removals.remove(id) }
  }
}

fn drop_visit(id: Str) {
  if edit @sample is some(shown) { _ = shown.visits.swap_remove(id) } else { remove_own_entry(id) }
}

// The removal is saved first, or a full disk could take the entry and forget that it was removed.
action remove_own_entry(id: Text) {
  overlap if running

  @saved_removals.set(id, true)
  await until @saved_removals.is_saved
  if @removed_ids.has(id) { @saved_visits.remove(id) }
}

// How to take a change back.
type Undo = drop_visit(Text) | put_visit(Text, Visit) | replace_rosters(History, History)

// Only the latest change is on offer.
action offer_undo(message: Text, undo: Undo) {
  restart if running

  if not await toasts.show_with_button(message, "Undo") { return }
  match undo {
    :drop_visit(id) => drop_visit(id)
    :put_visit(id, visit) => put_visit(id, visit)
    :replace_rosters(before, after) => {
      speller = speller_for(after.everyone().flat_map(person => person.languages))
      _ = await replace_rosters(before, after.map_people(person => speller.person(person)))
    }
  }
}

pub fn record(visit: Visit) {
  id = page.uuid()
  put_visit(id, visit)

  // A mistyped date would otherwise go unnoticed, since the counter lists only today's entries.
  day: Text = if visit.date == wall_clock.today { "today" } else { "on {locale.date(visit.date)}" }
  offer_undo("Counted one visit for {visit.language} {day}.", :drop_visit(id))
}

pub fn remove_entry(id: Str) {
  visit = copy (@entries.get(id) else return)
  drop_visit(id)
  offer_undo("Removed one visit for {visit.language}.", :put_visit(id, visit))
}

pub fn set_quiet(date: Date, is_quiet: Bool) {
  _ = await change_branch(it => it.set_quiet(date, is_quiet))
}

// A language that has left the counter keeps its spelling, in case it comes back.
pub live known_languages = languages_in_use(@setup, @entries.values())

// Another tab may have brought in a language since a form was opened, or something was removed.
fn speller_for(incoming: [Language]) -> Speller { Speller { known: @known_languages, incoming } }

// Returns false if the user canceled.
pub fn add_language(language: Language) -> Bool {
  (await change_branch(it => it.add_buttons([language]))) is not none
}

pub fn choose_languages(chosen: [Language]) {
  (shown, visits) = (copy @setup.languages, @entries.values())
  _ = await change_branch(it => save_buttons(edit it, shown, chosen, visits))
}

pub table NotRenamed | reason: Str {
  out_of_date        | "The languages have changed in another tab, so nothing was renamed. Try again."
  unread             | "This browser wouldn't read the entries, so nothing was renamed. Reload, and try again."
  unsaved            | "This browser wouldn't save the new name, so nothing was renamed."
}

// Returns false if the user canceled.
pub fn rename_language(renaming: Renaming) -> Bool {
  if edit @sample is some(shown) {
    renaming.apply_to(edit shown.branch)
    for id, visit in renaming.altered_entries(shown.visits) { shown.visits[id] = visit }
    return true
  }

  if not await may_save_branch() { return false }
  if @are_entries_unread { fail NotRenamed.unread }
  if not renaming.still_fits(@known_languages) { fail NotRenamed.out_of_date }

  // The branch has far less room than the entries, which mustn't take the new name without it.
  before = copy @saved_branch.value
  save_branch(it => renaming.apply_to(edit it))
  if @saved_branch.has_failed {
    @saved_branch.set(before)
    fail NotRenamed.unsaved
  }

  altered = renaming.altered_entries(@own_entries)
  for id, visit in altered { @saved_visits.set(id, visit) }
  true
}

// Saves a form that was `opened` on a person. Returns none if the user canceled.
pub fn save_person(opened: Person, typed: Person, start: Date?) -> Saving? {
  visits = @entries.values()
  await change_branch(it => save_person_form(edit it, opened, typed, start, visits))
}

pub fn remove_person(person: Person, start: Date?) {
  others = @staff.filter(other => other.id != person.id)
  when: Text = if start is some(day) { " from {locale.date(day)}" } else { "" }
  await change_staff(copy @rosters, start, others, "Took {person.name} off the roster{when}.")
}

// Makes `after` the roster from `start` on, if the rosters are still as they were `before`.
pub fn change_staff(before: History, start: Date?, after: [Person], message: Str) {
  require before.may_start(start)

  var changed = before
  changed.change(start, after)
  if await replace_rosters(before, changed) {
    offer_undo(message, :replace_rosters(changed, before))
  }
}

// Deletes the latest change, if the rosters are still as they were `before`.
pub fn delete_change(before: History) { _ = await replace_rosters(before, before.without_latest()) }

fn replace_rosters(before: History, after: History) -> Bool {
  was_replaced = (await change_branch(it => it.replace_rosters(before, after))) else return false
  if not was_replaced {
    toasts.show("The roster has changed since then, so it was left as it is.", kind: :warning)
  }

  was_replaced
}

// Returns none if the browser won't say. It's slow if there are thousands.
fn stored_entry_ids() -> List<Text>? {
  (try await Storage.files(entry_prefix)).map(((key, _)) => Text(key[entry_prefix.size..]))
}

// A backup could bring back a removed entry, if the browser won't say which those are.
pub live can_add_backup = not @saved_removals.is_unavailable

// A backup goes into the user's own tally, even if they opened the example while it was being read.
// Returns none if they canceled.
pub fn add_backup(opened: Book) -> Receipt? {
  // These two change whichever is showing.
  claim never uses put_visit
  claim never uses change_branch

  // The browser may have an entry that can't be read, or that this tab hasn't heard of.
  has_stored_entries = not @own_entries.is_empty()
    or ((await stored_entry_ids())?.any(id => not @removed_ids.has(id)) else true)
  if not await may_save_branch() { return none }
  wall_clock.refresh()
  (today, now) = (wall_clock.today, wall_clock.minute)
  found = respelled(without_blanks(opened), languages_in_use(@own_branch, @own_entries.values()))
  sorted = sort_entries(@own_entries, @removed_ids, found.visits, today, now)
  has_entries = has_stored_entries or not @own_entries.is_empty()
  for id, visit in sorted.added { @saved_visits.set(id, visit) }
  roster_use = save_branch(it => take_in(edit it, found.branch, today, has_entries))
  Receipt {
    total: opened.visits.size,
    with_language: found.visits.size,
    entries: sorted,
    roster_use,
  }
}

pub table NotErased | reason: Str {
  unread            | "This browser wouldn't read the entries, so nothing was erased. Reload, and try again."
  entries_kept      | "The erase failed, since this browser wouldn't erase the entries. Reload, and try again."
  roster_kept       | "The entries were erased, but this browser wouldn't erase the roster. Reload, and try again."
}

// Returns whether the browser then says that it has none.
fn erase_entries() -> Bool {
  before = copy @saved_visits.all
  var ids = before.keys() + @saved_visits.unreadable

  // It takes another try if this tab hasn't heard of an entry, and another if `has_failed` was left
  // from an earlier save. Listing the files first would be far slower.
  for _ in 0..3 {
    for id in ids { @saved_visits.remove(id) }
    await until @saved_visits.is_saved or @saved_visits.has_failed
    ids = (await stored_entry_ids()) else break
    if ids.is_empty() { return true }
  }

  // They'd otherwise be missing from the screen, and from a backup.
  for id, visit in before { @saved_visits.set(id, visit) }
  false
}

pub fn erase_own() {
  // The browser may have begun to refuse since the entries were read.
  if @are_entries_unread or await Storage.get_file(entry_prefix) is :failed(_) {
    fail NotErased.unread
  }

  offer_undo.stop()
  if not await erase_entries() { fail NotErased.entries_kept }
  for id in copy @removed_ids { @saved_removals.remove(id) }
  erase_branch()
  if @saved_branch.has_failed or @saved_branch.is_unreadable { fail NotErased.roster_kept }
}

fn erase_branch() {
  @saved_branch.set(SavedBranch(Branch()))
  replace_if_unreadable()

  // The slot keeps a copy of any branch that it couldn't wholly read, as in "branch.unread".
  for key in Storage.keys(:unsent) {
    if key.starts_with("branch.") { _ = Storage.set(:unsent, key, none) }
  }
}
