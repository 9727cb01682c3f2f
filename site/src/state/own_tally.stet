// The user's own tally, as the browser keeps it. No other file uses the browser's storage.
import json
import storage
import ../rules/branch { Branch }
import ../rules/saved_form { SavedBranch }
import ../rules/visits { Visit }

const entry_prefix = "visits/"

live saved_branch = storage.slot("branch", SavedBranch(Branch()), area: :unsent)
live saved_visits = storage.records<Visit>("visits")

// The ids of the entries that were removed or undone since the last erase. Only the keys matter.
live saved_removals = storage.records<Bool>("removed")

pub live branch = @saved_branch.value.opened()
pub live removed_ids = Set.of(@saved_removals.all.keys() + @saved_removals.unreadable)
pub live entries = @saved_visits.all.filter((id, _) => not @removed_ids.has(id))

pub live exists = @saved_branch.found is not none or @saved_branch.is_unreadable
pub live is_loading = @saved_visits.is_loading or @saved_removals.is_loading
pub live is_branch_unsaved = @saved_branch.has_failed

// The browser refused to read what's unread, which isn't so of what's only damaged.
pub live are_removals_unread = @saved_removals.is_unavailable
pub live are_entries_unread = @saved_visits.is_unavailable or @are_removals_unread

pub live is_damaged =
  @are_entries_unread or @saved_branch.is_unreadable or not @saved_visits.unreadable.is_empty()

// Once a branch has been saved, it's what the page opens with. Another tab may just have saved one,
// which `set` would wipe.
pub fn start() {
  if not @exists {
    @saved_branch.change(_ => {})
  }
}

// It's read again, since a tab that was frozen may not have heard of the damage.
pub fn can_read_branch() -> Bool {
  @saved_branch.read_again()
  not @saved_branch.is_unreadable
}

// This replaces a branch that can't be read, so ask `consent.may_save_branch` first.
pub fn save_branch<R: Owned>(make_change: pure fn(edit Branch) -> R) -> R {
  answer = @saved_branch.change(saved => {
    var changed = saved.opened()
    returned = make_change(edit changed)
    saved = SavedBranch(changed)
    returned
  })

  replace_if_unreadable()
  answer
}

// Takes back a change that the browser wouldn't save.
pub fn put_back_branch(before: Branch) { @saved_branch.set(SavedBranch(before)) }

// The slot skips a save that doesn't alter the value it has, even if what's saved can't be read.
fn replace_if_unreadable() {
  if not @saved_branch.is_unreadable { return }
  _ = Storage.set(:unsent, "branch", json.encode(@saved_branch.value))
  @saved_branch.read_again()
}

pub fn put_entry(id: Str, visit: Visit) {
  @saved_visits.set(id, visit)
  if @removed_ids.has(id) { @saved_removals.remove(id) }
}

// The removal is saved first, or a full disk could take the entry and forget that it was removed.
pub action remove_entry(id: Text) {
  overlap if running

  @saved_removals.set(id, true)
  await until @saved_removals.is_saved
  if @removed_ids.has(id) { @saved_visits.remove(id) }
}

// The browser may have an entry that can't be read, or that this tab hasn't heard of, or may not
// say. Asking it is slow, so that's only done if this tab knows of none.
pub fn may_have_entries() -> Bool {
  if not @entries.is_empty() { return true }
  ids = (await stored_entry_ids()) else return true
  ids.any(id => not @removed_ids.has(id))
}

// Returns none if the browser won't say. It's slow if there are thousands.
fn stored_entry_ids() -> List<Text>? {
  (try await Storage.files(entry_prefix)).map(((key, _)) => Text(key[entry_prefix.size..]))
}

// The browser may have begun to refuse since the entries were read. The quickest way to find out is
// to ask for a file that's never there, which is `:missing` unless it refuses.
pub fn can_reach_entries() -> Bool {
  not @are_entries_unread and await Storage.get_file(entry_prefix) is not :failed(_)
}

// Returns whether the browser then says that it has none.
pub fn erase_entries() -> Bool {
  before = copy @saved_visits.all
  var ids = before.keys() + @saved_visits.unreadable

  // It takes another try if this tab hasn't heard of an entry, and another if `has_failed` was left
  // from an earlier save. Listing the files first would be far slower.
  for _ in 0..3 {
    for id in ids { @saved_visits.remove(id) }
    await until @saved_visits.is_saved or @saved_visits.has_failed
    ids = (await stored_entry_ids()) else break
    if ids.is_empty() { return true }
  }

  // They'd otherwise be missing from the screen, and from a backup.
  for id, visit in before { @saved_visits.set(id, visit) }
  false
}

pub fn forget_removals() {
  for id in copy @removed_ids { @saved_removals.remove(id) }
}

// Returns whether the browser took the empty one.
pub fn erase_branch() -> Bool {
  @saved_branch.set(SavedBranch(Branch()))
  replace_if_unreadable()

  // The slot keeps a copy of any branch that it couldn't wholly read, as in "branch.unread".
  for key in Storage.keys(:unsent) {
    if key.starts_with("branch.") { _ = Storage.set(:unsent, key, none) }
  }

  not @saved_branch.has_failed and not @saved_branch.is_unreadable
}
