// "Erase everything". The entries go first, so that the roster stays if they won't.
import ./own_tally
import ./undo

pub table NotErased | reason: Str {
  unread            | "This browser wouldn't read the entries, so nothing was erased. Reload, and try again."
  entries_kept      | "The erase failed, since this browser wouldn't erase the entries. Reload, and try again."
  roster_kept       | "The entries were erased, but this browser wouldn't erase the roster. Reload, and try again."
}

pub fn erase_own() {
  if not await own_tally.can_reach_entries() { fail NotErased.unread }

  undo.withdraw()
  if not await own_tally.erase_entries() { fail NotErased.entries_kept }
  own_tally.forget_removals()
  if not own_tally.erase_branch() { fail NotErased.roster_kept }
}
