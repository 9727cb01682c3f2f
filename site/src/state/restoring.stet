// Adding a backup, from the file to the receipt.
import browser
import ../rules/backup { Receipt, sort_entries, take_in }
import ../rules/branch { languages_in_use }
import ../rules/mending { respelled, without_blanks }
import ../rules/saved_form { read_backup }
import ./book
import ./consent
import ./own_tally
import ./wall_clock

pub table NotAdded | reason: Str {
  unread           | "This browser wouldn't say which entries were removed, so nothing was added. Reload the page, and try again."
  not_a_backup     | "That file isn't a backup from this page, so nothing was changed."
  canceled         | "The backup wasn't added, so nothing was changed."
}

// A backup goes into the user's own tally, even if they opened the example while it was being read.
pub fn add_backup(file: File) -> Receipt {
  // These two change whichever is showing.
  claim never uses book.set_entry
  claim never uses book.change_branch

  // It could bring back a removed entry, if the browser won't say which those are.
  if own_tally.are_removals_unread { fail NotAdded.unread }
  text = await Files.read_text(file)
  opened = read_backup(text else "") else fail NotAdded.not_a_backup
  had_entries = await own_tally.may_have_entries()
  if not await consent.may_save_branch() { fail NotAdded.canceled }

  // An entry may have come in during those waits. There are no more, so what's read now stays true.
  has_entries = had_entries or not own_tally.entries.is_empty()
  wall_clock.refresh()
  (today, now) = (wall_clock.today, wall_clock.minute)
  known = languages_in_use(own_tally.branch, own_tally.entries.values())
  found = respelled(without_blanks(opened), known)
  entries = sort_entries(own_tally.entries, own_tally.removed_ids, found.visits, today, now)

  for id, visit in entries.added { own_tally.put_entry(id, visit) }
  roster_use = own_tally.save_branch(it => take_in(edit it, found.branch, today, has_entries))
  Receipt { total: opened.visits.size, with_language: found.visits.size, entries, roster_use }
}
