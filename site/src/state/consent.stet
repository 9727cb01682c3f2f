// The question that comes before a roster that can't be read is replaced.
import widgets/dialog
import ./own_tally

pub fn may_save_branch() -> Bool {
  if own_tally.can_read_branch() { return true }
  await dialog.confirm(
    "Replace the roster that can't be read?",
    "This change saves the roster as this page has it. Any other staff, shifts, past rosters, language buttons and quiet days in the saved one will be lost. The entries stay.",
    accept: "Replace it",
    is_destructive: true,
  )
}
