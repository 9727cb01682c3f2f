// Backups, the spreadsheet, and erasing the tally.
import browser
import uploads
import widgets/dialog
import widgets/toasts
import ../rules/branch { Book }
import ../rules/saved_form { write_backup }
import ../rules/spreadsheet { spreadsheet_of }
import ../state/book
import ../state/erasing
import ../state/restoring
import ../state/wall_clock

pub view Safekeeping() {
  <section class="panel stack">
    <h2>"Keep it safe"</h2>
    <p class="footnote">
      "A tally lives only in its browser. A backup can restore it, or bring in another counter's "
      "entries. Its roster and its changes are used only if nobody is on any roster here."
      if book.is_example { " The made-up branch can't be backed up." }
    </p>
    <div class="stack" style.gap="0.5rem">
      <button on.click={await download_spreadsheet()}>"Download a spreadsheet"</button>
      if not book.is_example { <Backups/> }
    </div>
  </section>
}

var chosen_files: List<File> = []
var notice = ""

// This isn't an action of the file button, which replaces its field as soon as a file is chosen.
// A question that was asked from there would be withdrawn.
task open_backups {
  loop {
    await until not @chosen_files.is_empty() and not erase_now.running
    file = @chosen_files.remove(0)
    @notice = (await restoring.add_backup(file)).text() catch refusal { refusal.reason }
  }
}

view Backups() {
  task forget_old_notice { @notice = "" }

  <button on.click={await download_backup()}>"Download a backup"</button>
  <uploads.FileButton accept=".json" multiple={false} on.files={@chosen_files += value}>
    "Add from a backup"
  </uploads.FileButton>
  <button
    class="ghost is-uncovered"
    on.click={
      @notice = ""
      await erase()
    }
  >
    "Erase everything"
  </button>
  <p role="status">{@notice}</p>

  // A large erase takes some seconds, and would take with it whatever was added meanwhile.
  if erase_now.running {
    <dialog aria-label="Erasing" on.cancel={}><p>"Erasing the tally…"</p></dialog>
  }
}

fn download_spreadsheet() {
  if await may_download() {
    give_file(spreadsheet_of(book.entries.values(), book.rosters), "csv")
  }
}

fn download_backup() {
  if not await may_download() { return }
  give_file(write_backup(Book { branch: book.branch, visits: book.entries }), "json")
}

pub fn may_download() -> Bool {
  if not book.are_entries_unread { return true }
  await dialog.confirm(
    "Download an incomplete file?",
    "This browser wouldn't read the saved entries, so the file will lack the entries that can't be read.",
    accept: "Download it",
  )
}

fn give_file(text: Text, extension: Str) {
  prefix = if book.is_example { "made-up-" } else { "" }
  Files.download(File([text], "{prefix}languages-{wall_clock.today}.{extension}"))
}

fn erase() {
  detail = "Every entry, the whole roster and all its changes will go. This can't be undone."
  is_sure = await dialog.confirm("Erase the tally?", detail, accept: "Erase", is_destructive: true)
  if is_sure { erase_now() }
}

action erase_now() {
  skip if running

  await erasing.erase_own() catch refusal {
    // This stays until it's dismissed, whichever screen is showing by then.
    toasts.show(refusal.reason, kind: :error, duration: 0s)
  }
}
