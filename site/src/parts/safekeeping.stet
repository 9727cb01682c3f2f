// Backups, the spreadsheet, and erasing the tally.
import browser
import json
import uploads
import widgets/dialog
import ../rules/backup { spreadsheet_of }
import ../rules/branch { Book }
import ../state/book
import ../state/wall_clock

pub view Safekeeping() {
  <section class="panel stack">
    <h2>"Keep it safe"</h2>
    <p class="footnote">
      "A tally lives only in its browser. A backup can restore it, or bring in another counter's "
      "entries. Its roster and its changes are used only if nobody is on any roster here."
      if book.is_example { " The made-up branch can't be backed up." }
    </p>
    <div class="stack" style.gap="0.5rem">
      <button on.click={download(spreadsheet_of(book.entries.values(), book.rosters), "csv")}>
        "Download a spreadsheet"
      </button>
      if not book.is_example { <Backups/> }
    </div>
  </section>
}

var chosen_files: List<File> = []
var notice = ""

// This isn't an action of the file button, which replaces its field as soon as a file is chosen.
// A question that was asked from there would be withdrawn.
task open_backups {
  loop {
    await until not @chosen_files.is_empty()
    file = @chosen_files.remove(0)
    @notice = await open_backup(file)
  }
}

// Returns what to tell the user.
fn open_backup(file: File) -> Text {
  if not book.can_add_backup {
    return "This browser wouldn't say which entries were removed, so nothing was added. Reload the page, and try again."
  }

  text = await Files.read_text(file)
  found = json.try_decode<Book>(text else "")
    else return "That file isn't a backup from this page, so nothing was changed."
  receipt = await book.add_backup(found)
  receipt?.text() else "The backup wasn't added, so nothing was changed."
}

view Backups() {
  task forget_old_notice { @notice = "" }

  <button
    on.click={download(json.encode(Book { branch: book.setup, visits: book.entries }), "json")}
  >
    "Download a backup"
  </button>
  <uploads.FileButton accept=".json" multiple={false} on.files={@chosen_files += value}>
    "Add from a backup"
  </uploads.FileButton>
  <button
    class="ghost is-uncovered"
    on.click={
      @notice = ""
      await erase()
    }
  >
    "Erase everything"
  </button>
  <p role="status">{@notice}</p>
}

fn download(text: Text, extension: Str) {
  prefix = if book.is_example { "made-up-" } else { "" }
  Files.download(File([text], "{prefix}languages-{wall_clock.today}.{extension}"))
}

fn erase() {
  detail = "Every entry, the whole roster and all its changes will go. This can't be undone."
  is_sure = await dialog.confirm("Erase the tally?", detail, accept: "Erase", is_destructive: true)
  if is_sure { book.erase_own() }
}
