import test_tabs { BrowserTab, css, open_tab }
import ../rules/branch { Book }
import ../rules/fixtures { asked, branch_text }
import ../rules/saved_form { write_backup }
import ../visitor {
  add_backup, click_all, download, names, open_branch, open_small_branch, rename, saved_branch,
  saved_text, store_branch, store_text,
}

with test_tabs

const warning = "Some of what this browser saved couldn't be read, and is left out."
const question = "Replace the roster that can't be read?"

test "a roster that can't be read is replaced only after a yes, and entries need no question" {
  set_time_limit(120s)
  tab = open_branch("records")
  backup = download(tab, "backup")
  damaged = branch_text(saved_branch(tab)).replace("540", "9999")
  store_text(tab, damaged)
  tab.reload()
  click_all(tab, ["Counter", "Tamil", "Nobody could", "Remove Tamil at 9 am", "Undo"])
  expect tab.texts(css(".today li")) == ["9 am Tamil Not helped"] and not tab.is_visible(question)

  click_all(tab, ["Records", "Count Feb 19 as a zero"])
  expect saved_text(tab) == damaged
  expect tab.is_visible(question) and tab.has_text(css("dialog"), "will be lost")
  tab.click("Cancel")
  tab.reload()
  expect tab.is_visible(warning) and tab.count(css(".day[aria-pressed=true]")) == 0
  expect saved_text(tab) == damaged

  add_backup(tab, backup)
  tab.click("Replace it")
  expect names(tab) == ["Mei", "Ravi"] and not tab.is_visible(warning)
}

type Change =
  | quiet_today
  | quiet_day
  | new_button
  | drop_button
  | new_person
  | removal
  | undo_removal
  | swap
  | deletion
  | rename
  | join
  | backup

// Takes a change up to its last step, which it returns.
fn prepare(tab: BrowserTab, change: Change) -> Text {
  match change {
    :quiet_today => {
      tab.click("Counter")
      "We kept the tally today, and nobody asked"
    }
    :quiet_day => "Count Feb 19 as a zero"
    :new_button => {
      click_all(tab, ["Counter", "Another language"])
      tab.type("Language", "Somali")
      "Add"
    }
    :drop_button => {
      tab.click("Roster")
      css(".chip:first-child .chip-remove")
    }
    :new_person => {
      click_all(tab, ["Roster", "Add a person"])
      tab.type("Name", "Sam")
      "Save"
    }
    :removal => {
      click_all(tab, ["Roster", "Edit Mei"])
      "Remove"
    }
    :undo_removal => {
      click_all(tab, ["Roster", "Edit Mei", "Remove"])
      "Undo"
    }
    :swap => {
      click_all(tab, ["Swaps", "Put it in the roster"])
      "Swap their shifts"
    }
    :deletion => {
      click_all(tab, [
        "Swaps",
        "Put it in the roster",
        "Swap their shifts",
        "Changes",
        "Delete this change",
      ])
      "Delete it"
    }
    :rename => {
      tab.click("Roster")
      tab.type("Language to rename", "Tamil")
      tab.type("New name", "Tamizh")
      "Rename"
    }
    :join => {
      rename(tab, "Tamil", "Urdu")
      "Join them"
    }
    :backup => ""
  }
}

test "every change to a damaged roster asks, even if it's unheard of, and Cancel changes nothing" {
  set_time_limit(5m)
  (change, is_heard, answer) = (each(Change.all), each(true, false), each("Cancel", "Replace it"))
  tab = open_small_branch("records")
  var theirs = Book { branch: saved_branch(tab), visits: Map() }
  theirs.visits["theirs"] = asked("2027-02-22 10:00", "Tamil")
  last_step = prepare(tab, change)
  store_text(tab, "nonsense", is_heard: is_heard)
  if change == :backup { add_backup(tab, write_backup(theirs)) } else { tab.click(last_step) }

  expect saved_text(tab) == "nonsense" and tab.is_visible(question)

  tab.click(css("dialog.confirm button", text: answer))
  is_kept = answer == "Cancel"
  expect (saved_text(tab) == "nonsense") == is_kept
  expect tab.has_text(css("main"), warning) == is_kept
  expect (tab.stored_file("visits/theirs") is not none) == (change == :backup and not is_kept)
  if change is :rename | :join {
    expect (tab.stored_file("visits/0")?.text() else "").contains("\"Tamil\"") == is_kept
  }

  if change == :quiet_today { expect tab.is_checked(last_step) != is_kept }
  if change == :drop_button {
    expect tab.count(css(".chip")) == if is_kept { 12 } else { 11 }
  }
}

test "leaving the example never saves over a damaged roster that it hasn't heard of" {
  tab = open_tab("/")
  store_text(tab, "nonsense", is_heard: false)
  tab.click("Start your own tally")
  expect saved_text(tab) == "nonsense" and tab.is_visible(warning)
}

test "a yes doesn't wipe a roster that another tab mended while the question was open" {
  tab = open_small_branch("records")
  mended = saved_branch(tab)
  store_text(tab, "nonsense")
  tab.reload()
  tab.click("Count Feb 19 as a zero")
  store_branch(tab, mended, is_heard: each(true, false))
  tab.click("Replace it")
  expect saved_branch(tab).rosters.staff == mended.rosters.staff
    and saved_branch(tab).quiet_days.size == 2
}
