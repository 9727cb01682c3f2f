import test_tabs { css }
import ../rules/branch { Branch }
import ../rules/fixtures { branch_text }
import ../visitor {
  click_all, erase_everything, open_small_branch, saved_branch, saved_text, store_text,
}

with test_tabs

test "an entry that can't be read is reported, and is erased with the rest" {
  tab = open_small_branch("records")
  tab.store_file("visits/torn", "nonsense".bytes)
  tab.reload()
  expect tab.has_text(css("main"), "couldn't be read") and tab.count(css("tbody tr")) == 11
  erase_everything(tab)
  expect tab.stored_file("visits/torn") is none
    and not tab.has_text(css("main"), "couldn't be read")
}

test "a roster that can't be read is erased with the rest" {
  tab = open_small_branch("records")
  store_text(tab, branch_text(saved_branch(tab)).replace("540", "9999"))
  erase_everything(tab)
  expect tab.stored(:unsent, "branch.unread") is none
}

test "a damaged entry or roster alone stops no erase, and brings no question before a download" {
  set_time_limit(120s)
  tab = open_small_branch("records")
  if each(true, false) {
    tab.store_file("visits/torn", "nonsense".bytes)
  } else {
    store_text(tab, "nonsense")
  }

  tab.reload()
  click_all(tab, ["Download a backup", "Download a spreadsheet"])
  expect tab.downloads().size == 2
  erase_everything(tab)
  expect tab.count(css(".toast[data-kind=error]"), showing: "erase") == 0
  expect tab.stored_file("visits/0") is none and saved_branch(tab) == Branch()
}

test "after an erase, the browser holds an empty branch and nothing else, whatever it held before" {
  set_time_limit(120s)
  tab = open_small_branch("records")

  // The branch may be sound, damaged, cut short, or from a later page that has more fields.
  (from, to) = each(("", ""), ("540", "9999"), ("]}", ""), (`"name"`, `"role":"teller","name"`))
  if not from.is_empty() {
    store_text(tab, branch_text(saved_branch(tab)).replace(from, to))
  }

  if each(false, true) { tab.reload() }
  if each(false, true) {
    tab.click("Count Feb 19 as a zero")
    if from is "540" | "]}" { tab.click("Replace it") }
  }

  erase_everything(tab)
  expect tab.stored_keys(:unsent) == ["branch"] and saved_branch(tab) == Branch()
  expect tab.stored_keys(:local).is_empty() and tab.stored_file("visits/0") is none
}

test "an erase works after a save has failed, once there's room" {
  set_time_limit(120s)
  tab = open_small_branch("counter")
  tab.set_storage_full(true)
  click_all(tab, ["Tamil", "Nobody could", "Records"])
  tab.set_storage_full(false)
  erase_everything(tab)
  expect tab.count(css(".toast[data-kind=error]"), showing: "erase") == 0
  tab.reload()
  expect tab.is_visible("There are no entries yet.") and saved_branch(tab) == Branch()
}

test "an erase clears a roster that was already damaged when the page opened" {
  tab = open_small_branch("records")
  store_text(tab, "nonsense")
  tab.reload()
  erase_everything(tab)
  expect saved_text(tab) == branch_text(Branch())
    and not tab.has_text(css("main"), "couldn't be read")
}
