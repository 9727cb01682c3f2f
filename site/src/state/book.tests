import json
import test_tabs { css }
import ../visitor { open_with_only, saved_branch }

with test_tabs

const warning = "Some of what this browser saved couldn't be read, and is left out."
const question = "Replace the roster that can't be read?"

test "a roster that can't be read is replaced only after a yes, and entries need no question" {
  set_time_limit(120s)
  tab = open_with_only([], "records")
  tab.click("Download a backup")
  damaged = json.encode(saved_branch(tab)).replace("540", "9999")
  tab.store(:unsent, "branch", damaged)
  for step in ["Counter", "Tamil", "Nobody could", "Remove Tamil at 9 am", "Undo"] {
    tab.click(step)
  }

  expect tab.texts(css(".today li")) == ["9 am Tamil Not helped"] and not tab.is_visible(question)

  for step in ["Records", "Count Feb 19 as a zero"] { tab.click(step) }
  expect tab.stored(:unsent, "branch") == damaged
  expect tab.is_visible(question) and tab.has_text(css("dialog"), "will be lost")
  tab.click("Cancel")
  tab.reload()
  expect tab.is_visible(warning) and tab.count(css(".day[aria-pressed=true]")) == 0
  expect tab.stored(:unsent, "branch") == damaged

  visitor.add_backup(tab, tab.downloads()[0].body)
  for step in ["Replace it", "Roster"] { tab.click(step) }
  expect tab.texts(css(".who button")) == ["Mei", "Ravi"] and not tab.is_visible(warning)
}
