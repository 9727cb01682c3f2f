import test_tabs { open_tab }
import ../visitor { click_all, totals }

with test_tabs

test "the made-up branch takes an entry, its removal and an Undo, and saves none of them" {
  set_time_limit(120s)
  (before, after) = ("348 visits on 37 tallied days.", "349 visits on 38 tallied days.")
  tab = open_tab("/")
  expect totals(tab).starts_with(before)
  click_all(tab, ["Counter", "Arabic", "Nobody could"])
  expect totals(tab).starts_with("{after} The latest roster covers 284 and")
  click_all(tab, ["Counter", "Remove Arabic at 9 am"])
  expect totals(tab).starts_with(before)
  tab.click("Undo")
  expect totals(tab).starts_with(after)

  tab.reload()
  expect totals(tab).starts_with(before)
  expect tab.stored_keys(:unsent).is_empty() and tab.stored_keys(:local).is_empty()
  tab.click("Start your own tally")
  expect totals(tab).starts_with("0 visits")
}
