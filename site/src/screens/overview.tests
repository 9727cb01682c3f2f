import test_tabs { css }
import ../visitor { open_small_branch }

with test_tabs

test "the summary counts the chosen weeks" {
  tab = open_small_branch("week")
  expect tab.texts(css("hgroup p"))
    == ["10 visits on 6 tallied days. The roster covers 3 and leaves 7 uncovered."]
  tab.click("12 weeks")
  expect tab.texts(css("hgroup p"))
    == ["11 visits on 7 tallied days. The roster covers 3 and leaves 8 uncovered."]

  // February 2 is the first of the last 28 days.
  tab.click("4 weeks")
  expect tab.has_text(css("hgroup p"), "10 visits on 6 tallied days.")
}
