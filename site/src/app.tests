import test_tabs { css, open_tab }

with test_tabs

const nothing_yet = "0 visits on 0 tallied days. The roster covers 0 and leaves 0 uncovered."

test "a first visit shows the example, and none of it gets into one's own tally" {
  tab = open_tab("/")
  expect tab.is_visible("This is a made-up branch.")
  tab.click("Start your own tally")
  tab.visit("/?screen=week")
  expect not tab.is_visible("This is a made-up branch.")
  expect tab.texts(css("hgroup p")) == [nothing_yet]

  tab.click("See the example branch")
  expect tab.texts(css("hgroup p")) != [nothing_yet]
  tab.click("Back to your own tally")
  expect tab.texts(css("hgroup p")) == [nothing_yet]
}

test "a saved branch that can't be read is reported, and not hidden behind the example" {
  tab = open_tab("/")
  tab.store(:unsent, "branch", "nonsense")
  tab.reload()
  expect tab.has_text(css(".alert"), "couldn't be read")
}
