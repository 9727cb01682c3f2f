// The example in README.md, step by step.
import test_tabs { css, open_tab, wait }
import ./rules/fixtures { day }
import ./rules/week { days_after }
import ./visitor { click_all, enter, read_screen, spoken, totals }

with test_tabs

test "README.md's example gives its figures on each day of the week" {
  set_time_limit(5m)

  // The clock starts on Monday, March 1, so March 2 is "before today" from Wednesday on.
  days_later = each(0..7)
  wait(24h * days_later)
  latest = day(if days_later >= 2 { "2027-03-02" } else { "2027-02-23" })

  tab = open_tab("/")
  click_all(tab, ["Start your own tally", "Roster"])
  for (name, language, from, to) in [
    ("Ravi", "Tamil", "09:00", "13:00"),
    ("Mei", "Cantonese", "13:00", "17:00"),
  ] {
    tab.click("Add a person")
    tab.type("Name", name)
    enter(tab, spoken, language)
    tab.click("Tuesday")
    tab.type("Tuesday start", from)
    tab.type("Tuesday end", to)
    tab.click("Save")
  }

  click_all(tab, ["Counter", "It happened earlier"])
  for (weeks_back, at, outcome) in [
    (2, "14:00", "Nobody could"),
    (1, "14:00", "Nobody could"),
    (0, "14:00", "Nobody could"),
    (0, "10:00", "Someone helped"),
  ] {
    tab.click("Tamil")
    tab.type("Date", "{days_after(latest, -7 * weeks_back)}")
    tab.type("Time", at)
    tab.click(outcome)
  }

  expect totals(tab) == "4 visits on 3 tallied days. The roster covers 1 and leaves 3 uncovered."
  expect tab.texts(css(".gaps li"))
    == ["3 Tamil on Tuesdays Uncovered on 3 of 3 tallied Tuesdays 2 pm"]
  expect read_screen(tab, "Swaps", ".choices li") == ["+2 Ravi and Mei Tue · gains 3, loses 1"]
}
