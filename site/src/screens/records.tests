import test_tabs { css }
import ../rules/fixtures { asked }
import ../visitor { click_all, open_small_branch, store_entry }

with test_tabs

test "the calendar shows each kept day's visits, and a blank day can be made a zero" {
  tab = open_small_branch("records")
  expect tab.texts(css(".day.kept, .day[aria-pressed=true]")) == ["2", "0", "2", "1", "2", "3"]
  expect tab.count(css(".day")) == 56 and tab.is_visible("6 days tallied")
  tab.click("Count Feb 19 as a zero")
  expect tab.is_visible("7 days tallied")
  click_all(tab, ["Count Feb 9 as a zero", "Week"])
  expect tab.texts(css("[data-day=tuesday] figcaption span")) == ["2.0 a day over 3 days"]
  expect tab.texts(css("[data-day=friday] figcaption span")) == ["1.5 a day over 2 days"]
}

test "every entry is listed, newest first, and a day whose last entry goes isn't kept" {
  tab = open_small_branch("records")
  rows = tab.texts(css("tbody tr"))
  expect rows.size == 11 and rows[0] == "Feb 26, 2027 5:30 pm Arabic Not helped"
  expect rows[5] == "Feb 22, 2027 11 am Cantonese Mandarin Helped"
  tab.click("Remove Cantonese on Feb 22 at 11 am")
  expect tab.count(css("tbody tr")) == 10 and tab.is_visible("5 days tallied")
}

test "an entry that's put back takes the spelling that its language has by then" {
  tab = open_small_branch("records", visits: [asked("2027-02-22 10:00", "somali")])
  tab.click("Remove somali on Feb 22 at 10 am")
  store_entry(tab, "theirs", asked("2027-02-22 11:00", "Somali"))
  click_all(tab, ["Undo", "Week"])
  expect tab.texts(css(".filter button")) == ["All", "Somali 2"]
}
