// Today is Monday, March 1, 2027. Mei works Monday 9 to 5 and Tuesday 1 to 5, and Ravi, who speaks
// Tamil, works Tuesday 9 to 1 and Friday 9 to 3.
import test_tabs { BrowserTab, css, open_tab }
import ../rules/fixtures { asked, day }
import ../visitor {
  add_backup, click_all, download, enter, erase_everything, names, open_branch, spoken, swap_from,
  swap_visits, swapped_from, totals,
}

with test_tabs

// For each change: its day, its verdict, the result and what was expected, and then the visits
// gained, the visits lost and the benefit.
fn summaries(tab: BrowserTab) -> List<Text> {
  tab.click("Changes")
  List.filled_by(tab.count(css(".change")), i => {
    parts = ".change:nth-of-type({i + 1}) :is(h2, .badge, .figure, .figures dd)"
    tab.texts(css(parts)).join(" | ")
  })
}

const first_swap = "From February 1, 2027 | Helping | 0.7 | 1.0 | 3 | 1 | 2"
const moved = css(".moved tbody tr")

fn open_after_swap() -> BrowserTab {
  tab = open_branch("swaps", visits: swap_visits)
  swap_from(tab, "2027-02-01")
  tab
}

fn set_hours(tab: BrowserTab, name: Str, day: Str, from: Str, to: Str, start: Str) {
  click_all(tab, ["Roster", "Edit {name}"])
  tab.type("{day} start", from)
  tab.type("{day} end", to)
  if tab.is_visible("From a day") { tab.click("From a day") }
  tab.type("Starting day", start)
  tab.click("Save")
}

test "a swap from a past day is judged on its kept days, whichever weeks are chosen" {
  set_time_limit(120s)
  tab = open_after_swap()
  expect totals(tab).contains("covers 6 and leaves 1 uncovered. As worked: 3 covered and 4")
  expect tab.has_text(css(".footnote"), ", 1 covered visit got no help")
  tab.click("4 weeks")
  expect summaries(tab) == [first_swap]
  expect tab.texts(moved) == ["Mei Tue 1 pm–5 pm Tue 9 am–1 pm", "Ravi Tue 9 am–1 pm Tue 1 pm–5 pm"]
  expect tab.is_visible("Of the 3 gained, 2 got help. Tallied: 3 Tuesdays.")
  expect tab.is_visible("0.3 a week worse than expected.")

  click_all(tab, ["Records", "Count Feb 9 as a zero"])
  expect summaries(tab) == ["From February 1, 2027 | Helping | 0.5 | 1.0 | 3 | 1 | 2"]
}

test "a later change on another weekday is listed first, and leaves the swap's figures alone" {
  set_time_limit(120s)
  tab = open_after_swap()
  set_hours(tab, "Ravi", "Friday", "09:00", "17:00", "2027-02-08")
  expect summaries(tab)
    == ["From February 8, 2027 | Too early to tell | No figure | No figure | 0 | 0 | 0", first_swap]
  expect tab.texts(moved)[0] == "Ravi Fri 9 am–3 pm Fri 9 am–5 pm" and tab.count(moved) == 3
}

test "a removal ends the swap's results, until it's deleted" {
  set_time_limit(120s)
  tab = open_after_swap()
  click_all(tab, ["Roster", "Edit Ravi"])
  tab.type("Starting day", "2027-02-22")
  tab.click("Remove")
  expect totals(tab).contains("covers 0 and leaves 7 uncovered. As worked: 3 covered and 4")
  set_hours(tab, "Mei", "Monday", "10:00", "17:00", "2027-02-15")
  expect tab.has_text(css("dialog .alert"), "can't start before the latest change")
  click_all(tab, ["Cancel", "Changes", "Delete this change", "Cancel"])
  expect summaries(tab) == [
    "From February 22, 2027 | Too early to tell | No figure | No figure | 0 | 0 | 0",
    "From February 1, 2027 | Too early to tell | 1.5 | 1.0 | 3 | 0 | 3",
  ]
  expect tab.texts(moved)[0] == "Ravi Tue 1 pm–5 pm Fri 9 am–3 pm Not on the roster"

  click_all(tab, ["Delete this change", "Delete it"])
  expect names(tab) == ["Mei", "Ravi"] and summaries(tab) == [first_swap]
}

// For each change, newest first, what it says was cut short.
fn endings(tab: BrowserTab) -> List<List<Text>> {
  tab.click("Changes")
  List.filled_by(tab.count(css(".change")), i => {
    tab.texts(css(".change:nth-of-type({i + 1}) .cut-short")).map(it => Text(it.cut_text(", so").0))
  })
}

test "a card says which later change ended its Tuesdays, and nothing of one that alters Fridays" {
  set_time_limit(120s)
  tab = open_after_swap()
  click_all(tab, ["Roster", "Edit Ravi"])
  tab.type("Starting day", "2027-02-22")
  tab.click("Remove")
  expect endings(tab) == [[], ["The change from February 22, 2027 ended its Tuesdays"]]

  click_all(tab, ["Delete this change", "Delete it"])
  set_hours(tab, "Ravi", "Friday", "09:00", "17:00", "2027-02-22")
  expect endings(tab) == [[], []]
}

test "each weekday is ended by the first later change to alter it, which may not have started" {
  set_time_limit(120s)
  tab = open_branch("roster", visits: swap_visits)
  for (name, day, to, start) in [
    ("Mei", "Monday", "16:00", "2027-02-01"),
    ("Mei", "Tuesday", "16:00", "2027-02-01"),
    ("Ravi", "Friday", "16:00", "2027-02-01"),
    ("Ravi", "Friday", "17:00", "2027-03-01"),
    ("Ravi", "Tuesday", "17:00", "2027-03-01"),
    ("Mei", "Monday", "17:00", "2027-03-02"),
    ("Mei", "Tuesday", "17:00", "2027-03-02"),
  ] {
    set_hours(tab, name, day, "09:00", to, start)
  }

  expect endings(tab) == [
    [],
    ["The change from March 2, 2027 will end its Tuesdays"],
    [
      "The change from March 1, 2027 ended its Tuesdays and Fridays",
      "The change from March 2, 2027 will end its Mondays",
    ],
  ]
}

test "a yes deletes nothing if another tab has made or deleted a change since the question" {
  set_time_limit(120s)
  tab = open_after_swap()
  set_hours(tab, "Ravi", "Friday", "09:00", "17:00", "2027-02-08")
  click_all(tab, ["Changes", "Delete this change"])
  other = open_tab("/?screen=changes")
  (steps, count): (List<Text>, Int) =
    each((["Delete this change", "Delete it"], 1), (["Roster", "Edit Mei", "Remove"], 3))
  click_all(other, steps)
  tab.click("Delete it")
  expect tab.is_visible("The roster has changed since then, so it was left as it is.")
  expect summaries(tab).size == count
}

test "a change that hasn't started has only what's expected, and Undo takes it off the list" {
  set_time_limit(120s)
  tab = open_branch("swaps", visits: swap_visits)
  swap_from(tab, "2027-03-08")
  expect summaries(tab) == ["From March 8, 2027 | Not started | No figure | 0.8"]
  tab.click("Undo")
  expect summaries(tab).is_empty() and tab.has_text(css(".empty"), "There are no changes yet.")
}

test "a new name and language hold on both sides of a change" {
  set_time_limit(120s)
  tab = open_after_swap()
  click_all(tab, ["Roster", "Edit Mei"])
  tab.type("Name", "Mei L.")
  enter(tab, spoken, "tamil")
  tab.click("Save")
  expect totals(tab).contains("As worked: 7 covered and 0 uncovered.")
  expect summaries(tab) == ["From February 1, 2027 | No difference | 0.0 | 0.0 | 0 | 0 | 0"]
  expect tab.texts(css(".moved b")) == ["Mei L.", "Ravi"] and tab.is_visible("Just as expected.")
}

test "an erase takes the changes, and a backup brings them back with the same figures" {
  set_time_limit(120s)
  tab = open_after_swap()
  backup = download(tab, "backup")
  erase_everything(tab)
  expect summaries(tab).is_empty()
  tab.click("Records")
  add_backup(tab, backup)
  expect summaries(tab) == [first_swap]
}

test "two people's forms make one change, which can hurt, and goes when both are put back" {
  set_time_limit(120s)
  tab = open_branch(
    "roster",
    visits: ["09", "16", "23"].map(it => asked("2027-02-{it} 10:00", "Tamil")),
  )
  set_hours(tab, "Mei", "Tuesday", "09:00", "13:00", "2027-02-01")
  set_hours(tab, "Ravi", "Tuesday", "13:00", "17:00", "2027-02-01")
  expect summaries(tab) == ["From February 1, 2027 | Hurting | −1.0 | No figure | 0 | 3 | −3"]
  set_hours(tab, "Mei", "Tuesday", "13:00", "17:00", "2027-02-01")
  set_hours(tab, "Ravi", "Tuesday", "09:00", "13:00", "2027-02-01")
  expect summaries(tab).is_empty()
}

test "a swap across two days divides each by its own kept days, and needs three of both" {
  set_time_limit(120s)
  visits = ["01", "08", "15", "22", "05"].map(it => asked("2027-02-{it} 10:00", "Tamil"))
  tab = open_branch("records", visits: visits)
  tab.click("Count Feb 12 as a zero")
  swap_from(tab, "2027-02-01")
  expect summaries(tab)
    == ["From February 1, 2027 | Too early to tell | 0.5 | No figure | 4 | 1 | 3"]
  expect tab.texts(moved) == ["Mei Mon 9 am–5 pm Fri 9 am–3 pm", "Ravi Fri 9 am–3 pm Mon 9 am–5 pm"]
  click_all(tab, ["Records", "Count Feb 19 as a zero"])
  expect summaries(tab) == ["From February 1, 2027 | Helping | 0.7 | No figure | 4 | 1 | 3"]
}

test "on a phone, the two bars go from one zero line, each as long as its figure" {
  set_time_limit(120s)
  tab = open_branch("changes", branch: swapped_from("2027-02-17"), visits: swap_visits)
  tab.resize(360, 740)
  expect tab.texts(css(".figure")) == ["−1.0", "1.2"]
  result = tab.bounding_box(css(".track .result"))
  expected = tab.bounding_box(css(".track i:not(.result)"))
  expect (result.x + result.width - expected.x).abs() < 1.0
  expect result.width > 50.0 and (result.width * 1.2 - expected.width).abs() < 1.0
  expect not tab.overflows_horizontally(css("html"))
}
