import test_tabs { css, open_tab }
import ../rules/branch { Branch }
import ../rules/fixtures { day, staffed_by, teller }
import ../visitor {
  buttons, click_all, enter, names, open_branch, open_empty_branch, open_small_branch, saved_branch,
  spoken, store_branch, swap_visits, swapped_from, totals,
}

with test_tabs

test "a new person's shifts are saved, and cover the visits in their language" {
  tab = open_small_branch("roster")
  tab.click("Add a person")
  tab.type("Name", " Amal ")
  enter(tab, spoken, "arabic")
  tab.click("Friday")
  tab.type("Friday end", "17:45")
  tab.click("Save")
  tab.reload()
  expect tab.texts(css("tbody tr"))[0]
    == "Amal Arabic off off off off 9 am–5:45 pm off off 8 h 45 min"
  expect totals(tab).contains("covers 4 and leaves 6 uncovered")
}

test "a form with a mistake says what it is, and Cancel leaves no trace" {
  tab = open_small_branch("roster")
  click_all(tab, ["Add a person", "Save"])
  expect tab.is_visible("Give a name or initials.")
  tab.type("Name", "MEI")
  tab.click("Save")
  expect tab.has_text(css("dialog .alert"), "Someone else has that name.")
  tab.type("Name", "Mei L")
  tab.click("Monday")
  tab.type("Monday end", "09:00")
  tab.click("Save")
  expect tab.is_visible("Monday's shift has to end after it starts.")
  tab.type("Monday end", "")
  tab.click("Save")
  expect tab.is_visible("Monday's shift needs a start and an end.")
  tab.click("Cancel")
  expect names(tab) == ["Mei", "Ravi"]
  tab.click("Add a person")
  expect tab.value("Name") == ""
}

test "a name is refused even if another tab took it too recently for this one to have heard" {
  tab = open_empty_branch("roster")
  tab.click("Add a person")
  tab.type("Name", "mei")
  theirs = staffed_by([teller("Mei", [], [])])
  store_branch(tab, theirs, is_heard: false)
  tab.click("Save")
  expect tab.has_text(css("dialog"), "Someone else has that name.")
  tab.reload()
  expect names(tab) == ["Mei"]
}

test "a person can be renamed, removed and put back" {
  tab = open_small_branch("roster")
  tab.click("Edit Mei")
  tab.type("Name", "May")
  click_all(tab, ["Save", "Edit May", "Remove"])
  expect names(tab) == ["Ravi"]
  tab.click("Undo")
  expect names(tab) == ["May", "Ravi"]
}

test "Undo doesn't erase what another tab has done since" {
  first = open_small_branch("roster")
  second = open_tab("/?screen=roster")
  second.click("Edit Ravi")
  click_all(first, ["Edit Mei", "Remove"])
  second.type("Name", "Ravi S")
  second.click("Save")
  first.click("Undo")
  expect first.is_visible("The roster has changed since then, so it was left as it is.")
  expect names(first) == ["Ravi S"]
}

test "a language that leaves the counter keeps its entries" {
  tab = open_small_branch("roster")
  tab.click(css(".chip:nth-child(10) .chip-remove"))

  // Saving someone who already spoke it doesn't bring it back.
  click_all(tab, ["Edit Ravi", "Save"])
  expect buttons(tab).size == 11 and not tab.is_visible("Tamil")
  tab.click("Week")
  expect tab.is_visible("Tamil on Tuesdays")
}

test "taking one language off the counter leaves one that another tab has just added" {
  tab = open_empty_branch("roster")
  theirs = Branch { ..Branch(), languages: ["Arabic", "Somali"] }
  store_branch(tab, theirs, is_heard: false)
  tab.click(css(".chip:first-child .chip-remove"))
  expect buttons(tab) == ["Somali"]
}

test "a new language that's typed twice in one form is one language" {
  tab = open_empty_branch("roster")
  tab.click("Add a person")
  tab.type("Name", "Amina")
  for typed in ["Yorùbá", "yorùbá", "Yoru\u{300}ba\u{301}"] { enter(tab, spoken, typed) }

  tab.click("Save")
  expect tab.texts(css(".who small")) == ["Yorùbá"]
  expect buttons(tab)[12..] == ["Yorùbá"]
}

test "a person's language takes the spelling that another tab gave it while the form was open" {
  tab = open_empty_branch("roster")
  tab.click("Add a person")
  tab.type("Name", "Amina")
  enter(tab, spoken, "somali")
  other = open_tab("/?screen=counter")
  other.click("Another language")
  other.type("Language", "Somali")
  other.click("Add")
  tab.click("Save")
  expect tab.texts(css(".who small")) == ["Somali"] and buttons(other).size == 13
}

test "a person who's put back takes the spelling that their language has by then" {
  tab = open_small_branch("roster", staff: [teller("Amina", ["somali"], [(:monday, 9, 17)])])
  click_all(tab, ["Edit Amina", "Remove", "Counter", "Another language"])
  tab.type("Language", "Somali")
  click_all(tab, ["Add", "Undo"])
  expect tab.texts(css(".advice")) == ["On now for Somali: Amina."]
}

test "an empty roster says what to do" {
  expect open_empty_branch("roster").has_text(css("main"), "Nobody yet.")
}

const too_early = "This can't start before the latest change, whose starting day is Feb 1, 2027."

test "a form starts on the beginning until there's a dated change, and then no longer offers it" {
  set_time_limit(120s)
  tab = open_small_branch("roster")
  tab.click("Edit Mei")
  expect tab.is_checked("From the beginning")
  click_all(tab, ["Friday", "Save"])
  expect saved_branch(tab).rosters.changes.is_empty()

  click_all(tab, ["Edit Mei", "Friday", "From a day"])
  expect tab.value("Starting day") == "2027-03-02"
  tab.type("Starting day", "")
  tab.click("Save")
  expect tab.is_visible("Give a starting day.")
  tab.type("Starting day", "2027-03-10")
  click_all(tab, ["Save", "Add a person"])
  expect not tab.is_visible("From the beginning") and tab.value("Starting day") == "2027-03-10"
}

test "a newcomer covers nothing as worked before they join, and a leaver nothing after they go" {
  set_time_limit(120s)
  tab = open_small_branch("roster")
  click_all(tab, ["Add a person", "Tuesday", "From a day"])
  tab.type("Name", "Kavitha")
  enter(tab, spoken, "tamil")
  tab.type("Starting day", "2027-02-16")
  tab.click("Save")
  expect totals(tab).contains("covers 7 and leaves 3 uncovered. As worked: 6 covered and 4")

  click_all(tab, ["Roster", "Edit Kavitha"])
  tab.type("Starting day", "2027-02-17")
  tab.click("Remove")
  expect totals(tab).contains("covers 3 and leaves 7 uncovered. As worked: 5 covered and 5")
  tab.click("Undo")
  expect saved_branch(tab).rosters.changes.map(it => it.start) == [day("2027-02-16")]
}

test "a day before the latest change's is refused for shifts or a removal, but not for a name or a pin" {
  set_time_limit(120s)
  tab = open_branch("roster", branch: swapped_from("2027-02-01"), visits: swap_visits)
  before = saved_branch(tab)
  tab.click("Edit Mei")
  tab.type("Starting day", "2027-01-31")
  steps: List<Text> = each(["Friday", "Save", "Friday"], ["Remove"])
  click_all(tab, steps)
  expect tab.is_visible(too_early) and saved_branch(tab) == before

  tab.type("Name", "May")
  click_all(tab, ["Pin Monday", "Save"])
  expect names(tab) == ["May", "Ravi"] and tab.count(css("[aria-label=pinned]")) == 1
  expect saved_branch(tab).rosters.changes.map(it => it.before[0].name) == ["May"]
}

test "a form that says From the beginning can't undo a change that another tab has just dated" {
  set_time_limit(120s)
  theirs = swapped_from("2027-02-01")
  tab = open_small_branch("roster")
  click_all(tab, ["Edit Mei", "Friday"])
  store_branch(tab, theirs, is_heard: false)
  (step, refusal) = each(
    ("Save", too_early),
    ("Remove", "The roster has changed since then, so it was left as it is."),
  )
  tab.click(step)
  expect tab.is_visible(refusal) and saved_branch(tab) == theirs
}

test "a pin from a form that was open during a swap doesn't bring the old hours back" {
  set_time_limit(120s)
  tab = open_small_branch("roster")
  click_all(tab, ["Edit Mei", "Pin Tuesday"])
  var expected = swapped_from("2027-02-01")
  store_branch(tab, expected)
  tab.click("Save")
  expected.rosters.staff[0].week[1] = Shift { from: 540, to: 780, is_pinned: true }
  expect saved_branch(tab) == expected
}

test "a leaver's name is free for a newcomer, but not for someone who worked with them" {
  set_time_limit(120s)
  tab = open_branch("roster", branch: swapped_from("2027-02-01"), visits: swap_visits)
  click_all(tab, ["Edit Ravi", "Remove", "Edit Mei"])
  tab.type("Name", "ravi")
  tab.click("Save")
  expect tab.has_text(css("dialog .alert"), "Someone else has that name.")
  click_all(tab, ["Cancel", "Add a person"])
  tab.type("Name", "Ravi")
  tab.click("Save")
  expect names(tab) == ["Mei", "Ravi"]
}

test "a form with several mistakes gives the blank name first, then the taken one, then the day" {
  set_time_limit(120s)
  tab = open_branch("roster", branch: swapped_from("2027-02-01"))
  problem = css("dialog .alert")
  tab.click("Edit Mei")
  tab.type("Starting day", "")
  tab.click("Remove")
  expect tab.texts(problem) == ["Give a starting day."]
  tab.type("Name", "")
  tab.click("Save")
  expect tab.texts(problem) == ["Give a name or initials."]

  tab.type("Name", "ravi")
  tab.click("Friday")
  tab.type("Starting day", "2027-01-31")
  tab.click("Save")
  expect tab.has_text(problem, "Someone else has that name.")
  tab.type("Name", "Mei")
  tab.click("Save")
  expect tab.texts(problem) == [too_early] and saved_branch(tab) == swapped_from("2027-02-01")
}
