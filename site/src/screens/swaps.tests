// The small branch allows two swaps. Exchanging Tuesday's shifts gains the four Tamil afternoons,
// and loses an Urdu or Tamil morning and a Cantonese afternoon. Exchanging Mei's Monday for Ravi's
// Friday gains two Mandarin visits, and loses a Cantonese one.
import test_tabs { css, open_tab }
import ../rules/fixtures { asked, day, teller }
import ../visitor {
  click_all, names, on_tuesdays, open_branch, open_empty_branch, open_small_branch, saved_branch,
  swap_from, swap_visits, totals,
}

with test_tabs

const choices = css(".choices li")
const same_day = "+2 Mei and Ravi Tue · gains 4, loses 2"
const across_days = "+1 Mei and Ravi Mon and Fri · gains 2, loses 1"

test "the best swap comes first, with its losses subtracted and drawn" {
  tab = open_small_branch("swaps")
  expect tab.texts(choices) == [same_day, across_days]
  expect tab.texts(css(".sum dd"))
    == ["4", "4 Tamil", "− 2", "1 Cantonese, 1 Urdu", "= 2", "From 3 to 5 covered, of 10"]
  expect (tab.count(css(".pile .gained")), tab.count(css(".pile .lost"))) == (4, 2)
  expect tab.texts(css("figcaption strong")) == ["4 uncovered", "2 uncovered"]
  expect tab.texts(css(".shifts b")) == ["Ravi", "Mei", "Mei", "Ravi"]
  expect tab.is_visible("Of the 4 newly covered, 3 went without help at the time.")
  tab.click("12 weeks")
  expect tab.texts(choices)[0] == "+3 Mei and Ravi Tue · gains 5, loses 2"
}

test "a swap says how it changes each person's hours, and those that do can be hidden" {
  tab = open_small_branch("swaps")
  tab.click(css(".choices li:last-child button"))
  expect tab.texts(css(".moves li")) == [
    "Mei works Friday 9 am–3 pm instead of Monday 9 am–5 pm. 2 h less a week.",
    "Ravi works Monday 9 am–5 pm instead of Friday 9 am–3 pm. 2 h more a week.",
  ]
  expect tab.texts(css("figure h3")) == ["Monday", "Monday", "Friday", "Friday"]
  tab.click("Keep everyone's weekly hours")
  expect tab.texts(choices) == [same_day] and tab.texts(css("figure h3")) == ["Tuesday", "Tuesday"]
}

test "a swap that changes hours is hidden, whichever of the two would work longer" {
  (mei_ends, is_kept) = each((14, false), (15, true), (16, false))
  tab = open_small_branch("swaps", staff: [
    teller("Mei", ["Mandarin"], [(:monday, 9, mei_ends)]),
    teller("Ravi", [], [(:friday, 9, 15)]),
  ])
  expect tab.texts(choices) == [across_days]
  tab.click("Keep everyone's weekly hours")
  expect tab.count(choices) == Int(is_kept)
  expect tab.is_visible("Every swap that helps would change someone's weekly hours.") != is_kept
}

test "a swap that's put in the roster covers what it promised, and can be undone" {
  tab = open_small_branch("swaps")
  click_all(tab, ["Put it in the roster", "Cancel"])
  expect tab.texts(choices) == [same_day, across_days]
  click_all(tab, ["Put it in the roster", "Swap their shifts"])
  expect tab.texts(choices) == [across_days]
  expect totals(tab).contains("covers 5 and leaves 5 uncovered")
  tab.click("Undo")
  expect totals(tab).contains("covers 3 and leaves 7 uncovered")
}

test "a pinned shift is left alone" {
  tab = open_small_branch("roster")
  click_all(tab, ["Edit Ravi", "Pin Tuesday", "Save", "Swaps"])
  expect tab.texts(choices) == [across_days]
  click_all(tab, ["Put it in the roster", "Swap their shifts"])
  expect tab.is_visible("No swap that's allowed would cover more visits than it leaves uncovered.")
}

test "a swap isn't made if another tab changes the roster while the question is open" {
  first = open_small_branch("swaps")
  first.click("Put it in the roster")
  second = open_tab("/?screen=roster")
  click_all(second, ["Edit Mei", "Remove"])
  first.click("Swap their shifts")
  expect first.is_visible("The roster has changed since then, so it was left as it is.")
  expect names(second) == ["Ravi"]
}

test "saving a form that was open during a swap, or its Undo, doesn't leave half of the swap" {
  first = open_small_branch("swaps")
  second = open_tab("/?screen=roster")
  is_undone = each(false, true)
  if not is_undone { second.click("Edit Mei") }
  click_all(first, ["Put it in the roster", "Swap their shifts"])
  if is_undone {
    second.click("Edit Mei")
    first.click("Undo")
  }

  second.type("Name", "May")
  second.click("Save")
  tuesday = second.texts(css("tbody tr > :nth-child(3)"))
  expect tuesday == if is_undone { ["1 pm–5 pm", "9 am–1 pm"] } else { ["9 am–1 pm", "1 pm–5 pm"] }
  expect names(second) == ["May", "Ravi"]
}

test "with no roster, the screen says what's missing" {
  expect open_empty_branch("swaps").has_text(css(".empty"), "A swap takes two.")
}

test "with nothing to improve, the screen says why" {
  (count, reason) = each(
    (0, "There are no visits to replay in these weeks."),
    (1, "The roster already covers every visit in these weeks."),
  )
  visits = List.filled(count, asked("2027-02-22 10:00", "Mandarin"))
  expect open_small_branch("swaps", visits: visits).texts(css(".empty")) == [reason]
}

test "every helpful swap can be reached, six at a time" {
  others = List.filled_by(7, i => teller("Teller {i}", [], [(:friday, 9, 15)]))
  tab = open_small_branch(
    "swaps",
    staff: others + [teller("Mei", ["Mandarin"], [(:sunday, 9, 15)])],
  )
  expect tab.count(choices) == 6
  tab.click("Show more of the 7")
  expect tab.texts(css(".choices li b")) == others.map(it => "{it.name} and Mei")
  expect not tab.is_visible("Show more of the 7")
}

test "a swap that's agreed for next week leaves the past, and this week, as they were" {
  set_time_limit(120s)
  tab = open_branch("swaps", visits: swap_visits)
  expect tab.texts(choices) == ["+5 Mei and Ravi Tue · gains 6, loses 1"]
  swap_from(tab, "2027-03-08")
  expect tab.count(choices) == 0
  expect tab.is_visible(
    "These swaps go by the latest roster, which hasn't started yet. It starts on Mar 8, 2027."
  )
  expect totals(tab).contains("As worked: 1 covered and 6 uncovered.")
  click_all(tab, ["Counter", "Tamil"])
  expect tab.is_visible("Nobody on now speaks Tamil. Ravi is in tomorrow at 9 am.")

  tab.click("Undo")
  expect saved_branch(tab).rosters.changes.is_empty()
  click_all(tab, ["Swaps", "Put it in the roster"])
  expect tab.value("Starting day") == "2027-03-02"
  click_all(tab, ["Swap their shifts", "Counter", "Tamil"])
  expect tab.is_visible("Nobody on now speaks Tamil. Ravi is in tomorrow at 1 pm.")
}

test "a second swap can't start before the first, joins it on the same day, and is undone alone" {
  set_time_limit(120s)
  tab = open_small_branch("swaps")
  swap_from(tab, "2027-03-08")
  first = saved_branch(tab)
  tab.click("Put it in the roster")
  expect tab.value("Starting day") == "2027-03-08"
  for (typed, problem) in [
    ("", "Give a starting day."),
    ("2027-03-07", "This can't start before the latest change, whose starting day is Mar 8, 2027."),
  ] {
    tab.type("Starting day", typed)
    tab.click("Swap their shifts")
    expect tab.is_visible(problem) and saved_branch(tab) == first
  }

  tab.type("Starting day", "2027-03-08")
  tab.click("Swap their shifts")
  expect saved_branch(tab).rosters.staff != first.rosters.staff
    and saved_branch(tab).rosters.changes == first.rosters.changes
  expect first.rosters.changes.map(it => it.start) == [day("2027-03-08")]
  tab.click("Undo")
  expect saved_branch(tab) == first
}

test "the made-up branch's best swap doesn't rewrite which covered visits got no help" {
  set_time_limit(120s)
  tab = open_tab("/")
  footnote = tab.texts(css(".footnote"))
  click_all(tab, ["Swaps", "Put it in the roster", "Swap their shifts", "Week"])
  expect tab.is_visible("Undo") and tab.texts(css(".footnote")) == footnote
}

test "choosing other weeks goes back to the best swap" {
  visits = on_tuesdays("Tamil", at: "14:00")[..2] + [asked("2027-02-26 10:00", "Mandarin")]
  tab = open_branch("swaps", visits: visits)
  chosen = css(".choices [aria-pressed=true]")
  listed: List<Text> = [
    "+2 Mei and Ravi Tue · gains 2, loses 0",
    "+1 Mei and Ravi Mon and Fri · gains 1, loses 0",
  ]
  expect tab.texts(choices) == listed
  tab.click(css(".choices li:last-child button"))
  expect tab.texts(chosen) == listed[1..]
  tab.click("12 weeks")
  expect tab.texts(chosen) == listed[..1]
}
