import test_tabs { css }
import ../rules/fixtures { asked, at, day }
import ../visitor {
  click_all, either_order, gaps, on_tuesdays, open_branch, open_empty_branch, open_small_branch,
  read_screen, swap_visits, swapped_from, totals,
}

with test_tabs

test "the summary counts the chosen weeks" {
  tab = open_small_branch("week")
  expect totals(tab) == "10 visits on 6 tallied days. The roster covers 3 and leaves 7 uncovered."
  tab.click("12 weeks")
  expect totals(tab) == "11 visits on 7 tallied days. The roster covers 3 and leaves 8 uncovered."

  // February 2 is the first of the last 28 days.
  tab.click("4 weeks")
  expect totals(tab).contains("10 visits on 6 tallied days.")
}

test "four weeks are today and the 27 days before it" {
  tab = open_small_branch("week", visits: [
    asked("2027-02-01 23:59", "Arabic"),
    asked("2027-02-02 00:00", "Farsi"),
    asked("2027-03-01 09:00", "Tamil"),
    asked("2027-03-02 00:00", "Urdu"),
  ])
  tab.click("4 weeks")
  expect tab.texts(css(".filter button")) == ["All", "Farsi 1", "Tamil 1"]
}

test "each weekday's average is over the days on which it was kept" {
  tab = open_small_branch("week")
  expect tab.texts(css("figcaption span")) == [
    "1.0 a day over 1 day",
    "1.5 a day over 4 days",
    "no tally kept",
    "no tally kept",
    "3.0 a day over 1 day",
    "no tally kept",
  ]
  expect tab.texts(css("figcaption strong")) == ["4 uncovered", "3 uncovered"]
  expect tab.has_text(
    css(".footnote"),
    "1 covered visit got no help, and 1 uncovered visit got help",
  )
}

test "the footnote tells covered visits that got no help from uncovered ones that did" {
  // On a Monday, Mandarin is covered and Tamil isn't.
  visits = List.filled(1, asked("2027-02-22 10:00", "Mandarin", was_helped: true))
    + List.filled(2, asked("2027-02-22 10:00", "Mandarin"))
    + List.filled(3, asked("2027-02-22 10:00", "Tamil", was_helped: true))
    + List.filled(4, asked("2027-02-22 10:00", "Tamil"))
  expect open_small_branch("week", visits: visits).has_text(
    css(".footnote"),
    "themselves, 2 covered visits got no help, and 3 uncovered visits got help anyway.",
  )
}

test "each visit is one mark, above the shifts that are on at its time" {
  set_time_limit(120s)
  tab = open_small_branch("week")
  expect (tab.count(css(".pile .covered")), tab.count(css(".pile .uncovered"))) == (3, 7)
  expect tab.texts(css("[data-day=tuesday] li")) == ["Ravi Tamil", "Mei Cantonese, Mandarin"]
  at_two = css("[data-day=tuesday] .pile:nth-child(2)")
  expect tab.name_of(at_two) == "2 pm–2:30 pm: 3 Tamil, 1 Cantonese (1 covered, 3 uncovered)"

  // The drawing runs from 9 am to 6 pm, and Mei is on from 1 pm to 5 pm.
  whole = tab.bounding_box(css("[data-day=tuesday] .piles"))
  bar = tab.bounding_box(css("[data-day=tuesday] li:last-child"))
  hour = whole.width / 9.0
  expect (tab.bounding_box(at_two).x - whole.x - 5.0 * hour).abs() < 1.0
  expect (bar.x - whole.x - 4.0 * hour).abs() < 1.0 and (bar.width - 4.0 * hour).abs() < 1.0
}

test "a gap is listed only if it recurs, and narrows the week to its language" {
  tab = open_small_branch("week")
  expect tab.texts(css(".gaps li"))
    == ["4 Tamil on Tuesdays Uncovered on 3 of 4 tallied Tuesdays 2 pm–3:45 pm"]
  tab.click("Tamil on Tuesdays")
  expect tab.count(css(".pile .dot")) == 4
  expect tab.texts(css(".marked")) == ["Ravi Tamil", "Ravi Tamil"]
  expect tab.texts(css("figcaption span"))[..2] == ["0.0 a day over 1 day", "1.0 a day over 4 days"]
  tab.click("All")
  expect tab.count(css(".pile .dot")) == 10
}

test "the languages' counts add up to the visits" {
  expect open_small_branch("week").texts(css(".filter button"))
    == ["All", "Tamil 4", "Cantonese 2", "Mandarin 2", "Arabic 1", "Urdu 1"]
}

test "an empty tally has no averages" {
  expect open_empty_branch("week").texts(css("figcaption span")) == List.filled(6, "no tally kept")
}

test "this morning's first entry doesn't take a gap or a regular need off the list" {
  visits = ["01-18", "02-01", "02-15"].map(date => asked("2027-{date} 14:00", "Tamil"))
    + ["01-25", "02-08", "02-22"].map(date => asked("2027-{date} 14:00", "Cantonese"))
  tab = open_branch("counter", visits: visits)
  click_all(tab, ["Cantonese", "Someone helped", "Week"])
  expect tab.texts(css(".gaps li"))
    == ["3 Tamil on Mondays Uncovered on 3 of 6 tallied Mondays 2 pm"]
  expect tab.texts(css("figcaption span"))[0] == "1.0 a day over 7 days"
  tab.click("Languages")
  expect tab.texts(css("[data-figure=language] b")) == ["Cantonese", "Tamil"]
  expect tab.texts(css(".regular .on")) == ["Mo", "Mo"]

  click_all(tab, ["Counter", "Tamil", "Nobody could", "Week"])
  expect tab.texts(css(".gaps li"))
    == ["4 Tamil on Mondays Uncovered on 4 of 7 tallied Mondays 9 am–2 pm"]
}

test "two languages that are named in either order make one gap" {
  tab = open_branch("week", visits: either_order)
  expect tab.texts(css(".gaps li")) == [
    "4 Punjabi or Urdu on Tuesdays Uncovered on 4 of 4 tallied Tuesdays 10 am. Nobody on staff speaks them.",
  ]
  expect tab.texts(css(".headlines .gap b")) == ["Punjabi or Urdu on Tuesdays"]
  expect totals(tab).contains("4 visits on 4 tallied days.")
  tab.click("Punjabi or Urdu on Tuesdays")
  expect tab.count(css(".pile .dot")) == 4

  tab.click("Languages")
  expect tab.texts(css("[data-figure=visits]")) == ["2 second for 2", "2 second for 2"]
  expect tab.texts(css(".regular .on")) == ["Tu", "Tu"]
}

test "gaps that share visits say how many, and each shows all of its own" {
  tab = open_branch("week", visits: either_order + [asked("2027-02-23 11:00", "Urdu")])
  expect gaps(tab) == ["5", "Urdu on Tuesdays", "4", "Punjabi on Tuesdays"]
  expect tab.count(css(".gaps p", text: "4 of its visits are shared with another gap.")) == 2
  expect totals(tab) == "5 visits on 4 tallied days. The roster covers 0 and leaves 5 uncovered."

  tab.click("Punjabi on Tuesdays")
  expect tab.count(css(".pile .dot")) == 4
  expect tab.texts(css("[data-day=tuesday] figcaption span")) == ["1.0 a day over 4 days"]
  expect tab.is_visible(
    "Also showing 2 uncovered visits on Tuesdays with Punjabi as the second language."
  )

  // The filter's own buttons still go by the first language.
  tab.click(css(".filter button[aria-pressed=true]"))
  expect tab.count(css(".pile .dot")) == 2 and not tab.has_text(css("main"), "Also showing")
}

test "a speaker of the second language closes a gap while they're on, and is on staff when not" {
  at = each("10:00", "14:00")
  visits = ["09", "16", "23"].map(date => asked("2027-02-{date} {at}", "Urdu", second: "Tamil"))
  expect open_branch("week", visits: visits).texts(css(".gaps li"))
    == if at == "10:00" {
      []
    } else {
      ["3 Tamil or Urdu on Tuesdays Uncovered on 3 of 3 tallied Tuesdays 2 pm"]
    }
}

test "a gap whose language only ever comes second can be chosen" {
  visits = [("09", "Urdu"), ("16", "Farsi"), ("23", "Arabic")].map(
    ((date, first)) => asked("2027-02-{date} 14:00", first, second: "Tamil")
  )
  tab = open_branch("week", visits: visits + [asked("2027-02-23 14:00", "Urdu")])
  expect tab.texts(css(".gaps li"))
    == ["3 Tamil on Tuesdays Uncovered on 3 of 3 tallied Tuesdays 2 pm"]
  tab.click("Tamil on Tuesdays")
  expect tab.count(css(".pile .dot")) == 3
    and tab.texts(css(".marked")) == ["Ravi Tamil", "Ravi Tamil"]
}

test "after a change, the marks go by the latest roster, and the footnote is as worked" {
  tab = open_branch("week", branch: swapped_from("2027-02-01"), visits: swap_visits)
  expect totals(tab)
    == "7 visits on 6 tallied days. The latest roster covers 6 and leaves 1 uncovered. As worked: 3 covered and 4 uncovered."
  expect (tab.count(css(".pile .covered")), tab.count(css(".pile .uncovered"))) == (6, 1)
  expect tab.has_text(css(".footnote"), ", 1 covered visit got no help, and 0 uncovered visits got")
}

test "each screen that goes by the latest roster says so, until the day that it starts" {
  set_time_limit(120s)
  start = each("2027-03-01", "2027-03-02")
  tab = open_branch("week", branch: swapped_from(start), visits: swap_visits)
  for screen in ["Week", "Languages", "Swaps", "Roster"] {
    tab.click(screen)
    expect tab.has_text(css("main"), "which hasn't started yet. It starts on Mar 2, 2027.")
      == (start == "2027-03-02")
    expect tab.count(css(".not-started")) == Int(start == "2027-03-02")
  }
}

test "the narrowing lapses while its visits are outside the weeks, and then comes back" {
  visits = on_tuesdays("Tamil")[2..] + [asked("2026-12-15 10:00", "Arabic")]
  tab = open_branch("week", visits: visits)
  (pressed, marks) = (css(".filter [aria-pressed=true]"), css(".pile .dot"))
  click_all(tab, ["12 weeks", "Arabic 1"])
  expect tab.count(marks) == 1
  tab.click("8 weeks")
  expect tab.texts(pressed) == ["All"] and tab.count(marks) == 2
  tab.click("12 weeks")
  expect tab.texts(pressed) == ["Arabic 1"] and tab.count(marks) == 1
}

test "Sunday is drawn once someone works it" {
  tab = open_branch("week", visits: List.filled(23, asked("2027-03-01 08:00", "Tamil")))
  days = Weekday.all.map(day => Text(day.label))
  expect tab.texts(css("figure h3")) == days[..6]
  click_all(tab, ["Roster", "Edit Ravi", "Sunday", "Save"])
  expect read_screen(tab, "Week", "figure h3") == days
  expect tab.texts(css("[data-day=sunday] figcaption span")) == ["no tally kept"]
}
