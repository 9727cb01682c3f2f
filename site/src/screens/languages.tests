import test_tabs { BrowserTab, css, wait }
import ../rules/fixtures { asked, at }
import ../rules/visits { Visit }
import ../visitor { changing_visits, open_branch, open_empty_branch, open_small_branch }

with test_tabs

fn column(tab: BrowserTab, field: Str) -> List<Text> { tab.texts(css("[data-figure={field}]")) }

test "each language's figures are over the six kept days" {
  tab = open_small_branch("languages")
  expect column(tab, "language") == [
    "Tamil Ravi",
    "Cantonese Mei",
    "Mandarin Mei",
    "Arabic Nobody on staff",
    "Urdu Nobody on staff",
  ]
  expect column(tab, "visits") == ["4 second for 1", "2", "2 second for 1", "1", "1"]
  expect column(tab, "per_day") == ["0.67", "0.33", "0.33", "0.17", "0.17"]
  expect column(tab, "uncovered") == ["4", "0", "2", "1", "0"]
  expect column(tab, "trend") == List.filled(5, "Too early to tell")
  expect tab.texts(css(".regular .on")) == ["Tu"]
}

test "a week that nobody kept has no bar, and a quiet week has one of no height" {
  set_time_limit(120s)
  tab = open_small_branch("languages")
  bars = [4, 5, 6, 7, 8].map(n => tab.name_of(css("tr:first-child .bars span:nth-child({n})")))
  expect bars == [
    "Week to Feb 1: no tally kept",
    "Week to Feb 8: 1.0 a day over 1 day",
    "Week to Feb 15: 0.0 a day over 1 day",
    "Week to Feb 22: 1.0 a day over 2 days",
    "Week to Mar 1: 0.5 a day over 2 days",
  ]
  heights = tab.bounding_boxes(css("tr:first-child .bars i")).map(box => box.height)
  expect heights.map(height => (height / heights[0]).to_fixed(1)) == ["1.0", "0.0", "1.0", "0.5"]
}

test "the weekly figures can be read with a keyboard" {
  tab = open_small_branch("languages", visits: [asked("2027-02-22 10:00", "Tamil")])
  tab.focus("Uncovered")
  tab.press("tab")
  wait(1s)
  expect tab.has_text(css("body"), "Week to Feb 22: 1.0 a day over 1 day")
}

test "a growing need and an easing one say how much they've changed" {
  tab = open_small_branch("languages", visits: changing_visits())

  // The quiet February 9 takes the place of February 16 as the earlier Tuesday.
  expect column(tab, "trend") == ["Growing From 0.8 to 4.0 a day", "Easing From 2.4 to 0.0 a day"]
}

test "this morning's first entry doesn't make a steady afternoon need look as if it's easing" {
  var visits = List<Visit>()
  for date in 2..=28 {
    when = "2027-02-{date.zero_pad(2)} 14:00"
    visits += if date % 7 == 1 {
      List.filled(15, asked(when, "Tamil"))
    } else {
      [asked(when, "Urdu")]
    }
  }

  tab = open_small_branch("languages", visits: visits + [asked("2027-03-01 09:00", "Urdu")])
  tab.click("4 weeks")
  expect column(tab, "trend")[0] == "No clear change From 1.2 to 1.2 a day"
}

test "with no entries, the table says so" {
  expect open_empty_branch("languages").is_visible("There are no entries in these weeks.")
}

test "a language that only comes second has a row, with no visits of its own" {
  at = each("10:00", "14:00")
  visits = ["09", "16", "23"].map(date => asked("2027-02-{date} {at}", "Urdu", second: "Tamil"))
  tab = open_branch("languages", visits: visits)
  expect column(tab, "language") == ["Urdu Nobody on staff", "Tamil Ravi"]
  expect column(tab, "visits") == ["3", "0 second for 3"]
  expect column(tab, "per_day") == ["1.00", "0.00"]
  expect column(tab, "uncovered") == [if at == "10:00" { "0" } else { "3" }, "0"]
  expect tab.texts(css(".regular .on")) == ["Tu", "Tu"]
}
