import test_tabs { css }
import ../rules/fixtures { asked }
import ../visitor { changing_visits, open_empty_branch, open_small_branch }

with test_tabs

const lines = css(".headlines b, .headlines span")

test "the headlines give the largest gap and the best swap, which leads to its replay" {
  tab = open_small_branch("week")
  expect tab.texts(lines) == [
    "Tamil on Tuesdays",
    "4 visits found no speaker on the roster.",
    "Nothing clear",
    "No rise stands out from chance so far.",
    "Mei and Ravi",
    "2 more visits covered: it gains 4 and loses 2.",
  ]
  tab.click(css(".best"))
  expect tab.is_visible("If Mei and Ravi had swapped")
  tab.back()
  expect tab.is_visible("Who asked, and who was on")
}

test "of several gaps, the headline is the largest" {
  visits = ["02", "16", "23"].flat_map(
    date => ["Tamil", "Urdu", "Urdu"].map(language => asked("2027-02-{date} 14:00", language))
  )
  tab = open_small_branch("week", visits: visits)
  expect tab.texts(lines)[..2] == ["Urdu on Tuesdays", "6 visits found no speaker on the roster."]
  expect tab.texts(css(".gaps .muted")) == ["2 pm. Nobody on staff speaks it.", "2 pm"]
}

test "only a growing language is named as one" {
  tab = open_small_branch("week", visits: changing_visits())
  expect tab.texts(css(".headlines b")) == ["None so far", "Farsi", "None would help"]
  expect tab.is_visible("From 0.8 to 4.0 a day for Farsi.")
}

test "of several growing languages, the figures are for the one that rose most" {
  // From the busiest down, Urdu rises by 20, Farsi by 16, Tamil by 21 and Arabic by 5.
  visits = changing_visits()
    + List.filled(30, asked("2027-02-15 10:00", "Urdu"))
    + List.filled(50, asked("2027-02-22 10:00", "Urdu"))
    + List.filled(21, asked("2027-02-22 10:00", "Tamil"))
    + List.filled(5, asked("2027-02-22 10:00", "Arabic"))
  tab = open_small_branch("week", visits: visits)
  expect tab.texts(lines)[2..4]
    == ["Urdu, Farsi, Tamil, and Arabic", "From 0.0 to 4.2 a day for Tamil."]
}

test "a new branch is told what to do first" {
  expect open_empty_branch("week").texts(css(".headlines b"))
    == ["Fill in the roster", "Make an entry"]
}
