// January 4, 2027 is a Monday.
import ./fixtures { at, day, history_of, teller }

const mei = teller("Mei", ["Cantonese", "Mandarin"], [(:monday, 9, 13), (:thursday, 12, 17)])
const jun = teller("Jun", ["Mandarin"], [(:monday, 11, 17)])
const monday = day("2027-01-04")

test "the next speaker may be in today, later in the week or next week" {
  tellers = History { staff: [mei, jun] }
  expect next_speaker(tellers, "Mandarin", monday, at("10:00"))
    == NextShift { name: "Jun", date: monday, from: at("11:00") }
  expect next_speaker(tellers, "Cantonese", monday, at("14:00"))?.date == day("2027-01-07")
  expect next_speaker(tellers, "Mandarin", day("2027-01-08"), at("14:00"))?.name == "Mei"
  expect next_speaker(History { staff: [jun] }, "Mandarin", monday, at("18:00"))?.date
    == day("2027-01-11")
  expect next_speaker(tellers, "Tamil", monday, at("10:00")) is none
}

test "someone who's leaving is next in only if their shift comes before they go" {
  (start, expected) = each(("2027-01-08", "2027-01-07"), ("2027-01-07", "2027-01-11"))
  rosters = history_of([mei, jun], [(start, [jun])])
  expect next_speaker(rosters, "Mandarin", monday, at("18:00"))?.date == day(expected)
}

test "a newcomer is next in however far off they start, unless the calendar ends first" {
  (start, expected) =
    each(("2027-06-01", "2027-06-07"), ("9999-12-27", "9999-12-27"), ("9999-12-28", ""))
  rosters = history_of([], [(start, [jun])])
  expect next_speaker(rosters, "Mandarin", monday, at("10:00"))?.date == Date.parse(expected)
}
