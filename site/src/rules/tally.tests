import ./fixtures { asked, day }

const first_week = Period { first: day("2027-01-04"), last: day("2027-01-10") }

const entries = [
  asked("2027-01-06 10:00", "Tamil"),
  asked("2027-01-04 10:00", "Tamil"),
  asked("2027-01-04 11:00", "Urdu", second: "Tamil"),
]

test "days when nobody kept the tally are left out of the average" {
  tally = Tally(first_week, entries, [])
  expect tally.days == [day("2027-01-04"), day("2027-01-06")]
  expect tally.average(_ => true, _ => true) == Average { visits: 3, days: 2 }
}

test "a day that was kept counts for every language, even one that nobody asked for" {
  urdu = Tally(first_week, entries, []).average(_ => true, visit => visit.language == "Urdu")
  expect urdu == Average { visits: 1, days: 2 }
}

test "a quiet day counts as a zero, and only once" {
  quiet = [day("2027-01-05"), day("2027-01-05"), day("2027-01-04"), day("2027-01-11")]
  expect Tally(first_week, entries, quiet).average(_ => true, _ => true)
    == Average { visits: 3, days: 3 }
}

test "a weekday that was never kept has no average" {
  expect Tally(first_week, entries, []).average(date => weekday_of(date) == :friday, _ => true)
    is none
}

test "a period includes both of its ends, and nothing beyond them" {
  dates = ["2027-01-03", "2027-01-04", "2027-01-10", "2027-01-11", "9999-12-31"]
  tally = Tally(first_week, dates.map(date => asked("{date} 10:00", "Tamil")), [])
  expect tally.days == [day("2027-01-04"), day("2027-01-10")] and tally.visits.size == 2
}
