// January 4, 2027 is a Monday.
import ./fixtures { asked, teller }
import ./week { Weekday }

const pair: List<Person> = [
  teller("Mei", ["Cantonese", "Mandarin"], [(:monday, 9, 13)]),
  teller("Ravi", ["Tamil"], [(:monday, 13, 17)]),
]

const on_monday = Swap { first: 0, first_day: :monday, second: 1, second_day: :monday }

test "the benefit subtracts the visits that are left uncovered" {
  visits = [
    asked("2027-01-04 09:30", "Tamil"),
    asked("2027-01-04 10:30", "Tamil"),
    asked("2027-01-04 15:00", "Cantonese", second: "Mandarin"),
    asked("2027-01-04 11:00", "Mandarin"),
  ]

  expect helpful_swaps(pair, visits) == [Replay { swap: on_monday, gained: 3, lost: 1 }]
  expect replay(on_monday, pair, visits).benefit() == 2
}

test "a swap that loses as many as it gains isn't suggested" {
  visits = [asked("2027-01-04 09:30", "Tamil"), asked("2027-01-04 14:00", "Tamil")]
  expect helpful_swaps(pair, visits).is_empty()
  expect helpful_swaps(pair, []).is_empty() and helpful_swaps([], visits).is_empty()
}

test "a visit isn't lost if a colleague or a second language still covers it" {
  staff = pair + [teller("Jun", ["Mandarin"], [(:monday, 9, 13)])]
  visits = [
    asked("2027-01-04 10:00", "Mandarin"),
    asked("2027-01-04 10:00", "Cantonese", second: "Tamil"),
  ]
  expect replay(on_monday, staff, visits) == Replay { swap: on_monday, gained: 0, lost: 0 }
}

test "of two swaps with the same benefit, the one that uncovers fewer comes first" {
  staff = pair + [teller("Sam", [], [(Weekday.tuesday, 9, 13)])]
  visits = [
    asked("2027-01-04 09:30", "Tamil"),
    asked("2027-01-04 10:30", "Tamil"),
    asked("2027-01-04 11:00", "Mandarin"),
    asked("2027-01-05 11:00", "Tamil"),
  ]

  expect helpful_swaps(staff, visits).map(found => (found.gained, found.lost)) == [(1, 0), (2, 1)]
}
