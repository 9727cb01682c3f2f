import ./fixtures { teller }

const pair = [
  teller("Mei", ["Cantonese"], [(:monday, 9, 13), (:tuesday, 9, 17)]),
  teller("Ravi", ["Tamil"], [(:monday, 13, 17), (:friday, 9, 15)]),
]

const on_monday = Swap { first: 0, first_day: :monday, second: 1, second_day: :monday }
const across_days = Swap { first: 0, first_day: :tuesday, second: 1, second_day: :friday }

test "on one day, two people exchange their hours" {
  expect swapped(pair, on_monday) == [
    teller("Mei", ["Cantonese"], [(:monday, 13, 17), (:tuesday, 9, 17)]),
    teller("Ravi", ["Tamil"], [(:monday, 9, 13), (:friday, 9, 15)]),
  ]
  expect minutes_moved(pair, on_monday) == 0
}

test "across days, each gives up one day and takes the other" {
  expect swapped(pair, across_days) == [
    teller("Mei", ["Cantonese"], [(:monday, 9, 13), (:friday, 9, 15)]),
    teller("Ravi", ["Tamil"], [(:monday, 13, 17), (:tuesday, 9, 17)]),
  ]
  expect minutes_moved(pair, across_days) == -120
}

test "nobody is offered a second shift on a day that they already work" {
  expect allowed_swaps(pair) == [on_monday, across_days]
  expect allowed_swaps(pair[..1]).is_empty() and allowed_swaps([]).is_empty()
}

test "a pinned shift isn't offered" {
  var staff = copy pair
  if edit staff[1].week[Int(Weekday.friday)] is some(shift) { shift.is_pinned = true }
  expect allowed_swaps(staff) == [on_monday]
}
