// January 4, 2027 is a Monday.
import ./fixtures { asked, teller }

const tellers = [
  teller("Mei", ["Cantonese", "Mandarin"], [(:monday, 9, 13), (:thursday, 12, 17)]),
  teller("Jun", ["Mandarin"], [(:monday, 11, 17)]),
]

test "a shift covers its first minute, and not the minute at which it ends" {
  times = ["08:59", "09:00", "12:59", "13:00"]
  covered = times.map(clock => is_covered(asked("2027-01-04 {clock}", "Cantonese"), tellers))
  expect covered == [false, true, true, false]
}

test "a visit needs a speaker on its own weekday" {
  expect not is_covered(asked("2027-01-05 10:00", "Cantonese"), tellers)
  expect not is_covered(asked("2027-01-04 10:00", "Tamil"), tellers)
  expect not is_covered(asked("2027-01-04 10:00", "Cantonese"), [])
}

test "either language will do, and both together still cover one visit" {
  expect is_covered(asked("2027-01-04 15:00", "Cantonese", second: "Mandarin"), tellers)
  expect count_covered([asked("2027-01-04 12:00", "Cantonese", second: "Mandarin")], tellers) == 1
}
