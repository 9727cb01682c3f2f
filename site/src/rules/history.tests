// February 1, 2027 is a Monday.
import ./fixtures { asked, day, history_of, teller }
import ./roster { Shift }

const mei = teller("Mei", ["Cantonese"], [(:monday, 9, 13)])
const ravi = teller("Ravi", ["Tamil"], [(:monday, 13, 17)])
const early_ravi = teller("Ravi", ["Tamil"], [(:monday, 9, 13), (:friday, 9, 13)])

test "a change counts from its starting day, and not the day before" {
  made = history_of([mei], [("2027-02-01", [mei, ravi]), ("2027-02-15", [ravi])])
  dates = ["0000-01-01", "2027-01-31", "2027-02-01", "2027-02-14", "2027-02-15", "9999-12-31"]
  expect dates.map(date => made.roster_on(day(date)).map(it => it.name).join(" "))
    == ["Mei", "Mei", "Mei Ravi", "Mei Ravi", "Ravi", "Ravi"]
  expect not made.covered(asked("2027-01-25 14:00", "Tamil"))
  expect made.covered(asked("2027-02-01 14:00", "Tamil"))
}

test "a change can't start before the latest one, or from the beginning once there's one" {
  expect History { staff: [mei] }.may_start(none)
  made = history_of([mei], [("2027-02-01", [mei, ravi])])
  expect made.may_start(day("2027-02-01"))
  expect not made.may_start(day("2027-01-31")) and not made.may_start(none)
  expect made.blocked_by(day("2027-01-31")) == day("2027-02-01")
  expect made.blocked_by(none) == day("2027-02-01")
}

test "a form starts on tomorrow, or on the latest change's day if that's later" {
  made = history_of([mei], [("2027-02-10", [mei, ravi])])
  expect made.usual_start(day("2027-02-01")) == day("2027-02-10")
  expect made.usual_start(day("2027-02-10")) == day("2027-02-11")
}

test "changes on one day become one, which goes if it leaves every shift as it was" {
  var made = history_of([mei, ravi], [("2027-02-01", [mei]), ("2027-02-01", [early_ravi])])
  expect made == history_of([mei, ravi], [("2027-02-01", [early_ravi])])
  expect made.changes.size == 1
  made.change(day("2027-02-01"), [ravi, mei])
  expect made == History { staff: [ravi, mei] }
}

test "a pin isn't a change, and nor is a newcomer with no shifts" {
  var pinned = mei
  pinned.week[0] = Shift { from: 540, to: 780, is_pinned: true }
  after: List<Person> = [pinned, teller("Sam", ["Urdu"], [])]
  expect history_of([mei], [("2027-02-01", after)]) == History { staff: after }
}

test "a weekday is altered even if the same hours are only worked by someone else" {
  expect altered_days([mei], [early_ravi]) == [:monday, :friday]
  expect altered_days([mei], [Person { ..mei, id: "Jun" }]) == [:monday]
}

test "deleting a change puts its shifts back, and keeps the pins and the people that aren't dated" {
  (sam, jun) = (teller("Sam", [], []), teller("Jun", [], []))
  var pinned = mei
  pinned.week[0] = Shift { from: 540, to: 780, is_pinned: true }
  made = history_of(
    [mei, ravi, jun],
    [
      ("2027-02-01", [mei, early_ravi, jun, teller("Amal", [], [(:monday, 9, 17)])]),
      ("2027-02-08", [pinned, early_ravi, teller("Amal", [], [(:monday, 9, 17)]), sam]),
    ],
  )
  expect made.changes.size == 1
  expect made.without_latest() == History { staff: [pinned, ravi, sam] }
}

test "deleting a change never puts two people with one name on the roster" {
  made = history_of([mei, ravi], [("2027-02-01", [mei, teller("RAVI", [], [])])])
  expect made.without_latest() == History { staff: [mei, ravi] }
}
