// February 1, 2027 is a Monday, and so is today.
import ./fixtures { asked, day, history_of, teller }
import ./week { days_after }

const today = day("2027-03-01")
const mornings = [teller("Ravi", ["Tamil"], [(:monday, 9, 13), (:friday, 9, 13)])]
const afternoons = [teller("Ravi", ["Tamil"], [(:monday, 13, 17), (:friday, 13, 17)])]

fn tamil_at(times: [Str]) -> List<Visit> { times.map(when => asked(when, "Tamil")) }

fn score(kept: Size, gained: Size, lost: Size, on: Weekday = :monday) -> Score {
  Score { day: on, kept, gained, lost, helped: 0 }
}

test "a change is judged from its first day through today, and expected from the 56 days before" {
  visits = tamil_at([
    "2026-12-04 14:00", "2026-12-07 14:00", "2027-01-29 10:00",
    "2027-02-01 14:00", "2027-03-01 10:00", "2027-03-05 14:00",
  ])
  [found] = results_of(history_of(mornings, [("2027-02-01", afternoons)]), visits, [], today)
    else panic("there's one change")
  expect found.expected == [score(1, 1, 0), score(1, 0, 1, on: :friday)]
  expect found.actual == [score(2, 1, 1), score(0, 0, 0, on: :friday)]
  expect weekly_tenths(found.expected) == 0 and weekly_tenths(found.actual) is none

  // A day later, December 7 is 57 days before.
  later = results_of(
    history_of(mornings, [("2027-02-02", afternoons)]),
    tamil_at(["2026-12-07 14:00"]),
    [],
    today,
  )
  expect later[0].expected[0] == score(0, 0, 0)
}

test "a later change takes over just the weekdays that it alters, from its own first day" {
  mixed = [teller("Ravi", ["Tamil"], [(:monday, 9, 17), (:friday, 13, 17)])]
  rosters = history_of(mornings, [("2027-02-01", afternoons), ("2027-02-15", mixed)])
  visits = tamil_at(["2027-02-08 10:00", "2027-02-15 10:00", "2027-02-19 14:00"])
  expect results_of(rosters, visits, [], today).map(found => found.actual)
    == [[score(1, 1, 0)], [score(1, 0, 1), score(1, 1, 0, on: :friday)]]
}

test "a change may start on the first or the last day of the calendar" {
  (start, verdict) = each(("0000-01-01", Verdict.too_early), ("9999-12-31", Verdict.not_started))
  visits = tamil_at(["2027-02-01 14:00", "2027-02-05 14:00"])
  found = results_of(history_of(mornings, [(start, afternoons)]), visits, [], today)[0]
  expect found.verdict(today) == verdict and weekly_tenths(found.expected) is none
}

test "the weekly figure is rounded once, with a half going away from zero" {
  expect weekly_tenths([score(4, 1, 0), score(10, 1, 0)]) == 4
  expect weekly_tenths([score(4, 0, 1), score(10, 0, 1)]) == -4
  expect weekly_tenths([score(3, 1, 0), score(3, 1, 0)]) == 7
  expect weekly_tenths([score(30, 0, 1)]) == 0

  // Every day of a century.
  expect weekly_tenths(List.filled(7, score(5218, 521800, 0))) == 7000
}

test "the verdict goes by the whole benefit, even if the weekly figure has the other sign" {
  found = Result {
    start: today,
    before: [],
    after: [],
    actual: [score(30, 4, 0), score(3, 0, 3)],
    expected: [],
  }

  expect found.verdict(today) == :helping and weekly_tenths(found.actual) == -9
}

// The model below is written from the rules' words, and goes through the calendar a day at a time.
type Offset = Int where 0 <= it < 100
type Hours = off | morning | afternoon

// The drawn days are Mondays and Tuesdays, some of them after today, so that they often coincide.
fn drawn_day(offset: Offset) -> Date { days_after(today, 14 - offset % 24 / 2 * 7 + offset % 2) }

fn drawn_roster(monday: Hours, tuesday: Hours) -> List<Person> {
  shifts = [(Weekday.monday, monday), (Weekday.tuesday, tuesday)]
    .filter(it => it.1 != :off)
    .map(it => if it.1 == :morning { (it.0, 9, 13) } else { (it.0, 13, 17) })
  [teller("Ravi", ["Tamil"], shifts)]
}

fn plain_score(
  on: Weekday,
  dates: [Date],
  before: Person,
  after: Person,
  visits: [Visit],
  quiet_days: [Date],
) -> Score {
  var found = score(0, 0, 0, on: on)
  for date in dates {
    if weekday_of(date) != on or date > today { continue }
    if quiet_days.has(date) or visits.any(it => it.date == date) { found.kept += 1 }
    for visit in visits.filter(it => it.date == date) {
      (was, now) = (before.is_on(on, visit.minute), after.is_on(on, visit.minute))
      found.gained += Int(now and not was)
      found.lost += Int(was and not now)
      found.helped += Int(now and not was and visit.was_helped)
    }
  }

  found
}

test "the results match a plain model" (
  steps: List<(Offset, Hours, Hours)>,
  drawn: List<(Offset, Bool, Bool)>,
  quiet: List<Offset>,
) {
  var rosters = History { staff: drawn_roster(:morning, :off) }
  for (offset, monday, tuesday) in steps.sorted_by(it => drawn_day(it.0)) {
    rosters.change(drawn_day(offset), drawn_roster(monday, tuesday))
  }

  visits = drawn.map(
    ((offset, is_early, was_helped)) => asked(
      "{drawn_day(offset)} {if is_early { "10" } else { "14" }}:00",
      "Tamil",
      was_helped: was_helped,
    )
  )
  quiet_days = quiet.map(drawn_day)
  results = results_of(rosters, visits, quiet_days, today)
  expect results.map(it => it.start) == rosters.changes.map(it => it.start).reversed()
  for found in results {
    eve = days_after(found.start, -1)
    before = rosters.roster_on(eve)[0]
    after = rosters.roster_on(found.start)[0]
    var actual = List<Score>(), expected = List<Score>(), endings = List<Ending>()
    for on in Weekday.all.filter(it => before.shift_on(it) != after.shift_on(it)) {
      var judged = List<Date>()
      for date in found.start.through(today) {
        if rosters.roster_on(date)[0].shift_on(on) != after.shift_on(on) { break }
        judged.push(date)
      }

      for date in found.start.through(days_after(today, 21)) {
        if rosters.roster_on(date)[0].shift_on(on) == after.shift_on(on) { continue }
        endings.push(Ending { day: on, from: date })
        break
      }

      actual.push(plain_score(on, judged, before, after, visits, quiet_days))
      earlier = days_after(found.start, -56).through(eve)
      expected.push(plain_score(on, earlier, before, after, visits, quiet_days))
    }

    expect found.actual == actual and found.expected == expected and found.endings == endings
    if weekly_tenths(actual) is some(tenths) {
      exact = actual.sum(it => (F64(it.gained) - F64(it.lost)) / F64(it.kept))
      expect (F64(tenths) / 10.0 - exact).abs() < 0.050001
    }
  }
}
