import ./fixtures { asked, day, tally_of }
import ./language { Language }
import ./visits { Visit }
import ./week { days_after }

type PerDay = Int where 0 <= it <= 6

// Day 0 is a Monday.
fn visits_on(number: Int, language: Language, count: Size) -> List<Visit> {
  List.filled(count, asked("{days_after(day("2027-01-04"), number)} 10:00", language))
}

expect Trend { earlier: 6, later: 19, days: 5 }.direction() == :growing
expect Trend { earlier: 19, later: 6, days: 5 }.direction() == :easing
expect Trend { earlier: 6, later: 19, days: 4 }.direction() == :unknown
expect Trend { earlier: 0, later: 4, days: 20 }.direction() == :steady
expect Trend { earlier: 0, later: 5, days: 20 }.direction() == :growing
expect Trend { earlier: 4, later: 0, days: 20 }.direction() == :steady
expect Trend { earlier: 5, later: 0, days: 20 }.direction() == :easing
expect Trend { earlier: 100, later: 120, days: 20 }.direction() == :steady

test "of three weeks, the first is compared with the last" {
  var visits = List<Visit>()
  for number in reverse 0..21 { visits += visits_on(number, "Farsi", 1 + number / 7) }
  expect trend_of("Farsi", tally_of(visits)) == Trend { earlier: 7, later: 21, days: 7 }
  expect trend_of("Tamil", tally_of(visits)) == Trend { earlier: 0, later: 0, days: 7 }
}

test "the same demand each week never changes, whichever days were kept" (
  demand: [PerDay; 7],
  was_kept: [Bool; 28],
) {
  var visits = List<Visit>()
  for number in 0..28 {
    if was_kept[number] {
      visits += visits_on(number, "Farsi", demand[number % 7]) + visits_on(number, "Urdu", 1)
    }
  }

  found = trend_of("Farsi", tally_of(visits))
  expect found.earlier == found.later
}
