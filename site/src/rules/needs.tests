import ./fixtures { asked, day }
import ./tally { recent_weeks }
import ./visits { Visit }
import ./week { days_after }

type PerDay = Int where 0 <= it <= 6

test "the same demand each week never changes, however far today has got" (
  demand: [PerDay; 7],
  was_kept: [Bool; 28],
  so_far: PerDay,
) {
  today = day("2027-03-01")
  var visits = List<Visit>()
  for ago in 0..28 {
    count = if ago == 0 { min(so_far, demand[0]) } else { demand[ago % 7] }
    when = "{days_after(today, -ago)} 10:00"
    if was_kept[ago] {
      visits += List.filled(count, asked(when, "Farsi")) + [asked(when, "Urdu")]
    }
  }

  period = recent_weeks(4, today)
  for need in needs_of(Tally(period, visits, []), period, []) {
    expect need.trend.earlier == need.trend.later
  }
}
