// All that the recent weeks say about each language.
import ./recurrence { regular_weekdays }
import ./roster { Person, count_covered }
import ./tally { Average, Period, Tally }
import ./trend { Trend, trend_of }
import ./visits { busiest_languages }
import ./week { Weekday }

// `visits` asked for the language first, and `as_second` would also have accepted it. `weekly` has
// an average for each week, oldest first, or none for a week when nobody kept the tally.
pub data Need {
  key language: Text,
  visits: Int,
  as_second: Int,
  uncovered: Int,
  average: Average,
  weekly: List<Average?>,
  regular_days: List<Weekday>,
  trend: Trend,
}

pub fn needs_of(tally: Tally, period: Period, staff: [Person]) -> List<Need> {
  busiest_languages(tally.visits).map(((language, count)) => Need {
    language,
    visits: count,
    as_second: tally.visits.count(visit => visit.second == language),
    uncovered: count - count_covered(tally.visits.filter(it => it.language == language), staff),
    average: average_in(period, language, tally) else panic("a visit's day is always kept"),
    weekly: period.weeks().map(part => average_in(part, language, tally)),
    regular_days: regular_weekdays(language, tally),
    trend: trend_of(language, tally),
  })
}

fn average_in(period: Period, language: Str, tally: Tally) -> Average? {
  tally.average(date => period.has(date), visit => visit.language == language)
}
