// All that the recent weeks say about each language.
import ./recurrence { regular_weekdays }
import ./roster { Person, count_covered, is_covered }
import ./tally { Average, Period, Tally }
import ./trend { Trend, trend_of }
import ./visits { Visit, busiest_languages, languages_accepted }
import ./week { Weekday }

// `visits` asked for the language first, and `as_second` would also have accepted it. `weekly` has
// an average for each week, oldest first, or none for a week when nobody kept the tally.
pub data Need {
  key language: Text,
  visits: Int,
  as_second: Int,
  uncovered: Int,
  average: Average,
  weekly: List<Average?>,
  regular_days: List<Weekday>,
  trend: Trend,
}

pub fn needs_of(tally: Tally, period: Period, staff: [Person]) -> List<Need> {
  claim every need in result { is_true_to(need, tally, period, staff) }

  // Every visit is counted in one row, and no visit in two.
  claim every visit in tally.visits { result.any(need => need.language == visit.language) }
  claim result.sum(need => need.visits) == tally.visits.size

  // A language that only comes second has a row too.
  claim every visit in tally.visits {
    visit.second is none or result.any(need => visit.second == need.language)
  }

  // The period's last day is today, whose visits may be still to come.
  finished = tally.before(period.last)
  rows_for(tally.visits).map(((language, count)) => Need {
    language,
    visits: count,
    as_second: tally.visits.count(visit => visit.second == language),
    uncovered: count - count_covered(tally.visits.filter(it => it.language == language), staff),
    average: Average { visits: count, days: tally.days.size },
    weekly: period.weeks().map(part => average_in(part, language, tally)),
    regular_days: regular_weekdays(language, tally, period.last),
    trend: trend_of(language, finished),
  })
}

// Each language that's accepted, with the number of visits that asked for it first.
fn rows_for(visits: [Visit]) -> List<(Text, Int)> {
  claim every row in result { row.1 == visits.count(visit => visit.language == row.0) }
  claim every visit in visits { result.any(row => row.0 == visit.language) }
  claim every visit in visits {
    visit.second is none or result.any(row => visit.second == row.0)
  }

  claim result.sum(row => row.1) == visits.size

  var rows = busiest_languages(visits)
  accepted = languages_accepted(visits)
  for done, language in accepted {
    invariant every other in accepted[..done] { rows.any(row => row.0 == other) }

    if not rows.any(row => row.0 == language) { rows.push((language, 0)) }
  }

  prove every visit in visits {
    if visit.second is some(second) { accepted.has(second) }
  }

  rows
}

spec fn is_true_to(need: Need, tally: Tally, period: Period, staff: [Person]) -> Bool {
  own = tally.visits.filter(visit => visit.language == need.language)
  need.visits == own.size
    and need.as_second == tally.visits.count(visit => visit.second == need.language)
    and need.uncovered == own.count(visit => not is_covered(visit, staff))
    and (need.average.visits, need.average.days) == (own.size, tally.days.size)
    and need.regular_days == regular_weekdays(need.language, tally, period.last)
    and need.trend == trend_of(need.language, tally.before(period.last))
    and need.weekly.size == period.weeks().size
    and every i, part in period.weeks() {
      is_average_in(need.weekly[i], part, need.language, tally)
    }
}

fn average_in(period: Period, language: Str, tally: Tally) -> Average? {
  claim is_average_in(result, period, language, tally)

  tally.average(date => period.has(date), visit => visit.language == language)
}

spec fn is_average_in(found: Average?, period: Period, language: Str, tally: Tally) -> Bool {
  kept = tally.days.count(date => period.has(date))
  asked = tally.visits.count(visit => period.has(visit.date) and visit.language == language)
  if found is some(average) { average.visits == asked and average.days == kept } else { kept == 0 }
}

pub fn Need.is_growing(self) -> Bool { @trend.direction() == :growing }

pub fn fastest_growing(all: [Need]) -> Need? {
  claim (result is none) == every need in all { need.trend.direction() != :growing }
  claim if result is some(fastest) {
    all.has(fastest) and fastest.trend.direction() == :growing and every other in all {
      other.trend.direction() != :growing
        or other.trend.later - other.trend.earlier <= fastest.trend.later - fastest.trend.earlier
    }
  }

  // A tie is settled by figures, so that a language's name never decides which are shown.
  all
    .filter(need => need.is_growing())
    .max_by(need => (need.trend.later - need.trend.earlier, need.visits, need.trend.later))
}
