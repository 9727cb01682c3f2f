// Whether requests for a language are growing.
import time { Date }
import ./tally { Tally }
import ./week { Weekday }

// With fewer kept days than this in each half, it's too early to tell.
const least_days = 5

pub table Direction | label: Str {
  growing           | "Growing"
  steady            | "No clear change"
  easing            | "Easing"
  unknown           | "Too early to tell"
}

// The visits on the earlier and the later half of the kept days. Each half has `days` days.
pub data Trend { earlier: Size, later: Size, days: Size }

// Chance alone moves two such counts apart by about the square root of their sum. A change has to
// be more than twice that.
pub fn Trend.direction(self) -> Direction {
  claim if result == :growing { @later >= @earlier + 5 }
  claim if result == :easing { @earlier >= @later + 5 }

  change = @later - @earlier
  if @days < least_days { return :unknown }
  if change * change <= 4 * (@earlier + @later) { return :steady }
  if change > 0 { :growing } else { :easing }
}

// Each weekday's kept days are halved separately, without the middle one if their number is odd.
// Otherwise a few Saturdays that nobody kept would make a Saturday language seem to grow or fade.
pub fn trend_of(language: Str, tally: Tally) -> Trend {
  dates = tally.visits.filter(visit => visit.language == language).map(visit => visit.date)
  var trend = Trend { earlier: 0, later: 0, days: 0 }
  for weekday in Weekday.all {
    days = tally.days_on(weekday)
    half = days.size / 2
    trend.earlier += count_among(dates, days[..half])
    trend.later += count_among(dates, days[days.size - half..])
    trend.days += half
  }

  trend
}

fn count_among(dates: [Date], days: [Date]) -> Int { dates.count(date => days.has(date)) }
