// Whether requests for a language are growing.
import time { Date }
import ./tally { Tally }
import ./week { Weekday }

part proofs/trend

// With fewer kept days than this in each half, it's too early to tell.
const least_days = 5

pub table Direction | label: Str {
  growing           | "Growing"
  steady            | "No clear change"
  easing            | "Easing"
  unknown           | "Too early to tell"
}

// The visits on the earlier and the later half of the kept days. Each half has `days` days.
pub data Trend { earlier: Size, later: Size, days: Size }

// Chance alone moves two such counts apart by about the square root of their sum. A change has to
// be more than twice that.
pub fn Trend.direction(self) -> Direction {
  spec rise = @later - @earlier
  spec stands_out = @days >= 5 and rise * rise > 4 * (@earlier + @later)
  claim (result == :unknown) == (@days < 5)
  claim (result == :growing) == (stands_out and rise > 0)
  claim (result == :easing) == (stands_out and rise < 0)

  // A new need, or a busy one that has doubled, never goes unmentioned.
  claim if @days >= 5 and @earlier == 0 and @later >= 5 { result == :growing }
  claim if @days >= 5 and @earlier > 12 and @later >= 2 * @earlier { result == :growing }

  // A handful of visits is never called a change.
  claim if result == :growing { @later >= @earlier + 5 }
  claim if result == :easing { @earlier >= @later + 5 }

  change = @later - @earlier
  if @days < least_days { return :unknown }
  if change * change <= 4 * (@earlier + @later) { return :steady }
  if change > 0 { :growing } else { :easing }
}

// Each weekday's kept days are halved separately, without the middle one if their number is odd.
// Otherwise a few Saturdays that nobody kept would make a Saturday language seem to grow or fade.
pub fn trend_of(language: Str, tally: Tally) -> Trend {
  // Both averages divide by kept days alone, and count just the visits on those days.
  claim result.days == tally.days.count(date => lateness(date, tally) < 0)
  claim result.days == tally.days.count(date => lateness(date, tally) > 0)
  claim result.earlier
    == tally.visits.count(it => it.language == language and lateness(it.date, tally) < 0)
  claim result.later
    == tally.visits.count(it => it.language == language and lateness(it.date, tally) > 0)

  dates = tally.visits.filter(visit => visit.language == language).map(visit => visit.date)
  var trend = Trend { earlier: 0, later: 0, days: 0 }
  for done, weekday in Weekday.all {
    invariant trend.days == tally.days.count(it => it.weekday() <= done and lateness(it, tally) < 0)
    invariant trend.days == tally.days.count(it => it.weekday() <= done and lateness(it, tally) > 0)
    invariant trend.earlier == dates.count(it => it.weekday() <= done and lateness(it, tally) < 0)
    invariant trend.later == dates.count(it => it.weekday() <= done and lateness(it, tally) > 0)

    prove Int(weekday) == done
    proof adds_a_weekday(tally, weekday, dates)
    proof adds_a_weekday(tally, weekday, tally.days)
    proof halves_have_their_sizes(tally, weekday)

    days = tally.days_on(weekday)
    half = days.size / 2
    trend.earlier += count_among(dates, days[..half])
    trend.later += count_among(dates, days[days.size - half..])
    trend.days += half
  }

  trend
}

// Of the kept days that share its weekday, how many more come before a date than after it. So it's
// below zero in the earlier half, and above zero in the later one.
spec fn lateness(date: Date, tally: Tally) -> Int {
  opaque

  peers = tally.days.filter(other => other.weekday() == date.weekday())
  peers.count(other => other < date) - peers.count(other => other > date)
}

fn count_among(dates: [Date], days: [Date]) -> Int { dates.count(date => days.has(date)) }
