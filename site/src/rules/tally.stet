// The visits of a stretch of weeks, and the days on which somebody was counting.
import time { Date }
import ./focus { Focus, is_shown }
import ./roster { Person }
import ./visits { Visit }
import ./week { Weekday, days_after, weekday_of }

// Both ends are included.
pub data Period { first: Date, last: Date }

pub fn Period.has(self, date: Date) -> Bool {
  // The claims about kept days all rest on this function, so it's spelled out in numbers.
  claim result == (@first.day_number() <= date.day_number() <= @last.day_number())

  @first <= date <= @last
}

pub fn recent_weeks(count: Int, today: Date) -> Period {
  claim result.last == today and time.days_between(result.first, today) == count * 7 - 1
  claim every date: Date {
    result.has(date) == (0 <= time.days_between(date, today) < count * 7)
  }

  Period { first: days_after(today, 1 - count * 7), last: today }
}

// The period's whole runs of seven days, from its first day on.
pub fn Period.weeks(self) -> List<Period> {
  claim result.size == max(0, @last.day_number() - @first.day_number() + 1) / 7
  claim every i, part in result {
    every date: Date {
      part.has(date) == (i * 7 <= time.days_between(@first, date) < i * 7 + 7)
    }
  }

  count = max(0, time.days_between(@first, @last) + 1) / 7
  List.filled_by(count, i => Period {
    first: days_after(@first, i * 7),
    last: days_after(@first, i * 7 + 6),
  })
}

// `days` are the days on which the tally was kept, in order. Every average divides by these.
pub type Tally { pub readonly days: List<Date>, pub readonly visits: List<Visit> }
  claim every visit in @visits { @days.has(visit.date) }
  claim every date in @days { @days.count(other => other == date) == 1 }
  claim every i in 1..@days.size { @days[i - 1].day_number() <= @days[i].day_number() }

// A day was kept if it has an entry, or if staff marked it as one on which nobody asked.
pub fn Tally.new(period: Period, visits: [Visit], quiet_days: [Date]) -> Tally {
  claim result.visits == visits.filter(visit => period.has(visit.date))
  claim every date: Date {
    result.days.has(date)
      == (period.has(date) and (quiet_days.has(date) or visits.any(visit => visit.date == date)))
  }

  recent = visits.filter(visit => period.has(visit.date))
  dates = recent.map(visit => visit.date) + quiet_days.filter(date => period.has(date))
  Tally { days: without_repeats(dates).sorted_by(date => date.day_number()), visits: recent }
}

fn without_repeats(dates: [Date]) -> List<Date> {
  claim every date: Date { result.count(other => other == date) == Int(dates.has(date)) }

  var found = List<Date>()
  for date in dates {
    if not found.has(date) { found.push(date) }
  }

  found
}

pub fn Tally.before(self, end: Date) -> Tally {
  claim result.visits == @visits.filter(visit => visit.date < end)
  claim every date: Date { result.days.has(date) == (@days.has(date) and date < end) }

  days = without_repeats(@days.filter(date => date < end)).sorted_by(date => date.day_number())
  Tally { days, visits: @visits.filter(visit => visit.date < end) }
}

pub fn Tally.days_on(self, weekday: Weekday) -> List<Date> {
  claim result == @days.filter(date => date.weekday() == Int(weekday) + 1)

  @days.filter(date => weekday_of(date) == weekday)
}

// Looking back over more days, none of which was kept, adds no day to divide by.
pub proof fn unkept_days_dont_count(
  narrow: Period,
  wide: Period,
  visits: [Visit],
  quiet_days: [Date],
) {
  require every visit in visits { wide.has(visit.date) == narrow.has(visit.date) }
  require every date in quiet_days { wide.has(date) == narrow.has(date) }
  claim is_permutation(Tally(wide, visits, quiet_days).days, Tally(narrow, visits, quiet_days).days)

  prove visits.filter(it => wide.has(it.date)) == visits.filter(it => narrow.has(it.date))
  prove quiet_days.filter(date => wide.has(date)) == quiet_days.filter(date => narrow.has(date))
}

// An average is kept as a fraction, and is only rounded to be shown.
pub data Average { visits: Size, days: Size } where days > 0

pub fn Average.per_day(self) -> F64 { F64(@visits) / F64(@days) }

// The average of the chosen visits over the chosen days. It's none, and not zero, if none of those
// days was kept.
pub fn Tally.average(
  self,
  is_day: pure fn(Date) -> Bool,
  is_visit: pure fn(Visit) -> Bool,
) -> Average? {
  claim (result is none) == not @days.any(is_day)
  claim if result is some(average) {
    average.days == @days.count(is_day)
      and average.visits == @visits.count(visit => is_day(visit.date) and is_visit(visit))
  }

  days = @days.count(is_day)
  if days == 0 { return none }
  Average { visits: @visits.count(visit => is_day(visit.date) and is_visit(visit)), days }
}

// A weekday's average of the visits that the week shows.
pub fn Tally.average_on(self, weekday: Weekday, only: Focus?, staff: [Person]) -> Average? {
  spec kept = @days.count(date => date.weekday() == Int(weekday) + 1)
  spec asked =
    @visits.count(it => it.date.weekday() == Int(weekday) + 1 and is_shown(it, only, staff))
  claim if result is some(average) {
    average.visits == asked and average.days == kept
  } else {
    kept == 0
  }

  @average(date => weekday_of(date) == weekday, visit => is_shown(visit, only, staff))
}
