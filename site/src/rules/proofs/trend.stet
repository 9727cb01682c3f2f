// The code halves a list of days by position, and its claims halve them by date. These lemmas show
// that it comes to the same.
part of trend

spec fn is_rising(days: [Date]) -> Bool {
  every later in 0..days.size {
    every earlier in 0..later { days[earlier].day_number() < days[later].day_number() }
  }
}

proof fn kept_days_rise(tally: Tally, weekday: Weekday) {
  claim is_rising(tally.days_on(weekday))

  prove is_rising(tally.days)
}

proof fn place_gives_counts(days: [Date], at: Int) {
  require is_rising(days) and 0 <= at < days.size
  claim days.count(other => other < days[at]) == at
  claim days.count(other => other > days[at]) == days.size - 1 - at

  // The earlier dates are those on its left.
  count_join(days[..at], days[at..], other => other < days[at])

  // The later ones are on its right.
  count_join(days[..at + 1], days[at + 1..], other => other > days[at])
}

proof fn place_gives_lateness(tally: Tally, weekday: Weekday, at: Int) {
  spec days = tally.days_on(weekday)

  require 0 <= at < days.size

  claim lateness(days[at], tally) == 2 * at + 1 - days.size

  kept_days_rise(tally, weekday)
  place_gives_counts(days, at)
  prove tally.days.filter(other => other.weekday() == days[at].weekday()) == days
}

proof fn halves_go_by_lateness(tally: Tally, weekday: Weekday, date: Date) {
  spec days = tally.days_on(weekday)
  spec half = days.size / 2

  require tally.days.has(date)

  claim days[..half].has(date) == (date.weekday() == Int(weekday) + 1 and lateness(date, tally) < 0)
  claim days[days.size - half..].has(date)
    == (date.weekday() == Int(weekday) + 1 and lateness(date, tally) > 0)

  prove every at in 0..days.size { lateness(days[at], tally) == 2 * at + 1 - days.size } by {
    place_gives_lateness(tally, weekday, at)
  }
}

proof fn adds_a_weekday(tally: Tally, weekday: Weekday, dates: [Date]) {
  spec days = tally.days_on(weekday)
  spec half = days.size / 2
  spec done = Int(weekday)

  require every date in dates { tally.days.has(date) }

  claim dates.count(it => it.weekday() <= done + 1 and lateness(it, tally) < 0)
    == dates.count(it => it.weekday() <= done and lateness(it, tally) < 0)
      + count_among(dates, days[..half])
  claim dates.count(it => it.weekday() <= done + 1 and lateness(it, tally) > 0)
    == dates.count(it => it.weekday() <= done and lateness(it, tally) > 0)
      + count_among(dates, days[days.size - half..])

  if dates.last() is some(last) {
    adds_a_weekday(tally, weekday, dates[..dates.size - 1])
    halves_go_by_lateness(tally, weekday, last)
  }
}

proof fn each_is_counted_once(tally: Tally, some_days: [Date]) {
  require is_rising(some_days) and every date in some_days { tally.days.has(date) }
  claim count_among(tally.days, some_days) == some_days.size

  if some_days.last() is some(last) {
    rest = some_days[..some_days.size - 1]
    each_is_counted_once(tally, rest)
    prove not rest.has(last)
    prove every date: Date { some_days.has(date) == (rest.has(date) or date == last) }
  }
}

proof fn halves_have_their_sizes(tally: Tally, weekday: Weekday) {
  spec days = tally.days_on(weekday)
  spec half = days.size / 2
  claim count_among(tally.days, days[..half]) == half
  claim count_among(tally.days, days[days.size - half..]) == half

  kept_days_rise(tally, weekday)
  each_is_counted_once(tally, days[..half])
  each_is_counted_once(tally, days[days.size - half..])
}
