// The lemmas behind recurrence.stet's claims.
part of recurrence

proof fn gaps_have_visits(language: Str, missed: [Visit], day: Weekday, tally: Tally, today: Date) {
  claim not has_gap(language, missed, day, tally, today) or missed.any(it => it.accepts(language))
}

proof fn alike_recur_alike(
  one: Str,
  other: Str,
  missed: [Visit],
  day: Weekday,
  tally: Tally,
  today: Date,
) {
  claim if missed.all(it => it.accepts(other) == it.accepts(one)) {
    has_gap(one, missed, day, tally, today) == has_gap(other, missed, day, tally, today)
  }

  if missed.all(it => it.accepts(other) == it.accepts(one)) {
    prove missed.filter(it => it.accepts(one)) == missed.filter(it => it.accepts(other))
  }
}

proof fn a_weekday_gains_only_today(day: Weekday, earlier: [Visit], later: [Visit], today: Date) {
  require gains_only_today(earlier, later, today)
  claim gains_only_today(falling_on(day, earlier), falling_on(day, later), today)

  prove every visit: Visit {
    falling_on(day, later).has(visit) == (later.has(visit) and visit.date.weekday() == Int(day) + 1)
  }
}

proof fn language_still_recurs(
  language: Str,
  earlier: [Visit],
  later: [Visit],
  day: Weekday,
  before: Tally,
  after: Tally,
  today: Date,
) {
  require every date: Date {
    after.days.has(date) == (before.days.has(date) or date == today)
  }

  require gains_only_today(earlier, later, today)

  spec own = earlier.filter(it => it.accepts(language))
  spec own_after = later.filter(it => it.accepts(language))
  claim if recurs(own, day, before, today) { recurs(own_after, day, after, today) }

  still_recurs(own, own_after, day, before, after, today)
}

// `own` and `own_after` are the visits of one need or gap, before today's entry and after it.
proof fn still_recurs(
  own: [Visit],
  own_after: [Visit],
  day: Weekday,
  before: Tally,
  after: Tally,
  today: Date,
) {
  require every date: Date {
    after.days.has(date) == (before.days.has(date) or date == today)
  }

  require gains_only_today(own, own_after, today)
  claim if recurs(own, day, before, today) { recurs(own_after, day, after, today) }

  prove every date: Date {
    date == today or own.any(it => it.date == date) == own_after.any(it => it.date == date)
  }

  same_days_count_alike(before, after, date => date != today and date.weekday() == Int(day) + 1)
  same_days_count_alike(
    before,
    after,
    date => date != today and date.weekday() == Int(day) + 1 and own.any(it => it.date == date),
  )
  today_counts_once(own, day, before, today)
  today_counts_once(own_after, day, after, today)
  prove after.days.count(
    date => date != today and date.weekday() == Int(day) + 1 and own.any(it => it.date == date)
  )
    == after.days.count(
      date => date != today
        and date.weekday() == Int(day) + 1
        and own_after.any(it => it.date == date)
    )
}

proof fn today_counts_once(own: [Visit], day: Weekday, tally: Tally, today: Date) {
  spec extra = Int(
    tally.days.has(today) and today.weekday() == Int(day) + 1 and own.any(it => it.date == today)
  )
  claim days_kept(own, day, tally, today)
    == tally.days.count(date => date != today and date.weekday() == Int(day) + 1) + extra
  claim days_seen(own, day, tally)
    == tally.days.count(
      date => date != today and date.weekday() == Int(day) + 1 and own.any(it => it.date == date)
    ) + extra
}

proof fn same_days_count_alike(one: Tally, other: Tally, is_chosen: fn(Date) -> Bool) {
  require every date: Date {
    not is_chosen(date) or one.days.has(date) == other.days.has(date)
  }

  claim one.days.count(is_chosen) == other.days.count(is_chosen)

  prove every date: Date { one.days.count_of(date) == Int(one.days.has(date)) }
  prove every date: Date { other.days.count_of(date) == Int(other.days.has(date)) }
  prove every date: Date {
    one.days.filter(is_chosen).count_of(date) == other.days.filter(is_chosen).count_of(date)
  }

  prove is_permutation(one.days.filter(is_chosen), other.days.filter(is_chosen))
}
