// Which needs, and which gaps in coverage, come back on the same weekday.
import time { Date }
import ./language { Language }
import ./roster { Person, is_covered }
import ./spelling { in_alphabetical_order }
import ./tally { Tally }
import ./visits { Visit, languages_accepted }
import ./week { Minute, Weekday }

part proofs/recurrence

// Something was seen on `seen` of the `kept` Mondays, say, when the tally was kept.
pub data Recurrence { seen: Size, kept: Size } where seen <= kept

// Twice could be chance, so it takes three days, and at least half of those that were kept.
pub fn Recurrence.is_regular(self) -> Bool { @seen >= 3 and @seen * 2 >= @kept }

// It's days that are counted, so a crowd on one afternoon isn't a pattern.
fn recurrence_of(visits: [Visit], weekday: Weekday, tally: Tally, today: Date) -> Recurrence {
  claim result.kept == days_kept(visits, weekday, tally, today)
    and result.seen == days_seen(visits, weekday, tally)
  claim result.is_regular() == recurs(visits, weekday, tally, today)

  // Today's visits may be still to come, so it counts only once there has been one.
  has_come_up = visits.any(visit => visit.date == today)
  days = tally.days_on(weekday).filter(date => date != today or has_come_up)
  Recurrence { seen: days.count(date => visits.any(visit => visit.date == date)), kept: days.size }
}

spec fn days_kept(visits: [Visit], weekday: Weekday, tally: Tally, today: Date) -> Int {
  tally.days.count(
    date => date.weekday() == Int(weekday) + 1
      and (date != today or visits.any(it => it.date == today))
  )
}

spec fn days_seen(visits: [Visit], weekday: Weekday, tally: Tally) -> Int {
  tally.days.count(date => date.weekday() == Int(weekday) + 1 and visits.any(it => it.date == date))
}

spec fn recurs(visits: [Visit], weekday: Weekday, tally: Tally, today: Date) -> Bool {
  seen = days_seen(visits, weekday, tally)
  seen >= 3 and seen >= days_kept(visits, weekday, tally, today) - seen
}

pub fn regular_weekdays(language: Str, tally: Tally, today: Date) -> List<Weekday> {
  claim every weekday: Weekday {
    result.has(weekday)
      == recurs(tally.visits.filter(it => it.accepts(language)), weekday, tally, today)
  }

  visits = tally.visits.filter(visit => visit.accepts(language))
  Weekday.all.filter(weekday => recurrence_of(visits, weekday, tally, today).is_regular())
}

// A weekday on which visits that accept a language regularly find nobody on the roster. It has two
// languages if just the same visits accept both. `shared` of its visits are in another gap too.
pub data Gap {
  languages: List<Language>,
  weekday: Weekday,
  visits: Size,
  shared: Size,
  recurrence: Recurrence,
  earliest: Minute,
  latest: Minute,
} where recurrence.is_regular()

pub fn Gap.title(self) -> Text { "{@languages.join(" or ")} on {@weekday.label}s" }

// The gap with the most visits comes first.
pub fn recurring_gaps(tally: Tally, staff: [Person], today: Date) -> List<Gap> {
  spec missed = tally.visits.filter(visit => not is_covered(visit, staff))
  claim every gap in result {
    is_true_to(gap, falling_on(gap.weekday, missed), tally, today)
  }

  claim every weekday: Weekday {
    lists_every_gap(result, falling_on(weekday, missed), weekday, tally, today)
  }

  claim every i in 1..result.size { result[i - 1].visits >= result[i].visits }

  uncovered = tally.visits.filter(visit => not is_covered(visit, staff))
  var gaps = List<Gap>()
  for done, weekday in Weekday.all {
    invariant every gap in gaps {
      is_true_to(gap, falling_on(gap.weekday, missed), tally, today)
    }

    invariant every day: Weekday {
      Int(day) >= done or lists_every_gap(gaps, falling_on(day, missed), day, tally, today)
    }

    gaps += gaps_on(weekday, falling_on(weekday, uncovered), tally, today)
  }

  gaps.sorted_by(gap => (-gap.visits, Int(gap.weekday), gap.languages.join(" or ")))
}

fn falling_on(weekday: Weekday, visits: [Visit]) -> List<Visit> {
  claim result == visits.filter(visit => visit.date.weekday() == Int(weekday) + 1)

  visits.filter(visit => visit.weekday() == weekday)
}

// From here on, `missed` are one weekday's uncovered visits.
fn gaps_on(weekday: Weekday, missed: [Visit], tally: Tally, today: Date) -> List<Gap> {
  claim every gap in result {
    gap.weekday == weekday and is_true_to(gap, missed, tally, today)
  }

  claim lists_every_gap(result, missed, weekday, tally, today)

  recurring = languages_with_gaps(weekday, missed, tally, today)
  var gaps = List<Gap>()
  for done, language in recurring {
    invariant every other in recurring[..done] { gaps.any(gap => gap.languages.has(other)) }

    if not gaps.any(gap => gap.languages.has(language)) {
      gaps.push(gap_for(language, recurring, weekday, missed, tally, today))
    }
  }

  gaps
}

fn languages_with_gaps(
  weekday: Weekday,
  missed: [Visit],
  tally: Tally,
  today: Date,
) -> List<Language> {
  claim every language: Language {
    result.has(language) == has_gap(language, missed, weekday, tally, today)
  }

  prove every language: Language {
    not has_gap(language, missed, weekday, tally, today) or missed.any(it => it.accepts(language))
  } by {
    gaps_have_visits(language, missed, weekday, tally, today)
  }

  languages_accepted(missed).filter(language => {
    recurrence_of(missed.filter(it => it.accepts(language)), weekday, tally, today).is_regular()
  })
}

fn gap_for(
  language: Language,
  recurring: [Language],
  weekday: Weekday,
  missed: [Visit],
  tally: Tally,
  today: Date,
) -> Gap {
  proved require recurring.has(language)
  proved require every other: Language {
    recurring.has(other) == has_gap(other, missed, weekday, tally, today)
  }

  claim result.weekday == weekday and result.languages.has(language)
  claim is_gap_of(language, result, missed, tally, today)
  claim every other in result.languages { recurring.has(other) }

  own = missed.filter(visit => visit.accepts(language))
  alike = recurring.filter(other => missed.all(it => it.accepts(other) == it.accepts(language)))
  prove every other: Language {
    alike.has(other) == missed.all(it => it.accepts(other) == it.accepts(language))
  } by {
    alike_recur_alike(language, other, missed, weekday, tally, today)
  }

  languages = in_alphabetical_order(alike)
  prove every other: Language { languages.has(other) == alike.has(other) }
  prove every visit in own {
    visit.languages().any(it => not languages.has(it) and recurring.has(it))
      == visit.languages()
        .any(other => not languages.has(other) and has_gap(other, missed, weekday, tally, today))
  }

  minutes = own.map(visit => visit.minute)
  Gap {
    languages,
    weekday,
    visits: own.size,
    shared: own.count(
      visit => visit.languages().any(it => not languages.has(it) and recurring.has(it))
    ),
    recurrence: recurrence_of(own, weekday, tally, today),
    earliest: minutes.min() else panic("a gap that recurs has visits"),
    latest: minutes.max() else panic("a gap that recurs has visits"),
  }
}

spec fn has_gap(language: Str, missed: [Visit], day: Weekday, tally: Tally, today: Date) -> Bool {
  recurs(missed.filter(visit => visit.accepts(language)), day, tally, today)
}

spec fn lists_every_gap(
  gaps: [Gap],
  missed: [Visit],
  day: Weekday,
  tally: Tally,
  today: Date,
) -> Bool {
  every language: Language {
    not has_gap(language, missed, day, tally, today)
      or gaps.any(gap => gap.weekday == day and gap.languages.has(language))
  }
}

spec fn is_true_to(gap: Gap, missed: [Visit], tally: Tally, today: Date) -> Bool {
  gap.languages.any(language => is_gap_of(language, gap, missed, tally, today))
    and every language in gap.languages { has_gap(language, missed, gap.weekday, tally, today) }
}

spec fn is_gap_of(language: Str, gap: Gap, missed: [Visit], tally: Tally, today: Date) -> Bool {
  own = missed.filter(visit => visit.accepts(language))
  recurs(own, gap.weekday, tally, today)
    and gap.visits == own.size
    and gap.recurrence.seen == days_seen(own, gap.weekday, tally)
    and gap.recurrence.kept == days_kept(own, gap.weekday, tally, today)
    and every visit in own { gap.earliest <= visit.minute <= gap.latest }
    and own.any(visit => visit.minute == gap.earliest)
    and own.any(visit => visit.minute == gap.latest)
    and every other: Language {
      gap.languages.has(other) == missed.all(it => it.accepts(other) == it.accepts(language))
    }
    and gap.shared == own.count(
      visit => visit.languages().any(
        other => not gap.languages.has(other) and has_gap(other, missed, gap.weekday, tally, today)
      )
    )
}

// An entry for today never makes a need stop being regular, or a gap stop recurring. `after` is the
// tally `before`, with any number of today's entries added.
pub proof fn today_takes_nothing_away(
  before: Tally,
  after: Tally,
  today: Date,
  staff: [Person],
  language: Language,
  day: Weekday,
) {
  require every date: Date {
    after.days.has(date) == (before.days.has(date) or date == today)
  }

  require gains_only_today(before.visits, after.visits, today)
  claim if regular_weekdays(language, before, today).has(day) {
    regular_weekdays(language, after, today).has(day)
  }

  claim if recurring_gaps(before, staff, today)
      .any(gap => gap.weekday == day and gap.languages.has(language)) {
    recurring_gaps(after, staff, today)
      .any(gap => gap.weekday == day and gap.languages.has(language))
  }

  spec uncovered = before.visits.filter(it => not is_covered(it, staff))
  spec uncovered_after = after.visits.filter(it => not is_covered(it, staff))
  prove gains_only_today(uncovered, uncovered_after, today)
  a_weekday_gains_only_today(day, uncovered, uncovered_after, today)
  language_still_recurs(language, before.visits, after.visits, day, before, after, today)
  language_still_recurs(
    language,
    falling_on(day, uncovered),
    falling_on(day, uncovered_after),
    day,
    before,
    after,
    today,
  )
}

spec fn gains_only_today(earlier: [Visit], later: [Visit], today: Date) -> Bool {
  earlier.all(visit => later.has(visit))
    and later.all(visit => earlier.has(visit) or visit.date == today)
}
