// Which needs, and which gaps in coverage, come back on the same weekday.
import time { Date }
import ./roster { Person, is_covered }
import ./spelling { in_alphabetical_order }
import ./tally { Tally }
import ./visits { Language, Visit, languages_accepted }
import ./week { Minute, Weekday }

// Something was seen on `seen` of the `kept` Mondays, say, when the tally was kept.
pub data Recurrence { seen: Size, kept: Size } where seen <= kept

// Twice could be chance, so it takes three days, and at least half of those that were kept.
pub fn Recurrence.is_regular(self) -> Bool { @seen >= 3 and @seen * 2 >= @kept }

// It's days that are counted, so a crowd on one afternoon isn't a pattern.
fn recurrence_of(visits: [Visit], weekday: Weekday, tally: Tally, today: Date) -> Recurrence {
  claim result.kept == days_kept(visits, weekday, tally, today)
    and result.seen == days_seen(visits, weekday, tally)
  claim result.is_regular() == recurs(visits, weekday, tally, today)

  // Today's visits may be still to come, so it counts only once there has been one.
  has_come_up = visits.any(visit => visit.date == today)
  days = tally.days_on(weekday).filter(date => date != today or has_come_up)
  Recurrence { seen: days.count(date => visits.any(visit => visit.date == date)), kept: days.size }
}

spec fn days_kept(visits: [Visit], weekday: Weekday, tally: Tally, today: Date) -> Int {
  tally.days.count(
    date => date.weekday() == Int(weekday) + 1
      and (date != today or visits.any(it => it.date == today))
  )
}

spec fn days_seen(visits: [Visit], weekday: Weekday, tally: Tally) -> Int {
  tally.days.count(date => date.weekday() == Int(weekday) + 1 and visits.any(it => it.date == date))
}

spec fn recurs(visits: [Visit], weekday: Weekday, tally: Tally, today: Date) -> Bool {
  seen = days_seen(visits, weekday, tally)
  seen >= 3 and seen >= days_kept(visits, weekday, tally, today) - seen
}

pub fn regular_weekdays(language: Str, tally: Tally, today: Date) -> List<Weekday> {
  claim every weekday: Weekday {
    result.has(weekday)
      == recurs(tally.visits.filter(it => it.accepts(language)), weekday, tally, today)
  }

  visits = tally.visits.filter(visit => visit.accepts(language))
  Weekday.all.filter(weekday => recurrence_of(visits, weekday, tally, today).is_regular())
}

// A weekday on which visits that accept a language regularly find nobody on the roster. It has two
// languages if just the same visits accept both. `shared` of its visits are in another gap too.
pub data Gap {
  languages: List<Language>,
  weekday: Weekday,
  visits: Size,
  shared: Size,
  recurrence: Recurrence,
  earliest: Minute,
  latest: Minute,
} where recurrence.is_regular()

pub fn Gap.title(self) -> Text { "{@languages.join(" or ")} on {@weekday.label}s" }

// The gap with the most visits comes first.
pub fn recurring_gaps(tally: Tally, staff: [Person], today: Date) -> List<Gap> {
  spec missed = tally.visits.filter(visit => not is_covered(visit, staff))
  claim every gap in result {
    is_true_to(gap, falling_on(gap.weekday, missed), tally, today)
  }

  claim every weekday: Weekday {
    lists_every_gap(result, falling_on(weekday, missed), weekday, tally, today)
  }

  claim every i in 1..result.size { result[i - 1].visits >= result[i].visits }

  uncovered = tally.visits.filter(visit => not is_covered(visit, staff))
  Weekday.all
    .flat_map(weekday => gaps_on(weekday, falling_on(weekday, uncovered), tally, today))
    .sorted_by(gap => (-gap.visits, Int(gap.weekday), gap.languages))
}

fn falling_on(weekday: Weekday, visits: [Visit]) -> List<Visit> {
  claim result == visits.filter(visit => visit.date.weekday() == Int(weekday) + 1)

  visits.filter(visit => visit.weekday() == weekday)
}

// From here on, `missed` are one weekday's uncovered visits.
fn gaps_on(weekday: Weekday, missed: [Visit], tally: Tally, today: Date) -> List<Gap> {
  claim every gap in result {
    gap.weekday == weekday and is_true_to(gap, missed, tally, today)
  }

  claim lists_every_gap(result, missed, weekday, tally, today)

  recurring = languages_accepted(missed).filter(language => {
    recurrence_of(missed.filter(it => it.accepts(language)), weekday, tally, today).is_regular()
  })

  var gaps = List<Gap>()
  for language in recurring {
    if gaps.any(gap => gap.languages.has(language)) { continue }
    own = missed.filter(visit => visit.accepts(language))
    alike = recurring.filter(other => missed.all(it => it.accepts(other) == it.accepts(language)))
    minutes = own.map(visit => visit.minute)
    gaps.push(Gap {
      languages: in_alphabetical_order(alike),
      weekday,
      visits: own.size,
      shared: own.count(visit => recurring.any(it => visit.accepts(it) and not alike.has(it))),
      recurrence: recurrence_of(own, weekday, tally, today),
      earliest: minutes.min() else panic("a gap that recurs has visits"),
      latest: minutes.max() else panic("a gap that recurs has visits"),
    })
  }

  gaps
}

spec fn has_gap(language: Str, missed: [Visit], day: Weekday, tally: Tally, today: Date) -> Bool {
  recurs(missed.filter(visit => visit.accepts(language)), day, tally, today)
}

spec fn lists_every_gap(
  gaps: [Gap],
  missed: [Visit],
  day: Weekday,
  tally: Tally,
  today: Date,
) -> Bool {
  every language: Language {
    not has_gap(language, missed, day, tally, today)
      or gaps.any(gap => gap.weekday == day and gap.languages.has(language))
  }
}

spec fn is_true_to(gap: Gap, missed: [Visit], tally: Tally, today: Date) -> Bool {
  any language in gap.languages {
    own = missed.filter(visit => visit.accepts(language))
    recurs(own, gap.weekday, tally, today)
      and gap.visits == own.size
      and gap.recurrence.seen == days_seen(own, gap.weekday, tally)
      and gap.recurrence.kept == days_kept(own, gap.weekday, tally, today)
      and every visit in own { gap.earliest <= visit.minute <= gap.latest }
      and own.any(visit => visit.minute == gap.earliest)
      and own.any(visit => visit.minute == gap.latest)
      and every other: Language {
        gap.languages.has(other) == missed.all(it => it.accepts(other) == it.accepts(language))
      }
      and gap.shared == own.count(
        visit => visit.languages().any(
          other => not gap.languages.has(other)
            and has_gap(other, missed, gap.weekday, tally, today)
        )
      )
  }
}
