// Which needs, and which gaps in coverage, come back on the same weekday.
import time { Date }
import ./roster { Person, is_covered }
import ./tally { Tally }
import ./visits { Visit, count_by_language }
import ./week { Minute, Weekday }

// Something was seen on `seen` of the `kept` Mondays, say, when the tally was kept.
pub data Recurrence { seen: Size, kept: Size } where seen <= kept

// Twice could be chance, so it takes three days, and at least half of those that were kept.
pub fn Recurrence.is_regular(self) -> Bool { @seen >= 3 and @seen * 2 >= @kept }

// It's days that are counted, so a crowd on one afternoon isn't a pattern.
fn recurrence_of(visits: [Visit], weekday: Weekday, tally: Tally, today: Date) -> Recurrence {
  claim result.kept == days_kept(visits, weekday, tally, today)
    and result.seen == days_seen(visits, weekday, tally)
  claim result.is_regular() == recurs(visits, weekday, tally, today)

  // Today's visits may be still to come, so it counts only once there has been one.
  has_come_up = visits.any(visit => visit.date == today)
  days = tally.days_on(weekday).filter(date => date != today or has_come_up)
  Recurrence { seen: days.count(date => visits.any(visit => visit.date == date)), kept: days.size }
}

spec fn days_kept(visits: [Visit], weekday: Weekday, tally: Tally, today: Date) -> Int {
  tally.days.count(
    date => date.weekday() == Int(weekday) + 1
      and (date != today or visits.any(it => it.date == today))
  )
}

spec fn days_seen(visits: [Visit], weekday: Weekday, tally: Tally) -> Int {
  tally.days.count(date => date.weekday() == Int(weekday) + 1 and visits.any(it => it.date == date))
}

spec fn recurs(visits: [Visit], weekday: Weekday, tally: Tally, today: Date) -> Bool {
  seen = days_seen(visits, weekday, tally)
  seen >= 3 and seen >= days_kept(visits, weekday, tally, today) - seen
}

pub fn regular_weekdays(language: Str, tally: Tally, today: Date) -> List<Weekday> {
  claim every weekday: Weekday {
    result.has(weekday)
      == recurs(tally.visits.filter(it => it.language == language), weekday, tally, today)
  }

  visits = tally.visits.filter(visit => visit.language == language)
  Weekday.all.filter(weekday => recurrence_of(visits, weekday, tally, today).is_regular())
}

// A weekday on which requests for a language regularly find nobody on the roster.
pub data Gap {
  language: Text,
  weekday: Weekday,
  visits: Size,
  recurrence: Recurrence,
  earliest: Minute,
  latest: Minute,
} where recurrence.is_regular()

// The gap with the most visits comes first.
pub fn recurring_gaps(tally: Tally, staff: [Person], today: Date) -> List<Gap> {
  spec missed = tally.visits.filter(visit => not is_covered(visit, staff))
  claim every gap in result {
    gap_in(missed, gap.language, gap.weekday, tally, today) == gap
  }

  claim every visit in missed {
    lists_any_gap(result, missed, visit.language, visit.weekday(), tally, today)
  }

  claim every i in 1..result.size { result[i - 1].visits >= result[i].visits }

  uncovered = tally.visits.filter(visit => not is_covered(visit, staff))
  counts = count_by_language(uncovered)
  var gaps = List<Gap>()
  for language, _ in counts {
    invariant every visit in missed {
      _rest.has(visit.language)
        or lists_any_gap(gaps, missed, visit.language, visit.weekday(), tally, today)
    }

    for done, weekday in Weekday.all {
      invariant every day: Weekday {
        Int(day) >= done or lists_any_gap(gaps, missed, language, day, tally, today)
      }

      if gap_in(uncovered, language, weekday, tally, today) is some(gap) { gaps.push(gap) }
    }
  }

  gaps.sorted_by(gap => (-gap.visits, Int(gap.weekday), gap.language))
}

spec fn lists_any_gap(
  gaps: [Gap],
  missed: [Visit],
  language: Str,
  day: Weekday,
  tally: Tally,
  today: Date,
) -> Bool {
  if gap_in(missed, language, day, tally, today) is some(gap) { gaps.has(gap) } else { true }
}

fn gap_in(uncovered: [Visit], language: Str, weekday: Weekday, tally: Tally, today: Date) -> Gap? {
  spec own = uncovered.filter(it => it.language == language and it.weekday() == weekday)
  claim (result is not none) == recurs(own, weekday, tally, today)
  claim if result is some(gap) {
    gap.language == language
      and gap.weekday == weekday
      and gap.visits == own.size
      and gap.recurrence.seen == days_seen(own, weekday, tally)
      and gap.recurrence.kept == days_kept(own, weekday, tally, today)
      and every visit in own { gap.earliest <= visit.minute <= gap.latest }
      and own.any(visit => visit.minute == gap.earliest)
      and own.any(visit => visit.minute == gap.latest)
  }

  missed = uncovered.filter(visit => visit.language == language and visit.weekday() == weekday)
  recurrence = recurrence_of(missed, weekday, tally, today)
  if not recurrence.is_regular() { return none }
  minutes = missed.map(visit => visit.minute)
  (earliest, latest) = (try minutes.min(), try minutes.max())
  Gap { language, weekday, visits: missed.size, recurrence, earliest, latest }
}
