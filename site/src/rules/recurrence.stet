// Which needs, and which gaps in coverage, come back on the same weekday.
import ./roster { Person, is_covered }
import ./tally { Tally }
import ./visits { Visit, count_by_language }
import ./week { Minute, Weekday }

// Something was seen on `seen` of the `kept` Mondays, say, when the tally was kept.
pub data Recurrence { seen: Size, kept: Size } where seen <= kept

// Twice could be chance, so it takes three days, and at least half of those that were kept.
pub fn Recurrence.is_regular(self) -> Bool { @seen >= 3 and @seen * 2 >= @kept }

// It's days that are counted, so a crowd on one afternoon isn't a pattern.
fn recurrence_of(visits: [Visit], weekday: Weekday, tally: Tally) -> Recurrence {
  days = tally.days_on(weekday)
  Recurrence { seen: days.count(date => visits.any(visit => visit.date == date)), kept: days.size }
}

pub fn regular_weekdays(language: Str, tally: Tally) -> List<Weekday> {
  visits = tally.visits.filter(visit => visit.language == language)
  Weekday.all.filter(weekday => recurrence_of(visits, weekday, tally).is_regular())
}

// A weekday on which requests for a language regularly find nobody on the roster.
pub data Gap {
  language: Text,
  weekday: Weekday,
  visits: Size,
  recurrence: Recurrence,
  earliest: Minute,
  latest: Minute,
} where recurrence.is_regular()

// The gap with the most visits comes first.
pub fn recurring_gaps(tally: Tally, staff: [Person]) -> List<Gap> {
  uncovered = tally.visits.filter(visit => not is_covered(visit, staff))
  var gaps = List<Gap>()
  for language, _ in count_by_language(uncovered) {
    for weekday in Weekday.all {
      missed = uncovered.filter(visit => visit.language == language and visit.weekday() == weekday)
      recurrence = recurrence_of(missed, weekday, tally)
      minutes = missed.map(visit => visit.minute)
      if recurrence.is_regular()
          and (minutes.min(), minutes.max()) is (some(earliest), some(latest)) {
        gaps.push(Gap { language, weekday, visits: missed.size, recurrence, earliest, latest })
      }
    }
  }

  gaps.sorted_by(gap => (-gap.visits, Int(gap.weekday), gap.language))
}
