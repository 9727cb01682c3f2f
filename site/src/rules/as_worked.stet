// What goes by each day's own roster, and not by the latest.
import time { Date }
import ./history { History }
import ./visits { Visit }
import ./week { Minute, weekday_of }

pub fn count_as_worked(visits: [Visit], rosters: History) -> Int {
  claim result == visits.size - visits.count(visit => not rosters.covered(visit))

  visits.count(visit => rosters.covered(visit))
}

// The visits on which the roster and the entry disagree. No swap explains these.
pub data Surprises { covered_but_not_helped: Size, uncovered_but_helped: Size }

pub fn surprises_in(visits: [Visit], rosters: History) -> Surprises {
  spec as_planned = visits.count(visit => rosters.covered(visit) and visit.was_helped)
  claim result.covered_but_not_helped == count_as_worked(visits, rosters) - as_planned
  claim result.uncovered_but_helped == visits.count(visit => visit.was_helped) - as_planned

  Surprises {
    covered_but_not_helped: visits.count(it => rosters.covered(it) and not it.was_helped),
    uncovered_but_helped: visits.count(it => not rosters.covered(it) and it.was_helped),
  }
}

pub data NextShift { name: Text, date: Date, from: Minute }

// The next shift to begin for anyone who speaks the language.
pub fn next_speaker(rosters: History, language: Str, today: Date, now: Minute) -> NextShift? {
  // A roster repeats, so its next shift is within a week of today or of the day that it starts.
  var coming = List<NextShift>()
  for first in rosters.changes.map(it => it.start).filter(start => start > today) + [today] {
    for days_ahead in 0..=7 {
      date = first.plus_days(days_ahead) else break
      for person in rosters.roster_on(date) {
        shift = person.shift_on(weekday_of(date)) else continue
        if person.speaks(language) and (date > today or shift.from > now) {
          coming.push(NextShift { name: person.name, date, from: shift.from })
        }
      }
    }
  }

  coming.min_by(next => (next.date, next.from))
}
