// What the roster of each visit's own day made of it.
import ./history { History }
import ./visits { Visit }

pub fn count_as_worked(visits: [Visit], rosters: History) -> Int {
  claim result == visits.size - visits.count(visit => not rosters.covered(visit))

  visits.count(visit => rosters.covered(visit))
}

// The visits on which the roster and the entry disagree. No swap explains these.
pub data Surprises { covered_but_not_helped: Size, uncovered_but_helped: Size }

pub fn surprises_in(visits: [Visit], rosters: History) -> Surprises {
  spec as_planned = visits.count(visit => rosters.covered(visit) and visit.was_helped)
  claim result.covered_but_not_helped == count_as_worked(visits, rosters) - as_planned
  claim result.uncovered_but_helped == visits.count(visit => visit.was_helped) - as_planned

  Surprises {
    covered_but_not_helped: visits.count(it => rosters.covered(it) and not it.was_helped),
    uncovered_but_helped: visits.count(it => not rosters.covered(it) and it.was_helped),
  }
}
