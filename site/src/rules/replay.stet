// Replays past visits against the roster with one pair of shifts exchanged.
import ./roster { Person, count_covered, is_covered }
import ./swaps { Swap, allowed_swaps, is_allowed, swapped }
import ./visits { Visit }

// What becomes of one visit when one roster takes the place of another.
pub type Outcome = covered | gained | lost | uncovered

pub fn outcome_of(visit: Visit, before: [Person], after: [Person]) -> Outcome {
  match (is_covered(visit, before), is_covered(visit, after)) {
    (true, true) => :covered
    (false, true) => :gained
    (true, false) => :lost
    (false, false) => :uncovered
  }
}

pub data Replay { key swap: Swap, gained: Size, lost: Size }

pub fn Replay.benefit(self) -> Int { @gained - @lost }

// How many more visits the whole roster covers after the swap than before it.
spec fn extra_covered(swap: Swap, staff: [Person], visits: [Visit]) -> Int {
  require is_allowed(swap, staff)

  count_covered(visits, swapped(staff, swap)) - count_covered(visits, staff)
}

pub fn replay(swap: Swap, staff: [Person], visits: [Visit]) -> Replay {
  require is_allowed(swap, staff)
  claim result.swap == swap
  claim result.gained == visits.count(
    visit => is_covered(visit, swapped(staff, swap)) and not is_covered(visit, staff)
  )
  claim result.lost == visits.count(
    visit => is_covered(visit, staff) and not is_covered(visit, swapped(staff, swap))
  )

  // A swap never looks better, or worse, than it is.
  claim result.benefit() == extra_covered(swap, staff, visits)

  after = swapped(staff, swap)
  var gained = 0, lost = 0
  for visit in visits {
    if not may_affect(swap, staff, visit) { continue }
    match outcome_of(visit, staff, after) {
      :gained => gained += 1
      :lost => lost += 1
      :covered | :uncovered => {}
    }
  }

  Replay { swap, gained, lost }
}

// Most visits have nothing to do with a swap, and skipping them keeps a large branch quick.
fn may_affect(swap: Swap, staff: [Person], visit: Visit) -> Bool {
  proved require is_allowed(swap, staff)
  claim result or is_covered(visit, swapped(staff, swap)) == is_covered(visit, staff)

  (staff[swap.first].can_help(visit) or staff[swap.second].can_help(visit))
    and (visit.weekday() == swap.first_day or visit.weekday() == swap.second_day)
}

// The swaps that would have helped, best first. Of two that tie, the one that uncovers fewer leads.
pub fn helpful_swaps(staff: [Person], visits: [Visit]) -> List<Replay> {
  // Whatever is suggested can be done, and really does help by the number shown.
  claim every found in result {
    is_allowed(found.swap, staff)
      and 0 < found.benefit() == extra_covered(found.swap, staff, visits)
  }

  // Its losses are those of its replay, and aren't hidden in a smaller gain.
  claim every found in result {
    is_allowed(found.swap, staff) and found == replay(found.swap, staff, visits)
  }

  // No swap that helps is missed, so the first is the best that there is.
  claim every swap: Swap {
    if is_allowed(swap, staff) and extra_covered(swap, staff, visits) > 0 {
      result.any(found => found.swap == swap)
    }
  }

  claim every i in 1..result.size { result[i - 1].benefit() >= result[i].benefit() }
  claim every i in 1..result.size {
    if result[i - 1].benefit() == result[i].benefit() { result[i - 1].lost <= result[i].lost }
  }

  allowed_swaps(staff)
    .map(swap => replay(swap, staff, visits))
    .filter(found => found.benefit() > 0)
    .sorted_by(found => (-found.benefit(), found.lost))
}
