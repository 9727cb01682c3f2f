// The code counts a change's visits one weekday at a time, and its claims count them all at once.
part of results

proof fn scores_add_up(scores: [Score], rosters: History, index: Size, tally: Tally) {
  require index < rosters.changes.size

  spec before = rosters.roster(index)
  spec after = rosters.roster(index + 1)
  spec days = scores.map(score => score.day)

  require every day: Weekday { days.count(it => it == day) <= 1 }
  require every score in scores {
    is_replay_of(
      score,
      tally.visits.filter(it => is_judged(rosters, index, it.date) and it.weekday() == score.day),
      before,
      after,
    )
  }

  claim scores.sum(score => score.gained) == tally.visits.count(
    it => is_judged(rosters, index, it.date)
      and days.has(it.weekday())
      and is_covered(it, after)
      and not is_covered(it, before)
  )
  claim scores.sum(score => score.lost) == tally.visits.count(
    it => is_judged(rosters, index, it.date)
      and days.has(it.weekday())
      and is_covered(it, before)
      and not is_covered(it, after)
  )
  claim scores.sum(score => score.helped) == tally.visits.count(
    it => is_judged(rosters, index, it.date)
      and days.has(it.weekday())
      and is_covered(it, after)
      and not is_covered(it, before)
      and it.was_helped
  )

  if scores.size > 0 {
    spec last = scores.size - 1
    spec earlier = scores[..last].map(score => score.day)
    prove days == earlier + [scores[last].day]
    prove not earlier.has(scores[last].day)
    prove every day: Weekday {
      days.has(day) == (earlier.has(day) or day == scores[last].day)
    }

    scores_add_up(scores[..last], rosters, index, tally)
  }
}
