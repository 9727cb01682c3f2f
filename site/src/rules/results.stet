// Whether each change to the roster worked, and what was expected of it.
import time { Date }
import ./history { History, altered_days, alters }
import ./replay { outcome_of }
import ./roster { Person, count_covered, is_covered }
import ./tally { Period, Tally }
import ./visits { Visit }
import ./week { Weekday, weekday_of }

part proofs/results

pub const days_looked_back = 56
pub const days_for_verdict = 3

const first_day_of_calendar = Date { year: 0, month: 1, day: 1 }

pub table Verdict | label: Str {
  not_started     | "Not started"
  too_early       | "Too early to tell"
  helping         | "Helping"
  hurting         | "Hurting"
  no_difference   | "No difference"
}

// One weekday's visits, on `kept` days, replayed against two rosters. `helped` is of those gained.
pub data Score { key day: Weekday, kept: Size, gained: Size, lost: Size, helped: Size }

// A weekday that's judged no further, since a later change alters it from the date `from`.
pub data Ending { day: Weekday, from: Date }

// `actual` and `expected` each have a score for every weekday that the change alters.
pub data Result {
  key start: Date,
  before: List<Person>,
  after: List<Person>,
  actual: List<Score>,
  expected: List<Score>,
  endings: List<Ending> = [],
}

pub fn Result.gained(self) -> Int { @actual.sum(score => score.gained) }

pub fn Result.lost(self) -> Int { @actual.sum(score => score.lost) }

pub fn Result.helped(self) -> Int { @actual.sum(score => score.helped) }

pub fn Result.benefit(self) -> Int { @gained() - @lost() }

pub fn Result.verdict(self, today: Date) -> Verdict {
  spec has_started = @start <= today
  spec is_known = has_started and every score in @actual { score.kept >= 3 }
  claim (result == :not_started) == not has_started
  claim (result == :helping) == (is_known and @gained() > @lost())
  claim (result == :hurting) == (is_known and @gained() < @lost())
  claim (result == :no_difference) == (is_known and @gained() == @lost())

  if today < @start { return :not_started }
  if @actual.any(score => score.kept < days_for_verdict) { return :too_early }
  if @benefit() > 0 { :helping } else if @benefit() < 0 { :hurting } else { :no_difference }
}

// The benefit a week, in tenths of a visit. It's none, and not zero, if a weekday has no kept day.
pub fn weekly_tenths(scores: [Score]) -> Int? {
  claim (result is none) == any score in scores { score.kept == 0 }

  // The sum is kept as a fraction, since in floats 1/4 + 1/10 would round down.
  var top: i128 = 0, bottom: i128 = 1
  for score in scores {
    if score.kept == 0 { return none }
    top = top * score.kept + bottom * (Int(score.gained) - score.lost)
    bottom *= score.kept
  }

  Int((top * 10).div_round(bottom, :half_up) else panic("a kept day was lost"))
}

// Newest first.
pub fn results_of(
  rosters: History,
  visits: [Visit],
  quiet_days: [Date],
  today: Date,
) -> List<Result> {
  spec kept = Tally(Period { first: first_day_of_calendar, last: today }, visits, quiet_days)
  claim result.size == rosters.changes.size
  claim every i, found in result { found == result_of(rosters, result.size - 1 - i, kept) }

  tally = Tally(Period { first: first_day_of_calendar, last: today }, visits, quiet_days)
  count = rosters.changes.size
  List.filled_by(count, i => result_of(rosters, count - 1 - i, tally))
}

fn result_of(rosters: History, index: Size, tally: Tally) -> Result {
  require index < rosters.changes.size
  claim result.start == rosters.changes[index].start
  claim result.before == rosters.roster(index) and result.after == rosters.roster(index + 1)
  claim result.actual.map(it => it.day) == altered_days(result.before, result.after)
  claim result.expected.map(it => it.day) == altered_days(result.before, result.after)
  claim every score in result.actual { score == actual_on(score.day, rosters, index, tally) }
  claim every score in result.expected { score == expected_on(score.day, rosters, index, tally) }
  claim result.endings == endings_of(rosters, index)

  // A change never looks better, or worse, than it is.
  spec judged = tally.visits.filter(visit => is_judged(rosters, index, visit.date))
  claim result.benefit()
    == count_covered(judged, result.after) - count_covered(judged, result.before)
  claim result.lost() == tally.visits.count(
    it => is_judged(rosters, index, it.date)
      and is_covered(it, result.before)
      and not is_covered(it, result.after)
  )
  claim result.helped() == tally.visits.count(
    it => is_judged(rosters, index, it.date)
      and is_covered(it, result.after)
      and not is_covered(it, result.before)
      and it.was_helped
  )

  (before, after) = (rosters.roster(index), rosters.roster(index + 1))
  days = altered_days(before, after)
  actual = days.map(day => actual_on(day, rosters, index, tally))
  prove actual.map(score => score.day) == days
  prove every visit in tally.visits {
    not is_judged(rosters, index, visit.date) or days.has(visit.weekday())
  }

  proof scores_add_up(actual, rosters, index, tally)
  Result {
    start: rosters.changes[index].start,
    before,
    after,
    actual,
    expected: days.map(day => expected_on(day, rosters, index, tally)),
    endings: endings_of(rosters, index),
  }
}

fn actual_on(day: Weekday, rosters: History, index: Size, tally: Tally) -> Score {
  require index < rosters.changes.size
  spec own = tally.visits.filter(it => is_judged(rosters, index, it.date) and it.weekday() == day)
  claim result.day == day
  claim if alters(rosters.roster(index), rosters.roster(index + 1), day) {
    result.kept == tally.days.count(it => is_judged(rosters, index, it) and weekday_of(it) == day)
      and is_replay_of(result, own, rosters.roster(index), rosters.roster(index + 1))
  }

  first = rosters.changes[index].start.day_number()
  stretch = Stretch { day, first, end: end_of(rosters, index, day)?.day_number() }
  prove if alters(rosters.roster(index), rosters.roster(index + 1), day) {
    every date: Date {
      stretch.has(date) == (is_judged(rosters, index, date) and weekday_of(date) == day)
    }
  }

  prove if alters(rosters.roster(index), rosters.roster(index + 1), day) {
    tally.visits.filter(it => stretch.has(it.date)) == own
  }

  score_of(stretch, rosters.roster(index), rosters.roster(index + 1), tally)
}

fn expected_on(day: Weekday, rosters: History, index: Size, tally: Tally) -> Score {
  require index < rosters.changes.size
  spec start = rosters.changes[index].start
  spec own = tally.visits.filter(it => is_shortly_before(it.date, start) and it.weekday() == day)
  claim result.day == day
  claim result.kept
    == tally.days.count(it => is_shortly_before(it, start) and weekday_of(it) == day)
  claim is_replay_of(result, own, rosters.roster(index), rosters.roster(index + 1))

  end = rosters.changes[index].start.day_number()
  stretch = Stretch { day, first: end - days_looked_back, end }
  prove tally.visits.filter(it => stretch.has(it.date)) == own
  score_of(stretch, rosters.roster(index), rosters.roster(index + 1), tally)
}

spec fn is_shortly_before(date: Date, start: Date) -> Bool {
  1 <= time.days_between(date, start) <= 56
}

// Whether the date is on a weekday that the change at `index` alters, and no later one has by then.
spec fn is_judged(rosters: History, index: Int, date: Date) -> Bool {
  require 0 <= index < rosters.changes.size

  has_altered(rosters, index, date)
    and every later in index + 1..rosters.changes.size { not has_altered(rosters, later, date) }
}

spec fn has_altered(rosters: History, index: Int, date: Date) -> Bool {
  require 0 <= index < rosters.changes.size

  rosters.changes[index].start <= date
    and alters(rosters.roster(index), rosters.roster(index + 1), weekday_of(date))
}

pub proof fn no_visit_counts_twice(rosters: History, one: Size, other: Size, visit: Visit) {
  require one < other < rosters.changes.size
  claim not (is_judged(rosters, one, visit.date) and is_judged(rosters, other, visit.date))
}

spec fn is_replay_of(score: Score, visits: [Visit], before: [Person], after: [Person]) -> Bool {
  score.gained == visits.count(it => is_covered(it, after) and not is_covered(it, before))
    and score.lost == visits.count(it => is_covered(it, before) and not is_covered(it, after))
    and score.helped
      == visits.count(it => is_covered(it, after) and not is_covered(it, before) and it.was_helped)
}

fn endings_of(rosters: History, index: Size) -> List<Ending> {
  require index < rosters.changes.size
  claim every day: Weekday {
    every from: Date {
      result.has(Ending { day, from })
        == (alters(rosters.roster(index), rosters.roster(index + 1), day)
          and end_of(rosters, index, day) == from)
    }
  }

  altered_days(rosters.roster(index), rosters.roster(index + 1))
    .filter_map(day => end_of(rosters, index, day).map(from => Ending { day, from }))
}

// The starting day of the first later change that alters the weekday, if one does.
fn end_of(rosters: History, index: Size, day: Weekday) -> Date? {
  claim if result is some(end) { rosters.changes.any(change => change.start == end) }
  claim every date: Date {
    if weekday_of(date) == day {
      (result is some(end) and end <= date)
        == any later in index + 1..rosters.changes.size { has_altered(rosters, later, date) }
    }
  }

  for later in index + 1..rosters.changes.size {
    if alters(rosters.roster(later), rosters.roster(later + 1), day) {
      return rosters.changes[later].start
    }
  }

  none
}

// One weekday's dates, from `first` up to the day before `end`. Those are numbers, since the days
// before a change needn't be in the calendar.
data Stretch { day: Weekday, first: Int, end: Int? }

fn Stretch.has(self, date: Date) -> Bool {
  number = date.day_number()
  @first <= number and not (@end is some(end) and end <= number) and weekday_of(date) == @day
}

fn score_of(stretch: Stretch, before: [Person], after: [Person], tally: Tally) -> Score {
  claim result.day == stretch.day and result.kept == tally.days.count(date => stretch.has(date))
  claim is_replay_of(result, tally.visits.filter(it => stretch.has(it.date)), before, after)

  visits = tally.visits.filter(visit => stretch.has(visit.date))
  gained = visits.filter(visit => outcome_of(visit, before, after) == :gained)
  Score {
    day: stretch.day,
    kept: tally.days.count(date => stretch.has(date)),
    gained: gained.size,
    lost: visits.count(visit => outcome_of(visit, before, after) == :lost),
    helped: gained.count(visit => visit.was_helped),
  }
}
