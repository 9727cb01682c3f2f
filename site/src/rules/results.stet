// Whether each change to the roster worked, and what was expected of it.
import time { Date }
import ./history { History, altered_days, alters }
import ./replay { outcome_of }
import ./roster { Person }
import ./tally { Period, Tally }
import ./visits { Visit }
import ./week { Weekday, weekday_of }

pub const days_looked_back = 56
pub const days_for_verdict = 3

const first_day_of_calendar = Date { year: 0, month: 1, day: 1 }

pub table Verdict | label: Str {
  not_started     | "Not started"
  too_early       | "Too early to tell"
  helping         | "Helping"
  hurting         | "Hurting"
  no_difference   | "No difference"
}

// One weekday's visits, on `kept` days, replayed against two rosters. `helped` is of those gained.
pub data Score { key day: Weekday, kept: Size, gained: Size, lost: Size, helped: Size }

// `actual` and `expected` each have a score for every weekday that the change alters.
pub data Result {
  key start: Date,
  before: List<Person>,
  after: List<Person>,
  actual: List<Score>,
  expected: List<Score>,
}

pub fn Result.gained(self) -> Int { @actual.sum(score => score.gained) }

pub fn Result.lost(self) -> Int { @actual.sum(score => score.lost) }

pub fn Result.helped(self) -> Int { @actual.sum(score => score.helped) }

pub fn Result.benefit(self) -> Int { @gained() - @lost() }

pub fn Result.verdict(self, today: Date) -> Verdict {
  if today < @start { return :not_started }
  if @actual.any(score => score.kept < days_for_verdict) { return :too_early }
  if @benefit() > 0 { :helping } else if @benefit() < 0 { :hurting } else { :no_difference }
}

// The benefit a week, in tenths of a visit. It's none, and not zero, if a weekday has no kept day.
pub fn weekly_tenths(scores: [Score]) -> Int? {
  // The sum is kept as a fraction, since in floats 1/4 + 1/10 would round down.
  var top: i128 = 0, bottom: i128 = 1
  for score in scores {
    if score.kept == 0 { return none }
    top = top * score.kept + bottom * (Int(score.gained) - score.lost)
    bottom *= score.kept
  }

  Int((top * 10).div_round(bottom, :half_up) else panic("a kept day was lost"))
}

// Newest first.
pub fn results_of(
  rosters: History,
  visits: [Visit],
  quiet_days: [Date],
  today: Date,
) -> List<Result> {
  tally = Tally(Period { first: first_day_of_calendar, last: today }, visits, quiet_days)
  count = rosters.changes.size
  List.filled_by(count, i => result_of(rosters, count - 1 - i, tally))
}

fn result_of(rosters: History, index: Size, tally: Tally) -> Result {
  require index < rosters.changes.size

  start = rosters.changes[index].start
  (before, after) = (rosters.roster(index), rosters.roster(index + 1))
  days = altered_days(before, after)
  first = start.day_number()
  Result {
    start,
    before,
    after,
    actual: days.map(
      day => score_of(
        Stretch { day, first, end: end_of(rosters, index, day) },
        before,
        after,
        tally,
      )
    ),
    expected: days.map(
      day => score_of(
        Stretch { day, first: first - days_looked_back, end: first },
        before,
        after,
        tally,
      )
    ),
  }
}

// The number of the day on which a later change alters the weekday again, if one does.
fn end_of(rosters: History, index: Size, day: Weekday) -> Int? {
  for later in index + 1..rosters.changes.size {
    if alters(rosters.roster(later), rosters.roster(later + 1), day) {
      return rosters.changes[later].start.day_number()
    }
  }

  none
}

// One weekday's dates, from `first` up to the day before `end`. Those are numbers, since the days
// before a change needn't be in the calendar.
data Stretch { day: Weekday, first: Int, end: Int? }

fn Stretch.has(self, date: Date) -> Bool {
  number = date.day_number()
  @first <= number and not (@end is some(end) and end <= number) and weekday_of(date) == @day
}

fn score_of(stretch: Stretch, before: [Person], after: [Person], tally: Tally) -> Score {
  visits = tally.visits.filter(visit => stretch.has(visit.date))
  gained = visits.filter(visit => outcome_of(visit, before, after) == :gained)
  Score {
    day: stretch.day,
    kept: tally.days.count(date => stretch.has(date)),
    gained: gained.size,
    lost: visits.count(visit => outcome_of(visit, before, after) == :lost),
    helped: gained.count(visit => visit.was_helped),
  }
}
