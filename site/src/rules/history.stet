// Every roster that the branch has had or has agreed, and which of them counts on a given day.
import json { Json }
import time { Date }
import ./branch { are_distinct }
import ./roster { Person, is_covered }
import ./spelling { is_same_name }
import ./visits { Visit }
import ./week { Weekday, days_after }

// `before` is the roster up to the day before `start`.
pub data Change { key start: Date, before: List<Person> }

pub Change is Json

// Oldest first, and at most one on any day.
pub type Changes = List<Change> where are_in_order(it)

fn are_in_order(changes: [Change]) -> Bool {
  claim result == every later in 0..changes.size {
    every earlier in 0..later { changes[earlier].start < changes[later].start }
  }

  for i in 1..changes.size {
    if changes[i - 1].start >= changes[i].start { return false }
  }

  true
}

// `staff` is the latest roster, which may not have started yet.
pub data History { staff: List<Person>, changes: Changes = [] }

// The rosters are numbered from 0, so the change at `index` ends this one and starts the next.
pub fn History.roster(self, index: Int) -> [Person] {
  require 0 <= index <= @changes.size

  if index < @changes.size { @changes[index].before } else { @staff }
}

pub fn History.roster_on(self, date: Date) -> [Person] {
  // A roster counts from the day that its change starts, up to the day before the next one does.
  claim every i in 0..=@changes.size {
    if (i == 0 or @changes[i - 1].start <= date)
        and (i == @changes.size or date < @changes[i].start) {
      result == if i == @changes.size { @staff } else { @changes[i].before }
    }
  }

  @roster(@changes.find_where(change => date < change.start) else @changes.size)
}

// Whether the visit was covered "as worked", by the roster of its own day.
pub fn History.covered(self, visit: Visit) -> Bool { is_covered(visit, @roster_on(visit.date)) }

// A person is here once for each roster that they're on.
pub fn History.everyone(self) -> List<Person> { @changes.flat_map(it => it.before) + @staff }

// The others on the latest roster, and on any past one that the person is on.
pub fn History.colleagues_of(self, id: Str) -> List<Person> {
  shared = @changes.filter(change => change.before.any(person => person.id == id))
  (shared.flat_map(change => change.before) + @staff).filter(person => person.id != id)
}

pub fn History.map_people(self, revise: pure fn(Person) -> Person) -> History {
  changes = @changes.map(it => Change { ..it, before: it.before.map(revise) })
  History { staff: @staff.map(revise), changes }
}

// Gives the person their name and languages on every roster that they're on.
pub fn History.with_description_of(self, person: Person) -> History {
  claim if @has_languages_of(person) {
    every visit: Visit { result.covered(visit) == @covered(visit) }
  }

  described = @map_people(it => if it.id == person.id { it.described_as(person) } else { it })
  prove if @has_languages_of(person) {
    every i in 0..=@changes.size {
      described.roster(i).size == @roster(i).size and every j, was in @roster(i) {
        described.roster(i)[j].week == was.week
          and described.roster(i)[j].languages == was.languages
      }
    }
  }

  prove if @has_languages_of(person) {
    every i in 0..=@changes.size {
      every visit: Visit {
        is_covered(visit, described.roster(i)) == is_covered(visit, @roster(i))
      }
    }
  }

  prove every date: Date {
    described.changes.find_where(change => date < change.start)
      == @changes.find_where(change => date < change.start)
  }

  described
}

pub spec fn History.has_languages_of(self, person: Person) -> Bool {
  every i in 0..=@changes.size {
    every other in @roster(i) { other.id != person.id or other.languages == person.languages }
  }
}

pub fn History.latest_start(self) -> Date? { @changes.last()?.start }

// The day that a form offers for a new change.
pub fn History.usual_start(self, today: Date) -> Date {
  tomorrow = days_after(today, 1)
  if @latest_start() is some(latest) and latest > tomorrow { latest } else { tomorrow }
}

// A start of none is "from the beginning".
pub fn History.may_start(self, start: Date?) -> Bool {
  claim result == every change in @changes { start is some(day) and change.start <= day }

  @blocked_by(start) is none
}

// If `start` is too early, this is the latest change's day, which it can't come before.
pub fn History.blocked_by(self, start: Date?) -> Date? {
  claim result is none or result == @latest_start()

  latest = try @latest_start()
  if start is some(day) and day >= latest { none } else { latest }
}

// Makes `after` the roster from `start` on.
pub fn History.change(edit self, start: Date?, after: [Person]) {
  require @may_start(start)
  claim @staff == after
  claim every date: Date {
    (start is some(day) and date < day) or @roster_on(date) == after
  }

  // The past is never rewritten.
  claim every visit: Visit {
    if start is some(day) and visit.date < day { @covered(visit) == (old self).covered(visit) }
  }

  // The earlier changes stay. The day has one more, unless every shift is as it was the day before.
  spec earlier = (old @changes).size - Int(start is not none and (old self).latest_start() == start)
  spec before = (old self).roster(earlier)
  claim @changes
    == if start is some(day) and any weekday: Weekday { alters(before, after, weekday) } {
      (old @changes)[..earlier] + [Change { start: day, before }]
    } else {
      (old @changes)[..earlier]
    }

  if start is some(day) {
    var changes: List<Change> = @changes
    if @latest_start() != day { changes.push(Change { start: day, before: @staff }) }
    if altered_days(changes[changes.size - 1].before, after).is_empty() { _ = changes.pop() }
    @changes = changes
  }

  @staff = after
}

// Puts back the shifts that the latest change altered, and keeps what isn't dated.
pub fn History.without_latest(self) -> History {
  require not @changes.is_empty()
  claim result.changes == @changes[..@changes.size - 1]
  claim every day: Weekday {
    not alters(@changes[@changes.size - 1].before, result.staff, day)
  }

  claim if are_distinct(@changes[@changes.size - 1].before) { are_distinct(result.staff) }

  last = @changes.size - 1
  var staff = @changes[last].before.filter_map(person => restored(person, @staff))
  for person in @staff {
    is_repeat = staff.any(it => it.id == person.id or is_same_name(it.name, person.name))
    if not person.has_shifts() and not is_repeat { staff.push(person) }
  }

  History { staff, changes: @changes[..last] }
}

// A shift that's still on the `latest` roster takes its pin from there. Someone who had no shifts,
// and has since been removed, has none to be put back.
fn restored(person: Person, latest: [Person]) -> Person? {
  claim if result is some(kept) {
    kept == Person { ..person, week: kept.week }
      and every day: Weekday { kept.hours_on(day) == person.hours_on(day) }
  } else {
    not person.has_shifts()
  }

  now = latest.first_where(it => it.id == person.id)
    else return if person.has_shifts() { some(person) } else { none }

  var pinned = person
  for day in Weekday.all {
    if now.hours_on(day) == person.hours_on(day) { pinned.week[Int(day)] = now.shift_on(day) }
  }

  pinned
}

// The weekdays on which anyone's shift differs between the two rosters, apart from its pin.
pub fn altered_days(before: [Person], after: [Person]) -> List<Weekday> {
  claim every day: Weekday {
    result.count(it => it == day) == Int(alters(before, after, day))
  }

  Weekday.all.filter(day => alters(before, after, day))
}

pub fn alters(before: [Person], after: [Person], day: Weekday) -> Bool {
  // Judging a change on just these weekdays hides no visit that it gains or loses.
  claim result or every visit: Visit {
    visit.weekday() != day or is_covered(visit, before) == is_covered(visit, after)
  }

  not (are_all_on(before, after, day) and are_all_on(after, before, day))
}

// A person's languages are the same on every roster. Comparing them too means that dropping a
// change can't alter the past, even in a tally that was edited by hand.
fn are_all_on(staff: [Person], other: [Person], day: Weekday) -> Bool {
  staff.all(
    person => person.shift_on(day) is none
      or other.any(
        it => it.id == person.id
          and it.languages == person.languages
          and it.hours_on(day) == person.hours_on(day)
      )
  )
}
