// The weekly roster, and which visits it covers.
import json { Json }
import ./language { Language }
import ./visits { Visit }
import ./week { Minute, Weekday }

// A shift includes the minute `from` but not the minute `to`. A pinned one is never swapped.
pub data Shift { from: Minute, to: Minute, is_pinned: Bool = false } where from < to

pub fn Shift.minutes(self) -> Int { @to - @from }

// `week` has one place for each day from Monday, so nobody can be on two shifts at once.
pub data Person { key id: Text, name: Text, languages: List<Language>, week: [Shift?; 7] }

pub Person is Json

// The same shifts, under the other's name and languages.
pub fn Person.described_as(self, other: Person) -> Person {
  Person { ..self, name: other.name, languages: other.languages }
}

pub fn Person.shift_on(self, day: Weekday) -> Shift? { @week[Int(day)] }

// A shift without its pin.
pub fn Person.hours_on(self, day: Weekday) -> (Minute, Minute)? {
  @shift_on(day).map(shift => (shift.from, shift.to))
}

pub fn Person.has_shifts(self) -> Bool { @week.any(shift => shift is not none) }

pub fn Person.works_like(self, other: Person) -> Bool {
  Weekday.all.all(day => @hours_on(day) == other.hours_on(day))
}

pub fn Person.is_on(self, day: Weekday, minute: Minute) -> Bool {
  @shift_on(day) is some(shift) and shift.from <= minute < shift.to
}

pub fn Person.speaks(self, language: Str) -> Bool { @languages.any(spoken => spoken == language) }

pub fn Person.can_help(self, visit: Visit) -> Bool {
  claim result == (@speaks(visit.language) or (visit.second is some(second) and @speaks(second)))

  @languages.any(spoken => visit.accepts(spoken))
}

pub fn Person.weekly_minutes(self) -> Int {
  claim result == @week.sum(day => if day is some(shift) { shift.to - shift.from } else { 0 })

  @week.sum(shift => shift?.minutes() else 0)
}

// A visit is covered if someone who speaks either of its languages is on shift at its time.
pub fn is_covered(visit: Visit, staff: [Person]) -> Bool {
  // The claims about swaps all rest on this function, so it's spelled out without its helpers.
  claim result == any person in staff {
    person.week[visit.date.weekday() - 1] is some(shift)
      and shift.from <= visit.minute < shift.to
      and any spoken in person.languages { spoken == visit.language or visit.second == spoken }
  }

  staff.any(person => person.can_help(visit) and person.is_on(visit.weekday(), visit.minute))
}

pub fn count_covered(visits: [Visit], staff: [Person]) -> Int {
  claim result == visits.size - visits.count(visit => not is_covered(visit, staff))

  // A second speaker, or a second language, never makes one visit into two.
  claim 0 <= result <= visits.size

  visits.count(visit => is_covered(visit, staff))
}
