// Two people exchanging one shift each.
import ./roster { Person }
import ./week { Weekday }

// `first` and `second` are places in the staff list. Each gives up their shift on the day named.
pub data Swap { first: Size, first_day: Weekday, second: Size, second_day: Weekday }

pub fn Swap.days(self) -> List<Weekday> {
  Weekday.all.filter(day => day == @first_day or day == @second_day)
}

pub fn Swap.names(self, staff: [Person]) -> Text {
  "{staff[@first].name} and {staff[@second].name}"
}

// Both shifts have to exist and be free to move, and nobody takes a second shift on one day.
pub fn is_allowed(swap: Swap, staff: [Person]) -> Bool {
  // The claims about suggestions all rest on this function, so it's spelled out for each person.
  claim result
    == (swap.first < swap.second < staff.size
      and can_trade(staff[swap.first], swap.first_day, swap.second_day)
      and can_trade(staff[swap.second], swap.second_day, swap.first_day))

  if not swap.first < swap.second < staff.size { return false }
  first = staff[swap.first]
  second = staff[swap.second]
  given = first.shift_on(swap.first_day) else return false
  taken = second.shift_on(swap.second_day) else return false
  if given.is_pinned or taken.is_pinned { return false }

  swap.first_day == swap.second_day
    or (first.shift_on(swap.second_day) is none and second.shift_on(swap.first_day) is none)
}

spec fn can_trade(person: Person, gives: Weekday, takes: Weekday) -> Bool {
  person.week[Int(gives)] is some(shift)
    and not shift.is_pinned
    and (takes == gives or person.week[Int(takes)] is none)
}

// The staff as they would be after the swap.
pub fn swapped(staff: [Person], swap: Swap) -> List<Person> {
  require is_allowed(swap, staff)
  claim result.size == staff.size

  // Each takes over the other's shift, and nothing else changes.
  claim result[swap.first].shift_on(swap.second_day) == staff[swap.second].shift_on(swap.second_day)
  claim result[swap.second].shift_on(swap.first_day) == staff[swap.first].shift_on(swap.first_day)
  claim every i in 0..staff.size { i == swap.first or i == swap.second or result[i] == staff[i] }
  claim every i in 0..staff.size { result[i] == Person { ..staff[i], week: result[i].week } }
  claim every i in 0..staff.size {
    every day: Weekday {
      day == swap.first_day
        or day == swap.second_day
        or result[i].shift_on(day) == staff[i].shift_on(day)
    }
  }

  // Nobody ends up with an extra day's work: across two days, each is off on the one they gave up.
  claim if swap.first_day != swap.second_day {
    result[swap.first].shift_on(swap.first_day) is none
      and result[swap.second].shift_on(swap.second_day) is none
  }

  // The counter is never left shorter of staff, or given more.
  claim every day: Weekday {
    every minute in 0..1440 {
      on_duty(result, swap, day, minute) == on_duty(staff, swap, day, minute)
    }
  }

  // Nobody loses a shift that they've pinned.
  claim every i in 0..staff.size {
    every day: Weekday {
      if staff[i].shift_on(day) is some(shift) and shift.is_pinned {
        result[i].shift_on(day) == shift
      }
    }
  }

  var after: List<Person> = staff
  for day in [Int(swap.first_day), Int(swap.second_day)] {
    after[swap.first].week[day] = staff[swap.second].week[day]
    after[swap.second].week[day] = staff[swap.first].week[day]
  }

  after
}

// How many of the swap's two people are on shift.
spec fn on_duty(staff: [Person], swap: Swap, day: Weekday, minute: Int) -> Int {
  require swap.first < swap.second < staff.size and 0 <= minute < 1440

  Int(staff[swap.first].is_on(day, minute)) + Int(staff[swap.second].is_on(day, minute))
}

// How much longer the first person's week becomes. The second's becomes shorter by as much.
fn minutes_moved(staff: [Person], swap: Swap) -> Int {
  swapped(staff, swap)[swap.first].weekly_minutes() - staff[swap.first].weekly_minutes()
}

pub fn keeps_weekly_hours(swap: Swap, staff: [Person]) -> Bool {
  require is_allowed(swap, staff)
  claim result == every i in 0..staff.size {
    swapped(staff, swap)[i].weekly_minutes() == staff[i].weekly_minutes()
  }

  minutes_moved(staff, swap) == 0
}

pub fn allowed_swaps(staff: [Person]) -> List<Swap> {
  claim every swap: Swap { result.has(swap) == is_allowed(swap, staff) }

  var found = List<Swap>()
  for first in 0..staff.size {
    for second in first + 1..staff.size {
      invariant every swap: Swap {
        found.has(swap) == (is_allowed(swap, staff) and (swap.first, swap.second) < (first, second))
      }

      found += swaps_between(first, second, staff)
    }
  }

  found
}

fn swaps_between(first: Size, second: Size, staff: [Person]) -> List<Swap> {
  claim every swap: Swap {
    result.has(swap) == (is_allowed(swap, staff) and swap.first == first and swap.second == second)
  }

  Weekday.all
    .flat_map(first_day => Weekday.all.map(second_day => Swap {
      first,
      first_day,
      second,
      second_day,
    }))
    .filter(swap => is_allowed(swap, staff))
}
