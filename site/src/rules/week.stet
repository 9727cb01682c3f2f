// Weekdays and times of day, as the clock on the branch's wall shows them.
import time { Date, TimeOfDay }

pub table Weekday | label: Str  | short: Str {
  monday          | "Monday"    | "Mon"
  tuesday         | "Tuesday"   | "Tue"
  wednesday       | "Wednesday" | "Wed"
  thursday        | "Thursday"  | "Thu"
  friday          | "Friday"    | "Fri"
  saturday        | "Saturday"  | "Sat"
  sunday          | "Sunday"    | "Sun"
}

// A time of day, in minutes since midnight.
pub type Minute = Int where 0 <= it < 1440

pub fn weekday_of(date: Date) -> Weekday { Weekday.all[date.weekday() - 1] }

pub fn days_after(date: Date, days: Int) -> Date {
  claim result.day_number() == date.day_number() + days

  date.plus_days(days) else panic("the date is beyond the calendar")
}

pub fn has_come(date: Date, minute: Minute, today: Date, now: Minute) -> Bool {
  claim result == (time.days_between(date, today) * 1440 + now >= minute)

  (date, minute) <= (today, now)
}

pub fn minute_of(clock: TimeOfDay) -> Minute { clock.hour * 60 + clock.minute }

pub fn time_of(minute: Minute) -> TimeOfDay {
  claim minute_of(result) == minute

  TimeOfDay { hour: minute / 60, minute: minute % 60, second: 0, ms: 0 }
}

expect weekday_of(Date { year: 2027, month: 1, day: 4 }) == :monday
expect weekday_of(Date { year: 2027, month: 1, day: 10 }) == :sunday
