// The date and the time on this device, kept up to date for a page that stays open all week.
import locale
import time { Date }
import ../rules/week { Minute, minute_of }

var moment = Clock.now()

pub live today: Date = time.date(on_the_wall(@moment))
pub live minute: Minute = minute_of(time.time_of_day(on_the_wall(@moment)))

fn on_the_wall(at: Moment) -> Moment { at + (locale.utc_offset(at) else 0s) }

// Timers stop while a device sleeps, so anything that records the time calls this first.
pub fn refresh() { @moment = Clock.now() }

task tick {
  loop {
    await sleep(10s)
    refresh()
  }
}
