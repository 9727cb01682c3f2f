// What the recent weeks show. Every screen but Changes looks at the same weeks.
import ../rules/focus { Focus }
import ../rules/needs { needs_of }
import ../rules/recurrence { recurring_gaps }
import ../rules/renaming { Renaming }
import ../rules/replay { helpful_swaps }
import ../rules/results { results_of }
import ../rules/tally { Tally, recent_weeks }
import ./book
import ./wall_clock

pub const week_choices = [4, 8, 12]

pub var weeks = 8

// What the user has narrowed the week to.
pub var focus: Focus? = none

pub live period = recent_weeks(@weeks, wall_clock.today)
pub live recent = Tally(@period, book.entries.values(), book.branch.quiet_days)
pub live all_needs = needs_of(@recent, @period, book.staff)
pub live gaps = recurring_gaps(@recent, book.staff, wall_clock.today)
pub live replays = helpful_swaps(book.staff, @recent.visits)

pub live change_results =
  results_of(book.rosters, book.entries.values(), book.branch.quiet_days, wall_clock.today)

pub fn look_back(count: Int) { @weeks = count }

pub fn narrow_to(chosen: Focus?) { @focus = chosen }

pub fn keep_focus_through(renaming: Renaming) {
  if edit @focus is some(chosen) { chosen.languages = renaming.languages(chosen.languages) }
}
