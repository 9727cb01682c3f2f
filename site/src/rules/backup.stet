// What a backup adds to a tally, and the receipt for it.
import time { Date }
import ./branch { Branch, are_distinct }
import ./history { History }
import ./language { Language }
import ./mending { is_sound, mended }
import ./roster { Person }
import ./visits { Visit }
import ./week { Minute, has_come }

// What becomes of a backup's entries. Any that aren't counted are here already.
pub data SortedEntries { added: Map<Text, Visit> = Map(), removed: Size = 0, too_early: Size = 0 }

pub fn sort_entries(
  own: Map<Text, Visit>,
  removed: Set<Text>,
  incoming: Map<Text, Visit>,
  today: Date,
  now: Minute,
) -> SortedEntries {
  // Opening a backup twice never counts a visit twice, or replaces one.
  claim every id: Text {
    result.added.get(id)
      == if not own.has(id)
          and not removed.has(id)
          and incoming.get(id) is some(visit)
          and has_come(visit.date, visit.minute, today, now) {
            incoming.get(id)
          } else {
            none
          }
  }

  // A visit that was corrected never counts twice.
  claim every id in removed { not result.added.has(id) }

  var sorted = SortedEntries {}
  for id, visit in incoming {
    if removed.has(id) {
      sorted.removed += 1
    } else if own.has(id) {
      continue
    } else if has_come(visit.date, visit.minute, today, now) {
      sorted.added[id] = visit
    } else {
      sorted.too_early += 1
    }
  }

  sorted
}

// What becomes of a backup's rosters. Those that aren't taken are `passed_over` if anybody is on
// them, which the receipt mentions, and otherwise `unstaffed`.
pub type RosterUse = taken(left_off: List<Text>) | passed_over | unstaffed

// Adds all of the `other` branch that belongs here.
pub fn take_in(edit own: Branch, other: Branch, today: Date, has_entries: Bool) -> RosterUse {
  // A day that was marked ahead of time would later count as a zero, though nobody had kept it.
  claim every date: Date {
    own.quiet_days.has(date)
      == ((old own.quiet_days).has(date) or (other.quiet_days.has(date) and date <= today))
  }

  // A tally that's as new is left with just the backup's buttons. No other ever loses one.
  claim if (old own).is_as_new(has_entries) and not other.languages.is_empty() {
    every language in own.languages { other.languages.has(language) }
  } else {
    every language in old own.languages { own.languages.has(language) }
  }

  claim every language in other.languages { own.languages.has(language) }
  claim if are_distinct(old own.rosters.staff) { are_distinct(own.rosters.staff) }
  claim if (old own.rosters).everyone().is_empty() {
    result is :taken(left_off) and every person in other.rosters.staff {
      own.rosters.staff.has(person) or left_off.has(person.name)
    }
  } else {
    own.rosters == old own.rosters
      and result == if other.rosters.everyone().is_empty() { :unstaffed } else { :passed_over }
  }

  // Nobody is made up.
  claim every person in own.rosters.staff {
    (old own.rosters.staff).has(person) or other.rosters.staff.has(person)
  }

  // Nobody is left off a roster that the form would have allowed.
  claim if is_sound(other.rosters) and result is :taken(left_off) { left_off.is_empty() }

  was_as_new = own.is_as_new(has_entries)
  roster_use = take_rosters(edit own.rosters, other.rosters)
  newcomers: List<Person> = if roster_use is :taken(_) { own.rosters.staff } else { [] }
  take_buttons(edit own, other.languages, newcomers, was_as_new)
  take_quiet_days(edit own, other.quiet_days, today)
  roster_use
}

// Two histories can't be combined, so the other's is taken only if nobody is on any roster here.
fn take_rosters(edit own: History, other: History) -> RosterUse {
  if not own.everyone().is_empty() {
    return if other.everyone().is_empty() { :unstaffed } else { :passed_over }
  }

  var left_off = List<Text>()
  own = mended(other, edit left_off)
  :taken(left_off)
}

// Nobody chose the buttons of a tally that's as new, so the backup's replace them.
fn take_buttons(edit own: Branch, buttons: [Language], newcomers: [Person], was_as_new: Bool) {
  if was_as_new and not buttons.is_empty() {
    own.languages = []
    own.add_buttons(buttons)
  } else {
    own.add_buttons(buttons + newcomers.flat_map(person => person.languages))
  }
}

fn take_quiet_days(edit own: Branch, days: [Date], today: Date) {
  for date in days {
    if date <= today { own.set_quiet(date, true) }
  }
}

// What came of adding a backup that had `total` entries, `with_language` of which could be sorted.
pub data Receipt { total: Size, with_language: Size, entries: SortedEntries, roster_use: RosterUse }

pub fn Receipt.text(self) -> Text {
  var text = "Added {@entries.added.size} of its {@total.with_noun("entry", "entries")}."
  for (count, reason) in [
    (@entries.removed, "as removed here"),
    (@total - @with_language, "for having no language"),
    (@entries.too_early, "whose time hasn't come yet"),
  ] {
    if count > 0 { text += " Left out {count} {reason}." }
  }

  text += " Any others were already here."
  if @roster_use == :passed_over { text += " Its roster wasn't used, since there's one here." }
  if @roster_use is :taken(left_off) and not left_off.is_empty() {
    names = left_off.map(name => "“{name}”").join(", ")
    text += " Left off the roster, as repeated or unnamed: {names}."
  }

  text
}
