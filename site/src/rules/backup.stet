// What a backup adds to a tally, and the receipt for it.
import time { Date }
import ./branch { Branch, are_distinct }
import ./mending { is_sound, mended }
import ./visits { Visit }
import ./week { Minute, has_come }

// The entries in a backup that aren't here yet, apart from any that were removed here, or whose
// time hasn't come.
pub fn new_entries(
  own: Map<Text, Visit>,
  removed: Set<Text>,
  incoming: Map<Text, Visit>,
  today: Date,
  now: Minute,
) -> Map<Text, Visit> {
  // Opening a backup twice never counts a visit twice, or replaces one.
  claim every id: Text {
    result.get(id)
      == if not own.has(id)
          and not removed.has(id)
          and incoming.get(id) is some(visit)
          and has_come(visit.date, visit.minute, today, now) {
            incoming.get(id)
          } else {
            none
          }
  }

  // A visit that was corrected never counts twice.
  claim every id in removed { not result.has(id) }

  var found = Map<Text, Visit>()
  for id, visit in incoming {
    if own.has(id) or removed.has(id) { continue }
    if has_come(visit.date, visit.minute, today, now) { found[id] = visit }
  }

  found
}

// Two histories can't be combined, so the other's is taken only if nobody is on any roster here.
// Returns the names of any who were then left off one of its rosters.
pub fn take_in(edit own: Branch, other: Branch, today: Date, has_entries: Bool) -> List<Text> {
  // A day that was marked ahead of time would later count as a zero, though nobody had kept it.
  claim every date: Date {
    own.quiet_days.has(date)
      == ((old own.quiet_days).has(date) or (other.quiet_days.has(date) and date <= today))
  }

  // A tally that's as new is left with just the backup's buttons. No other ever loses one.
  claim if (old own).is_as_new(has_entries) and not other.languages.is_empty() {
    every language in own.languages { other.languages.has(language) }
  } else {
    every language in old own.languages { own.languages.has(language) }
  }

  claim every language in other.languages { own.languages.has(language) }
  claim if are_distinct(old own.rosters.staff) { are_distinct(own.rosters.staff) }
  claim if (old own.rosters).everyone().is_empty() {
    every person in other.rosters.staff { own.rosters.staff.has(person) or result.has(person.name) }
  } else {
    own.rosters == old own.rosters
  }

  // Nobody is made up.
  claim every person in own.rosters.staff {
    (old own.rosters.staff).has(person) or other.rosters.staff.has(person)
  }

  // Nobody is left off a roster that the form would have allowed.
  claim if is_sound(other.rosters) { result.is_empty() }

  takes_buttons = own.is_as_new(has_entries) and not other.languages.is_empty()
  if takes_buttons { own.languages = [] }
  own.add_buttons(other.languages)
  for date in other.quiet_days {
    if date <= today { own.set_quiet(date, true) }
  }

  if not own.rosters.everyone().is_empty() { return [] }

  var left_off = List<Text>()
  own.rosters = mended(other.rosters, edit left_off)
  if not takes_buttons {
    own.add_buttons(own.rosters.staff.flat_map(person => person.languages))
  }

  left_off
}

// What came of adding a backup that had `total` entries.
pub data Receipt {
  total: Size,
  added: Size,
  removed: Size,
  blank: Size,
  too_early: Size,
  left_off: List<Text>,
  is_roster_unused: Bool,
}

pub fn Receipt.text(self) -> Text {
  var text = "Added {@added} of its {@total.with_noun("entry", "entries")}."
  if @removed > 0 { text += " Left out {@removed} as removed here." }
  if @blank > 0 { text += " Left out {@blank} for having no language." }
  if @too_early > 0 { text += " Left out {@too_early} whose time hasn't come yet." }
  text += " Any others were already here."
  if @is_roster_unused { text += " Its roster wasn't used, since there's one here." }
  if not @left_off.is_empty() {
    names = @left_off.map(name => "“{name}”").join(", ")
    text += " Left off the roster, as repeated or unnamed: {names}."
  }

  text
}
