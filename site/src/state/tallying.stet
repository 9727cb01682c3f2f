// Making and removing entries, and marking the days on which nobody asked.
import locale
import page
import time { Date }
import ../rules/visits { Visit }
import ./book
import ./undo
import ./wall_clock

pub fn put_entry(id: Str, visit: Visit) {
  book.set_entry(id, book.speller_for(visit.languages()).visit(visit))
}

pub fn record(visit: Visit) {
  id = page.uuid()
  put_entry(id, visit)

  // A mistyped date would otherwise go unnoticed, since the counter lists only today's entries.
  day: Text = if visit.date == wall_clock.today { "today" } else { "on {locale.date(visit.date)}" }
  undo.offer("Counted one visit for {visit.language} {day}.", :drop_entry(id))
}

pub fn remove_entry(id: Str) {
  visit = copy (book.entries.get(id) else return)
  book.set_entry(id, none)
  undo.offer("Removed one visit for {visit.language}.", :put_entry(id, visit))
}

pub fn set_quiet(date: Date, is_quiet: Bool) {
  _ = await book.change_branch(it => it.set_quiet(date, is_quiet))
}
