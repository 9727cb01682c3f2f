// Changes to the people on the roster, and to their shifts.
import locale
import time { Date }
import widgets/toasts
import ../rules/branch { Saving }
import ../rules/forms { save_person_form }
import ../rules/history { History }
import ../rules/roster { Person }
import ./book
import ./undo

// Saves a form that was `opened` on a person. Returns none if the user canceled.
pub fn save_person(opened: Person, typed: Person, start: Date?) -> Saving? {
  visits = book.entries.values()
  await book.change_branch(it => save_person_form(edit it, opened, typed, start, visits))
}

pub fn remove_person(person: Person, start: Date?) {
  others = book.staff.filter(other => other.id != person.id)
  when: Text = if start is some(day) { " from {locale.date(day)}" } else { "" }
  await change_staff(copy book.rosters, start, others, "Took {person.name} off the roster{when}.")
}

// Makes `after` the roster from `start` on, if the rosters are still as they were `before`.
pub fn change_staff(before: History, start: Date?, after: [Person], message: Str) {
  require before.may_start(start)

  var changed = before
  changed.change(start, after)
  if await replace_rosters(before, changed) {
    undo.offer(message, :replace_rosters(changed, before))
  }
}

// Deletes the latest change, if the rosters are still as they were `before`.
pub fn delete_change(before: History) { _ = await replace_rosters(before, before.without_latest()) }

pub fn replace_rosters(before: History, after: History) -> Bool {
  was_replaced =
    (await book.change_branch(it => it.replace_rosters(before, after))) else return false
  if not was_replaced {
    toasts.show("The roster has changed since then, so it was left as it is.", kind: :warning)
  }

  was_replaced
}
