// The offer to take back the latest entry, removal or change to the roster.
import widgets/toasts
import ../rules/history { History }
import ../rules/visits { Visit }
import ./book
import ./staffing
import ./tallying

// How to take a change back.
pub type Undo = drop_entry(Text) | put_entry(Text, Visit) | replace_rosters(History, History)

// Only the latest change is on offer.
pub action offer(message: Text, undo: Undo) {
  restart if running

  if not await toasts.show_with_button(message, "Undo") { return }
  match undo {
    :drop_entry(id) => book.set_entry(id, none)
    :put_entry(id, visit) => tallying.put_entry(id, visit)
    :replace_rosters(before, after) => {
      speller = book.speller_for(after.everyone().flat_map(person => person.languages))
      respelled = after.map_people(person => speller.person(person))
      _ = await staffing.replace_rosters(before, respelled)
    }
  }
}

pub fn withdraw() { offer.stop() }
