// The branch and the visits that the page shows. They're either the user's own, which are saved in
// the browser, or the example's, which never are.
import storage
import ../rules/branch { Book, Branch }
import ../rules/example { example_book }
import ../rules/visits { Visit }
import ./wall_clock

live saved_branch = storage.slot("branch", Branch(), area: :unsent)
live saved_visits = storage.records<Visit>("visits")

var sample: Book? = if @saved_branch.found is none and not @saved_branch.is_unreadable {
  example_book(wall_clock.today, wall_clock.minute)
} else {
  none
}

pub live is_example = @sample is not none
pub live has_own = @saved_branch.found is not none
pub live is_loading = not @is_example and @saved_visits.is_loading

pub live is_damaged =
  not @is_example and (@saved_branch.is_unreadable or not @saved_visits.unreadable.is_empty())

pub live setup: Branch = if @sample is some(shown) { shown.branch } else { @saved_branch.value }

pub live entries: Map<Text, Visit> = if @sample is some(shown) {
  shown.visits
} else {
  @saved_visits.all
}

pub live staff = @setup.staff

pub fn open_example() { @sample = example_book(wall_clock.today, wall_clock.minute) }

pub fn open_own() {
  // Once a branch has been saved, it's what the page opens with.
  if not @has_own { @saved_branch.set(Branch()) }
  @sample = none
}
