// The form that a branch has in the browser and in a backup. It's older than dated changes, so it
// has the rosters in two parts, which only this file takes apart or puts together.
import json { Json }
import time { Date }
import ./branch { Book, Branch }
import ./history { Changes, History }
import ./language { Language }
import ./roster { Person }
import ./visits { Visit }

pub data SavedBranch {
  languages: List<Language>,
  staff: List<Person>,
  quiet_days: List<Date>,
  changes: Changes = [],
}

pub SavedBranch is Json { omits_defaults = true }

pub fn SavedBranch.new(branch: Branch) -> SavedBranch {
  // Nothing is lost on the way out and back.
  claim result.opened() == branch

  SavedBranch {
    languages: branch.languages,
    staff: branch.rosters.staff,
    quiet_days: branch.quiet_days,
    changes: branch.rosters.changes,
  }
}

pub fn SavedBranch.opened(self) -> Branch {
  rosters = History { staff: @staff, changes: @changes }
  Branch { languages: @languages, rosters, quiet_days: @quiet_days }
}

data SavedBook { branch: SavedBranch, visits: Map<Text, Visit> }

SavedBook is Json { is_saved = true }

pub fn write_backup(take book: Book) -> Text {
  json.encode(SavedBook { branch: SavedBranch(book.branch), visits: take book.visits })
}

pub fn read_backup(text: Str) -> Book? {
  SavedBook { branch, visits } = try json.try_decode<SavedBook>(text)
  Book { branch: branch.opened(), visits }
}
