// All that's known about a branch, apart from its visits.
import json { Json }
import time { Date }
import ./roster { Person }
import ./visits { Language, Visit }

const toronto_languages: List<Language> = [
  "Arabic", "Cantonese", "Farsi", "Italian", "Mandarin", "Portuguese",
  "Punjabi", "Spanish", "Tagalog", "Tamil", "Ukrainian", "Urdu",
]

// `languages` are those that have a button at the counter. On `quiet_days` the tally was kept,
// whether or not anybody asked.
pub data Branch { languages: List<Language>, staff: List<Person>, quiet_days: List<Date> }

pub Branch is Json

pub fn Branch.new() -> Branch {
  Branch { languages: toronto_languages, staff: [], quiet_days: [] }
}

// A branch with its visits, each under an id of its own.
pub data Book { branch: Branch, visits: Map<Text, Visit> }
