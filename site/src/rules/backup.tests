import ./branch { Book, languages_in_use }
import ./fixtures { asked, book_in, branch_with, day, history_of, staffed_by, teller }
import ./history { Change }
import ./mending { respelled, without_blanks }
import ./saved_form { write_backup }

const today = day("2027-03-01")
const mei = teller("Mei", ["Cantonese"], [(:monday, 9, 13)])
const ravi = teller("Ravi", ["Tamil"], [(:monday, 13, 17)])

test "a backup's roster comes in without anyone who repeats a name or an id, or has no name" {
  odd = each(teller(" MEI", [], []), Person { ..mei, name: "Sam" }, teller(" ", [], []))
  var own = Branch()
  roster_use = take_in(edit own, staffed_by([mei, odd, ravi]), today, false)
  expect own.rosters.staff == [mei, ravi] and roster_use == :taken([odd.name])
}

test "wherever a backup spells a language differently, it has one spelling once it's in" {
  spellings: List<Language> = ["Somali", "somali", " SOMALI "]
  (button, spoken, first, second) = (each(0..4), each(0..4), each(0..3), each(0..3))
  known: List<Language> = if each(false, true) { ["Tamil", "SoMaLi"] } else { ["Tamil"] }

  // The fourth choice leaves the language off the buttons, or off the roster.
  staff = [teller("Amina", spellings[spoken..], [])]
  var found = Book { branch: staffed_by(staff, buttons: spellings[button..]), visits: Map() }

  found.visits["a"] = asked("2027-01-04 10:00", spellings[first])
  found.visits["b"] = asked("2027-01-04 11:00", "tamil", second: spellings[second])

  after = respelled(found, known)
  somali = after.visits["a"].language
  expect languages_in_use(after.branch, after.visits.values()) == [somali, "Tamil"]
  expect somali.lower_ascii() == "somali" and (known.size == 1 or somali == "SoMaLi")
  expect after.visits["b"] == asked("2027-01-04 11:00", "Tamil", second: somali)
}

test "a backup can't mark a day as kept before it has come" {
  var own = Branch()
  _ = take_in(edit own, Branch { ..Branch(), quiet_days: [day("2027-03-02"), today] }, today, false)
  expect own.quiet_days == [today]
}

test "a backup as the page has always written it comes in whole" {
  text = `{"branch":{"languages":["Tamil","Yorùbá"],"staff":[{"id":"7","name":"Inês",`
    + `"languages":["Yorùbá"],"week":[{"from":540,"to":780,"is_pinned":true},`
    + `null,null,null,null,null,null]}],"quiet_days":["2027-02-09"]},"visits":{"a":`
    + `{"date":"2027-02-22","minute":600,"language":"Tamil","second":"Yorùbá","was_helped":true}}}`
  found = respelled(book_in(text), [])
  var own = staffed_by([], buttons: [])
  roster_use = take_in(edit own, found.branch, today, false)
  added = sort_entries(Map(), Set(), found.visits, today, 0).added

  expect roster_use == :taken([]) and write_backup(Book { branch: own, visits: added }) == text
  expect added["a"] == asked("2027-02-22 10:00", "Tamil", second: "Yorùbá", was_helped: true)
}

const ravi_leaves = history_of([mei, ravi], [("2027-02-01", [mei])])

test "a backup's history comes in whole, unless somebody is on a past roster here" {
  var own = Branch()
  expect take_in(edit own, branch_with(ravi_leaves), today, false) == :taken([])
  expect own.rosters == ravi_leaves

  all_gone = history_of([mei], [("2027-01-04", [])])
  own = branch_with(all_gone)
  expect take_in(edit own, branch_with(ravi_leaves), today, false) == :passed_over
  expect own.rosters == all_gone
}

test "a backup's past rosters lose their blank languages, and take the known spellings" {
  leaver = Person { ..ravi, languages: [" ", "TAMIL"] }
  branch = branch_with(history_of([mei, leaver], [("2027-02-01", [mei])]))
  found = respelled(without_blanks(Book { branch, visits: Map() }), ["Tamil"])
  expect found.branch.rosters == ravi_leaves
}

test "a history that was edited by hand comes in as one that the forms could have made" {
  old_mei = Person { ..mei, name: "May", languages: [] }
  twin = teller("RAVI", [], [(:friday, 9, 13)])
  var own = Branch()
  roster_use = take_in(
    edit own,
    branch_with(History {
      staff: [mei],
      changes: [
        Change { start: day("2027-01-04"), before: [mei, ravi, twin] },
        Change { start: day("2027-02-01"), before: [old_mei, ravi, twin] },
      ],
    }),
    today,
    false,
  )
  expect own.rosters == ravi_leaves and roster_use == :taken(["RAVI"])
}

test "an entry is counted under one reason, even if it's also too early" {
  early = asked("2027-03-02 10:00", "Tamil")
  incoming = Map.of(["here", "removed", "new"], id => (Text(id), early))
  own = incoming.filter((id, _) => id == "here")
  removed: List<Text> = ["removed"]
  expect sort_entries(own, Set.of(removed), incoming, today, 0)
    == SortedEntries { removed: 1, too_early: 1 }
}

test "a roster that comes in gives its languages buttons, unless the backup's buttons replace all" {
  (has_entries, buttons, expected): (Bool, List<Language>, List<Language>) = each(
    (false, ["Dari"], ["Dari"]),
    (false, [], Branch().languages + ["Twi"]),
    (true, ["Dari"], Branch().languages + ["Dari", "Twi"]),
  )
  other = staffed_by([teller("Ama", ["Twi"], [])], buttons: buttons)
  var own = Branch(), staffed = staffed_by([mei])
  _ = take_in(edit own, other, today, has_entries)
  _ = take_in(edit staffed, other, today, has_entries)
  expect own.languages == expected and staffed.languages == Branch().languages + buttons
}
