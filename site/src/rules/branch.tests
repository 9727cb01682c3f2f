import json
import ./backup { take_in }
import ./fixtures { branch_with, day, history_of, teller }
import ./history { altered_days }
import ./week { Weekday, days_after }

type Choice = Int where 0 <= it < 3

// `start` is the beginning, or a day before, on or after the latest change's.
type Step =
  | save(who: Choice, name: Choice, speaks: Choice, works: Choice, start: Choice?)
  | remove(who: Choice, start: Choice?)
  | delete

const today = day("2027-03-01")

fn start_of(choice: Choice?, rosters: History) -> Date? {
  days_after(rosters.latest_start() else today, (try choice) - 1)
}

fn apply(edit own: Branch, step: Step) {
  var rosters = own.history()
  match step {
    :save(who, name, speaks, works, start) => {
      shifts = List.filled_by(works, i => (Weekday.all[i], 9, 13))
      person = teller("Teller {name}", Branch().languages[..speaks], shifts)
      _ = own.save_person(Person { ..person, id: "{who}" }, [], start_of(start, rosters))
      return
    }
    :remove(who, start) => if rosters.may_start(start_of(start, rosters)) {
      rosters.change(start_of(start, rosters), own.staff.filter(it => it.id != "{who}"))
    }
    :delete => if not rosters.changes.is_empty() { rosters = rosters.without_latest() }
  }

  (own.staff, own.changes) = (rosters.staff, rosters.changes)
}

test "whatever is done to the rosters, they agree on people, and come back whole from a backup" (
  steps: List<Step>,
) {
  var own = Branch()
  for step in steps {
    apply(edit own, step)
    rosters = own.history()
    everyone = rosters.everyone()
    expect everyone.all(one => everyone.all(it => it.id != one.id or it == it.described_as(one)))
    for i in 0..rosters.changes.size {
      expect not altered_days(rosters.roster(i), rosters.roster(i + 1)).is_empty()
    }

    var restored = Branch()
    expect take_in(edit restored, json.decode<Branch>(json.encode(own)), today, false).is_empty()
    expect restored.history() == rosters
  }
}

const saved_form = `{"languages":["Tamil"],"staff":[{"id":"Mei","name":"Mei","languages":[],`
  + `"week":[null,null,null,null,null,null,null]}],"quiet_days":["2027-02-09"],`
  + `"changes":[{"start":"2027-02-01","before":[{"id":"Ravi","name":"Ravi","languages":["Tamil"],`
  + `"week":[{"from":540,"to":780,"is_pinned":false},null,null,null,null,null,null]}]}]}`

test "a branch is written as the page has always written it, and reads back" {
  ravi = teller("Ravi", ["Tamil"], [(:monday, 9, 13)])
  branch = Branch {
    ..branch_with(history_of([ravi], [("2027-02-01", [teller("Mei", [], [])])])),
    languages: ["Tamil"],
    quiet_days: [day("2027-02-09")],
  }

  expect json.encode(branch) == saved_form and json.decode<Branch>(saved_form) == branch
  expect json.encode(Branch()).ends_with(`"Urdu"],"staff":[],"quiet_days":[]}`)
}

test "a saved branch may lack its changes, and no other part" {
  part = each("languages", "staff", "quiet_days", "changes")
  without = `{"languages":[],"staff":[],"quiet_days":[],"changes":[]}`.replace(part, "other")
  expect (json.try_decode<Branch>(without) is not none) == (part == "changes")
}
