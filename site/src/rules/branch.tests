import ./backup { take_in }
import ./fixtures { branch_in, branch_text, day, teller }
import ./history { altered_days }
import ./week { Weekday, days_after }

type Choice = Int where 0 <= it < 3

// `start` is the beginning, or a day before, on or after the latest change's.
type Step =
  | save(who: Choice, name: Choice, speaks: Choice, works: Choice, start: Choice?)
  | remove(who: Choice, start: Choice?)
  | delete

const today = day("2027-03-01")

fn start_of(choice: Choice?, rosters: History) -> Date? {
  days_after(rosters.latest_start() else today, (try choice) - 1)
}

fn apply(edit own: Branch, step: Step) {
  var rosters = own.rosters
  match step {
    :save(who, name, speaks, works, start) => {
      shifts = List.filled_by(works, i => (Weekday.all[i], 9, 13))
      person = teller("Teller {name}", Branch().languages[..speaks], shifts)
      _ = own.save_person(Person { ..person, id: "{who}" }, [], start_of(start, rosters))
      return
    }
    :remove(who, start) => if rosters.may_start(start_of(start, rosters)) {
      rosters.change(start_of(start, rosters), own.rosters.staff.filter(it => it.id != "{who}"))
    }
    :delete => if not rosters.changes.is_empty() { rosters = rosters.without_latest() }
  }

  own.rosters = rosters
}

test "whatever is done to the rosters, they agree on people, and come back whole from a backup" (
  steps: List<Step>,
) {
  var own = Branch()
  for step in steps {
    apply(edit own, step)
    rosters = own.rosters
    everyone = rosters.everyone()
    expect everyone.all(one => everyone.all(it => it.id != one.id or it == it.described_as(one)))
    for i in 0..rosters.changes.size {
      expect not altered_days(rosters.roster(i), rosters.roster(i + 1)).is_empty()
    }

    var restored = Branch()
    expect take_in(edit restored, branch_in(branch_text(own)), today, false) == :taken([])
    expect restored.rosters == rosters
  }
}
