import ./fixtures { branch_in, branch_text, branch_with, day, history_of, teller }
import ./history { Change }

const saved_text = `{"languages":["Tamil"],"staff":[{"id":"Mei","name":"Mei","languages":[],`
  + `"week":[null,null,null,null,null,null,null]}],"quiet_days":["2027-02-09"],`
  + `"changes":[{"start":"2027-02-01","before":[{"id":"Ravi","name":"Ravi","languages":["Tamil"],`
  + `"week":[{"from":540,"to":780,"is_pinned":false},null,null,null,null,null,null]}]}]}`

test "a branch is written as the page has always written it, and reads back" {
  ravi = teller("Ravi", ["Tamil"], [(:monday, 9, 13)])
  branch = Branch {
    ..branch_with(history_of([ravi], [("2027-02-01", [teller("Mei", [], [])])])),
    languages: ["Tamil"],
    quiet_days: [day("2027-02-09")],
  }

  expect branch_text(branch) == saved_text and branch_in(saved_text) == branch
  expect branch_text(Branch()).ends_with(`"Urdu"],"staff":[],"quiet_days":[]}`)
}

test "a saved branch may lack its changes, and no other part" {
  part = each("languages", "staff", "quiet_days", "changes")
  without = `{"languages":[],"staff":[],"quiet_days":[],"changes":[]}`.replace(part, "other")
  expect (json.try_decode<SavedBranch>(without) is not none) == (part == "changes")
}

test "a saved branch has no changes if it's older than they are, and can't have them out of order" {
  older = `{"languages":[],"staff":[],"quiet_days":[]`
  expect json.decode<SavedBranch>(older + "}").changes.is_empty()
  (second, is_read) = each(("02-02", true), ("02-01", false), ("01-31", false))
  changes =
    ["02-01", second].map(date => json.encode(Change { start: day("2027-{date}"), before: [] }))

  text = older + `,"changes":[` + changes.join(",") + "]}"
  expect (json.try_decode<SavedBranch>(text) is not none) == is_read
}
