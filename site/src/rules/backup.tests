import ./fixtures { teller }
import ./roster { Person }

const mei = teller("Mei", ["Cantonese"], [(:monday, 9, 13)])
const ravi = teller("Ravi", ["Tamil"], [(:monday, 13, 17)])

test "a backup's roster comes in without anyone who repeats a name or an id, or has no name" {
  odd = each(teller(" MEI", [], []), Person { ..mei, name: "Sam" }, teller(" ", [], []))
  var own = Branch()
  left_off = take_in(edit own, Branch { ..Branch(), staff: [mei, odd, ravi] })
  expect own.staff == [mei, ravi] and left_off == [odd.name]
}
