import ./fixtures { at, day }
import ./needs { needs_of }
import ./recurrence { recurring_gaps }
import ./replay { helpful_swaps }
import ./results { results_of }
import ./tally { Period, Tally }

test "on any day, the example has a gap, a growing need, a swap with a cost and days not kept" {
  today = days_after(day("2027-01-04"), each(0..7))
  visits = example_book(today, at("11:00")).visits.values()
  period = Period { first: days_after(today, -55), last: today }
  recent = Tally(period, visits, [])
  expect visits.all(visit => (visit.date, visit.minute) <= (today, at("11:00")))
  expect recurring_gaps(recent, staff, today)[0].languages == ["Tamil"]
  expect needs_of(recent, period, staff).any(it => it.language == "Ukrainian" and it.is_growing())
  expect helpful_swaps(staff, recent.visits)[0].lost > 0
  expect recent.days.size < 46
}

test "at any time, the example has its present roster, and one past change that's helping" {
  today = days_after(day("2027-01-04"), each(0..7))
  made = example_book(today, at(each("00:00", "23:59")))
  results = results_of(made.branch.rosters, made.visits.values(), [], today)
  expect made.branch.rosters.staff == staff and results.map(it => it.verdict(today)) == [:helping]
}
