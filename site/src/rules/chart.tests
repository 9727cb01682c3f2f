import ./fixtures { asked, day, teller }

test "every visit is one dot, which fits on the scale" (visits: List<Visit>) {
  scale = Scale(visits, [])
  piles = Weekday.all.flat_map(day => piles_of(visits.filter(it => it.weekday() == day), [], []))
  expect piles.sum(pile => pile.dots.size) == visits.size
  for pile in piles {
    expect scale.from <= pile.from and pile.from + pile_minutes <= scale.to
    expect pile.dots.size <= scale.across * scale.rows
  }
}

test "the scale stretches to the longest shift, and a crowd gets smaller dots" {
  crowd = List.filled(100, asked("2027-01-04 10:00", "Tamil"))
  scale = Scale(crowd, [teller("Mei", [], [(:friday, 8, 20)])])
  expect scale == Scale { from: 480, to: 1200, across: 5, rows: 20 }
  expect scale.ticks() == [480, 660, 840, 1020, 1200]
}
