// Where things go on the drawing of a day, which piles up one dot for each visit in each half hour.
import ./replay { Outcome, outcome_of }
import ./roster { Person }
import ./visits { Visit }
import ./week { Weekday }
import ./wording { languages_text, span_text }

pub const pile_minutes = 30

// All the days share a scale, so that they can be compared. `from` and `to` are whole hours, in
// minutes, and a pile has room for `across` dots in each of its `rows`.
pub data Scale { from: Int, to: Int, across: Int, rows: Int }

pub fn Scale.new(visits: [Visit], staff: [Person]) -> Scale {
  var first = 9 * 60, last = 17 * 60, heights = Map<(Weekday, Int), Int>()
  for shift in staff.flat_map(person => person.week.filter_map(it => it)) {
    (first, last) = (min(first, shift.from), max(last, shift.to))
  }

  for visit in visits {
    (first, last) = (min(first, visit.minute), max(last, visit.minute + 1))
    heights.get_or_insert((visit.weekday(), visit.minute / pile_minutes), 0) += 1
  }

  // At a busy branch the dots get smaller, so that each still stands for one visit.
  tallest = heights.values().max() else 0
  var across = 2
  while across * across * 4 < tallest { across += 1 }

  Scale {
    from: first / 60 * 60,
    to: last.ceil_div(60) * 60,
    across,
    rows: max(4, tallest.ceil_div(across)),
  }
}

// How much of the drawing's width these minutes take, in percent.
pub fn Scale.width(self, minutes: Int) -> F64 { F64(minutes * 100) / F64(@to - @from) }

pub fn Scale.left(self, minute: Int) -> F64 { @width(minute - @from) }

// The height of the piles' area, in percent of its width.
pub fn Scale.height(self) -> F64 { @width(pile_minutes) * F64(@rows) / F64(@across) }

// The whole hours that get a label.
pub fn Scale.ticks(self) -> List<Int> {
  step = (@to - @from).ceil_div(4 * 60) * 60
  List.filled_by((@to - @from) / step + 1, i => @from + i * step)
}

pub data Pile { key from: Int, dots: List<Outcome>, description: Text }

// One day's visits, each with what becomes of it between two rosters, which may be the same.
pub fn piles_of(visits: [Visit], before: [Person], after: [Person]) -> List<Pile> {
  var groups = Map<Int, List<Visit>>()
  for visit in visits.sorted_by(it => it.minute) {
    groups.get_or_insert(visit.minute / pile_minutes * pile_minutes, []).push(visit)
  }

  groups.map((from, group) => {
    dots = group.map(visit => outcome_of(visit, before, after)).sorted_by(dot => Int(dot))
    Pile { from, dots, description: describe(from, group, dots) }
  })
}

fn describe(from: Int, visits: [Visit], dots: [Outcome]) -> Text {
  outcomes =
    Outcome.all.filter(it => dots.has(it)).map(it => "{dots.count(dot => dot == it)} {it.name}")
  "{span_text(from, from + pile_minutes)}: {languages_text(visits)} ({outcomes.join(", ")})"
}
