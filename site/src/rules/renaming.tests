import ./branch { Book, languages_in_use }
import ./example { example_book }
import ./fixtures { asked, branch_with, day, history_of, teller }
import ./needs { Need, fastest_growing, needs_of }
import ./recurrence { Gap, recurring_gaps }
import ./replay { Replay, helpful_swaps }
import ./results { Score, results_of }
import ./tally { Tally, recent_weeks }
import ./trend { Trend }

const in_use: List<Language> = ["Tamill", "tamil", "Tamil", "somali", "Haitian Creole", "Éwé"]

fn outcome(from: Language, typed: Str) -> Text {
  found = Renaming(from, typed, in_use) catch refusal { return refusal.name }
  "{if found.is_join { "join" } else { "rename" }} {found.to}"
}

test "a name is trimmed, and joins another language that has it, under that one's spelling" {
  expect outcome("Tamill", "\u{a0}Tamizh ") == "rename Tamizh"
  expect outcome("somali", "Somali") == "rename Somali"
  expect outcome("Tamill", " haitian   CREOLE") == "join Haitian Creole"
  expect outcome("Tamill", "e\u{301}we\u{301}") == "join Éwé"
  expect outcome("Tamill", "Ewe") == "rename Ewe"
}

test "two spellings of one name can be joined, and the one that's typed wins" {
  expect outcome("Tamill", "Tamil") == "join Tamil" and outcome("Tamill", "TAMIL") == "join tamil"
  expect outcome("tamil", "Tamil") == "join Tamil" and outcome("Tamil", "Tamil") == "join tamil"
}

test "a name has 1 to 40 characters of any width, apart from the spaces around it" {
  letter = each("a", "é", "த", "𞤀")
  expect outcome("somali", " {letter.repeat(40)} ") == "rename {letter.repeat(40)}"
  expect outcome("somali", letter.repeat(41)) == "too_long"
  expect ["", "   ", "\u{a0}\t\u{feff}"].all(typed => outcome("somali", typed) == "blank")
  expect outcome("somali", " somali") == "unchanged"
}

const joining = Renaming { from: "Persian", to: "Farsi", is_join: true }

test "an entry that named both languages has just the one, and counts once" {
  visits = [
    asked("2027-02-02 14:00", "Persian", second: "Farsi"),
    asked("2027-02-02 14:00", "Farsi", second: "Persian"),
    asked("2027-02-02 14:00", "Urdu", second: "Persian"),
    asked("2027-02-02 14:00", "Persian", second: "Urdu"),
    asked("2027-02-02 14:00", "Farsi"),
    asked("2027-02-02 14:00", "Urdu"),
  ]
  expect visits.map(it => joining.visit(it).languages().join(" or "))
    == ["Farsi", "Farsi", "Urdu or Farsi", "Farsi or Urdu", "Farsi", "Urdu"]
  expect joining.count_named(visits) == 5
}

test "a join reaches someone who has left, and someone who spoke both has the language once" {
  darius = teller("Darius", ["Persian", "Urdu", "Farsi"], [(:monday, 9, 17)])
  leila = teller("Leila", ["Persian", "Urdu"], [(:friday, 9, 17)])
  var branch = branch_with(history_of([darius, leila], [("2027-02-01", [darius])]))
  joining.apply_to(edit branch)
  expect branch.rosters.everyone().map(it => it.languages.join(", "))
    == ["Urdu, Farsi", "Farsi, Urdu", "Urdu, Farsi"]
}

test "the joined language has one button if either had one" {
  (before, after): (List<Language>, List<Language>) = each(
    (["Persian", "Urdu"], ["Farsi", "Urdu"]),
    (["Urdu", "Farsi"], ["Urdu", "Farsi"]),
    (["Persian", "Farsi"], ["Farsi"]),
    (["Urdu"], ["Urdu"]),
  )
  var branch = Branch { ..Branch(), languages: before }
  joining.apply_to(edit branch)
  expect branch.languages == after
}

const today = day("2027-03-01")

data Figures {
  needs: List<Need>,
  fastest: Trend?,
  gaps: List<Gap>,
  swaps: List<Replay>,
  scores: List<List<Score>>,
  as_worked: List<Bool>,
}

// What the screens are drawn from. It's given under the names that the languages had before the
// `renaming`, and in an order that doesn't depend on the new one.
fn figures(book: Book, renaming: Renaming) -> Figures {
  (visits, rosters) = (book.visits.values(), book.branch.rosters)
  period = recent_weeks(8, today)
  tally = Tally(period, visits, book.branch.quiet_days)
  needs = needs_of(tally, period, rosters.staff)
  gaps = recurring_gaps(tally, rosters.staff, today)
    .map(gap => Gap { ..gap, languages: gap.languages.map(it => former(it, renaming)).sorted() })
  Figures {
    needs: needs
      .map(it => Need { ..it, language: former(it.language, renaming) })
      .sorted_by(it => it.language),
    fastest: fastest_growing(needs)?.trend,
    gaps: gaps.sorted_by(it => it.title()),
    swaps: helpful_swaps(rosters.staff, tally.visits),
    scores: results_of(rosters, visits, [], today).map(it => it.actual + it.expected),
    as_worked: visits.map(it => rosters.covered(it)),
  }
}

fn former(language: Language, renaming: Renaming) -> Language {
  if language == renaming.to { renaming.from } else { language }
}

test "no figure of the made-up branch depends on a language's name" {
  var book = example_book(today, 9 * 60)
  renaming = Renaming(each(Branch().languages), each("Aa", "Zz"), Branch().languages)
  before = figures(book, renaming)
  renaming.apply_to(edit book.branch)
  for id, visit in renaming.altered_entries(book.visits) { book.visits[id] = visit }

  expect figures(book, renaming) == before
  expect languages_in_use(book.branch, book.visits.values())
    == Branch().languages.map(it => if it == renaming.from { renaming.to } else { it })
}
