import ./fixtures { asked, branch_with, history_of, teller }

const in_use: List<Language> = ["Tamill", "tamil", "Tamil", "somali", "Haitian Creole", "Éwé"]

fn outcome(from: Language, typed: Str) -> Text {
  found = Renaming(from, typed, in_use) catch refusal { return refusal.name }
  "{if found.is_join { "join" } else { "rename" }} {found.to}"
}

test "a name is trimmed, and joins another language that has it, under that one's spelling" {
  expect outcome("Tamill", "\u{a0}Tamizh ") == "rename Tamizh"
  expect outcome("somali", "Somali") == "rename Somali"
  expect outcome("Tamill", " haitian   CREOLE") == "join Haitian Creole"
  expect outcome("Tamill", "e\u{301}we\u{301}") == "join Éwé"
  expect outcome("Tamill", "Ewe") == "rename Ewe"
}

test "two spellings of one name can be joined, and the one that's typed wins" {
  expect outcome("Tamill", "Tamil") == "join Tamil" and outcome("Tamill", "TAMIL") == "join tamil"
  expect outcome("tamil", "Tamil") == "join Tamil" and outcome("Tamil", "Tamil") == "join tamil"
}

test "a name has 1 to 40 characters of any width, apart from the spaces around it" {
  letter = each("a", "é", "த", "𞤀")
  expect outcome("somali", " {letter.repeat(40)} ") == "rename {letter.repeat(40)}"
  expect outcome("somali", letter.repeat(41)) == "too_long"
  expect ["", "   ", "\u{a0}\t\u{feff}"].all(typed => outcome("somali", typed) == "blank")
  expect outcome("somali", " somali") == "unchanged"
}

const joining = Renaming { from: "Persian", to: "Farsi", is_join: true }

test "an entry that named both languages has just the one, and counts once" {
  visits = [
    asked("2027-02-02 14:00", "Persian", second: "Farsi"),
    asked("2027-02-02 14:00", "Farsi", second: "Persian"),
    asked("2027-02-02 14:00", "Urdu", second: "Persian"),
    asked("2027-02-02 14:00", "Persian", second: "Urdu"),
    asked("2027-02-02 14:00", "Farsi"),
    asked("2027-02-02 14:00", "Urdu"),
  ]
  expect visits.map(it => joining.visit(it).languages().join(" or "))
    == ["Farsi", "Farsi", "Urdu or Farsi", "Farsi or Urdu", "Farsi", "Urdu"]
  expect joining.count_named(visits) == 5
}

test "a join reaches someone who has left, and someone who spoke both has the language once" {
  darius = teller("Darius", ["Persian", "Urdu", "Farsi"], [(:monday, 9, 17)])
  leila = teller("Leila", ["Persian", "Urdu"], [(:friday, 9, 17)])
  var branch = branch_with(history_of([darius, leila], [("2027-02-01", [darius])]))
  joining.apply_to(edit branch)
  expect branch.history().everyone().map(it => it.languages.join(", "))
    == ["Urdu, Farsi", "Farsi, Urdu", "Urdu, Farsi"]
}

test "the joined language has one button if either had one" {
  (before, after): (List<Language>, List<Language>) = each(
    (["Persian", "Urdu"], ["Farsi", "Urdu"]),
    (["Urdu", "Farsi"], ["Urdu", "Farsi"]),
    (["Persian", "Farsi"], ["Farsi"]),
    (["Urdu"], ["Urdu"]),
  )
  var branch = Branch { ..Branch(), languages: before }
  joining.apply_to(edit branch)
  expect branch.languages == after
}
