import ./backup { take_in }
import ./branch { Book, Branch, languages_in_use }
import ./fixtures { asked, day, staffed_by, teller }
import ./mending { respelled, without_blanks }
import ./person_draft { Mistake, PersonDraft }
import ./renaming { BadName, Renaming }

test "names that are drawn alike are one name, and a space still counts" {
  around = each("", " ", "\u{a0}")
  between = each(" ", "  ", "\t", "\u{a0}", " \u{a0} ")
  words: List<Text> = each(["Mei", "L"], ["Haitian", "Creole"], ["Langue", "des", "signes"])
  typed = "{around}{words.join(between)}{around}"
  expect is_same_name(typed, words.join(" ")) and not is_same_name(typed, words.join(""))
}

test "of several spellings, the one that's typed wins, then one in the field, and then the first" {
  known: List<Language> = ["somali", "Somali", "SOMALI"]
  expect read_language(" Somali ", known, listed: ["SOMALI"]) == "Somali"
  expect read_language("soMali", known, listed: ["Urdu", "SOMALI"]) == "SOMALI"
  expect read_language("soMali", known) == "somali"
  expect read_language(" ", [" "], listed: [" "]) is none
}

test "trimming a name never makes it another name" {
  set_time_limit(120s)
  for code in 0..=0x10ffff {
    c = Char.of(code) else continue
    if unicode.trim("{c}").is_empty() { expect is_same_name("{c}Mei{c}", "Mei") }
  }
}

fn ignorable_characters() -> List<Char> {
  var found = List<Char>()
  for code in 0..0xe1000 {
    if Char.of(code) is some(c) and unicode.is_default_ignorable(c) { found.push(c) }
  }

  found
}

test "no default-ignorable character counts, wherever it is in a name" {
  set_time_limit(120s)
  characters = ignorable_characters()
  expect characters.size == 4174
  for c in characters {
    expect is_same_name("{c} {c}Ine{c}\u{302}s {c} L{c}", "Inês L")
    expect is_same_name("Mei{c}L", "MeiL") and not is_same_name("Mei{c}L", "Mei L")
    expect is_blank("{c}") and is_blank(" {c}\u{a0}{c}") and not is_blank("{c}a")
  }
}

// A soft hyphen, two joiners, a zero-width space, a direction mark, a filler, a variation selector
// and a tag.
const unseen = [
  '\u{ad}', '\u{34f}', '\u{200c}', '\u{200b}', '\u{200e}', '\u{3164}', '\u{fe0f}', '\u{e0041}',
]

test "a typed name is refused or matched by what can be seen of it, and is kept whole" {
  c = each(unseen)
  (blank, marked): (Text, Language) = ("{c} {c}", "Fa{c}rsi{c}")
  expect Renaming("Persian", blank, ["Persian"]) fails BadName.blank
  expect PersonDraft(teller(blank, [], [])).to_person() fails Mistake { .. }

  expect Renaming("Persian", marked, ["Persian", "Farsi"]).to == "Farsi"
  expect read_language(marked, ["Farsi"]) == "Farsi" and read_language("Farsi", [marked]) == marked

  expect Renaming("Persian", marked, ["Persian"]).to == marked
  expect read_language(marked, []) == marked
  expect PersonDraft(teller(marked, [], [])).to_person().name == marked
}

test "a backup's names are dropped or matched by what can be seen of them, and are kept whole" {
  c = each(unseen)
  (blank, farsi, dari): (Language, Language, Language) = ("{c}", "Farsi{c}", "Da{c}ri")
  staff = [teller("M{c}ei", [blank, farsi], []), teller("Mei", [], []), teller(blank, [], [])]
  var opened = Book { branch: staffed_by(staff, buttons: [blank, dari]), visits: Map() }

  opened.visits["a"] = asked("2027-01-04 10:00", blank)
  opened.visits["b"] = asked("2027-01-04 10:00", "Dari", second: blank)

  found = respelled(without_blanks(opened), ["Farsi"])
  expect languages_in_use(found.branch, found.visits.values()) == [dari, "Farsi"]
  expect found.visits.values() == [asked("2027-01-04 10:00", dari)]
  var own = Branch()
  expect take_in(edit own, found.branch, day("2027-03-01"), false) == :taken(["Mei", blank])
  expect own.rosters.staff == [teller("M{c}ei", ["Farsi"], [])]
}
