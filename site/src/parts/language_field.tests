import test_tabs { BrowserTab, css, open_tab, role }
import ../rules/branch { Branch }
import ../rules/fixtures { staffed_by, teller }
import ../visitor {
  all_covered, buttons, click_all, enter, gaps, on_tuesdays, open_branch, rename, saved_branch,
  spoken, store_branch, totals, usual, with_buttons,
}

with test_tabs

test "Enter gives Ravi Dari, and not Mandarin, which has those letters in it" {
  set_time_limit(120s)
  visits = on_tuesdays("Dari") + on_tuesdays("Mandarin")
  tab = open_branch("week", visits: visits)
  click_all(tab, ["Roster", "Edit Ravi"])
  enter(tab, spoken, "Dari")
  tab.click("Save")
  expect tab.texts(css(".who"))[1] == "Ravi Tamil, Dari"
  expect totals(tab) == "8 visits on 4 tallied days. The roster covers 4 and leaves 4 uncovered."
  expect gaps(tab) == ["4", "Mandarin on Tuesdays"]
}

test "Enter takes a known name or makes a new one, and a click takes a suggestion" {
  set_time_limit(120s)
  tab = open_branch("week", branch: with_buttons(usual + ["Brazilian Portuguese"]))
  click_all(tab, ["Roster", "Edit Ravi"])
  for typed in ["portuguese", "Ga"] { enter(tab, spoken, typed) }
  tab.type(spoken, "Span")
  click_all(tab, [css("[role=option]", text: "Spanish"), "Save"])
  expect tab.texts(css(".who"))[1] == "Ravi Tamil, Portuguese, Ga, Spanish"
  expect buttons(tab).size == 14
}

fn chips(tab: BrowserTab) -> List<Text> {
  tab.texts(css("dialog .chip")).map(it => it.replace(" ×", ""))
}

// Ravi speaks Tamil, which is part of another button's name.
fn open_ravi() -> BrowserTab {
  tab = open_branch("week", branch: with_buttons(usual + ["Brazilian Portuguese", "Jaffna Tamil"]))
  click_all(tab, ["Roster", "Edit Ravi"])
  tab
}

test "whatever is typed and suggested, Enter or leaving the field takes just what was typed" {
  set_time_limit(120s)
  cases: List<(Text, List<Text>)> = [
    ("Span", ["Span"]),
    ("an", ["an"]),
    ("Spánish", ["Spánish"]),
    ("Twi", ["Twi"]),
    (" SPANISH ", ["Spanish"]),
    ("Portuguese", ["Portuguese"]),
    ("Tamil", []),
    ("tamil", []),
    ("Ga,Dari", ["Ga", "Dari"]),
    (" ", []),
    ("", []),
  ]
  (tab, key) = (open_ravi(), each("enter", "tab"))
  for (typed, added) in cases {
    tab.click(spoken)
    tab.type(spoken, typed)
    tab.press(key)
    expect chips(tab) == ["Tamil"] + added
    click_all(tab, ["Cancel", "Edit Ravi"])
  }
}

test "the arrows reach each suggestion in turn, and typing again or pointing takes none" {
  set_time_limit(120s)
  (keys, added): (List<Text>, Str) = each(
    (["down"], "Cantonese"),
    (["down", "down"], "Italian"),
    (["up"], "Ukrainian"),
    (["down", "t"], "ant"),
    ([], "an"),
  )
  tab = open_branch("week")
  click_all(tab, ["Roster", "Edit Ravi"])
  tab.type(spoken, "an")
  tab.hover(css("[role=option]", text: "Spanish"))
  for key in keys + ["enter"] { tab.press(key) }
  expect chips(tab) == ["Tamil", added]
}

test "a language that's clicked to be corrected stays as it was on Enter, or takes what's typed" {
  set_time_limit(120s)
  tab = open_ravi()
  tab.click(css("dialog .chip"))
  typed = each("", "Ga")
  if not typed.is_empty() { tab.type(spoken, typed) }
  tab.press("enter")
  expect chips(tab) == [if typed.is_empty() { "Tamil" } else { typed }]
}

// Amina is the only person, and each of the Tuesdays has a visit for the language that's `needed`.
fn open_amina(languages: [Language], speaks: List<Language>, needed: Language) -> BrowserTab {
  branch = staffed_by([teller("Amina", speaks, [(:tuesday, 9, 17)])], buttons: languages)
  open_branch("roster", branch: branch, visits: on_tuesdays(needed))
}

// Takes off the chip at `place`, counting from 1, in the form or else under the buttons.
fn take_off(tab: BrowserTab, place: Int) {
  list = if tab.count(css("dialog")) > 0 { "dialog" } else { "section" }
  tab.click(css("{list} .chip:nth-child({place}) .chip-remove"))
}

test "with two spellings in a tally, editing one language leaves both as they are" {
  set_time_limit(120s)
  tab = open_amina(usual + ["somali", "Somali"], ["Somali"], "Somali")
  tab.click("Edit Amina")
  enter(tab, spoken, "Arabic")
  tab.click("Save")
  expect tab.texts(css(".who")) == ["Amina Somali, Arabic"] and totals(tab) == all_covered
  tab.click("Roster")
  take_off(tab, 12)
  expect buttons(tab) == (usual[..11] + ["somali", "Somali"]).sorted()
}

test "a form keeps the language that another tab gave a person, after respelling their other one" {
  set_time_limit(120s)
  tab = open_amina(usual, ["somali"], "Arabic")
  tab.click("Edit Amina")
  other = open_tab("/")
  rename(other, "somali", "Somali")
  other.click("Edit Amina")
  enter(other, spoken, "Arabic")
  other.click("Save")

  is_pinned = each(true, false)
  if is_pinned { tab.click("Pin Tuesday") } else { enter(tab, spoken, "Urdu") }
  tab.click("Save")
  expect tab.texts(css(".who small"))
    == [if is_pinned { "Somali, Arabic" } else { "Somali, Arabic, Urdu" }]
  expect tab.count(css("[aria-label=pinned]")) == Int(is_pinned) and totals(tab) == all_covered
}

// An older tally may have any of these, though no field would take them today.
const odd: List<Language> = ["somali", "Somali", " Twi", " ", "Chinese, Hakka", "Urdu"]

type Edit = add(typed: Text, as_saved: Language) | take_off(place: Int)

test "an edit to either list alters just that language, whatever the rest are or have become" {
  set_time_limit(5m)
  is_form = each(true, false)
  edits: List<Edit> = [:add("hindi", "hindi"), :add("ARABIC", "Arabic"), :take_off(1), :take_off(2)]
  theirs: List<Language> = each(odd, odd + ["Dari"], odd[..5] + ["URDU"], odd[1..] + ["Hindi"])
  tab = open_amina(odd, odd, "Arabic")
  first = saved_branch(tab)
  for step in edits {
    store_branch(tab, first)
    if is_form { tab.click("Edit Amina") }

    // Another tab edits the same list. A form hears of that, and the buttons don't.
    var expected = copy first
    if is_form { expected.rosters.staff[0].languages = theirs } else { expected.languages = theirs }
    store_branch(tab, expected, is_heard: is_form)
    match step {
      :add(typed, as_saved) => {
        enter(tab, if is_form { spoken } else { "Languages that customers ask for" }, typed)
        if not (typed == "hindi" and theirs.has("Hindi")) {
          expected.languages.push(as_saved)
          if is_form { expected.rosters.staff[0].languages.push(as_saved) }
        }
      }
      :take_off(place) => {
        take_off(tab, place)
        left = theirs.filter(it => it != odd[place - 1])
        if is_form { expected.rosters.staff[0].languages = left } else { expected.languages = left }
      }
    }

    if is_form { tab.click("Save") }
    expect saved_branch(tab) == expected
  }
}

test "a language that's opened for correction and left alone stays, however odd it is" {
  set_time_limit(120s)
  tab = open_amina(odd, odd, "Arabic")
  (before, key) = (saved_branch(tab), each("enter", "tab"))
  for place in 1..=odd.size {
    tab.click(css(".chip:nth-child({place}) > :first-child"))
    tab.press(key)
    expect saved_branch(tab) == before
  }
}

test "a language that's taken off in a form goes, even if another tab has respelled it" {
  set_time_limit(120s)
  tab = open_amina(usual, ["somali", "Arabic"], "Arabic")
  tab.click("Edit Amina")
  take_off(tab, 1)
  rename(open_tab("/"), "somali", "Somali")
  tab.click("Save")
  expect tab.texts(css(".who small")) == ["Arabic"]
}

test "of two spellings, the one that's typed or clicked is added, unless it's there already" {
  set_time_limit(120s)
  speaks: List<Language> = each([], ["somali"])
  tab = open_amina(usual + ["somali", "Somali"], speaks, "Somali")
  tab.click("Edit Amina")
  tab.type(spoken, "Somali")
  if each(true, false) { tab.press("enter") } else { tab.click(role(:option, "Somali")) }
  enter(tab, spoken, "SOMALI")
  tab.click("Save")
  expect saved_branch(tab).rosters.staff[0].languages == speaks + ["Somali"]
}

test "a form that puts back someone who was removed gives a button to no language that they had" {
  set_time_limit(120s)
  tab = open_amina(usual, ["Somali"], "Somali")
  tab.click("Edit Amina")
  store_branch(tab, Branch())
  enter(tab, spoken, "Dari")
  tab.click("Save")
  expect tab.texts(css(".who small")) == ["Somali, Dari"]
  expect saved_branch(tab).languages == usual + ["Dari"]
}
