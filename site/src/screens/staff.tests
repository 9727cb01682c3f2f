import json
import test_tabs { css, open_tab }
import ../rules/branch { Branch }
import ../rules/fixtures { teller }
import ../visitor { open_empty_branch, open_small_branch }

with test_tabs

const names = css(".who button")

test "a new person's shifts are saved, and cover the visits in their language" {
  tab = open_small_branch("roster")
  tab.click("Add a person")
  tab.type("Name", " Amal ")
  tab.type("Languages they can help in", "arabic")
  tab.press("enter")
  tab.click("Friday")
  tab.type("Friday end", "17:45")
  tab.click("Save")
  tab.reload()
  expect tab.texts(css("tbody tr"))[0]
    == "Amal Arabic off off off off 9 am–5:45 pm off off 8 h 45 min"
  tab.click("Week")
  expect tab.has_text(css("hgroup"), "covers 4 and leaves 6 uncovered")
}

test "a form with a mistake says what it is, and Cancel leaves no trace" {
  tab = open_small_branch("roster")
  tab.click("Add a person")
  tab.click("Save")
  expect tab.is_visible("Give a name or initials.")
  tab.type("Name", "MEI")
  tab.click("Save")
  expect tab.has_text(css("dialog .alert"), "Someone else has that name.")
  tab.type("Name", "Mei L")
  tab.click("Monday")
  tab.type("Monday end", "09:00")
  tab.click("Save")
  expect tab.is_visible("Monday's shift has to end after it starts.")
  tab.type("Monday end", "")
  tab.click("Save")
  expect tab.is_visible("Monday's shift needs a start and an end.")
  tab.click("Cancel")
  expect tab.texts(names) == ["Mei", "Ravi"]
  tab.click("Add a person")
  expect tab.value("Name") == ""
}

test "a name is refused even if another tab took it too recently for this one to have heard" {
  tab = open_empty_branch("roster")
  tab.click("Add a person")
  tab.type("Name", "mei")
  theirs = Branch { ..Branch(), staff: [teller("Mei", [], [])] }
  tab.store(:unsent, "branch", json.encode(theirs), is_heard: false)
  tab.click("Save")
  expect tab.has_text(css("dialog"), "Someone else has that name.")
  tab.reload()
  expect tab.texts(names) == ["Mei"]
}

test "a person can be renamed, removed and put back" {
  tab = open_small_branch("roster")
  tab.click("Edit Mei")
  tab.type("Name", "May")
  tab.click("Save")
  tab.click("Edit May")
  tab.click("Remove")
  expect tab.texts(names) == ["Ravi"]
  tab.click("Undo")
  expect tab.texts(names) == ["May", "Ravi"]
}

test "Undo doesn't erase what another tab has done since" {
  first = open_small_branch("roster")
  second = open_tab("/?screen=roster")
  second.click("Edit Ravi")
  first.click("Edit Mei")
  first.click("Remove")
  second.type("Name", "Ravi S")
  second.click("Save")
  first.click("Undo")
  expect first.is_visible("The roster has changed since then, so it was left as it is.")
  expect first.texts(names) == ["Ravi S"]
}

test "a language that leaves the counter keeps its entries" {
  tab = open_small_branch("roster")
  tab.click(css(".chip:nth-child(10) .chip-remove"))

  // Saving someone who already spoke it doesn't bring it back.
  tab.click("Edit Ravi")
  tab.click("Save")
  tab.click("Counter")
  expect tab.count(css("#tiles b")) == 11 and not tab.is_visible("Tamil")
  tab.click("Week")
  expect tab.is_visible("Tamil on Tuesdays")
}

test "taking one language off the counter leaves one that another tab has just added" {
  tab = open_empty_branch("roster")
  theirs = Branch { ..Branch(), languages: ["Arabic", "Somali"] }
  tab.store(:unsent, "branch", json.encode(theirs), is_heard: false)
  tab.click(css(".chip:first-child .chip-remove"))
  tab.click("Counter")
  expect tab.texts(css("#tiles b")) == ["Somali"]
}

test "a new language that's typed twice in one form is one language" {
  tab = open_empty_branch("roster")
  tab.click("Add a person")
  tab.type("Name", "Amina")
  for typed in ["Yorùbá", "yorùbá", "Yoru\u{300}ba\u{301}"] {
    tab.type("Languages they can help in", typed)
    tab.press("enter")
  }

  tab.click("Save")
  expect tab.texts(css(".who small")) == ["Yorùbá"]
  tab.click("Counter")
  expect tab.texts(css("#tiles b"))[12..] == ["Yorùbá"]
}

test "a person's language takes the spelling that another tab gave it while the form was open" {
  tab = open_empty_branch("roster")
  tab.click("Add a person")
  tab.type("Name", "Amina")
  tab.type("Languages they can help in", "somali")
  tab.press("enter")
  other = open_tab("/?screen=counter")
  other.click("Another language")
  other.type("Language", "Somali")
  other.click("Add")
  tab.click("Save")
  expect tab.texts(css(".who small")) == ["Somali"] and other.count(css("#tiles b")) == 13
}

test "a person who's put back takes the spelling that their language has by then" {
  tab = open_small_branch("roster", staff: [teller("Amina", ["somali"], [(:monday, 9, 17)])])
  for step in ["Edit Amina", "Remove", "Counter", "Another language"] { tab.click(step) }
  tab.type("Language", "Somali")
  for step in ["Add", "Undo"] { tab.click(step) }
  expect tab.texts(css(".advice")) == ["On now for Somali: Amina."]
}

test "an empty roster says what to do" {
  expect open_empty_branch("roster").has_text(css("main"), "Nobody yet.")
}
