import test_tabs { BrowserTab, css }
import ../rules/fixtures { asked }
import ../visitor { buttons, gaps, open_with_buttons, saved_branch, totals, tuesdays, usual }

with test_tabs

const spoken = "Languages they can help in"

fn enter(tab: BrowserTab, field: Str, typed: Str) {
  tab.type(field, typed)
  tab.press("enter")
}

test "Enter gives Ravi Dari, and not Mandarin, which has those letters in it" {
  visits = tuesdays.flat_map(it => [asked("{it} 10:00", "Dari"), asked("{it} 10:00", "Mandarin")])
  tab = open_with_buttons(usual, visits)
  for step in ["Roster", "Edit Ravi"] { tab.click(step) }
  enter(tab, spoken, "Dari")
  tab.click("Save")
  expect tab.texts(css(".who"))[1] == "Ravi Tamil, Dari"
  expect totals(tab) == "8 visits on 4 tallied days. The roster covers 4 and leaves 4 uncovered."
  expect gaps(tab) == ["4", "Mandarin on Tuesdays"]
}

test "Enter takes a known name or makes a new one, and a click takes a suggestion" {
  tab = open_with_buttons(usual + ["Brazilian Portuguese"], [])
  for step in ["Roster", "Edit Ravi"] { tab.click(step) }
  for typed in ["portuguese", "Ga"] { enter(tab, spoken, typed) }
  tab.type(spoken, "Span")
  for step in [css("[role=option]", text: "Spanish"), "Save"] { tab.click(step) }
  expect tab.texts(css(".who"))[1] == "Ravi Tamil, Portuguese, Ga, Spanish"
  expect buttons(tab).size == 14
}
