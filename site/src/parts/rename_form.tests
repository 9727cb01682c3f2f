// Today is Monday, March 1, 2027. Mei works Monday 9 to 5 and Tuesday 1 to 5, and Ravi, who speaks
// Tamil, works Tuesday 9 to 1 and Friday 9 to 3.
import test_tabs { BrowserTab, css, open_tab }
import ../rules/branch { Branch }
import ../rules/fixtures { asked, staffed_by, teller }
import ../visitor {
  add_backup, all_covered, buttons, changing_visits, click_all, download, either_order, gaps,
  on_tuesdays, open_branch, open_small_branch, read_screen, rename, saved_branch, saved_text,
  store_branch, totals, usual, with_buttons,
}

with test_tabs

const question = css("dialog.confirm")

fn open_with_typo() -> BrowserTab {
  open_branch("week", branch: with_buttons(usual + ["Tamill"]), visits: [
    asked("2026-12-01 10:00", "Tamill"),
    asked("2027-02-02 10:00", "Tamill"),
    asked("2027-02-09 10:00", "Tamill"),
    asked("2027-02-16 10:00", "Tamil"),
    asked("2027-02-23 10:00", "Urdu", second: "Tamill"),
  ])
}

test "a join asks first, and then reaches entries of any date, first or second" {
  set_time_limit(120s)
  tab = open_with_typo()
  expect totals(tab) == "4 visits on 4 tallied days. The roster covers 1 and leaves 3 uncovered."
  expect gaps(tab) == ["3", "Tamill on Tuesdays"]
  before = download(tab, "backup")
  rename(tab, "Tamill", " tamil ")
  expect tab.is_visible(
    "5 entries, of all dates, will name Tamil first or second. This can't be undone."
  )
  tab.click("Cancel")
  expect download(tab, "backup") == before

  rename(tab, "Tamill", " tamil ")
  tab.click("Join them")
  expect tab.is_visible("Joined Tamill to Tamil.") and not tab.is_visible("Undo")
  expect totals(tab) == all_covered and gaps(tab).is_empty() and buttons(tab) == usual
  expect read_screen(tab, "Languages", "[data-figure=language] b, [data-figure=visits]")
    == ["Tamil", "3 second for 1", "Urdu", "1"]

  tab.reload()
  sheet = download(tab, "spreadsheet")
  expect sheet.lines().size == 1 + 5 and sheet.lines()[1..].all(it => it.contains(",Tamil,"))
  expect not sheet.contains("Tamill") and not download(tab, "backup").contains("Tamill")
}

test "an older backup brings back the old name's button, but no entry takes that name again" {
  set_time_limit(120s)
  tab = open_with_typo()
  before = download(tab, "backup")
  rename(tab, "Tamill", "Tamil")
  click_all(tab, ["Join them", "Records"])
  add_backup(tab, before)
  expect tab.has_text(css("main"), "Added 0 of its 5 entries.") and totals(tab) == all_covered
  expect buttons(tab).has("Tamill") and not download(tab, "spreadsheet").contains("Tamill")
}

test "a join with a language that has no button can show a gap, and keeps the one button" {
  set_time_limit(120s)
  visits = on_tuesdays("Farsi", at: "14:00")[..2] + on_tuesdays("Persian", at: "14:00")[2..]
  tab = open_branch(
    "week",
    branch: with_buttons(usual.filter(it => it != "Farsi") + ["Persian"]),
    visits: visits,
  )
  expect gaps(tab).is_empty()
  rename(tab, "Persian", "Farsi")
  expect tab.has_text(question, "4 entries, of all dates, will name Farsi")
  tab.click("Join them")
  expect gaps(tab) == ["4", "Farsi on Tuesdays"]
  expect tab.is_visible("Uncovered on 4 of 4 tallied Tuesdays") and buttons(tab) == usual
}

test "a rename reaches someone who has left, and isn't a change" {
  set_time_limit(120s)
  tab = open_branch("roster", visits: on_tuesdays("Tamil"))
  click_all(tab, ["Edit Ravi", "From a day"])
  tab.type("Starting day", "2027-02-22")
  tab.click("Remove")
  for is_renamed in [false, true] {
    if is_renamed { rename(tab, "Tamil", "Tamizh") }
    expect tab.count(question) == 0
      and totals(tab).ends_with("As worked: 3 covered and 1 uncovered.")
    expect read_screen(tab, "Changes", ".figures dd") == ["0", "1", "−1"]
  }

  click_all(tab, ["Delete this change", "Delete it"])
  expect read_screen(tab, "Roster", ".who") == ["Mei Cantonese, Mandarin", "Ravi Tamizh"]
  expect totals(tab) == all_covered
}

test "a blank or long name is refused, and altering only the case is a rename" {
  set_time_limit(120s)
  tab = open_branch("week", branch: with_buttons(usual + ["somali"]), visits: [
    asked("2027-02-02 10:00", "somali"),
  ])
  before = saved_branch(tab)
  rename(tab, "somali", "   ")
  expect tab.is_visible("Give the new name.")
  rename(tab, "somali", "a".repeat(41))
  expect tab.is_visible("A name can have up to 40 characters.") and saved_branch(tab) == before

  rename(tab, "somali", "Somali")
  expect tab.count(question) == 0 and tab.is_visible("Renamed somali to Somali.")
  expect tab.value("New name") == "" and tab.is_disabled("Rename") and not tab.is_visible("Undo")
  expect download(tab, "spreadsheet").contains(",Somali,")
  click_all(tab, ["Counter", "Another language"])
  tab.type("Language", "SOMALI")
  tab.click("Add")
  expect tab.texts(css("#tiles [aria-pressed=true]")) == ["Somali"]
  expect buttons(tab) == (usual + ["Somali"]).sorted()
}

test "a language can be renamed in the made-up branch, and nothing is saved" {
  set_time_limit(120s)
  tab = open_tab("/")
  rename(tab, "Farsi", "Persian")
  expect tab.texts(css(".who"))[0] == "Darius Persian"
  expect read_screen(tab, "Languages", "tbody tr").any(it => it.starts_with("Persian Darius 19 "))
  expect totals(tab).starts_with("348 visits on")
  expect totals(tab).contains("covers 284 and leaves 64 uncovered. As worked: 280 covered")
  expect read_screen(tab, "Swaps", "ol li :is(strong, b)")[..2] == ["+19", "Kavitha and Marco"]
  expect read_screen(tab, "Changes", ".figures dd")[2] == "8"
  expect saved_text(tab) is none
}

test "a language that has no button can be picked, from a roster or an entry, and gets none" {
  visits = [asked("2020-01-06 10:00", "Twi", second: "Éwé")]
  branch = staffed_by([teller("Amina", ["Somali"], [])], buttons: ["Urdu"])
  tab = open_branch("roster", branch: branch, visits: visits)
  expect tab.texts(css("form option")) == ["Pick one", "Éwé", "Somali", "Twi", "Urdu"]
  rename(tab, "Éwé", "Ewe")
  expect tab.texts(css("form option")) == ["Pick one", "Ewe", "Somali", "Twi", "Urdu"]
  expect buttons(tab) == ["Urdu"]
}

test "an Undo brings the old name back as a separate language, which can be joined again" {
  set_time_limit(120s)
  tab = open_with_typo()
  click_all(tab, ["Records", "Remove Tamill on Feb 9 at 10 am"])
  rename(tab, "Tamill", "Tamil")
  expect tab.has_text(question, "4 entries")
  click_all(tab, ["Join them", "Undo"])
  expect read_screen(tab, "Week", ".filter button") == ["All", "Tamil 2", "Tamill 1", "Urdu 1"]
  rename(tab, "Tamill", "Tamil")
  tab.click("Join them")
  expect totals(tab) == all_covered
}

const changed_elsewhere =
  "The languages have changed in another tab, so nothing was renamed. Try again."

test "a rename never becomes a join unasked, even if the other language is unheard of" {
  tab = open_small_branch("roster")
  theirs = Branch { ..saved_branch(tab), languages: usual + ["TAMIZH"] }
  store_branch(tab, theirs, is_heard: false)
  rename(tab, "Tamil", "Tamizh")
  expect tab.is_visible(changed_elsewhere) and saved_branch(tab) == theirs
  tab.click("Rename")
  expect tab.is_visible("Join Tamil to TAMIZH?")
}

test "a yes joins nothing if another tab has renamed either language since the question" {
  set_time_limit(120s)
  tab = open_with_typo()
  rename(tab, "Tamill", "Tamil")
  other = open_tab("/")
  rename(other, each("Tamill", "Tamil"), "Tamizh")
  theirs = download(other, "backup")
  tab.click("Join them")
  expect tab.is_visible(changed_elsewhere) and download(tab, "backup") == theirs
}

test "a join takes in what another tab entered during the question, and not what it removed" {
  set_time_limit(120s)
  tab = open_with_typo()
  rename(tab, "Tamill", "Tamil")
  other = open_tab("/?screen=counter")
  click_all(other, ["Tamill", "Nobody could", "Records", "Remove Tamill on Feb 9 at 10 am"])
  tab.click("Join them")
  expect read_screen(other, "Week", ".filter button") == ["All", "Tamil 3", "Urdu 1"]
}

test "a person's form that was open in another tab doesn't bring the old name back by itself" {
  tab = open_small_branch("roster")
  other = open_tab("/?screen=roster")
  click_all(other, ["Edit Ravi", "Pin Friday"])
  rename(tab, "Tamil", "Tamizh")
  other.click("Save")
  expect tab.texts(css(".who small"))[1] == "Tamizh" and not buttons(tab).has("Tamil")
}

test "a rename that can't be saved changes nothing, and works once there's room" {
  set_time_limit(120s)
  tab = open_with_typo()
  before = download(tab, "backup")
  tab.set_storage_full(true)
  rename(tab, "Tamil", "Tamizh")
  expect tab.is_visible("This browser wouldn't save the new name, so nothing was renamed.")
  expect download(tab, "backup") == before

  tab.set_storage_full(false)
  rename(tab, "Tamil", "Tamizh")
  tab.reload()
  expect download(tab, "backup") == before.replace("\"Tamil\"", "\"Tamizh\"")
}

test "a rename doesn't alter the figures for the fastest growing need, when two tie" {
  // Farsi and Urdu each have 25 visits and rise by 16, but from 4 and from 2. Today isn't in a
  // trend.
  visits = changing_visits()
    + List.filled(2, asked("2027-02-15 10:00", "Urdu"))
    + List.filled(18, asked("2027-02-22 10:00", "Urdu"))
    + List.filled(5, asked("2027-03-01 08:00", "Urdu"))
  tab = open_small_branch("week", visits: visits)
  expect tab.is_visible("From 0.8 to 4.0 a day for Farsi.")
  rename(tab, "Farsi", "Western Persian")
  tab.click("Week")
  expect tab.is_visible("From 0.8 to 4.0 a day for Western Persian.")
}

test "a week that's narrowed to a gap keeps its marks and averages through a rename" {
  set_time_limit(120s)
  others = [asked("2027-02-22 10:00", "Urdu"), asked("2027-02-22 10:00", "Tamil")]
  tab = open_branch("week", visits: either_order[..] + others)
  other = open_tab("/?screen=week")
  for each_tab in [tab, other] { each_tab.click(css(".gaps button")) }
  averages = read_screen(tab, "Week", "figcaption span")
  rename(tab, "Urdu", "Hindustani")
  expect read_screen(tab, "Week", "figcaption span") == averages
    and tab.count(css(".pile .dot")) == 5
  expect tab.texts(css(".filter [aria-pressed=true]")) == ["Hindustani 3", "Punjabi 2"]

  // Another tab isn't told the new name, so it shows everything rather than half of the gap.
  expect other.texts(css(".filter [aria-pressed=true]")) == ["All"]
}

test "a name with a pasted direction mark joins the language that looks the same" {
  set_time_limit(120s)
  visits = on_tuesdays("Farsi") + on_tuesdays("Persian")
  tab = open_branch("roster", visits: visits)
  rename(tab, "Persian", "Farsi\u{200e}")
  expect tab.has_text(question, "8 entries, of all dates, will name Farsi first or second.")
  tab.click("Join them")
  expect read_screen(tab, "Languages", "[data-figure=language] b, [data-figure=visits]")
    == ["Farsi", "8"]
}

test "a zero-width space is no name for a language or a person, and doesn't make a name new" {
  set_time_limit(120s)
  tab = open_branch("roster")
  before = saved_branch(tab)
  rename(tab, "Farsi", "\u{200b}")
  expect tab.is_visible("Give the new name.")

  click_all(tab, ["Counter", "Another language"])
  tab.type("Language", "\u{200b}")
  expect tab.is_disabled("Add")

  click_all(tab, ["Cancel", "Roster", "Add a person"])
  tab.type("Name", "\u{200b}")
  tab.click("Save")
  expect tab.is_visible("Give a name or initials.")
  tab.type("Name", "Mei\u{200b}")
  tab.click("Save")
  expect tab.has_text(css("dialog .alert"), "Someone else has that name.")
  expect saved_branch(tab) == before
}
