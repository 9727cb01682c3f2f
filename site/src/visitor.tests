// What the page tests share: branches whose figures can be worked out by hand, and the steps that a
// person takes. A test begins on Monday, March 1, 2027, at 9 am.
import json
import test_tabs { BrowserTab, css, open_tab }
import ./rules/branch { Book, Branch }
import ./rules/fixtures {
  asked, at, book_in, branch_in, branch_text, branch_with, day, history_of, staffed_by, teller,
}
import ./rules/language { Language }
import ./rules/roster { Person }
import ./rules/saved_form { write_backup }
import ./rules/visits { Visit }

// Branches.

pub const usual = Branch().languages

pub const mei_and_ravi = staffed_by([
  teller("Mei", ["Cantonese", "Mandarin"], [(:monday, 9, 17), (:tuesday, 13, 17)]),
  teller("Ravi", ["Tamil"], [(:tuesday, 9, 13), (:friday, 9, 15)]),
])

pub fn with_buttons(languages: [Language]) -> Branch { Branch { ..mei_and_ravi, languages } }

// Mei and Ravi have exchanged their Tuesdays.
pub fn swapped_from(start: Str) -> Branch {
  after: List<Person> = [
    teller("Mei", ["Cantonese", "Mandarin"], [(:monday, 9, 17), (:tuesday, 9, 13)]),
    teller("Ravi", ["Tamil"], [(:tuesday, 13, 17), (:friday, 9, 15)]),
  ]
  branch_with(history_of(mei_and_ravi.rosters.staff, [(start, after)]))
}

// Entries.

// Eight weeks hold all but the first of these. That's 10 visits, 3 of them covered, on 6 kept days
// with the quiet Tuesday.
const small_visits = [
  asked("2026-12-15 14:00", "Tamil"),
  asked("2027-02-02 14:00", "Tamil"),
  asked("2027-02-02 10:00", "Urdu", second: "Tamil", was_helped: true),
  asked("2027-02-16 14:10", "Tamil"),
  asked("2027-02-16 15:45", "Tamil", was_helped: true),
  asked("2027-02-22 11:00", "Cantonese", second: "Mandarin", was_helped: true),
  asked("2027-02-23 14:20", "Tamil"),
  asked("2027-02-23 14:29", "Cantonese"),
  asked("2027-02-26 10:00", "Mandarin"),
  asked("2027-02-26 10:30", "Mandarin"),
  asked("2027-02-26 17:30", "Arabic"),
]

// Two working weeks. Each day has one Farsi visit and then four, and three Italian and then none.
pub fn changing_visits() -> List<Visit> {
  var made = List<Visit>()
  for date in 15..=19 {
    made += List.filled(1, asked("2027-02-{date} 10:00", "Farsi"))
    made += List.filled(3, asked("2027-02-{date} 10:00", "Italian"))
    made += List.filled(4, asked("2027-02-{date + 7} 10:00", "Farsi"))
  }

  made
}

// Four Tuesdays on which one speaker of either language would have served everyone.
pub const either_order = [
  asked("2027-02-02 10:00", "Urdu", second: "Punjabi"),
  asked("2027-02-09 10:00", "Urdu", second: "Punjabi"),
  asked("2027-02-16 10:00", "Punjabi", second: "Urdu"),
  asked("2027-02-23 10:00", "Punjabi", second: "Urdu"),
]

// Exchanging Mei's and Ravi's Tuesdays gains the six afternoons, and loses the morning.
pub const swap_visits = [
  asked("2027-01-05 14:00", "Tamil"),
  asked("2027-01-12 14:00", "Tamil"),
  asked("2027-01-19 14:00", "Tamil"),
  asked("2027-02-02 14:00", "Tamil", was_helped: true),
  asked("2027-02-16 14:00", "Urdu", second: "Tamil", was_helped: true),
  asked("2027-02-16 15:00", "Tamil"),
  asked("2027-02-23 10:00", "Tamil"),
]

// One visit on each of February's four Tuesdays.
pub fn on_tuesdays(language: Language, at: Str = "10:00") -> List<Visit> {
  ["02", "09", "16", "23"].map(date => asked("2027-02-{date} {at}", language))
}

pub const all_covered = "4 visits on 4 tallied days. The roster covers 4 and leaves 0 uncovered."

// Opening the page.

pub fn open_branch(screen: Str, branch: Branch = mei_and_ravi, visits: [Visit] = []) -> BrowserTab {
  tab = open_tab("/")
  store_branch(tab, branch)
  for i, visit in visits { store_entry(tab, "{i}", visit) }
  tab.visit("/?screen={screen}")
  tab
}

// February 9 is marked as a day on which nobody asked.
pub fn open_small_branch(
  screen: Str,
  visits: [Visit] = small_visits,
  staff: [Person] = mei_and_ravi.rosters.staff,
) -> BrowserTab {
  branch = Branch { ..staffed_by(staff), quiet_days: [day("2027-02-09")] }
  open_branch(screen, branch: branch, visits: visits)
}

pub fn open_empty_branch(screen: Str) -> BrowserTab {
  tab = open_tab("/")
  tab.click("Start your own tally")
  tab.visit("/?screen={screen}")
  tab
}

// What the browser has saved. The page takes a store for another tab's.

pub fn store_branch(tab: BrowserTab, branch: Branch, is_heard: Bool = true) {
  store_text(tab, branch_text(branch), is_heard: is_heard)
}

// Stores any text in the branch's place, such as one that can't be read.
pub fn store_text(tab: BrowserTab, text: Str, is_heard: Bool = true) {
  tab.store(:unsent, "branch", text, is_heard: is_heard)
}

pub fn store_entry(tab: BrowserTab, id: Str, visit: Visit) {
  tab.store_file("visits/{id}", json.encode(visit).bytes)
}

pub fn saved_text(tab: BrowserTab) -> Text? { tab.stored(:unsent, "branch") }

pub fn saved_branch(tab: BrowserTab) -> Branch {
  branch_in(saved_text(tab) else panic("no branch is saved"))
}

// Steps.

pub fn click_all(tab: BrowserTab, steps: [Text]) {
  for step in steps { tab.click(step) }
}

// The list of languages in a person's form.
pub const spoken = "Languages they can help in"

pub fn enter(tab: BrowserTab, field: Str, typed: Str) {
  tab.type(field, typed)
  tab.press("enter")
}

// Puts in the swap that's showing on the Swaps screen.
pub fn swap_from(tab: BrowserTab, start: Str) {
  click_all(tab, ["Swaps", "Put it in the roster"])
  tab.type("Starting day", start)
  tab.click("Swap their shifts")
}

// Fills in the form on Roster, and sends it. A join then waits for its answer.
pub fn rename(tab: BrowserTab, language: Str, typed: Str) {
  tab.click("Roster")
  tab.type("Language to rename", language)
  tab.type("New name", typed)
  tab.click("Rename")
}

// `kind` is "backup" or "spreadsheet".
pub fn download(tab: BrowserTab, kind: Str) -> Text {
  before = tab.downloads().size
  click_all(tab, ["Records", "Download a {kind}"])
  tab.downloads().get(before)?.text() else panic("nothing was downloaded")
}

pub fn downloaded_book(tab: BrowserTab) -> Book { book_in(download(tab, "backup")) }

// These three begin on Records.
pub fn add_backup(tab: BrowserTab, contents: [u8]) {
  tab.add_file("backup.json", "application/json", contents)
  tab.type(css("input[type=file]"), "backup.json")
}

pub fn add_book(tab: BrowserTab, branch: Branch, visits: [Visit]) {
  var made = Book { branch, visits: Map() }
  for i, visit in visits { made.visits["theirs-{i}"] = visit }

  add_backup(tab, write_backup(made))
}

pub fn erase_everything(tab: BrowserTab) { click_all(tab, ["Erase everything", "Erase"]) }

// Reading a screen.

pub fn read_screen(tab: BrowserTab, screen: Str, selector: Str) -> List<Text> {
  tab.click(screen)
  tab.texts(css(selector))
}

pub fn buttons(tab: BrowserTab) -> List<Text> { read_screen(tab, "Counter", "#tiles b") }

pub fn gaps(tab: BrowserTab) -> List<Text> { read_screen(tab, "Week", ".gaps :is(strong, button)") }

pub fn names(tab: BrowserTab) -> List<Text> { read_screen(tab, "Roster", ".who button") }

pub fn totals(tab: BrowserTab) -> Text {
  [line] = read_screen(tab, "Week", "hgroup p") else panic("Week should have one line of totals")
  line
}
