// A small branch for the page tests, whose figures can be worked out by hand. A test begins on
// Monday, March 1, 2027, at 9 am.
import json
import test_tabs { BrowserTab, css, open_tab }
import ./rules/branch { Branch }
import ./rules/fixtures { asked, branch_with, day, history_of, teller }
import ./rules/roster { Person }
import ./rules/visits { Language, Visit }

const small_branch = Branch {
  ..Branch(),
  staff: [
    teller("Mei", ["Cantonese", "Mandarin"], [(:monday, 9, 17), (:tuesday, 13, 17)]),
    teller("Ravi", ["Tamil"], [(:tuesday, 9, 13), (:friday, 9, 15)]),
  ],
  quiet_days: [day("2027-02-09")],
}

// Eight weeks hold all but the first of these. That's 10 visits, 3 of them covered, on 6 kept days
// with the quiet Tuesday.
const small_visits = [
  asked("2026-12-15 14:00", "Tamil"),
  asked("2027-02-02 14:00", "Tamil"),
  asked("2027-02-02 10:00", "Urdu", second: "Tamil", was_helped: true),
  asked("2027-02-16 14:10", "Tamil"),
  asked("2027-02-16 15:45", "Tamil", was_helped: true),
  asked("2027-02-22 11:00", "Cantonese", second: "Mandarin", was_helped: true),
  asked("2027-02-23 14:20", "Tamil"),
  asked("2027-02-23 14:29", "Cantonese"),
  asked("2027-02-26 10:00", "Mandarin"),
  asked("2027-02-26 10:30", "Mandarin"),
  asked("2027-02-26 17:30", "Arabic"),
]

pub fn open_small_branch(
  screen: Str,
  visits: [Visit] = small_visits,
  staff: [Person] = small_branch.staff,
) -> BrowserTab {
  tab = open_tab("/")
  tab.store(:unsent, "branch", json.encode(Branch { ..small_branch, staff }))
  for i, visit in visits { tab.store_file("visits/{i}", json.encode(visit).bytes) }
  tab.visit("/?screen={screen}")
  tab
}

pub fn open_empty_branch(screen: Str) -> BrowserTab {
  tab = open_tab("/")
  tab.click("Start your own tally")
  tab.visit("/?screen={screen}")
  tab
}

pub fn click_all(tab: BrowserTab, steps: [Text]) {
  for step in steps { tab.click(step) }
}

pub fn add_backup(tab: BrowserTab, contents: [u8]) {
  tab.add_file("backup.json", "application/json", contents)
  tab.type(css("input[type=file]"), "backup.json")
}

pub fn saved_branch(tab: BrowserTab) -> Branch {
  json.try_decode<Branch>(tab.stored(:unsent, "branch") else "") else panic("no branch is saved")
}

// Two working weeks. Each day has one Farsi visit and then four, and three Italian and then none.
pub fn changing_visits() -> List<Visit> {
  var made = List<Visit>()
  for date in 15..=19 {
    made += List.filled(1, asked("2027-02-{date} 10:00", "Farsi"))
    made += List.filled(3, asked("2027-02-{date} 10:00", "Italian"))
    made += List.filled(4, asked("2027-02-{date + 7} 10:00", "Farsi"))
  }

  made
}

// Mei and Ravi with just these entries, and no day marked as quiet.
pub fn open_with_only(visits: [Visit], screen: Str) -> BrowserTab {
  tab = open_small_branch(screen, visits: visits)
  tab.store(:unsent, "branch", json.encode(Branch { ..small_branch, quiet_days: [] }))
  tab
}

// Four Tuesdays on which one speaker of either language would have served everyone.
pub const either_order = [
  asked("2027-02-02 10:00", "Urdu", second: "Punjabi"),
  asked("2027-02-09 10:00", "Urdu", second: "Punjabi"),
  asked("2027-02-16 10:00", "Punjabi", second: "Urdu"),
  asked("2027-02-23 10:00", "Punjabi", second: "Urdu"),
]

// Exchanging Mei's and Ravi's Tuesdays gains the six afternoons, and loses the morning.
pub const tuesday_visits = [
  asked("2027-01-05 14:00", "Tamil"),
  asked("2027-01-12 14:00", "Tamil"),
  asked("2027-01-19 14:00", "Tamil"),
  asked("2027-02-02 14:00", "Tamil", was_helped: true),
  asked("2027-02-16 14:00", "Urdu", second: "Tamil", was_helped: true),
  asked("2027-02-16 15:00", "Tamil"),
  asked("2027-02-23 10:00", "Tamil"),
]

// Those entries, with that swap already in the roster.
pub fn open_swapped_from(start: Str, screen: Str) -> BrowserTab {
  after: List<Person> = [
    teller("Mei", ["Cantonese", "Mandarin"], [(:monday, 9, 17), (:tuesday, 9, 13)]),
    teller("Ravi", ["Tamil"], [(:tuesday, 13, 17), (:friday, 9, 15)]),
  ]
  tab = open_small_branch(screen, visits: tuesday_visits)
  branch = branch_with(history_of(small_branch.staff, [(start, after)]))
  tab.store(:unsent, "branch", json.encode(branch))
  tab
}

// Puts in the swap that's showing on the Swaps screen.
pub fn swap_from(tab: BrowserTab, start: Str) {
  click_all(tab, ["Swaps", "Put it in the roster"])
  tab.type("Starting day", start)
  tab.click("Swap their shifts")
}

// Fills in the form on Roster, and sends it. A join then waits for its answer.
pub fn rename(tab: BrowserTab, language: Str, typed: Str) {
  tab.click("Roster")
  tab.type("Language to rename", language)
  tab.type("New name", typed)
  tab.click("Rename")
}

pub const usual = Branch().languages
pub const tuesdays = ["2027-02-02", "2027-02-09", "2027-02-16", "2027-02-23"]

pub fn open_with_buttons(languages: [Language], visits: [Visit]) -> BrowserTab {
  tab = open_with_only(visits, "week")
  tab.store(:unsent, "branch", json.encode(Branch { ..saved_branch(tab), languages }))
  tab
}

pub fn read_screen(tab: BrowserTab, screen: Str, selector: Str) -> List<Text> {
  tab.click(screen)
  tab.texts(css(selector))
}

pub fn buttons(tab: BrowserTab) -> List<Text> { read_screen(tab, "Counter", "#tiles b") }

pub fn gaps(tab: BrowserTab) -> List<Text> { read_screen(tab, "Week", ".gaps :is(strong, button)") }

pub fn totals(tab: BrowserTab) -> Text { read_screen(tab, "Week", "hgroup p")[0] }

pub fn download(tab: BrowserTab, kind: Str) -> Text {
  click_all(tab, ["Records", "Download a {kind}"])
  tab.downloads().last()?.text() else panic("nothing was downloaded")
}

pub const all_covered = "4 visits on 4 tallied days. The roster covers 4 and leaves 0 uncovered."
