import random
import test_tabs { css, open_tab, role }
import ./rules/branch { Book, Branch, languages_in_use }
import ./rules/fixtures { asked, branch_text, day, staffed_by, teller }
import ./rules/week as weekdays { Weekday, days_after }
import ./rules/saved_form { write_backup }
import ./visitor {
  add_backup, click_all, download, downloaded_book, open_branch, open_empty_branch,
  open_small_branch, rename, saved_branch, saved_text, store_branch, store_text, swap_visits,
  swapped_from, totals, usual,
}

with test_tabs

const nothing_yet = "0 visits on 0 tallied days. The roster covers 0 and leaves 0 uncovered."

test "a first visit shows the example, and none of it gets into one's own tally" {
  tab = open_tab("/")
  expect tab.is_visible("This is a made-up branch.")
  tab.click("Start your own tally")
  tab.visit("/?screen=week")
  expect not tab.is_visible("This is a made-up branch.")
  expect totals(tab) == nothing_yet

  tab.click("See the example branch")
  expect totals(tab) != nothing_yet
  tab.click("Back to your own tally")
  expect totals(tab) == nothing_yet
}

test "an address that names no screen opens Counter, or Week in a new browser" {
  tab = open_branch("nonsense", visits: List.filled(23, asked("2027-03-01 08:00", "Tamil")))
  current = css("[role=tab][aria-selected=true]")
  expect tab.texts(current) == ["Counter"]
  expect open_tab("/?screen=nonsense", browser: "new").texts(current) == ["Week"]
}

test "no change to the example reaches one's own tally, and it can't be backed up" {
  set_time_limit(120s)
  tab = open_small_branch("records")
  before = download(tab, "backup")
  tab.click("See the example branch")
  for hidden in ["Download a backup", "Add from a backup", "Erase everything"] {
    expect not tab.is_visible(hidden)
  }

  tab.click("Count Feb 28 as a zero")
  tab.click(css("tbody tr:first-child button"))
  click_all(tab, ["Counter", "Tamil", "Nobody could", "Another language"])
  tab.type("Language", "Somali")
  click_all(tab, ["Add", "Swaps", "Put it in the roster", "Swap their shifts"])
  click_all(tab, ["Roster", "Edit Mei", "Remove", "Edit Joy", "Monday", "Save"])
  tab.click(css(".chip:first-child .chip-remove"))
  rename(tab, "Tamil", "Urdu")
  click_all(tab, ["Join them", "Changes", "Delete this change", "Delete it"])

  tab.visit("/?screen=records")
  expect download(tab, "backup") == before
}

test "a saved branch that can't be read is reported, and not hidden behind the example" {
  tab = open_tab("/")
  store_text(tab, "nonsense")
  tab.reload()
  expect tab.has_text(css(".alert"), "couldn't be read")
}

test "leaving the example never saves over a branch, even one that's unheard of or unreadable" {
  saved: Text = each(branch_text(staffed_by([teller("Mei", [], [])])), "nonsense")
  tab = open_tab("/?screen=roster")
  store_text(tab, saved, is_heard: saved == "nonsense")
  tab.click(css(".example button"))
  expect saved_text(tab) == saved
}

test "no change to the branch loses what another tab saved too recently to be heard of" {
  set_time_limit(120s)
  (screen, steps): (Str, List<Text>) = each(
    ("counter", ["We kept the tally today, and nobody asked"]),
    ("records", ["Count Feb 19 as a zero"]),
    ("records", ["See the example branch", "Back to your own tally"]),
    ("roster", [css(".chip:first-child .chip-remove")]),
    ("roster", ["Edit Mei", "Friday", "Save"]),
    ("roster", ["Edit Mei", "Remove"]),
    ("swaps", ["Put it in the roster", "Swap their shifts"]),
  )
  tab = open_small_branch(screen)
  var theirs = saved_branch(tab)
  theirs.languages.push("Somali")
  theirs.rosters.staff.push(teller("Amina", [], []))
  theirs.quiet_days.push(day("2027-02-10"))
  store_branch(tab, theirs, is_heard: false)
  click_all(tab, steps)

  after = saved_branch(tab)
  expect after.languages.has("Somali") and after.quiet_days.has(day("2027-02-10"))
  expect after.rosters.staff.has(teller("Amina", [], []))
}

test "a language that a form or an Undo was holding takes the spelling that's known by then" {
  set_time_limit(120s)
  branch = staffed_by([teller("Ravi", ["tamil"], [])], buttons: ["tamil", "Urdu"])
  tab = open_branch("counter", branch: branch, visits: [asked("2027-03-01 08:00", "tamil")])

  (first_steps, second, last_step): (List<Text>, Str, Str) = each(
    (["tamil"], "", "Nobody could"),
    (["Urdu"], "tamil", "Nobody could"),
    (["Remove tamil at 8 am"], "", "Undo"),
    (["Roster", "Edit Ravi", "Remove"], "", "Undo"),
    (["Roster", "Edit Ravi"], "", "Save"),
  )
  click_all(tab, first_steps)
  if not second.is_empty() { tab.type("Second language", second) }

  // Another tab clears the tally, and starts again with a capital.
  tab.store_file("visits/0", none)
  store_branch(tab, Branch())
  tab.click(last_step)

  saved = downloaded_book(tab)
  expect saved.visits.size + saved.branch.rosters.staff.size == 1
  expect languages_in_use(saved.branch, saved.visits.values()) == usual
}

// Twenty people with five shifts each, and sixty visits a day for eight weeks.
fn large_book() -> Book {
  var large = Book { branch: Branch(), visits: Map() }, rng = random.new(1)
  for i in 0..20 {
    shifts = List.filled_by(5, n => (Weekday.all[(i + n) % 7], 9 + i % 4, 14 + i % 4))
    large.branch.rosters.staff.push(teller("Teller {i}", [usual[i % 12]], shifts))
  }

  for i in 0..56 * 60 {
    // The last day is today, and it's only 9 am.
    hour = if i / 60 == 55 { 8 } else { 10 + rng.below(7) }
    when = "{days_after(day("2027-01-05"), i / 60)} {hour.zero_pad(2)}:15"
    large.visits["{i}"] = asked(when, usual[rng.below(12)])
  }

  large
}

test "a large branch is drawn in full, and gets a swap" {
  set_time_limit(120s)
  tab = open_empty_branch("records")
  add_backup(tab, write_backup(large_book()))
  tab.click("Week")
  expect tab.count(css(".pile .dot")) == 3360 and tab.count(css(".best")) == 1
}

test "every screen fits a small phone" {
  set_time_limit(120s)
  tab = open_tab("/")
  tab.resize(360, 740)
  for screen in Screen.all {
    tab.click(role(:tab, screen.label))
    expect not tab.overflows_horizontally(css("html"))
    expect not tab.overflows_horizontally(css("[role=tablist]"))
  }
}

test "no tooltip is the only way to something, unless the keyboard can reach it" {
  set_time_limit(120s)

  // The Week screen's filter gives a pile's languages, the roster has the shifts, a kept day shows
  // its count in a calendar, and a person's form has their pins.
  said_elsewhere = ".pile, .shifts li, .day.kept, .shift [role=img]"
  tab = open_small_branch(each(Screen.all).name)
  expect tab.count(css("[data-tip]:not(button, [tabindex='0'], {said_elsewhere})")) == 0
}

// Each screen has a test of its own, so that they can run side by side.
fn wander_from(screen: Screen) { open_small_branch(screen.name).run_random_steps(30) }

// A new screen needs a test below.
expect Screen.all.size == 7

test "random steps from the Week screen break nothing" {
  set_time_limit(5m)
  wander_from(:week)
}

test "random steps from the Counter screen break nothing" {
  set_time_limit(5m)
  wander_from(:counter)
}

test "random steps from the Languages screen break nothing" {
  set_time_limit(5m)
  wander_from(:languages)
}

test "random steps from the Swaps screen break nothing" {
  set_time_limit(5m)
  wander_from(:swaps)
}

test "random steps from the Changes screen break nothing, there or in a tab that stays on it" {
  set_time_limit(5m)
  _ = open_branch("changes", branch: swapped_from("2027-02-01"), visits: swap_visits)
  open_tab("/?screen=changes").run_random_steps(30)
}

test "random steps from the Roster screen break nothing, there or in a tab that shows the swaps" {
  set_time_limit(5m)
  _ = open_small_branch("swaps")
  wander_from(:roster)
}

test "random steps from the Records screen break nothing" {
  set_time_limit(5m)
  wander_from(:records)
}
