import json
import test_tabs { BrowserTab, css, open_tab, wait }
import ../rules/branch { Book, Branch }
import ../rules/fixtures { asked, book_in, branch_with, day, history_of, staffed_by, teller }
import ../rules/language { Language }
import ../rules/roster { Person }
import ../rules/saved_form { write_backup }
import ../visitor {
  add_book, all_covered, buttons, click_all, download, downloaded_book, either_order,
  erase_everything, names, on_tuesdays, open_branch, open_empty_branch, open_small_branch, rename,
  saved_branch, store_branch, totals, usual,
}

with test_tabs

// The file, and the receipt.

test "a backup restores a tally that was erased, and adding it again changes nothing" {
  tab = open_small_branch("records")
  backup = download(tab, "backup")
  click_all(tab, ["Erase everything", "Cancel"])
  expect tab.is_visible("6 days tallied")
  erase_everything(tab)
  expect tab.is_visible("0 days tallied") and tab.is_visible("There are no entries yet.")
  for (added, roster) in [(11, ""), (0, " Its roster wasn't used, since there's one here.")] {
    visitor.add_backup(tab, backup)
    expect tab.is_visible("Added {added} of its 11 entries. Any others were already here.{roster}")
  }

  tab.visit("/?screen=week")
  expect totals(tab).contains("10 visits on 6 tallied days. The roster covers 3 and")
}

test "a file that isn't a backup changes nothing" {
  tab = open_small_branch("records")
  visitor.add_backup(tab, each("", "\{}", "[1, 2]"))
  expect tab.is_visible("That file isn't a backup from this page, so nothing was changed.")
  expect tab.count(css("tbody tr")) == 11
}

test "a receipt counts each reason for leaving an entry out" {
  set_time_limit(120s)
  tab = open_branch("records", visits: on_tuesdays("Tamil"))
  var backup = downloaded_book(tab)
  tab.click("Remove Tamil on Feb 2 at 10 am")
  backup.visits["new"] = asked("2027-02-22 10:00", "urdu")
  backup.visits["blank"] = asked("2027-02-22 10:00", " ")
  backup.visits["early"] = asked("2027-03-02 10:00", "Urdu")
  visitor.add_backup(tab, write_backup(backup))
  expect tab.is_visible(
    "Added 1 of its 7 entries. Left out 1 as removed here. Left out 1 for having no language. Left out 1 whose time hasn't come yet. Any others were already here. Its roster wasn't used, since there's one here."
  )
  expect tab.texts(css("tbody tr"))[1] == "Feb 22, 2027 10 am Urdu Not helped"
  expect totals(tab) == "4 visits on 4 tallied days. The roster covers 3 and leaves 1 uncovered."
}

test "the receipt doesn't mention the roster of a backup that has no staff" {
  tab = open_small_branch("records")
  add_book(tab, Branch(), [asked("2027-02-22 10:00", "Tamil")])
  expect tab.is_visible("Added 1 of its 1 entry. Any others were already here.")
}

// Entries.

test "a backup's entry is left out until its time has come" {
  tab = open_empty_branch("records")
  times = [
    "2027-02-28 23:00", "2027-03-01 09:00", "2027-03-01 09:01", "2027-03-02 08:00",
    "9999-12-31 08:00",
  ]
  visits = times.map(when => asked(when, "Tamil"))
  add_book(tab, Branch(), visits)
  expect tab.is_visible(
    "Added 2 of its 5 entries. Left out 3 whose time hasn't come yet. Any others were already here."
  )
  expect tab.count(css("tbody tr")) == 2
  wait(1m)
  add_book(tab, Branch(), visits)
  expect tab.has_text(css("main"), "Added 1 of its 5 entries. Left out 2 whose")
  expect tab.texts(css("tbody tr"))[0] == "Mar 1, 2027 9:01 am Tamil Not helped"
}

test "a customer's name in a backup is never saved" {
  tab = open_empty_branch("records")
  var made = Book { branch: Branch(), visits: Map() }
  made.visits["a"] = asked("2027-02-22 10:00", "Tamil")
  visitor.add_backup(tab, write_backup(made).replace(`"minute"`, `"name":"Mrs Rao","minute"`))
  expect tab.stored_file("visits/a")?.text() == json.encode(made.visits["a"])
}

test "a backup leaves out an entry that was corrected, until everything is erased" {
  set_time_limit(120s)
  tab = open_branch("records", visits: either_order)
  backup = download(tab, "backup")
  click_all(tab, ["Remove Urdu on Feb 2 at 10 am", "Counter", "Urdu"])
  tab.type("Second language", "Punjabi")
  tab.click("It happened earlier")
  tab.type("Date", "2027-02-02")
  tab.type("Time", "10:30")
  click_all(tab, ["Nobody could", "Records"])
  tab.reload()

  visitor.add_backup(tab, backup)
  expect tab.count(css("tbody tr")) == 4
  expect tab.has_text(css("main"), "Added 0 of its 4 entries. Left out 1 as removed here.")
  expect tab.has_text(css("main"), "Its roster wasn't used")

  erase_everything(tab)
  visitor.add_backup(tab, backup)
  expect tab.is_visible("Added 4 of its 4 entries. Any others were already here.")
  expect names(tab) == ["Mei", "Ravi"]
}

test "however an entry went, and in whichever tab, a backup restores it only after an erase" {
  set_time_limit(5m)
  tab = open_empty_branch("counter")
  other = open_tab("/?screen=records")
  click_all(tab, ["Tamil", "Nobody could"])
  backup = download(other, "backup")

  remove: Text = "Remove Tamil at 9 am"
  (steps, is_kept): (List<Text>, Bool) = each(
    (["Undo"], false),
    ([remove], false),
    (["Records", "Remove Tamil on Mar 1 at 9 am"], false),
    ([remove, "Undo"], true),
    ([remove, "Undo", remove], false),
  )
  click_all(tab, steps)
  is_erased = each(false, true)
  if is_erased { erase_everything(other) }

  visitor.add_backup(other, backup)
  expect other.is_visible("Remove Tamil on Mar 1 at 9 am") == (is_kept or is_erased)
  expect other.has_text(css("main"), "as removed here") == not (is_kept or is_erased)
}

test "a removal on a full disk either fails whole, or keeps the entry out of a backup" {
  set_time_limit(120s)
  tab = open_branch("records", visits: either_order)
  backup = download(tab, "backup")
  tab.set_storage_full(true)
  tab.click("Remove Urdu on Feb 2 at 10 am")
  wait(1s)
  tab.close()

  later = open_tab("/?screen=records")
  later.set_storage_full(false)
  visitor.add_backup(later, backup)
  expect later.has_text(css("main"), "Added 0 of its 4 entries.")
}

test "a removal keeps nothing of the entry, and doesn't travel in a backup" {
  set_time_limit(120s)
  tab = open_branch("records", visits: either_order)
  before = download(tab, "backup")
  tab.click("Remove Urdu on Feb 2 at 10 am")
  after = download(tab, "backup")
  expect tab.stored_file("visits/0") is none and tab.stored_file("removed/0")?.text() == "true"
  expect book_in(after).visits.keys().sorted() == ["1", "2", "3"]

  other = open_tab("/?screen=records", browser: "second counter")
  other.click("Start your own tally")
  for backup in [after, before] { visitor.add_backup(other, backup) }
  expect other.count(css("tbody tr")) == 4
}

// Languages.

test "a backup's languages take this counter's spelling" {
  tab = open_small_branch("records")
  backup = download(tab, "backup")
  erase_everything(tab)
  visitor.add_backup(tab, backup.replace("Tamil", "TAMIL"))
  for screen in ["Records", "Counter", "Roster"] {
    tab.click(screen)
    expect tab.has_text(css("main"), "Tamil") and not tab.screen().contains("TAMIL")
  }
}

test "a backup that spells a new language in several ways brings in one language" {
  tab = open_empty_branch("records")
  staff = [teller("Amina", ["SOMALI", "somali"], [(:monday, 9, 17)])]
  add_book(tab, staffed_by(staff, buttons: ["Somali", " somali"]), [
    asked("2027-02-22 10:00", "somali"),
    asked("2027-02-22 11:00", "Somali", second: "SOMALI"),
  ])
  tab.click("Week")
  expect tab.texts(css(".filter button")) == ["All", "Somali 2"]
  expect tab.texts(css(".shifts li")) == ["Amina Somali"] and tab.count(css(".pile .covered")) == 2
  expect buttons(tab) == ["Somali"]
}

test "a language that's only spaces is left out of a backup, and the rest is added" {
  tab = open_empty_branch("records")
  add_book(tab, Branch { ..Branch(), languages: ["  "] }, [
    asked("2027-02-22 10:00", "  "),
    asked("2027-02-22 11:00", "Tamil", second: "  "),
  ])
  expect tab.texts(css("tbody tr")) == ["Feb 22, 2027 11 am Tamil Not helped"]
  expect tab.is_visible(
    "Added 1 of its 2 entries. Left out 1 for having no language. Any others were already here."
  )
  expect buttons(tab) == Branch().languages
}

test "no kind of space comes in as a language, wherever a backup has it, and nothing else is lost" {
  set_time_limit(120s)
  blank: Language = each(" ", "\t\n", "\u{a0}", "\u{3000} \u{feff}")
  amina = teller("Amina", ["Somali"], [(:monday, 9, 17)])
  sound = asked("2027-02-22 11:00", "Somali")
  var buttons = copy amina.languages, speaks = copy amina.languages, visits = List.filled(1, sound)
  match each(0..4) {
    0 => buttons.insert(0, blank)
    1 => speaks.insert(0, blank)
    2 => visits[0].second = blank
    else => visits.push(asked("2027-02-22 10:00", blank, second: "Hindi"))
  }

  tab = open_empty_branch("records")
  staff = [Person { ..amina, languages: speaks }]
  add_book(tab, staffed_by(staff, buttons: buttons), visits)
  saved = downloaded_book(tab)
  expect saved.branch == staffed_by([amina], buttons: amina.languages)
  expect saved.visits.values() == [sound]
}

// Rosters.

test "another counter's entries are added, and its roster doesn't replace this one" {
  other = open_tab("/", browser: "second counter")
  click_all(other, [
    "Start your own tally",
    "Cantonese",
    "Someone helped",
    "Roster",
    "Add a person",
  ])
  other.type("Name", "Sam")
  other.click("Save")
  backup = download(other, "backup")

  tab = open_small_branch("records")
  visitor.add_backup(tab, backup)
  expect tab.count(css("tbody tr")) == 12
  expect names(tab) == ["Mei", "Ravi"]
}

test "a backup can't bring in two people with one name" {
  tab = open_empty_branch("records")
  staff = ["Mei", "mei", "Ravi"].map(name => teller(name, [], []))
  add_book(tab, staffed_by(staff), [])
  expect tab.has_text(css("main"), "Left off the roster, as repeated or unnamed: “mei”.")
  expect names(tab) == ["Mei", "Ravi"]
}

test "a backup restores a history in which everyone has left, and never replaces one" {
  set_time_limit(120s)
  all_gone = branch_with(history_of([teller("Mei", [], [(:monday, 9, 17)])], [("2027-02-01", [])]))
  tab = open_empty_branch("records")
  add_book(tab, all_gone, [])
  backup = download(tab, "backup")
  erase_everything(tab)
  expect saved_branch(tab) == Branch()

  for roster in ["", " Its roster wasn't used, since there's one here."] {
    visitor.add_backup(tab, backup)
    expect tab.is_visible("Added 0 of its 0 entries. Any others were already here.{roster}")
  }

  add_book(tab, staffed_by([teller("Sam", [], [])]), [])
  expect saved_branch(tab) == all_gone
}

// Buttons.

// Backs up a tally that has "Tamizh" for Tamil and no button for Arabic or Cantonese, and erases
// it.
fn erase_after_backup() -> (BrowserTab, Text) {
  tab = open_branch("roster", visits: on_tuesdays("Tamil"))
  rename(tab, "Tamil", "Tamizh")
  for _ in 0..2 { tab.click(css(".chip:first-child .chip-remove")) }
  backup = download(tab, "backup")
  erase_everything(tab)
  (tab, backup)
}

test "a restore leaves just the backup's buttons, after an erase or in a new browser" {
  set_time_limit(120s)
  (erased, backup) = erase_after_backup()
  new = open_tab("/?screen=records", browser: "new")
  new.click("Start your own tally")
  for tab in [erased, new] {
    visitor.add_backup(tab, backup)
    expect buttons(tab) == usual[2..9] + ["Tamizh", "Ukrainian", "Urdu"]
    expect saved_branch(tab).rosters.staff[0].speaks("Cantonese") and totals(tab) == all_covered
  }
}

test "an entry that was undone leaves the tally as new" {
  set_time_limit(120s)
  (tab, backup) = erase_after_backup()
  click_all(tab, ["Counter", "Urdu", "Nobody could", "Undo", "Records"])
  visitor.add_backup(tab, backup)
  expect buttons(tab) == usual[2..9] + ["Tamizh", "Ukrainian", "Urdu"]
    and totals(tab) == all_covered
}

test "a backup only adds buttons once there's an entry" {
  set_time_limit(120s)
  (tab, backup) = erase_after_backup()
  click_all(tab, ["Counter", "Urdu", "Nobody could", "Records"])
  visitor.add_backup(tab, backup)
  expect buttons(tab) == (usual + ["Tamizh"]).sorted() and totals(tab).starts_with("5 visits")
}

test "a backup takes buttons off only a tally that's as new, and only if it has some" {
  set_time_limit(5m)
  (all_gone, entry) = (
    history_of([teller("Mei", [], [(:monday, 9, 17)])], [("2027-02-01", [])]),
    json.encode(asked("2020-01-06 10:00", "Urdu")),
  )
  (own, stored, is_as_new): (Branch, Str, Bool) = each(
    (Branch(), "", true),
    (Branch { ..Branch(), languages: usual.reversed() }, "", true),
    (Branch(), entry, false),
    (Branch(), "nonsense", false),
    (Branch { ..Branch(), quiet_days: [day("2020-01-06")] }, "", false),
    (staffed_by([teller("Mei", [], [])]), "", false),
    (branch_with(all_gone), "", false),
    (Branch { ..Branch(), languages: usual[1..] }, "", false),
    (Branch { ..Branch(), languages: usual + ["Twi"] }, "", false),
    (Branch { ..Branch(), languages: usual[1..] + ["arabic"] }, "", false),
  )
  tab = open_empty_branch("records")
  if not stored.is_empty() { tab.store_file("visits/0", stored.bytes) }
  store_branch(tab, own, is_heard: false)
  add_book(tab, Branch { ..Branch(), languages: [" "] }, [])
  expect saved_branch(tab).languages == own.languages

  add_book(tab, Branch { ..Branch(), languages: ["Dari", "URDU"] }, [
    asked("2027-02-22 10:00", "Ga"),
  ])
  expect saved_branch(tab).languages
    == if is_as_new { ["Dari", "Urdu"] } else { own.languages + ["Dari"] }
}
