import test_tabs
import ../visitor {
  add_backup, click_all, download, erase_everything, on_tuesdays, open_branch, open_small_branch,
  swap_visits, swapped_from, totals,
}

with test_tabs

test "the spreadsheet has one row for each visit, oldest first" {
  tab = open_small_branch("records")
  text = download(tab, "spreadsheet").replace(`"`, "")
  expect text.lines().size == 12 and text.lines()[2] == "2027-02-02,10:00:00,Urdu,Tamil,yes,yes"
}

test "the spreadsheet's last column says whether each visit was covered as worked" {
  tab = open_branch("records", branch: swapped_from("2027-02-01"), visits: swap_visits)
  lines = download(tab, "spreadsheet")
    .replace(`"`, "")
    .lines()
    .map(line => Text(line.cut_last(',').1 else ""))
  expect lines == ["Covered", "no", "no", "no", "yes", "yes", "yes", "no"]
}

test "the made-up branch's spreadsheet is named as made up, and a real one isn't" {
  set_time_limit(120s)
  tab = open_small_branch("records")
  click_all(tab, ["Download a spreadsheet", "See the example branch", "Download a spreadsheet"])
  expect tab.downloads().map(file => file.name)
    == ["languages-2027-03-01.csv", "made-up-languages-2027-03-01.csv"]
}

test "a backup's notice goes when Records is left, and an erase withdraws Undo" {
  set_time_limit(120s)
  tab = open_branch("records", visits: on_tuesdays("Tamil"))
  refusal = "That file isn't a backup from this page, so nothing was changed."
  add_backup(tab, "hello")
  expect tab.is_visible(refusal)
  click_all(tab, ["Week", "Records"])
  expect not tab.is_visible(refusal)

  tab.click("Remove Tamil on Feb 2 at 10 am")
  expect tab.is_visible("Undo")
  erase_everything(tab)
  expect not tab.is_visible("Undo") and totals(tab).starts_with("0 visits")
}
