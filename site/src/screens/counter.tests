import test_tabs { css, open_blank_tab, open_tab, wait }
import ../rules/fixtures { asked, branch_with, history_of, teller }
import ../rules/week { Weekday }
import ../visitor { buttons, click_all, open_branch, open_empty_branch, open_small_branch }

with test_tabs

const entries = css(".today li")

test "an entry with two languages is one visit, and is still there after a reload" {
  tab = open_empty_branch("counter")
  tab.click("Urdu")
  tab.type("Second language", "Punjabi")
  tab.click("Someone helped")
  expect tab.value("Second language") == ""
  wait(5m)
  click_all(tab, ["Urdu", "Nobody could"])
  tab.reload()
  expect tab.texts(entries) == ["9:05 am Urdu Not helped", "9 am Urdu or Punjabi Helped"]
  expect tab.texts(css("#tiles span")) == ["2"] and tab.count(css("#tiles span line")) == 2
}

test "a double click makes one entry, and Undo takes it back" {
  tab = open_empty_branch("counter")
  expect tab.is_disabled("Someone helped")
  tab.click("Tamil")
  tab.double_click("Someone helped")
  expect tab.count(entries) == 1
  tab.click("Undo")
  expect tab.count(entries) == 0
}

test "Undo takes back the latest entry, and no other" {
  tab = open_empty_branch("counter")
  click_all(tab, ["Tamil", "Someone helped", "Urdu", "Nobody could", "Undo"])
  expect tab.texts(entries) == ["9 am Tamil Helped"] and not tab.is_visible("Undo")
}

test "a language can't be its own second" {
  tab = open_empty_branch("counter")
  tab.type("Second language", "Tamil")
  click_all(tab, ["Tamil", "Nobody could"])
  expect tab.texts(entries) == ["9 am Tamil Not helped"]
}

test "a removed entry can be put back" {
  tab = open_empty_branch("counter")
  click_all(tab, ["Tamil", "Nobody could", "Remove Tamil at 9 am"])
  expect tab.count(entries) == 0
  tab.click("Undo")
  expect tab.texts(entries) == ["9 am Tamil Not helped"]
}

test "an earlier visit needs a time, which has to have passed" {
  tab = open_empty_branch("counter")
  click_all(tab, ["Farsi", "It happened earlier", "Nobody could"])
  expect tab.is_visible("Give the date and the time of the visit.")
  tab.type("Time", "14:10")
  tab.click("Nobody could")
  expect tab.is_visible("That time hasn't come yet.")
  tab.type("Date", "2027-02-28")
  tab.click("Nobody could")
  expect tab.is_visible("Counted one visit for Farsi on Feb 28, 2027.")
  expect tab.value("Time") == "" and tab.count(entries) == 0
  tab.click("Week")
  expect tab.name_of(css("[data-day=sunday] .pile")) == "2 pm–2:30 pm: 1 Farsi (1 uncovered)"
}

test "the counter says who can help, or when to come back" {
  tab = open_small_branch("counter")
  tab.click("Tamil")
  tab.type("Second language", "Mandarin")
  expect tab.texts(css(".advice"))
    == ["Nobody on now speaks Tamil. Ravi is in tomorrow at 9 am.", "On now for Mandarin: Mei."]
  tab.click("Arabic")
  expect tab.is_visible("Nobody on the roster speaks Arabic.")
}

test "the counter names the day to come back, and never someone whose shift has ended" {
  tab = open_small_branch("counter", staff: [
    teller("Amal", ["Arabic"], [(:monday, 13, 17)]),
    teller("Darius", ["Farsi"], [(:thursday, 10, 17)]),
    teller("Marco", ["Italian"], [(:monday, 7, 9)]),
  ])
  for (language, advice) in [
    ("Arabic", "Amal is in today at 1 pm"),
    ("Farsi", "Darius is in on Thursday at 10 am"),
    ("Italian", "Marco is in next Monday at 7 am"),
  ] {
    tab.click(language)
    expect tab.texts(css(".advice")) == ["Nobody on now speaks {language}. {advice}."]
  }
}

test "a speaker who has no shifts is still on the roster" {
  tab = open_small_branch("counter", staff: [teller("Amal", ["Arabic"], [])])
  tab.click("Arabic")
  expect tab.texts(css(".advice")) == ["On the roster for Arabic, but with no shifts: Amal."]
}

test "the counter names a speaker exactly when there is one, whatever their shifts" {
  speaks = each(true, false)
  shifts: List<(Weekday, Int, Int)> =
    each([(:monday, 9, 17)], [(:monday, 7, 9)], [(:sunday, 9, 17)], [])
  tab = open_small_branch("counter", staff: [
    teller("Amal", if speaks { ["Arabic"] } else { [] }, shifts),
  ])
  tab.click("Arabic")
  expect tab.has_text(css(".advice"), "Amal") == speaks
  expect tab.is_visible("Nobody on the roster speaks Arabic.") != speaks
}

test "a new language gets a button, and a known one isn't added twice" {
  tab = open_empty_branch("counter")
  for typed in ["Somali", " somali"] {
    tab.click("Another language")
    tab.type("Language", typed)
    tab.click("Add")
    expect tab.texts(css("#entry h2")) == ["Somali"] and buttons(tab).size == 13
  }
}

test "a doubled space doesn't make a second language that looks just like the first" {
  tab = open_small_branch("counter", staff: [
    teller("Rose", ["Haitian Creole"], [(:monday, 9, 17)]),
  ])
  tab.click("Another language")
  tab.type("Language", "Haitian  Creole")
  tab.click("Add")
  expect tab.texts(css(".advice")) == ["On now for Haitian Creole: Rose."]
}

test "a day on which nobody asked counts as a zero once it's marked" {
  tab = open_small_branch("counter")
  click_all(tab, ["We kept the tally today, and nobody asked", "Week"])
  expect tab.texts(css("figcaption span"))[0] == "0.5 a day over 2 days"
}

test "entries go by the device's clock, and a new day starts afresh" {
  tab = open_blank_tab()
  tab.set_time_zone("Pacific/Honolulu")
  tab.visit("/")
  click_all(tab, ["Start your own tally", "Tamil", "Someone helped"])
  expect tab.has_text(css("hgroup"), "Sunday, February 28")
    and tab.texts(entries) == ["11 pm Tamil Helped"]
  wait(61m)
  expect tab.has_text(css("hgroup"), "Monday, March 1") and tab.count(entries) == 0
}

test "two tabs can make entries at the same time" {
  first = open_empty_branch("counter")
  second = open_tab("/")
  first.click("Tamil")
  second.click("Urdu")
  first.click("Someone helped")
  second.click("Someone helped")
  expect first.count(entries) == 2 and second.count(entries) == 2
  first.click("Undo")
  expect second.texts(entries) == ["9 am Urdu Helped"]
}

test "an Undo from the example can't reach one's own tally" {
  tab = open_tab("/?screen=counter")
  click_all(tab, ["Arabic", "Nobody could", "Remove Arabic at 9 am"])
  expect tab.is_visible("Undo")
  tab.click("Start your own tally")
  expect not tab.is_visible("Undo") and tab.count(entries) == 0
}

test "a blank language that's already in a tally still opens, and can't be given a button" {
  tab = open_small_branch("counter", visits: [asked("2027-03-01 08:00", "  ")])
  expect tab.count(entries) == 1
  tab.click("Another language")
  expect tab.is_disabled("Add")
}

test "the counter goes by each day's own roster" {
  set_time_limit(120s)
  rosters = history_of(
    [
      teller("Mei", ["Mandarin"], [(:monday, 9, 17)]),
      teller("Ravi", ["Tamil"], [(:tuesday, 9, 13)]),
    ],
    [
      ("2027-03-02", [teller("Amal", ["Arabic"], [(:monday, 9, 17)])]),
      ("2027-03-08", [teller("Amal", ["Arabic"], [(:tuesday, 10, 17)])]),
    ],
  )
  tab = open_branch("counter", branch: branch_with(rosters))
  for (language, advice) in [
    ("Mandarin", "On now for Mandarin: Mei."),
    ("Tamil", "On the roster for Tamil, but leaving before their next shift: Ravi."),
    ("Arabic", "Nobody on now speaks Arabic. Amal is in on Tuesday, March 9, 2027 at 10 am."),
  ] {
    tab.click(language)
    expect tab.texts(css(".advice")) == [advice]
  }
}

test "a button gives today's whole count, and draws up to 20 strokes" {
  tab = open_branch("counter", visits: List.filled(23, asked("2027-03-01 08:00", "Tamil")))
  expect tab.texts(css("#tiles [aria-label=Tamil] span")) == ["23"]
  expect tab.count(css("#tiles line")) == 20
}
