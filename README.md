# Languages at the Counter

A bank branch's tally of the languages that customers ask for. It lays the requests over the weekly roster, shows which needs are regular and which are growing, and finds the shift swap that would have helped most.

It's a web page with no server, written in Stet. Stet's pages are experimental, and this one has only been tried in Chromium.

    stet run --watch    # serves the page, and prints its address
    stet test           # needs Node 22.15 or later, and Chromium
    stet prove
    stet release        # writes the site to site/dist

## Open questions

- **Should a swap be judged against the roster, or against whether someone helped?** It's judged against the roster, so that both sides of the comparison are measured alike. The recorded outcome is shown beside it: how many of the newly covered went without help.
- **How do we know that a day was kept?** It has an entry, or staff marked it as one on which nobody asked. A day that was kept for only an hour counts in full, and so does today, from its first entry.
- **Should past rosters be remembered?** They aren't. Past visits are replayed against today's roster, with no breaks, holidays or sick days.
- **Can anyone swap with anyone?** Yes, since there are no roles. Pin the shifts of someone who can't.

## Using it

The page opens on a made-up branch, where nothing is saved. Choose **Start your own tally**, and then:

- **Counter.** For each customer, pick the language, any second one, and whether someone could help. The page says who speaks it now, or when they're next in.
- **Roster.** Give each person's languages and usual shifts, and pin those that can't move.
- **Week.** See the last 4, 8 or 12 weeks over the roster, one mark for each visit, and the gaps that recur.
- **Languages.** See which are regular, and which are growing.
- **Swaps.** See what each helpful swap gains and loses, and put one in the roster.
- **Records.** Remove a wrong entry, mark a day on which nobody asked, and download a backup or a spreadsheet.

The tally is kept only in the browser, so download a backup now and then. With 20 staff and 3,400 visits, working out the swaps takes a second or two.

## Its rules

The rules are in site/src/rules, which has no vars or views. The state is in site/src/state, and the views are in screens and parts beside it.

### Rules that must always hold

- A customer who accepts two languages counts as one visit.
- A swap's benefit subtracts the visits that it would leave uncovered.
- Days when nobody kept the tally are left out of the averages.
- An entry has no name or note, and nothing is sent anywhere.
- The made-up branch is never saved, and never mixes with a real tally.

### Other rules

- A person has at most one shift a day, which ends before midnight. It covers its first minute, and not the one at which it ends.
- One speaker covers any number of visits at once.
- A swap across two days needs each person to be off on the other's day. It may change their weekly hours, and says so.
- Of two swaps with the same benefit, the one that loses fewer visits comes first.
- A need or a gap is regular on a weekday if it came up on at least three of them, and on at least half of those that were kept.
- A trend compares the earlier and later halves of each weekday's kept days, and needs five days in each half. The difference in visits has to be more than twice the square root of their sum.
- The recent weeks end today, by the device's clock. An entry can't be made for a time that hasn't come.
- A language that's typed in takes the spelling of a known one that differs only in case. Two staff can't share a name.
- Undo is offered for the latest entry, removal or swap. A swap, or an Undo of the roster, is refused if the roster has changed since.
- If two tabs edit one person, the later save wins.
- A backup only adds: entries that aren't here, even ones that were removed, and its languages and marked days. Its roster is used only if there's none here.

### Proved

**A customer who accepts two languages counts as one visit** (visits.stet, roster.stet).
- Each visit is counted under its first language, and those counts add up to the number of visits.
- A visit is covered exactly when someone on shift at its time speaks either language. No more visits are covered than were made.

**A swap's benefit subtracts the visits that it would leave uncovered** (replay.stet, swaps.stet).
- The benefit equals the visits that the whole roster covers after the swap, less those that it covered before.
- The suggestions are just the allowed swaps whose benefit is above zero, best first. Which swaps are allowed is only tested.
- Each of the two people takes over the other's shift. No other person or day changes, the number on duty stays the same at every minute, and no pinned shift moves.

**Days when nobody kept the tally are left out of the averages** (tally.stet).
- A day in the period is kept exactly when it has an entry, or was marked as one on which nobody asked.
- The average for a weekday, a week or a language divides by kept days alone, each once. With no kept day there's no average, and not a zero. Picking out that weekday, week or language is only tested, and so are the two averages in a trend.

### Only tested

- Which needs are regular or growing, which gaps recur, and which dates the last few weeks take in.
- Everything on the screen. Page tests read back the figures, lists and drawings of a small branch, and compare them with answers worked out by hand.
- Saving, Undo, backups, the spreadsheet, and two tabs working at once.

## Stet's parts

It uses the look, tabs, dialog, toasts, tooltips, MultiSelect, data_table, uploads and icons. These might have fitted, and were left:

- **Combobox and menus,** for the second language. A dozen plain choices suit the browser's own select, above all on a phone.
- **extra/undo** restores a whole document, which would erase another tab's entries. Undo here reverses one change.
- **extra/sortable.** Nothing here is put in order by hand.
- **Shortcuts.** An entry takes two presses, and a stray key at a shared counter shouldn't make one.
