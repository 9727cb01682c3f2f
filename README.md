# Languages at the Counter

Customers at a bank branch ask for help in many languages. On this page, staff make a nameless entry for each request. The page lays the requests over the weekly roster, shows which gaps keep coming back and which needs are growing, and finds the shift swap that would have helped most.

It's a web page with no server, written in Stet. The tally is kept only in the browser, so download a backup now and then. Stet's pages are experimental, and this one has only been tried in Chromium.

## Getting started

You need Stet and Node 22.15 or later. Run this, and open the address that it prints:

    stet run --watch

The page opens on a made-up branch, where you can try anything and nothing is saved.

### A small example

1. Choose **Start your own tally**.
2. On **Roster**, choose **Add a person**. Name him Ravi, type Tamil as his language and press Enter. Tick Tuesday, set it from 9 am to 1 pm, and save.
3. Add Mei in the same way. She speaks Cantonese, and works Tuesday from 1 pm to 5 pm.
4. On **Counter**, turn on **It happened earlier**. Find the last three Tuesdays before today. For each, pick Tamil, give that date and 2 pm, and choose **Nobody could**.
5. Make one more Tamil entry for the latest of those Tuesdays, at 10 am, and choose **Someone helped**.
6. Open **Week**. It says "4 visits on 3 tallied days. The roster covers 1 and leaves 3 uncovered." It lists one gap, "Tamil on Tuesdays", which was "Uncovered on 3 of 3 tallied Tuesdays".
7. Open **Swaps**. The best swap is Ravi's and Mei's Tuesdays, at **+2**. It "gains 3, loses 1", since Ravi would have covered the three afternoons and missed the one morning.

If they agree, **Put it in the roster** makes the swap from a day that you give, and **Changes** later shows whether it worked. **Languages** shows which needs are regular or growing. On **Records** you can remove an entry, mark a day on which nobody asked, download a backup or a spreadsheet, or erase the tally to start again.

## What is proved, and what is only tested

### Proved

These hold for any input on which the calculations in site/src/rules give an answer.

- A customer who accepts two languages counts once in the totals, and in any one gap. A visit is covered exactly when someone on shift speaks either language.
- The suggested swaps are just the allowed ones that gain more visits than they lose, best first, with exact gains and losses. No swap moves a pinned shift, or a third person's.
- Each average is over just the days that were kept. With no kept day there's no average, and not a zero.
- A need is regular, growing or easing exactly when the rules below say so. Every gap that recurs is listed, and no other. An entry for today never ends a regular need or a gap.
- A dated change never alters whether an earlier visit was covered as worked. Deleting the latest change puts back every weekday that it altered.
- A change's gains, losses and verdict follow the rules below, and no date is judged for two changes.
- A rename or a join leaves the old name on no button, entry or roster. It drops no entry, and uncovers no visit.
- A person's form alters only what was touched in it, and never puts a repeated name on the latest roster. An edit to the buttons alters only the languages that were touched.
- A backup adds just the entries that have a language, aren't here, weren't removed here and aren't in the future. It replaces no roster that anybody is on, and takes no button off a tally that isn't as new.
- Respelling a language gives it the spelling that it has here, if there is one.

It's also proved that an erase, deleting a change and a join each come after a yes in a dialog, and that an erase wipes the roster only after its step for the entries has succeeded. Those proofs cover the whole page, and rest on Stet's experimental model of one.

The compiler checks that the code makes no request, has no links, and uses the browser's storage in one file only. That doesn't cover the style sheets or index.html. Two things are checked as the page runs: that saved data is valid whenever it's read, and that an erase has left no entry.

### Only tested

- Everything on the screen is only tested. That includes reading the forms, rounding, the counter's advice, and that a rename alters no figure.
- So is everything that's saved: entries, removals, renames, Undo, two tabs at once, backup files and their receipts, the spreadsheet, and that the made-up branch never reaches a real tally.
- The proofs rely on some helpers that are only tested. They tell whether a name is blank or the same as another, whether the browser has any entries, which weekdays a change alters, and a pin from new hours. They also gather the past rosters' people and the languages in use, and respell the languages in a form, a backup or an Undo.
- Some details of the answers are only tested: that nothing is listed twice, a change's weekly figures, which later change cut it short, the pins and newcomers that a deletion keeps, that names don't repeat on past rosters, and that a backup's past rosters come in whole.
- What the page does when its storage is damaged or refused is only tested, including when it asks a question. It's also only tested that nothing else wipes the roster, and that another tab can't turn a rename into a join.

To check a change, run these. The tests also need Chromium.

    stet test --scripts
    stet prove
    stet release        # also writes the site to site/dist

## Rules that must always hold

- A customer who accepts two languages is one visit in every total, and in any one gap.
- The benefit of a swap or a change subtracts the visits that it leaves uncovered. No visit counts twice in the changes' results.
- Days when nobody kept the tally are left out of the averages, and of a change's weekly figures.
- An entry for today never makes a need stop being regular, or a gap stop recurring.
- A dated change never alters whether a visit before its starting day was covered as worked.
- Editing a person or the buttons never adds, drops or respells a language that wasn't touched.
- A rename or a join leaves the old name on no button, entry or roster. A rename that joins nothing alters no figure on any screen.
- A backup never brings back an entry that was removed here since the last erase, and never takes a button off a tally that isn't as new.
- An erase either leaves no entry behind, or says that it failed.
- An entry has no name or note, and nothing is sent anywhere.
- The made-up branch is never saved, and never mixes with a real tally.

## Rules and limits, by what you're doing

### Making entries

- Times go by the device's clock, and an entry can't be made for one that hasn't come.
- A day was kept if it has an entry, or staff marked it as one on which nobody asked. A past day that was only partly kept counts in full.
- The counter says who's on, or next in, by each day's own roster. It gives the date of a shift that's more than a week away.
- Undo is offered for the latest entry, removal or swap.

Limits:

- In a short window, the message with Undo can cover "Someone helped" and "Nobody could" for ten seconds.
- A removal that couldn't be saved isn't tried again, so the entry is back after a reload. The page says that it couldn't save, and asks before it's left.

### Reading Week and Languages

- The last 4, 8 or 12 weeks end today. Today counts in the averages and the swaps from its first entry, and towards a need or a gap only once that has come up today.
- One speaker covers any number of visits at once.
- Roster, Swaps, Languages, the gaps and the week's marks go by the latest roster, and say so if it hasn't started yet.
- A visit was covered "as worked" if the roster of its own day covers it. That's used for Week's counts of covered visits that got no help and uncovered ones that did, and for the spreadsheet's "Covered" column. Once there's a change, Week also gives its totals as worked.
- A need or a gap is regular on a weekday if it came up on at least three of them, and on at least half of those that were kept. A visit counts towards this for each language that it accepts.
- Two gaps with exactly the same visits are listed as one, with their languages in alphabetical order. It says that nobody on staff speaks them only if nobody speaks either. A gap that shares visits with other listed gaps says how many.
- Choosing a gap narrows the week to the visits that asked for its languages first, and the rest of the gap's own. Each day's average is then of the marks shown.
- On Languages, the visits, averages, uncovered counts and trends go under the first language. One that only comes second has a row with 0 visits.
- A trend compares the earlier and later halves of each weekday's kept days before today, and needs five days in each half. The difference in visits has to be more than twice the square root of their sum.
- The fastest growing need rose by the most visits. A tie goes to the one with more visits, and then to the one with more in its later half.

### Choosing a swap

- A swap is judged against the roster, and not against whether someone helped, so that both sides are measured alike. The page also says how many of the newly covered went without help.
- A pinned shift is never swapped. A swap across two days needs each person to be off on the other's day. It may change their weekly hours, and says so.
- Of two swaps with the same benefit, the one that loses fewer visits comes first.

Limits:

- There are no roles, so anyone can swap with anyone. Pin the shifts of someone who can't.
- With 20 staff and 3,400 visits, working out the swaps takes a second or two.

### Keeping the roster

- A person has at most one shift a day, which ends before midnight. It covers its first minute, and not the one at which it ends.
- Two people who are on the same roster, past or latest, can't share a name. A newcomer may have the name of someone who has left.
- A swap, new shifts, and adding or removing a person each take a starting day, past or future. The form starts on tomorrow, or on the latest change's day if that's later, and refuses a day before the latest change's. Until there's a change, a person's form also offers "From the beginning", and starts on that.
- Changes that start on one day become one, which goes if it leaves every shift as it was. So adding or removing someone who has no shifts is never listed as a change.
- Names, languages and pins aren't dated, and a form that alters only those is saved whatever day it gives. A name and its languages hold on every roster that the person is on. Someone who leaves stays on the rosters that they worked.
- A person's form saves just what was changed in it: the name, a language, a day or just its pin. If two tabs change the same one, the later save wins.
- Undo takes its change out of the history, and leaves an earlier one on the same day that it had joined.
- The latest change can be deleted, after a question, which puts back the shifts that it altered. Names, languages and the pins of other shifts stay. So does a newcomer with no shifts, unless someone who comes back has their name.
- A swap, removing a person, deleting a change or an Undo of the roster is refused if any roster has changed in the meantime.

Limits:

- A roster is a usual week, with no breaks, holidays or sick days, even "as worked".
- Only the latest roster can be edited. To correct an earlier one, or the name of someone who has left, delete the changes since.
- A newly learned language covers that person's past visits too, even "as worked".
- Someone who's removed and added again is a new person. That's listed as a change, even from the same day and with the same shifts.
- Saving a form puts its person back if another tab has removed them. The only sign is that its title becomes "A new person".
- Each change saves a whole roster, about 7 KB for 20 staff, so a browser has room for several hundred.

### Seeing whether a change worked

- Changes lists every change, newest first, with each shift that it alters, before and after. The choice of weeks doesn't affect it. The made-up branch has one past change, which is helping.
- A change is judged on each weekday whose shifts it alters, by replaying those visits against the rosters just before and just after it. That runs from its starting day through today, or up to the day before a later change alters that weekday. Its card names each weekday that's cut short, with the starting day of the first change that does so, and says "will end" until that day comes.
- Its benefit a week is each of those weekdays' benefit over its kept days, added up, and then rounded to one decimal place, with a half going away from zero. There's no figure if one of the weekdays has no kept day. Today counts as it does in the averages.
- What was expected is the same figure, for the same two rosters, over the 56 days before it starts. It's worked out afresh, so for a change that hasn't started it moves as entries come in.
- It's "Not started" before its day, and "Too early to tell" until each of its weekdays has three kept days. Then it's "Helping", "Hurting" or "No difference", by the sign of the whole benefit, and not of the weekly figure.

### Typing names and languages

- Two names are the same if they differ only in case, in extra spaces, in how an accent was typed, or in the unseen characters that Unicode calls default-ignorable. A name that has only spaces and those is blank. An accepted name is trimmed, and keeps its other unseen characters.
- A language takes the spelling of a known one with the same name, whether it's typed, given as a new name, put back by Undo or added from a backup. Of several known spellings, the one that's typed exactly wins. A new language keeps the first spelling that came in.
- In a list of languages, Enter takes what was typed. A suggestion is taken only by a click, or by moving to it with the arrow keys.
- Saving a person's languages, or "Buttons at the counter", adds just those that were added and takes off just those that were taken off. The rest stay as they're saved by then, spelling included. A language that's added to a person gets a button too.

Limits:

- Enter never completes a name, so "Span" and Enter makes a language called "Span". Join it to Spanish if that was a slip.
- In a list of languages, a comma ends a name. Add "Chinese, Hakka" at the counter, and then pick it from the suggestions.
- Retyping a name under "Buttons at the counter" changes only the button, and not the entries or the rosters.
- Repeats and blank names that are already in a tally stay until they're joined or renamed, even if they differ only in unseen characters. A person's form won't save a shared or a blank name.

### Renaming a language, or joining two

- A language can be renamed if it has a button, is in an entry of any date, or is spoken by someone on any roster. It isn't a dated change, and has no Undo.
- The new name has up to 40 characters, counted as Unicode code points. A blank one is refused, and so is the very name that the language has. Altering only the case is a rename.
- If another language in use has the same name, the two are joined under that other's spelling. The result has a button if either had one. An entry that named both has the one and no second, and someone who spoke both has it once.
- Only a join asks first. It says how many entries of all dates will name the joined language, first or second, and Cancel changes nothing.
- Nothing is renamed if another tab has meanwhile altered what the rename would do, as by making it a join. Nor is it if the browser refuses to read the entries, or to save the roster.
- If Week is narrowed to the language, it stays so under the new name. In another tab, it goes back to showing all.

Limits:

- The old name is forgotten. If a backup, an Undo or a form that was open in another tab brings it in again, it's a separate language, which can be joined again. Entries that are already here keep the new name, and taking the old name off in such a form leaves the new one on.
- A language that's picked at the counter doesn't follow another tab's rename. The advice and the entry are for the old name.
- A rename saves the roster and then the entries. If the browser refuses the entries, the page says that it couldn't save. Then, or if the page is closed in between, the entries have the old name at the next opening, with no warning. Join it to the new one.

### Backing up, and adding a backup

- The made-up branch can't be backed up, and its spreadsheet's name begins with "made-up-".
- A backup adds the entries that aren't here, its buttons and its marked days. It leaves out, and counts in its receipt, any entry that was removed or undone in this browser, has a blank first language, or whose time hasn't come. A marked day that hasn't come is left out too. Adding the backup again later brings in what was too early.
- A blank language is dropped from its buttons, staff and second languages.
- Its roster and changes are used only if nobody is on any roster here, and the receipt says when it has staff and they weren't used. Anyone who has no name, or repeats an earlier person's name or id, is left off that roster. If its rosters disagree on a person's name or languages, the newest wins.
- A tally that's as new is left with just the backup's buttons, if it has any. A tally is as new if it has no entry, no marked day, nobody on any roster, and just the usual twelve buttons, in any order. An entry that can't be read counts, and a roster that's being replaced as unreadable doesn't.
- A tally or a backup from before dated changes opens as one roster with no changes.

Limits:

- Once a tally isn't as new, a usual button that the backup had renamed or taken off stays. So add the backup first.
- Removals don't travel in a backup, so an entry that has reached another counter has to be removed there too. A backup can also bring back an entry that was removed before the page began to remember removals.

### Erasing

- "Erase everything" asks first, and leaves the tally as new, with no history. It also forgets the removals, so a backup then restores all that it holds.
- The entries go first, including any that another tab has just made, and the page waits for that. If they won't go, the roster stays. If only the roster won't, the page says that.

### When the browser's storage goes wrong

- Saved data has to have real dates and times, shifts that end after they start, changes in order with no two on one day, and no language that's empty or its own second. Otherwise that entry, that saved roster or that whole backup is left out, and the page says so.
- If the saved roster can't be read, a change that would replace it, including adding a backup, first says what will be lost and asks. Cancel changes nothing. Making or removing an entry brings no question.
- While the browser refuses to read the entries, an erase erases nothing, and says so. A backup or a spreadsheet first says that it will lack them, and asks. Cancel gives no file. A damaged entry or roster alone stops no erase, and brings no such question.
- If the browser refuses to read the removals, no backup is added.

Limits:

- Copies of the site in different folders of one host share one tally in a browser.
- A tab that still has the page from before dated changes drops the history if it saves the branch. Reload any that are open.

## The code

The calculations and their claims are in site/src/rules, and the views are in screens and parts beside it. In site/src/state, book.stet holds what's showing, own_tally.stet saves it, and each job, such as restoring or erasing, has a file of its own. The page tests share their helpers in site/src/visitor.tests.

Of Stet's parts, the page uses the look, tabs, dialog, toasts, tooltips, hover cards, MultiSelect, data_table, uploads and icons. MultiSelect always starts on its first option, so a hidden one stands for what was typed. These might have fitted, and were left:

- **Combobox and menus** lost to the browser's own select, which suits a dozen plain choices, above all on a phone.
- **extra/diff_view** compares text, and a change's shifts are a table. Its two bars are drawn by hand, since there's no part for charts.
- **extra/undo** restores a whole document, which would erase another tab's entries.
- **extra/sortable** isn't needed, since nothing here is put in order by hand.
- **Shortcuts** would let a stray key at a shared counter make an entry.
