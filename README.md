# Languages at the Counter

A bank branch's tally of the languages that customers ask for. It lays the requests over the weekly roster, shows which needs are regular and which are growing, and finds the shift swap that would have helped most.

It's a web page with no server, written in Stet. Stet's pages are experimental, and this one has only been tried in Chromium.

    stet run --watch    # serves the page, and prints its address
    stet test --scripts # needs Node 22.15 or later, and Chromium
    stet prove
    stet release        # writes the site to site/dist

## Using it

The page opens on a made-up branch, where nothing is saved. Choose **Start your own tally**, and then:

- **Counter.** For each customer, pick the language, any second one, and whether someone could help. The page says who speaks it now, or when they're next in.
- **Roster.** Give each person's languages and usual shifts, and pin those that can't move. A change to the shifts takes a starting day. Rename a language here, or join two that are one need.
- **Week.** See the last 4, 8 or 12 weeks over the roster, one mark for each visit, and the gaps that recur.
- **Languages.** See which are regular, and which are growing.
- **Swaps.** See what each helpful swap gains and loses, and put one in the roster from the day that's agreed.
- **Changes.** See every change to the roster, and whether it did what was expected.
- **Records.** Remove a wrong entry, mark a day on which nobody asked, and download a backup or a spreadsheet.

The tally is kept only in the browser, so download a backup now and then. With 20 staff and 3,400 visits, working out the swaps takes a second or two.

## Its rules

The rules are in site/src/rules, which has no vars or views. The state is in site/src/state, and the views are in screens and parts beside it.

### Rules that must always hold

- A customer who accepts two languages is one visit in every total, and in any one gap.
- A swap's benefit subtracts the visits that it would leave uncovered.
- Days when nobody kept the tally are left out of the averages.
- A dated change never alters whether a visit before its starting day was covered as worked.
- A change's benefit subtracts the visits that it left uncovered, and no visit counts twice in the changes' results.
- Days when nobody kept the tally are left out of a change's weekly figures.
- An entry for today never makes a need stop being regular, or a gap stop recurring.
- A backup never brings back an entry that was removed here since the last erase.
- An erase either leaves no entry behind, or says that it failed.
- A backup never takes a button off a tally that isn't as new.
- A rename that joins nothing alters no figure on any screen.
- A rename or a join leaves the old name on no button, entry or roster.
- Editing a person or the buttons never adds, drops or respells a language that wasn't touched.
- An entry has no name or note, and nothing is sent anywhere.
- The made-up branch is never saved, and never mixes with a real tally.

### Other rules

- A day was kept if it has an entry, or staff marked it as one on which nobody asked. A past day that was only partly kept counts in full.
- A person has at most one shift a day, which ends before midnight. It covers its first minute, and not the one at which it ends.
- One speaker covers any number of visits at once.
- A swap is judged against the roster, and not against whether someone helped, so that both sides are measured alike. The page also says how many of the newly covered went without help.
- A swap across two days needs each person to be off on the other's day. It may change their weekly hours, and says so.
- Of two swaps with the same benefit, the one that loses fewer visits comes first.
- A need or a gap is regular on a weekday if it came up on at least three of them, and on at least half of those that were kept. Today counts towards a need or a gap only once that has come up today. It counts in the averages and the swaps from its first entry.
- A visit counts towards the regular weekdays and the gaps of each language that it accepts.
- On Languages, the visits, averages, uncovered counts and trends go under the first language. One that only comes second has a row with 0 visits.
- Two gaps with exactly the same visits are listed as one, with their languages in alphabetical order. It says that nobody on staff speaks them only if nobody speaks either. A gap that shares visits with other listed gaps says how many.
- Choosing a gap narrows the week to the visits that asked for its languages first, and the rest of the gap's own. Each day's average is then of the marks shown.
- A trend compares the earlier and later halves of each weekday's kept days before today, and needs five days in each half. The difference in visits has to be more than twice the square root of their sum.
- Of two needs that rose by as many visits, the fastest growing is the one with more visits, and then the one with more in its later half.
- The recent weeks end today, by the device's clock. An entry can't be made for a time that hasn't come.
- Two names are the same if they differ only in case, in extra spaces, in how an accent was typed, or in the unseen characters that Unicode calls default-ignorable. A name that has only spaces and those is blank. A name that's accepted is trimmed as usual, and keeps its other unseen characters.
- Two people who are on the same roster, past or latest, can't share a name. A newcomer may have the name of someone who has left.
- A language that's typed in, put back by Undo or added from a backup takes the spelling of a known one with the same name. A new one keeps the first spelling that came in. Of two known spellings, typing one exactly gives that one.
- In a list of languages, Enter takes what was typed, by those rules. A suggestion is taken only by a click, or by moving to it with the arrow keys.
- Undo is offered for the latest entry, removal or swap. A swap, the deletion of a change, or an Undo of the roster is refused if any roster has changed since.
- A person's form saves just what was changed in it: the name, a day or just its pin. If two tabs change the same one, the later save wins.
- Saving a person's languages, or "Buttons at the counter", adds just those that were added and takes off just those that were taken off. The rest stay as they're saved by then, spelling included. A language that's added to a person gets a button too.
- If the saved roster can't be read, the page warns. A change that would replace it, including adding a backup, first says what will be lost and asks. Cancel changes nothing. Entries can still be made and removed with no question.
- A tally is as new if it has no entry, no marked day, nobody on any roster, and just the usual twelve buttons, in any order. An entry that can't be read counts, and a roster that's being replaced as unreadable doesn't. Adding a backup to such a tally leaves just the backup's buttons, unless it has none.
- Otherwise a backup only adds: entries that aren't here, and its languages and marked days. It never replaces a roster, so its own, with its history, is used only if nobody is on any roster here. The receipt says when a backup has staff and its roster wasn't used.
- A backup leaves out any entry that was removed or undone in this browser, and its receipt says how many. Undo of a removal still puts the entry back. "Erase everything" forgets the removals, so a backup then restores all that it holds. If the browser refuses to read the removals, no backup is added.
- A blank language is dropped from a backup's buttons, staff and second languages. An entry that has it first is left out, and the receipt says how many.
- A backup isn't refused whole for a repeat or a future entry. Its entries and marked days are left out if their time hasn't come, and adding it again later brings them in. Anyone on one of its rosters who has no name, or repeats an earlier person's name or id, is left off that roster. If its rosters disagree on a person's name or languages, the newest wins.
- While the browser won't read the entries, "Erase everything" erases nothing, and says so. A backup or a spreadsheet first says that it will lack them, and asks. Cancel gives no file. A damaged entry or roster alone stops no erase, and brings no such question.
- An erase takes the entries first, including any that another tab has just made, and the page waits for that. If they won't go, the roster stays. If only the roster won't, the page says that.
- The name of the made-up branch's spreadsheet begins with "made-up-".

### Renaming a language

- Any language that's in use can be renamed: one that has a button, or is in an entry of any date, or is spoken by someone on any roster. The new name replaces the old in all of those. It isn't a dated change.
- The name is trimmed, and has up to 40 characters, counted as Unicode code points. A blank one is refused, and so is the very name that the language has. Altering only the case is a rename.
- If another language in use has the same name, the two are joined under that other's spelling. If several have, the one that's spelled just as typed wins. The result has a button if either had one.
- After a join, an entry that named both languages has the one, and no second. Someone who spoke both has it once.
- A join asks first, and says how many entries of all dates will name the joined language, first or second. Cancel changes nothing. A plain rename asks nothing, and neither has an Undo.
- Nothing is renamed if another tab has meanwhile altered what the rename would do, as by making it a join. Nor is it if the browser refuses to read the entries, or to save the roster.
- If Week is narrowed to the language, it stays so under the new name. In another tab, it goes back to showing all.

### Dated changes

- Putting in a swap, altering someone's shifts, and adding or removing a person each take a starting day, past or future. The form starts on tomorrow, or on the latest change's day if that's later. A day before the latest change's is refused.
- Until there's a dated change, a person's form also offers "From the beginning", and starts on that.
- Changes that start on one day become one, which goes if it leaves every shift as it was. So adding or removing someone who has no shifts is never listed as a change.
- Names and languages aren't dated, and hold in every roster that the person is on. A pin isn't a change. A form that alters only these is saved whatever day it gives. Someone who leaves stays on the rosters that they worked.
- Undo takes its change out of the history. If that had joined an earlier one on the same day, the earlier one stays.
- The latest change can be deleted, after a question. That puts back the shifts that it altered. Names, languages and the pins of other shifts stay, and so does a newcomer with no shifts, unless someone who comes back has their name.
- Roster, Swaps, Languages, the gaps and the week's marks go by the latest roster, and say so if it hasn't started yet.
- A visit was covered "as worked" if the roster of its own day covers it. Week's counts of covered visits that got no help and of uncovered ones that did are as worked, and so is the spreadsheet's "Covered" column. Once there's a change, Week also gives its totals as worked.
- The counter says who's on, or next in, by each day's own roster. It gives the date of a shift that's more than a week away.
- Older tallies and backups open as one roster with no changes. "Erase everything" erases the history. The made-up branch has one past change, which is helping.

### Whether a change worked

- Changes lists every change, newest first, with each shift that it alters, before and after. The choice of 4, 8 or 12 weeks doesn't affect it.
- A change is judged on each weekday whose shifts it alters, from its starting day through today, or up to the day before a later change alters that weekday. Those visits are replayed against the rosters just before and just after it.
- A card names each of its weekdays that a later change cuts short, with the starting day of the first that does. It says "will end" until that day comes.
- Its benefit a week is each of those weekdays' benefit over its kept days, added up, and then rounded to one decimal place, with a half going away from zero. There's no figure if one of the weekdays has no kept day. Today counts as it does in the averages.
- What was expected is the same figure, for the same two rosters, over the 56 days before it starts. It's worked out afresh, so for a change that hasn't started it moves as entries come in.
- It's "Not started" before its day, and "Too early to tell" until each of its weekdays has three kept days. Then it's "Helping", "Hurting" or "No difference", by the sign of the whole benefit, and not of the weekly figure.

### Limits

- One entry, marked day, person or altered button is enough to stop a tally being as new. A backup then only adds buttons, so a usual one that it had renamed or taken off stays. Add the backup first.
- Removals don't travel in a backup. An entry that has reached another counter has to be removed there too.
- Nothing is known of removals that were made before the page began to remember them, so a backup can still bring those entries back.
- A roster is a usual week, with no breaks, holidays or sick days, even "as worked".
- Only the latest roster can be edited. To correct an earlier one, or the name of someone who has left, delete the changes since.
- Each change saves a whole roster, about 7 KB for 20 staff, so a browser has room for several hundred.
- A tab that still has the page from before dated changes drops the history if it saves the branch. Reload any that are open.
- There are no roles, so anyone can swap with anyone. Pin the shifts of someone who can't.
- Enter never completes a name, so "Span" and Enter makes a language called "Span". Join it to Spanish if that was a slip.
- A language's old name is forgotten. If a backup, an Undo or a form that was open in another tab brings it in again, it's a separate language, which can be joined again. Taking the old name off in such a form leaves the new one on. Entries that are already here keep the new name. An old name that differs only as "somali" does from "Somali" takes the new spelling, as usual.
- A rename saves the roster and then the entries. If the browser takes the first and not the second, the page says that it couldn't save. The same split is left if the page is closed or reloaded between the two. The entries then still have the old name at the next opening, with no warning, and can be joined to the new one.
- A language that's picked at the counter doesn't follow another tab's rename. The advice and the entry are for the old name.
- Retyping a name under "Buttons at the counter" changes only the button. The entries and the rosters keep the old name until it's renamed or joined.
- In a list of languages, a comma ends a name. "Chinese, Hakka" can be added at the counter, but typed in a person's form it's two languages. Pick it from the suggestions there.
- A newly learned language isn't dated, so it covers that person's past visits too, even "as worked".
- Saving a form puts its person back if another tab has removed them. The only sign is that its title becomes "A new person".
- Someone who's removed and added again is a new person. From the same day and with the same shifts, that's still listed as a change.
- A removal that couldn't be saved isn't tried again, so the entry is back after a reload. The page says that it couldn't save, and asks before it's left.
- In a short window, the message with Undo can cover "Someone helped" and "Nobody could" for ten seconds.
- Copies of the site in different folders of one host share one tally in a browser.
- Repeats that are already in a tally stay: two spellings of a language stay two until they're joined, and two people share a name until one is renamed. That goes for names that differ only in unseen characters, and a blank name stays too. A person's form won't save a shared or a blank name.

### Proved

The proofs are about the calculations in site/src/rules, for any input on which they give an answer. They all leave out these jobs, which are only tested:

- Reading what's typed in a form, showing the answers, rounding them, and saving.
- Telling whether a name is blank, or is the same as another.
- Gathering the people on past rosters, and the languages that are in use.
- Telling which weekdays a change alters. It's proved only that no weekday is missed on which a visit's cover would differ.
- Never listing a swap, a gap or a language twice.

**A customer who accepts two languages counts as one visit** (visits.stet, roster.stet, needs.stet).
- Each visit is counted under its first language. Those counts add up to the number of visits, and so do the rows for the Languages screen, which has one for every second language too.
- A visit is covered exactly when someone on shift at its time speaks either language. The number covered counts each such visit once.
- The number covered as worked is exact, and so are the counts of covered visits that got no help and of uncovered ones that did.

**A swap's benefit subtracts the visits that it would leave uncovered** (replay.stet, swaps.stet).
- The benefit equals the visits that the whole roster covers after the swap, less those that it covered before.
- A swap is allowed exactly when two people each give up a shift that isn't pinned, and neither gets a second on one day.
- The suggestions are just the allowed swaps whose benefit is above zero, each with its exact gains and losses: best first, and then those that lose fewest.
- Each of the two gives up their shift and takes over the other's. No other person or day changes, the number on duty stays the same at every minute, and no pinned shift moves.
- A swap passes the test for "Keep everyone's weekly hours" exactly when nobody's hours change.

**Days when nobody kept the tally are left out of the averages** (tally.stet, needs.stet, trend.stet).
- The recent weeks are exactly seven days for each week, ending today.
- A day in them is kept exactly when it has an entry, or was marked as one on which nobody asked.
- The average for a weekday's marks, a language or a language's week is just its visits, over just its kept days. With no kept day there's no average, and not a zero.
- A trend's two averages are over the earlier and the later half of each weekday's kept days before today, which are equal in number.

**A dated change never alters whether an earlier visit was covered as worked** (history.stet, branch.stet).
- A day's roster is that of the latest change to have started by then, or else the first.
- A change is allowed exactly when none starts later, and "From the beginning" exactly when there's none at all.
- A change's roster holds from its day on, and every earlier visit stays covered or uncovered. Saving a person with a starting day leaves earlier visits alone too, unless it changes their languages, which aren't dated.
- Making a change keeps the earlier ones. Its day then has one change, or none if no weekday is altered.
- Saving a person with the same hours never makes a change. Telling a pin from new hours is only tested. A saved person's name and languages reach every past roster that they're on.
- Deleting the latest change keeps the earlier ones, and puts back every weekday that it altered. That it keeps pins and newcomers with no shifts is only tested.

**A change's benefit subtracts the visits that it left uncovered, and no visit counts twice** (results.stet).
- Every change has a result, newest first. It's judged on each weekday that it alters, from its start through today, or until a later change alters that weekday. No date is judged for two changes.
- The benefit equals the visits on those dates that the new roster covers, less those that the old one covers. The number lost is exact, and so is the number of the gained that got help.
- Each weekday's gains, losses and kept days are exact, both since the change and over the 56 days before it. There's no weekly figure exactly when a weekday has no kept day. Working out the weekly figure from them is only tested.
- The verdict is just as the rules above say.
- A weekday is listed as cut short exactly when the change alters it and a later one does too. Its judging stops at the date given, which is some change's starting day. That it names the right change is only tested.

**A rename or a join leaves the old name on no button, entry or roster** (renaming.stet).
- A new name is accepted exactly when, once trimmed, it isn't blank, has up to 40 characters and would alter something. It's a join exactly when another language in use has the same name, and then that one's spelling is used.
- The buttons, each entry and each person on each roster lose the old name, and have the new one exactly if they had either. No other language comes or goes, and an entry's first language stays first.
- No entry is added or dropped, and no time, outcome, shift, pin, starting day or marked day changes. That it's all saved isn't proved, and a rename can be left half saved (see Limits).
- A join's question counts exactly the entries that will name the joined language, of those that are here when it's asked.
- No rename or join uncovers a visit, on any roster. A rename to an unused name covers no new visit either, and each language keeps just the visits that it had, first and second. That every figure on the screens then stays the same is only tested.

**What's regular, and what's growing** (recurrence.stet, trend.stet, needs.stet).
- A need is regular, growing or easing exactly when the rules above say so.
- A rise of fewer than five visits is never growing. With five days in each half, a rise from none to five or more always is.
- The fastest growing need is the growing one that rose by the most visits.
- Every gap that recurs is listed, and no other, with the largest first. Its visits, days and times are exact, and count a visit once if it accepts the language first or second.
- A gap names just the languages that have exactly its visits, and its count of shared visits is exact. Their alphabetical order, and that choosing a gap shows all its visits, are only tested.
- Adding entries for today to a tally never makes a need stop being regular, or a language stop having a gap on a weekday.

**The roster and backups** (branch.stet, backup.stet, spelling.stet).
- Saving a person is refused in just two cases. Someone else has their name, on the latest roster or a past one of theirs. Or they're new or have new hours, and the starting day isn't allowed.
- Neither saving a person nor a backup puts a repeated name on a latest roster that had none. Deleting a change adds none to the roster that it puts back. Repeats on past rosters are only tested.
- A person's form replaces just the parts that were touched: the name, or a day.
- In their languages, and in the buttons, a save adds just what was added and takes off just what was taken off. Saving a person takes no button off, and adds one only for a language that they didn't already speak. Finding what they spoke, and matching a form's languages to their present spellings, are only tested.
- Putting in a swap, removing a person, deleting a change or undoing one goes ahead exactly when no roster has changed in the meantime.
- A backup's blank languages are dropped, with the entries that have one first, and nothing else in it changes.
- Of its other entries, a backup adds just those that aren't here, weren't removed here, and aren't in the future. That every removal is remembered is only tested.
- A backup's buttons all come in. They're the only ones left if the tally was as new and the backup has any, and otherwise no button is taken off. Telling whether the browser has any entries is only tested.
- A backup adds just the marked days up to today. It changes no roster if anybody is on one here.
- If a backup's latest roster is used, nobody is made up, and anyone who's left off is named. Nobody is left off if all its rosters keep the rules on names. That its past rosters come in whole is only tested.
- A language that comes in takes the spelling that it has here, and a new one gets just one spelling. That's proved for a tally in which no language has two already.
- Respelling a backup changes no visit's time or outcome, and nobody's shifts. That every language in a backup, a form or an Undo gets this treatment is only tested.

**"Erase everything", deleting a change and joining two languages only run after a yes in a dialog** (app.stet).
- This covers everything that a user can do on the page, and rests on Stet's experimental model of one.
- An erase wipes the roster only after its step for the entries has reported success. That none is left is checked on every erase, by asking the browser.
- Every download first goes through the step that asks about unread entries. When that step asks is only tested.
- It's only tested that nothing else wipes the roster, that another tab can't turn a rename into a join, and that a roster that can't be read is replaced only after a yes.

### Checked by the compiler

- The page's code makes no request and has no links. Only its frame, which has the icon, may load a file, and only state/book.stet may use the browser's storage (package.stet). That doesn't cover the style sheets or index.html.
- Adding a backup never calls the two functions that add to the made-up branch.

### Checked as it runs

- Whatever is read from the browser or a backup has real dates and times, shifts that end after they start, changes in order of their days with no two on one day, and no language that's its own second. Otherwise that saved entry, saved branch or whole backup is left out, and the page says so. That goes for a language with no characters at all, too.

### Only tested

- Everything on the screen. Page tests read back the figures, lists and drawings of a small branch, and compare them with answers worked out by hand.
- That no change to the made-up branch reaches a real tally, and that a saved entry has no name, even if a backup gave it one.
- The day that a form starts on, and that the made-up branch's change is helping. A plain model, which goes through the calendar a day at a time, checks the changes' results too.
- When a speaker is next in, and that the counter refuses a time that hasn't come.
- That the page warns, adds no backup, renames and erases nothing, and asks before a download, when the browser refuses to read the entries. Also that an erase says so when the browser refuses a write, and that neither it nor a restore overlooks an entry that this tab missed (test/refused_storage.mjs).
- Saving, Undo, reading and writing backups, their receipts, the spreadsheet, and two tabs working at once.

## Stet's parts

It uses the look, tabs, dialog, toasts, tooltips, hover cards, MultiSelect, data_table, uploads and icons. MultiSelect always starts on its first option, so a hidden one stands for what was typed. These might have fitted, and were left:

- **Combobox and menus,** for the second language and the one to rename. A dozen plain choices suit the browser's own select, above all on a phone.
- **extra/diff_view** compares text. A change's shifts are a data_table, and its two bars are drawn by hand, since there's no part for charts.
- **extra/undo** restores a whole document, which would erase another tab's entries. Undo here reverses one change.
- **extra/sortable.** Nothing here is put in order by hand.
- **Shortcuts.** An entry takes two presses, and a stray key at a shared counter shouldn't make one.
