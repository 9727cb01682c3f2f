# Reviews

The bugs in these two reviews have been fixed, and their questions settled. README.md has what holds today.

## January 8, 2027, at c0b0bb3

Three bugs were found, each in the built site in Chromium. In the cases, it's Friday, January 8, 2027, and "the four Tuesdays" are December 15, 22 and 29 and January 5. Ravi speaks Tamil, and works Tuesday 9 to 1.

### Bugs

**1. Typing "Dari" as someone's language gives them Mandarin.**
- Input: in a new tally, choose Roster and "Add a person". Type "Dari" under "Languages they can help in", and press Enter.
- Right: they speak Dari. It's the language that was typed in full, and Enter is how other new ones are added there.
- Seen: the list offers only Mandarin, and Enter puts that in. "Ga" gives Tagalog in the same way. Tab keeps "Dari", and so does Enter once Dari has a button.
- It happens even when entries name Dari. With one Dari and one Mandarin entry on the morning of each of the four Tuesdays, do it in Ravi's form and save. The real gap for Mandarin goes from Week, and the one for Dari stays, with "Nobody on staff speaks it".

**2. With two spellings in a tally, editing one language silently alters another.**
- Input: an older tally, which README.md allows for, whose buttons end with "somali" and then "Somali". I wrote those into the saved branch. Amina speaks "Somali" and works Tuesday 9 to 1, and there's a "Somali" entry at 10 am on each of the four Tuesdays. All 4 are covered. Add Arabic in Amina's form, and save.
- Right: she speaks Somali and Arabic, and all 4 are still covered. README.md says that "two spellings of a language stay two until they're joined", and her Somali wasn't touched.
- Seen: she speaks "somali" and Arabic. None of the 4 is covered, and Week has a gap for Somali, with "Nobody on staff speaks it".
- Likewise, taking Arabic off "Buttons at the counter" takes off the "Somali" button too.

**3. "Erase everything" can keep every entry, and doesn't say so.**
- Input: a tally with a roster and four entries. Open Records while the browser refuses to open its database, as test/refused_storage.mjs arranges. Choose "Erase everything" and "Erase". Then open the page again, with the database working.
- Right: the entries are gone, as the question says ("Every entry, the whole roster and all its changes will go"), or else the page says that it couldn't erase them.
- Seen: nothing is said beyond the earlier "couldn't be read" warning. On the next opening the roster is gone, and all four entries are back.

### For the owner to decide

Each of these was tried. The first four are gaps that README.md names.

- **Should a rename that's half saved be finished, or warned of, at the next opening?** If the entries' save fails, the page says both "Renamed Tamil to Tamizh" and that it couldn't save. After a reload there's no warning, and Ravi's 4 covered visits are a gap for Tamil. Reloading just after renaming 29,000 entries, and passing the browser's "Leave?" question, also left the roster renamed and no entry.
- **Should another tab's pick at the counter follow a rename?** It keeps the old name, tells staff "Nobody on the roster speaks Tamil" when Ravi does, and makes its entry under that name.
- **Should a newly learned language be dated?** Giving Ravi Urdu today turns four past Urdu visits into covered "as worked".
- **Should removals travel in a backup?** A Tamil entry that was corrected to Urdu at one counter is both entries at another, which had an earlier backup.
- **Should a restore bring back a usual button that was renamed?** Rename Farsi to Persian, and restore a later backup in a new browser. It has both buttons, though the backup has no "Farsi", so the need can split again.
- **Should correcting a name under "Buttons at the counter" rename it?** Clicking "Tamill" there lets it be retyped, which looks like a rename. Only the button changes, and the entries stay "Tamill".
- **Should an open form put back someone whom another tab has removed?** Pinning Ravi's Friday and saving rejoins him from tomorrow, as a new change. The only sign is that the form's title has become "A new person".
- **Should invisible characters count in a name?** Renaming Persian to "Farsi" with a pasted direction mark (U+200E) joins nothing, and leaves two languages that look alike. A zero-width space alone is accepted as a name.

### Tried, with nothing wrong

- 25 random branches with dated changes, against a separate model: Week's totals and gaps, the best swaps, and each change's gains, losses and weekly figures. A rename then altered no figure on Week, Languages, Swaps or Changes, and left no old name in a backup.
- New names with commas, quotes, markup, a formula, Persian script, doubled spaces and 40 emoji, at the counter, in a person's form and in the spreadsheet.
- Double clicks on the remove buttons, Back during a join's question, Undo of a swap after a rename, a change that starts in 9999, the same backup twice, and a backup that's cut short.
- 50,000 entries and 20 staff in two tabs. Adding them, each screen, a join and an erase took under a second each, and the other tab followed within about three.

A tab that has an older build of the page wasn't tried.

## January 8, 2027, at 3487847

A second review of the same code, which looked where the first didn't. It found one new bug, and a wider case of the first review's bug 1, both in the released site in Chromium. The day, the four Tuesdays and Ravi are as above.

### Bugs

**1. Saving only a pin can take away a language that another tab gave the person.**
- Input: Amina speaks "somali" and works Tuesday 9 to 5, and there's an Arabic entry at 10 am on each of the four Tuesdays. Open her form in one tab. In a second tab, rename "somali" to "Somali", and then add Arabic to her languages and save. All 4 are covered. Back in the first tab, tick Tuesday's "Pin", and save.
- Right: she speaks Somali and Arabic, and all 4 are still covered. README.md says that "a person's form saves just what was changed in it", and her languages weren't touched in that form. Without the rename, that's what happens.
- Seen: she speaks only Somali, and nothing is said. None of the 4 is covered, and Week has a gap for Arabic, with "Nobody on staff speaks it".

**2. Enter can pick the wrong language even when the one that's typed has a button.** This widens the first review's bug 1, where a button seemed to be a way round it.
- Input: in a new tally, add "Brazilian Portuguese" under "Another language". In Ravi's form, type "Portuguese", press Enter, and save.
- Right: he speaks Portuguese, which was typed in full and is one of the usual twelve.
- Seen: he speaks Brazilian Portuguese, and not Portuguese.

### For the owner to decide

Each of these was tried.

- **Should a backup be refused, or marked as partial, while the entries can't be read?** With four entries saved and the browser refusing its database, "Download a backup" gives a file with none. The only sign is the general "couldn't be read" warning.
- **Should a removal that couldn't be saved be tried again?** Remove an entry while the browser refuses to write, and make another once it works. The new one is saved and the removal isn't, so both count after a reload. The page does say that it couldn't save, and asks before leaving.
- **Should Undo stay clear of the counter's buttons in a short window?** At 1280 by 551, with a second language chosen, the last entry's message covers most of "Someone helped" and "Nobody could" for ten seconds. A press there makes no entry, and Undo itself lies over a sixth of "Nobody could". Upright phones were clear.
- **Should two copies of the site on one host have separate tallies?** A copy in another folder opens the first one's tally, so two branches can't each be given a folder and use one browser.
- **Should someone who's removed and added again from the same day count as a change?** Doing that to Ravi, with the same language and shifts, leaves a card on which one Ravi leaves and another joins.
- **Should a language's name be allowed a comma?** The counter accepts "Chinese, Hakka". Typing that and Enter in a person's form gives them "Chinese" as well, which then gets a button.

### Tried, with nothing wrong

- 15 random runs of 16 steps through the forms (adding, editing, removing, Undo and deleting a change), against a separate model: the changes' days, every row of the spreadsheet, the figures, regular days and trend verdicts on Languages at 4, 8 and 12 weeks, and the counter's advice. A second tab that was open throughout showed no error.
- Tabs with the builds of 7fb3130, c379c2f and b438bab, beside the present one. Their tallies open whole, and an old tab's backup brings back no removed entry. One from before dated changes said that it couldn't save the branch, and the history stayed, so README.md's limit on that is stricter than what was seen. Those builds were made with today's toolchain.
- Killing the browser just after an entry, a rename and an erase. Nothing was lost or came back, though a tally that was only seconds old reopened on the made-up branch, with "Back to your own tally".
- A frozen tab, Back to a cached page, site data cleared under an open tab, and plain HTTP in a subfolder. With storage full, the page says that it couldn't save.
- Midnight, both clock changes, a leap day, a half-hour zone, three days' sleep, and browsers in French, Persian, Arabic and Thai.
- Dates and times typed key by key, half filled, or with years of two, three or five digits. Enter held down on a remove button, and double clicks on Add, Save and "Delete this change".
- Languages, names and ids such as `__proto__`, a backup with a byte order mark, and seven kinds of damage to a backup.
- 400 changes with 20 staff and 30,000 entries, where Changes took 6 seconds and the other screens under one. With 40 staff and 12,000 recent visits, Week and Swaps took 3.
