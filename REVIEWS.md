# Reviews

## January 8, 2027, at c0b0bb3

Three bugs were found, each in the built site in Chromium. In the cases, it's Friday, January 8, 2027, and "the four Tuesdays" are December 15, 22 and 29 and January 5. Ravi speaks Tamil, and works Tuesday 9 to 1.

### Bugs

**1. Typing "Dari" as someone's language gives them Mandarin.**
- Input: in a new tally, choose Roster and "Add a person". Type "Dari" under "Languages they can help in", and press Enter.
- Right: they speak Dari. It's the language that was typed in full, and Enter is how other new ones are added there.
- Seen: the list offers only Mandarin, and Enter puts that in. "Ga" gives Tagalog in the same way. Tab keeps "Dari", and so does Enter once Dari has a button.
- It happens even when entries name Dari. With one Dari and one Mandarin entry on the morning of each of the four Tuesdays, do it in Ravi's form and save. The real gap for Mandarin goes from Week, and the one for Dari stays, with "Nobody on staff speaks it".

**2. With two spellings in a tally, editing one language silently alters another.**
- Input: an older tally, which README.md allows for, whose buttons end with "somali" and then "Somali". I wrote those into the saved branch. Amina speaks "Somali" and works Tuesday 9 to 1, and there's a "Somali" entry at 10 am on each of the four Tuesdays. All 4 are covered. Add Arabic in Amina's form, and save.
- Right: she speaks Somali and Arabic, and all 4 are still covered. README.md says that "two spellings of a language stay two until they're joined", and her Somali wasn't touched.
- Seen: she speaks "somali" and Arabic. None of the 4 is covered, and Week has a gap for Somali, with "Nobody on staff speaks it".
- Likewise, taking Arabic off "Buttons at the counter" takes off the "Somali" button too.

**3. "Erase everything" can keep every entry, and doesn't say so.**
- Input: a tally with a roster and four entries. Open Records while the browser refuses to open its database, as test/refused_storage.mjs arranges. Choose "Erase everything" and "Erase". Then open the page again, with the database working.
- Right: the entries are gone, as the question says ("Every entry, the whole roster and all its changes will go"), or else the page says that it couldn't erase them.
- Seen: nothing is said beyond the earlier "couldn't be read" warning. On the next opening the roster is gone, and all four entries are back.

### For the owner to decide

Each of these was tried. The first four are gaps that README.md names.

- **Should a rename that's half saved be finished, or warned of, at the next opening?** If the entries' save fails, the page says both "Renamed Tamil to Tamizh" and that it couldn't save. After a reload there's no warning, and Ravi's 4 covered visits are a gap for Tamil. Reloading just after renaming 29,000 entries, and passing the browser's "Leave?" question, also left the roster renamed and no entry.
- **Should another tab's pick at the counter follow a rename?** It keeps the old name, tells staff "Nobody on the roster speaks Tamil" when Ravi does, and makes its entry under that name.
- **Should a newly learned language be dated?** Giving Ravi Urdu today turns four past Urdu visits into covered "as worked".
- **Should removals travel in a backup?** A Tamil entry that was corrected to Urdu at one counter is both entries at another, which had an earlier backup.
- **Should a restore bring back a usual button that was renamed?** Rename Farsi to Persian, and restore a later backup in a new browser. It has both buttons, though the backup has no "Farsi", so the need can split again.
- **Should correcting a name under "Buttons at the counter" rename it?** Clicking "Tamill" there lets it be retyped, which looks like a rename. Only the button changes, and the entries stay "Tamill".
- **Should an open form put back someone whom another tab has removed?** Pinning Ravi's Friday and saving rejoins him from tomorrow, as a new change. The only sign is that the form's title has become "A new person".
- **Should invisible characters count in a name?** Renaming Persian to "Farsi" with a pasted direction mark (U+200E) joins nothing, and leaves two languages that look alike. A zero-width space alone is accepted as a name.

### Tried, with nothing wrong

- 25 random branches with dated changes, against a separate model: Week's totals and gaps, the best swaps, and each change's gains, losses and weekly figures. A rename then altered no figure on Week, Languages, Swaps or Changes, and left no old name in a backup.
- New names with commas, quotes, markup, a formula, Persian script, doubled spaces and 40 emoji, at the counter, in a person's form and in the spreadsheet.
- Double clicks on the remove buttons, Back during a join's question, Undo of a swap after a rename, a change that starts in 9999, the same backup twice, and a backup that's cut short.
- 50,000 entries and 20 staff in two tabs. Adding them, each screen, a join and an erase took under a second each, and the other tab followed within about three.

A tab that has an older build of the page wasn't tried.
