# Notes

## Open questions

- **Should a swap be judged against the roster, or against whether someone helped?** It's judged against the roster, so that both sides of the comparison are measured alike. The recorded outcome is shown beside it: how many of the newly covered went without help.
- **How do we know that a day was kept?** It has an entry, or staff marked it as one on which nobody asked. A day that was kept for only an hour counts in full, and so does today, from its first entry.
- **Should past rosters be remembered?** They aren't. Past visits are replayed against today's roster, with no breaks, holidays or sick days.
- **Can anyone swap with anyone?** Yes, since there are no roles. Pin the shifts of someone who can't.

## Rules that must always hold

- A customer who accepts two languages counts as one visit.
- A swap's benefit subtracts the visits that it would leave uncovered.
- Days when nobody kept the tally are left out of the averages.
- An entry has no name or note, and nothing is sent anywhere.
- The made-up branch is never saved, and never mixes with a real tally.

## Other rules

- A person has at most one shift a day, which ends before midnight. It covers its first minute, and not the one at which it ends.
- One speaker covers any number of visits at once.
- A swap across two days needs each person to be off on the other's day. It may change their weekly hours, and says so.
- Of two swaps with the same benefit, the one that loses fewer visits comes first.
- A need or a gap is regular on a weekday if it came up on at least three of them, and on at least half of those that were kept.
- A trend compares the earlier and later halves of each weekday's kept days, and needs five days in each half. The difference in visits has to be more than twice the square root of their sum.
- The recent weeks end today, by the device's clock. An entry can't be made for a time that hasn't come.
- A language that's typed in takes the spelling of a known one that differs only in case. Two staff can't share a name.
- Undo is offered for the latest entry, removal or swap. A swap, or an Undo of the roster, is refused if the roster has changed since.
- If two tabs edit one person, the later save wins.
- A backup only adds: entries that aren't here, even ones that were removed, and its languages and marked days. Its roster is used only if there's none here.
