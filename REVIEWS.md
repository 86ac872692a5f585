# Reviews

## 9 January 2027, at 78dbfe3
One bug. Dates are in 2027, Marta's last day is 29 October, and her tasks are Sam's.

### What I tried
- **The built server:** calls from a visitor, another engineer, the learner and an admin; a repeated call; sixteen records of one occasion at once; a kill during writes, and restarts; odd dates, time zones and text; and sending, withdrawing and reviving invitations.
- **The page, in Chromium:** the dialogs for tasks, records and rehearsals, with Cancel, Escape, a double click, a reload, a slow network and other people's changes; a device in another time zone; and a phone's width.
- **The largest handover:** with 300 weekly tasks over five years, and 200 stretches away, the timeline opens in 5 seconds and a record takes 2. Rehearsing 300 short tasks takes 1.
- **Scenes over months:** undoing earlier records, changing successors, and the gaps that README.md and NOTES.md name.

### Bug: Undo promises that she can record the occasion again, when she can't
**Input.** Water is weekly from 3 March, and it's 18 March. Sam watched on 3 March. 10 March needed another go, with a remark. 17 March is signed off as supervised. To mend a typo in the remark, she presses Undo on 10 March, which is the only way to change one. The dialog says "Its remark goes too. You can then record the occasion again." She agrees.

**Right answer.** Either she can then record 10 March again, or she isn't told that she can. She agrees to lose a record on the strength of that sentence.

**What it did.** The record and its remark are gone. 10 March reads "Not used" and has no Record button, and the server refuses it with "A later occasion has been signed off. Undo that one first." To get it back she has to undo every later attempt, losing those remarks too, and enter them all again.

The same promise is made, and broken, in three more cases:
- 10 March was recorded as missed. The result is the same.
- The task has since gone to Priya, and she undoes a sign-off of Sam's. Recording that date again asks "How did Priya get on?", so it would advance Priya.
- Sam is marked as left, and she undoes a sign-off of his. The date has no Record button.

### For the owner to decide
I saw each of these. None breaks a rule in NOTES.md, but each could hurt someone.

1. **A date that was recorded early can be listed again, and then counts twice.** Tower is quarterly from 22 July, with 1 missing. On 1 March she records 22 July early. She then enters its schedule again under "Add dates", with or without "Replace". 22 July comes back with no warning, the task reads as on track for 22 October, and 22 July can be signed off as a second stage. A date that was recorded where it's listed can't come back like that.
2. **Undoing a mistaken "Record early" loses the real date.** Tower is quarterly from 22 April, and on track. She records it early on 1 March, and undoes that. 22 April is no longer listed, and from the next day 1 occasion is missing. The ticket asks for this, but neither dialog says so, and nothing shows what the date was.
3. **A new successor inherits months of dates "To record".** Sam finishes Water on 17 March, and on 1 September she gives it to Priya. "To record" has "Mar 24 · Priya · 23 more after this" in place of that day's lesson. Saving it signs Priya off for 24 March, and changing "Done on" to 1 September is refused. She has to find the day on the task's screen.
4. **A successor's own retirement is ignored.** Olga's own handover ends on 31 March. Marta gives her Tower, from 22 April, and it reads "Hands over Oct 22, 2027" until an admin marks Olga as left.
5. **"Record early" is refused at its starting day if today is listed,** even when today is unrecorded. This is the first open question in NOTES.md.
6. **After her last day, the button is on the wrong date.** Pumps is weekly from 30 October, and was done on the 29th. On 1 November only 6 November has a button to record it. Using that drops 6 November and leaves 30 October. This is the third open question.
7. **Staying over a year longer shows a shortfall that isn't real.** A task is yearly from 19 July, and she moves her last day to 29 October 2029. It shows 1 missing, though it comes around three times. README.md and that dialog both warn of it.
8. **Any engineer can rename another's invitee,** by inviting the same address under another name before they've joined. The new name then shows on the first engineer's tasks. An admin who sends an engineer's invitation again, and leaves the role at "Successor", demotes her with no warning.
