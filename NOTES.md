# Notes

## Open questions
Each says what the app does today.

- **Should giving a task back to its earlier successor count as a takeover?** It does, since it's the latest change. So if she gives Sam's task to Priya by mistake and straight back, his unrecorded past dates read "Before Sam took over" and leave "To record". She can still record them from the task's screen.
- **Should a repeat that adds nothing be accepted, if that's because a date was skipped?** It's refused as "already in the plan", like any other that adds nothing. If the skipped date is its only one, the refusal names the day that it was done.

## Rules that must always hold
Who may see and do what:
- **An engineer** has one handover, with her last day and her tasks. Only she can change it, and only she records its occasions. Nobody signs off in her place, not even an admin. She can invite successors, and sees everyone's name and email address.
- **A successor** sees the tasks that are theirs, with their dates, and what was recorded about them. They don't see anyone else's tasks, or what was recorded about an earlier successor. They can change nothing in a handover.
- **An admin** gives out the roles and can read every handover, but can change only their own. Only an admin shuts out someone who has joined, by marking them as left, or lets anyone back in. An engineer whom they make a successor can no longer read or change hers. It's kept, and is hers again if she gets the role back.
- **An invitation** is withdrawn only by an admin, or by the engineer who first sent it. Sending it again doesn't make someone its sender. Where the sender isn't known, or an admin has marked the invitee as left, only an admin may.
- **Days away** are changed only by their person or an admin. People see their own, and an admin sees everyone's. An engineer sees those of anyone to whom she gives a task, while they're its successor and haven't left by her last day, unless she has been made a successor. A successor sees those of the engineers whose tasks they have. Nobody else learns them.
- **Anyone else** sees nothing of a handover, and can't tell whether it exists. Nobody joins without an invitation.

Progress:
- A successor first watches a task, then does it under her eye, then does it alone, each on a later day than the one before.
- A task has one occasion a day, which is what stops one from being entered twice and counted twice.
- One occasion advances a learner by at most one stage, even if it's recorded twice.
- While a real occasion's record stands, adding dates never brings back the date that it was listed for.
- A record is about whoever is the task's successor when it's made, and no change advances them by more than one stage of it.
- An attempt that needs another go holds its place, as a sign-off does. Until it's undone, nothing is recorded for that learner on an earlier day, and none of their earlier sign-offs is undone.
- Nobody signs off their own progress, and nobody is their own successor.
- Nothing is recorded for a day that's still to come, or for a day after her last. Her last day is never before a record.
- An occasion that was done is recorded on the day that she gave, and the task's other dates stay where they are.
- A refused record leaves the task exactly as it was.
- A record is never overwritten, moved or dropped by a change to a task's dates, or to anyone's days away. It only goes if she undoes it, or removes the whole task.
- An undo clears one record, and changes no other occasion. A rehearsal stays a rehearsal.
- If Undo says that she can record the occasion again, she can.
- A recorded rehearsal stays marked as a rehearsal, since that's how the plant knows that a stage was only practised. A recorded real occasion stays real.
- Every task is part of a handover.

The forecast:
- Every task that can't be handed over by her last day shows exactly how many occasions are missing. That's the stages still to pass, less the unrecorded dates from today through her last day on which neither she nor its successor is away. A past date counts only once it's recorded.
- No stage is ever planned for a day on which the engineer or that task's successor is away.
- A task whose successor has left by her last day needs a new one, even if it was handed over and she has gone. It shows how many occasions someone new would lack, going by her days away alone.
- No task is shown as on track while nobody can sign it off. While she's marked as left or is only a successor, no date counts: each unfinished task lacks all the stages that are left, and one that needs a new successor lacks three. Nobody is called to a lesson or a rehearsal.
- Every other task shows the day that it was handed over, or will be.
- Accepting the suggestions of "Rehearse all that fall short" unchanged makes up every missing occasion for which there's a day, and adds no rehearsal beyond those.

## Other rules
- Her last day counts as a working day. It can be moved to any day from today to five years ahead, unless a later day has a record, as it may if the server's clock was put back.
- While she can't sign off, the timeline, each task's screen, her successors' pages and the admin's list say so. A task that's handed over stays so, unless its successor leaves by her last day. Her last day and her dates are kept, and count again once she's back.
- "Today" is the date in the handover's time zone, which is that of the device that she set it up on, or UTC if that isn't known. It can't be changed. It's shown beside her last day, at the top of the handover.
- An occasion is recorded as signed off, as needing another go, or as missed. Only the first advances the learner, but each uses the occasion up.
- "Done on" starts at the listed date. If she changes it, a sign-off or another go is recorded on that day, and the listed date goes. The record then shows the date that it was listed for. A missed occasion stays on its listed date, whatever the field says, and the field is grayed out while that's chosen.
- "Done on" is refused if it's blank, still to come, after her last day, or changed to over a year ago, and if it doesn't follow the learner's attempts. A day away is accepted. The dialog gives the reason, and keeps what she entered.
- "Done on" is also refused on another of the task's dates, even one that's unrecorded or only a rehearsal. She can record that date, or move or remove it first.
- A date that's listed over a year ago can still be recorded where it is. One after her last day can't be recorded once it has come, until she moves it.
- The dialog warns her if another date that she's asked to record is before the day in "Done on".
- On a task's screen, its first unrecorded real date after today has "Record early", and so has the first such rehearsal, even if it's a day away or after her last day. No other date that's to come can be recorded. "Done on" then starts at today, and it can't be recorded as missed. It isn't offered once the task is handed over, or while it needs a new successor.
- Wherever she records a rehearsal, the dialog says that it's one. A record is refused if its date has changed from real to a rehearsal, or back, since the dialog opened.
- Once a stage is signed off or needs another go, earlier dates that weren't recorded show as "Not used", and can't be recorded or given a new rehearsal. A date can still be moved there, and isn't used either. A missed occasion holds no place, and nor does another learner's attempt.
- Sign-offs are undone from the latest attempt back. Records that an earlier release saved out of order stay as they are until she does that.
- An undo puts the occasion back on its listed date, if that's today or later and the task has no other date on it. Otherwise it stays on the day that it was done. The dialog says which.
- Undo's dialog says that she can record the occasion again exactly when she could do so at once, for the same person, and says so if it couldn't be as done on the same day. Otherwise it says that she can't, and why, and she may still undo it. It says "for now" of an occasion that goes back to a date that she can't record early yet.
- If what Undo's dialog said is no longer so when she agrees, nothing is undone, and she has to press Undo again.
- Progress belongs to a person. A new successor starts by watching, and an earlier one who gets the task back takes up where they left off.
- Once a task's successor is changed, dates before the day of the latest change that would read "Not recorded yet" read "Before Priya took over", even if they're added later. Nothing asks her to record them, or warns of them, but she can record one from the task's screen. A change of successor that an earlier release saved has no such day.
- Someone has left from when they're first marked so until they're let back in, or for good once their invitation is withdrawn. If that's by her last day, nothing more is recorded or rehearsed for them.
- Before an invitation is withdrawn, the page names the person and asks. It can't be undone, and someone who's invited again is a new person, with no sign-offs. An engineer can't withdraw hers once an admin has given the invitee a higher role.
- A repeating task starts today or later, and gets dates through a year after the last day, as that stands when they're added. It ends there even if she stays longer. Its dates aren't moved off weekends.
- A date that's added on the day of an unrecorded rehearsal takes its place, and is no longer marked as a rehearsal.
- While a real occasion stands recorded on another day, "Add dates" skips its listed date in a repeat, and leaves any rehearsal that's there. It refuses that date alone, and names the day that it was done. Moves, rehearsals and "Done on" may still use the date.
- A single date can be up to a year ago, so that what has already happened can be recorded, or up to ten years ahead.
- A rehearsal counts for any stage, so a task can be handed over on rehearsals only. They're marked wherever they're shown.
- A rehearsal is refused if it couldn't count when it's added. That includes a day away from today on, and the refusal names who's away. A real date can be added on a day away, and any date moved there.
- A suggested rehearsal is never on a day away. Each takes a weekday after today on which this handover has no other rehearsal, listed or suggested, if its task has such a day left. Failing that it takes any weekday, and then any day, with the fewest rehearsals. Only after that does it avoid the successor's other tasks in this handover. Among equally good days they're spread out.
- "Rehearse all that fall short" covers each short task that has a successor, even while the timeline is narrowed to one person's. It suggests as many rehearsals as each lacks, or those that fit and how many would still be missing. She can change or blank any date. All are added or none is, and a refusal names the task.
- That dialog's suggestions stay as they were when it opened. It's refused if it would give a task more rehearsals than that now lacks. If a task has come to lack more, they're added, and the timeline shows the rest.
- Once her last day has passed, the timeline offers no rehearsals.
- A stretch of days away includes its first and its last day, and applies in every handover. Stretches may overlap, and one that's entered twice is kept once. It can't end before it starts, and has a single date's limits, going by today in UTC.
- A date on a day away that would otherwise be planned, spare or not recorded yet reads "Marta is away", naming the engineer if both are. Any other keeps its label, such as "After the last day".
- She can still record such a date from the task's screen once it has come. It isn't listed under "To record", or flagged as unrecorded.
- A short task's screen calls the dates that its forecast counts on "usable dates".
- The "Days away" screen says that an engineer sees the days of anyone to whom she gives a task. She may name anyone, and they aren't asked.
- The timeline shades her days away on every row, and a present successor's on their rows.
- A successor's next dates are one for each stage that's planned. If none is, they're given the day that the task itself next comes around, even if that says who's away, and never a leftover rehearsal.
- A form stays open at a click beside it. Cancel and Escape close it, and discard what was typed.
- A handover has up to 300 tasks, a task up to 600 dates, and a person up to 100 stretches of days away. Stretches that are over count until they're removed.
