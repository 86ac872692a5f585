# Notes

## Rules that must always hold
Who may see and do what:
- **An engineer** has one handover, with her last day and her tasks. Only she can change it, and only she records its occasions. Nobody signs off in her place, not even an admin. She can invite successors, and sees everyone's name and email address.
- **A successor** sees the tasks that are theirs, with their dates, and what was recorded about them. They don't see anyone else's tasks, or what was recorded about an earlier successor. They can change nothing in a handover.
- **An admin** gives out the roles and can read every handover, but can change only their own. Only an admin shuts out someone who has joined, by marking them as left, or lets anyone back in. An engineer whom they make a successor can no longer read or change hers. It's kept, and is hers again if she gets the role back.
- **An invitation** is withdrawn only by an admin, or by the engineer who first sent it. Sending it again doesn't make someone its sender. Where the sender isn't known, or an admin has marked the invitee as left, only an admin may.
- **Days away** are changed only by their person or an admin. People see their own, and an admin sees everyone's. An engineer sees those of anyone to whom she gives a task, while they're its successor and haven't left by her last day, unless she has been made a successor. A successor sees those of the engineers whose tasks they have. Nobody else learns them.
- **Anyone else** sees nothing of a handover, and can't tell whether it exists. Nobody joins without an invitation.

Progress:
- A successor first watches a task, then does it under her eye, then does it alone, each on a later day than the one before.
- A task has one occasion a day, and one occasion advances a learner by at most one stage, even if it's recorded twice.
- A record is about whoever is the task's successor when it's made, and no change advances them by more than one stage of it.
- Nobody signs off their own progress, and nobody is their own successor.
- An attempt holds its place, whether it's signed off or needs another go. Until it's undone, nothing is recorded for that learner on an earlier day, and none of their earlier sign-offs is undone. A missed occasion holds no place.
- Nothing is recorded for a day that's still to come, or for a day after her last. Her last day is never before a record.
- An occasion that was done is recorded on the day that she gave, and the task's other dates stay where they are. A refused record leaves the task exactly as it was.
- While a real occasion's record stands, adding dates never brings back the date that it was listed for.
- A record is never overwritten, moved or dropped by a change to a task's dates, or to anyone's days away. It only goes if she undoes it, or removes the whole task.
- An undo clears one record, and changes no other occasion. If Undo says that she can record the occasion again, she can.
- Once it's recorded, and when that's undone, a rehearsal stays a rehearsal and a real occasion stays real. That's how the plant knows that a stage was only practised.
- Every task is part of a handover.

The forecast:
- Every task that can't be handed over by her last day shows exactly how many occasions are missing. That's the stages still to pass, less the unrecorded dates from today through her last day on which neither she nor its successor is away. A past date counts only once it's recorded.
- No stage is ever planned for a day on which the engineer or that task's successor is away.
- A task whose successor has left by her last day needs a new one, even if it was handed over and she has gone. It shows how many occasions someone new would lack, going by her days away alone.
- No task is shown as on track while nobody can sign it off. While she's marked as left or is only a successor, no date counts: each unfinished task lacks all the stages that are left, and one that needs a new successor lacks three. Nobody is called to a lesson or a rehearsal.
- Every other task shows the day that it was handed over, or will be.
- Accepting the suggestions of "Rehearse all that fall short" unchanged makes up every missing occasion for which there's a day, and adds no rehearsal beyond those.

## Other rules
People:
- Someone has left from when they're first marked so until they're let back in, or for good once their invitation is withdrawn. If that's by her last day, nothing more is recorded or rehearsed for them.
- Before an invitation is withdrawn, the page names the person and asks. It can't be undone, and someone who's invited again is a new person, with no sign-offs. An engineer can't withdraw hers once an admin has given the invitee a higher role.
- While she can't sign off, the timeline, each task's screen, her successors' pages and the admin's list say so. Her last day and her dates count again once she's back.
- Progress belongs to a person. A new successor starts by watching, and an earlier one who gets the task back takes up where they left off.
- Every change of successor is a takeover, even one that gives the task straight back. Dates before the day of the latest read "Before Priya took over" in place of "Not recorded yet", even if they're added later. Nothing asks her to record them, or warns of them, but she can record one from the task's screen. A takeover that an earlier release saved has no such day.

Dates:
- "Today" is the date in the handover's time zone, which is that of the device that she set it up on, or UTC if that isn't known. It can't be changed, and is shown beside her last day.
- Her last day counts as a working day. It can be moved to any day from today to five years ahead.
- A single date can be up to a year ago, or up to ten years ahead. A repeat starts today or later, and its dates aren't moved off weekends.
- A date that's added on the day of an unrecorded rehearsal takes its place, as a real one.
- A real occasion that stands recorded on another day has used up its listed date, for "Add dates" alone. A repeat skips that date, and leaves any rehearsal that's there. If it's the only date that she gives, it's refused, with the day that it was done. Any other addition that adds nothing is refused as "already in the plan", even if that's because a date was skipped.
- A successor's next dates are one for each stage that's planned. If none is, they're given the day that the task itself next comes around, even if that says who's away, and never a leftover rehearsal.
- A short task's screen calls the dates that its forecast counts on "usable dates".

Recording:
- An occasion is recorded as signed off, as needing another go, or as missed. Only the first advances the learner, but each uses the occasion up.
- A date that has come can be recorded however old it is, but one after her last day has to be moved first. Of the dates after today, just the first unrecorded real one and the first such rehearsal can be, by "Record early" on the task's screen, even on a day away or after her last day. Those can't be recorded as missed, and aren't offered once the task is handed over, or while it needs a new successor.
- "Done on" starts at the listed date, or at today for an early record. If it's another day, the occasion moves there, and its record shows the date that it was listed for. That day may be a day away, but not over a year ago or another of the task's dates, even an unrecorded one or a rehearsal. A blank is refused too, and a refusal gives its reason and keeps what she entered. A missed occasion stays on its listed date, and the field is grayed out while that's chosen.
- The dialog warns her if another date that she's asked to record is before the day in "Done on", and says if the occasion is a rehearsal. The record is refused if the date has changed from real to a rehearsal, or back, since the dialog opened.
- An unrecorded date before the successor's latest attempt reads "Not used", even if it was moved there, and no rehearsal can be added before that attempt.
- Undo puts the occasion back on its listed date if that's today or later and is free, and otherwise leaves it on the day that it was done. Its dialog says which. It also says whether she could at once record it again for the same person, as done on the same day or only on another. If she couldn't, it says why, with "for now" if that's only because it can't be recorded early yet, and she may still undo it. If any of that is no longer so when she agrees, nothing is undone.

Rehearsals:
- A rehearsal counts for any stage, so a task can be handed over on rehearsals only. They're marked wherever they're shown.
- A rehearsal is refused if it couldn't count when it's added. That includes a day away from today on, and the refusal names who's away. Once her last day has passed, the timeline offers none.
- A suggested rehearsal is never on a day away. Each takes a weekday after today on which this handover has no other rehearsal, listed or suggested, if its task has such a day left. Failing that it takes any weekday, and then any day, with the fewest rehearsals. Only after that does it avoid the successor's other tasks in this handover. Among equally good days they're spread out.
- "Rehearse all that fall short" covers each short task that has a successor, even while the timeline is narrowed to one person's. It suggests as many rehearsals as each lacks, or those that fit and how many would still be missing. Those stay as they were when it opened, and she can change or blank any. All are added or none is, and a refusal names the task. It's refused if it would give a task more than that now lacks, but not if a task has come to lack more.

Days away:
- A stretch includes its first and its last day, and applies in every handover. Stretches may overlap, and one that's entered twice is kept once. It can't end before it starts, and has a single date's limits, going by today in UTC.
- A real date can be added on a day away, and any date moved there. It reads "Marta is away" if it would otherwise be planned, spare or not recorded yet, naming the engineer if both are. She can record it from the task's screen once it has come, but it isn't listed under "To record", or flagged as unrecorded.
- The timeline shades her days away on every row, and a present successor's on their rows.
- The "Days away" screen says that an engineer sees the days of anyone to whom she gives a task. She may name anyone, and they aren't asked.

Forms and limits:
- A form stays open at a click beside it. Cancel and Escape close it, and discard what was typed.
- A handover has up to 300 tasks, a task up to 600 dates, and a person up to 100 stretches of days away. Stretches that are over count until they're removed.
