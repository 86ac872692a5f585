# Reviews

## 9 January 2027, at 78dbfe3
One bug. Dates are in 2027, Marta's last day is 29 October, and her tasks are Sam's.

### What I tried
- **The built server:** calls from a visitor, another engineer, the learner and an admin; a repeated call; sixteen records of one occasion at once; a kill during writes, and restarts; odd dates, time zones and text; and sending, withdrawing and reviving invitations.
- **The page, in Chromium:** the dialogs for tasks, records and rehearsals, with Cancel, Escape, a double click, a reload, a slow network and other people's changes; a device in another time zone; and a phone's width.
- **The largest handover:** with 300 weekly tasks over five years, and 200 stretches away, the timeline opens in 5 seconds and a record takes 2. Rehearsing 300 short tasks takes 1.
- **Scenes over months:** undoing earlier records, changing successors, and the gaps that README.md and NOTES.md name.

### Bug: Undo promises that she can record the occasion again, when she can't
**Input.** Water is weekly from 3 March, and it's 18 March. Sam watched on 3 March. 10 March needed another go, with a remark. 17 March is signed off as supervised. To mend a typo in the remark, she presses Undo on 10 March, which is the only way to change one. The dialog says "Its remark goes too. You can then record the occasion again." She agrees.

**Right answer.** Either she can then record 10 March again, or she isn't told that she can. She agrees to lose a record on the strength of that sentence.

**What it did.** The record and its remark are gone. 10 March reads "Not used" and has no Record button, and the server refuses it with "A later occasion has been signed off. Undo that one first." To get it back she has to undo every later attempt, losing those remarks too, and enter them all again.

The same promise is made, and broken, in three more cases:
- 10 March was recorded as missed. The result is the same.
- The task has since gone to Priya, and she undoes a sign-off of Sam's. Recording that date again asks "How did Priya get on?", so it would advance Priya.
- Sam is marked as left, and she undoes a sign-off of his. The date has no Record button.

### For the owner to decide
I saw each of these. None breaks a rule in NOTES.md, but each could hurt someone.

1. **A date that was recorded early can be listed again, and then counts twice.** Tower is quarterly from 22 July, with 1 missing. On 1 March she records 22 July early. She then enters its schedule again under "Add dates", with or without "Replace". 22 July comes back with no warning, the task reads as on track for 22 October, and 22 July can be signed off as a second stage. A date that was recorded where it's listed can't come back like that.
2. **Undoing a mistaken "Record early" loses the real date.** Tower is quarterly from 22 April, and on track. She records it early on 1 March, and undoes that. 22 April is no longer listed, and from the next day 1 occasion is missing. The ticket asks for this, but neither dialog says so, and nothing shows what the date was.
3. **A new successor inherits months of dates "To record".** Sam finishes Water on 17 March, and on 1 September she gives it to Priya. "To record" has "Mar 24 · Priya · 23 more after this" in place of that day's lesson. Saving it signs Priya off for 24 March, and changing "Done on" to 1 September is refused. She has to find the day on the task's screen.
4. **A successor's own retirement is ignored.** Olga's own handover ends on 31 March. Marta gives her Tower, from 22 April, and it reads "Hands over Oct 22, 2027" until an admin marks Olga as left.
5. **"Record early" is refused at its starting day if today is listed,** even when today is unrecorded. This is the first open question in NOTES.md.
6. **After her last day, the button is on the wrong date.** Pumps is weekly from 30 October, and was done on the 29th. On 1 November only 6 November has a button to record it. Using that drops 6 November and leaves 30 October. This is the third open question.
7. **Staying over a year longer shows a shortfall that isn't real.** A task is yearly from 19 July, and she moves her last day to 29 October 2029. It shows 1 missing, though it comes around three times. README.md and that dialog both warn of it.
8. **Any engineer can rename another's invitee,** by inviting the same address under another name before they've joined. The new name then shows on the first engineer's tasks. An admin who sends an engineer's invitation again, and leaves the role at "Successor", demotes her with no warning.

## 9 January 2027, a second review, at eb77d05
I looked where the review above didn't, and found no new bug in the program. One instruction in README.md is wrong. The Undo bug above is still open. Dates and people are as above.

### What I tried
- **Running it at a plant:** data and open pages from three earlier releases, a log cut short, a missing data folder, two servers on one folder, and a new ADMIN_EMAIL. Also a mail relay that's down over a kill, or that refuses one address among good ones.
- **Accounts, in Chromium:** an invitation from its link to the first sign-in, odd addresses, and a change of name or password. Also a session that ends with a dialog open, someone else signing in there, and Back after signing out. By calls, two admins demoted each other at once, 25 times, and one was always left.
- **The other screens, in Chromium:** People, Days away, the admin's list and the last day, with typed dates, a double click, text over its limit, and a successor who leaves while a form is open. Also six browser languages, and ten tabs over plain HTTP.
- **Many handovers:** with 21 handovers, 2,300 tasks and 5,600 long remarks, outside UTC, the server answers for the largest timeline, a successor's dates and the admin's list in under half a second each.
- **Not tried:** `stet deploy docker` and out/backup, whose tools weren't installed.

### README.md is wrong that `SMTP=log` will do online
**Input.** "Putting it online" says that nobody can be invited without a relay, "unless SMTP is `log`, which prints each mail". Start the server with HOSTS=plant.lan, STET_BEHIND_PROXY=none and SMTP=log, and invite someone as the admin.

**Right answer.** The invitation is printed, or README.md says that `log` only works on a server that other machines can't reach.

**What it did.** The invitation is refused with "This site can't send email yet", even with SITE_URL and MAIL_FROM set. So a plant with no relay can't add anyone. The refusal is deliberate, and the server's log gives the reason.

### For the owner to decide
I saw each of these. None breaks a rule in NOTES.md, but each could hurt someone.

1. **A real job that's done early can be recorded as a rehearsal, and stay in the plan.** Shutdown is on 19 July, with the suggested rehearsals on 20 May and 11 August. The real shutdown is brought forward to 3 May. Only 20 May has "Record early", and its dialog doesn't say that it's a rehearsal. Once she saves it, 3 May is marked as a rehearsal, 19 July is still planned, and the task reads "Hands over Aug 11, 2027". She has to know to move 19 July instead.
2. **A leaver's tasks can go back to "Handed over" for good.** Sam finishes Water in March and is marked as left, so it needs a new successor. On 1 November an admin presses "Let back in", and then marks him as left again. Neither asks first. He now counts as leaving after her last day, so Water reads as handed over, and the admin's list goes from 3 missing to 0. The earlier day can't be put back.
3. **One click makes someone an admin.** "Make admin" is just above "Mark as left" in the People menu, and doesn't ask. They can then read every handover and shut out the other admins. The invitation form warns of that, but the menu doesn't.
4. **One task's suggested rehearsals change while she's reading them.** "Add rehearsals" offered 16 April and 26 July. Sam then entered two weeks away in February, and the open dialog changed to 27 April and 29 July with no notice. Those were saved. "Rehearse all that fall short" keeps its dates still.
5. **A successor can take a date off her "To record".** Valves on 10 March is unrecorded. On 12 March Sam says that he was away on the 10th, and her list changes to "You're up to date".
6. **Two engineers book one successor for the same day.** Marta and Olga both leave on 29 October, and each has a yearly task for Sam. Both accept the suggestions, and he has two rehearsals on 20 May. Neither is told.
7. **"Replace" takes a past date, and clears the schedule.** She means to restart Tower on 3 May, but types 2026 and leaves it at "Doesn't repeat". Every upcoming date goes, with no question and no undo, and 3 May 2026 is its only date.
8. **People with one name can't be told apart.** The lists for a task's successor and for an admin's days away have no addresses, so they show "Sam" twice. Anyone can take a colleague's name.
