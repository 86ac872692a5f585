// The calls that make a record and undo one, with what each promises. They check who is asking and
// what she was shown, and leave the work to recording.stet and undoing.stet.
import calls { Seen }
import time { Date }
import server/backend { Now, Tx, User }
import ../share/stages { Kind, Outcome, Remark, Stage }
import ./access
import ./logbook { Occasion, Record }
import ./progress
import ./record_rules { home_of, is_fair, would_accept }
import ./recording { check_in_time }
import ./state { State }
import ./task_rules { saved_occasion }
import ./undoing { AfterUndo, ShownRecord }

// What the engineer believes that she's signing. If the task now has another successor, they've
// reached another stage, or the date is of another kind, she's refused, and doesn't sign something
// that she hasn't read. `date` is the one that's listed.
pub data Attempt { task_id: Text, date: Date, kind: Kind, learner_id: Text, stage: Stage }

// A missed occasion wasn't done on any day, so it stays where it's listed and needs no `done_on`.
export mutation record(
  user: User,
  edit db: State,
  edit tx: Tx,
  seen: Seen<Attempt>,
  outcome: Outcome,
  remark: Remark,
  done_on: Date?,
) {
  spec signed = seen.value
  spec given = if outcome is :missed { some(signed.date) } else { done_on }
  claim succeeds == (given is some(day) and is_fair(old db, user, signed, day, old tx.now))

  // The record is on the day that she gave and knows its listed date, and is of the kind she saw.
  claim if succeeds and given is some(day) {
    saved = saved_occasion(db, signed.task_id, day)
    (learner_id, stage) = (signed.learner_id, signed.stage)
    listed_for = if day == signed.date { none } else { some(signed.date) }
    saved?.record == Record { learner_id, stage, outcome, remark, listed_for }
      and saved?.kind == signed.kind
      and saved?.kind == saved_occasion(old db, signed.task_id, signed.date)?.kind
  }

  // The listed date goes, so it can't be recorded again.
  claim if succeeds and given != signed.date {
    saved_occasion(db, signed.task_id, signed.date) is none
  }

  // No other date is lost or changed, not even by being the day that she gave, and none is added.
  claim every other: Date {
    was = saved_occasion(old db, signed.task_id, other)
    other == signed.date
      or saved_occasion(db, signed.task_id, other) == was
      or (was is none and given == other)
  }

  claim if fails { identical(db, old db) }

  Attempt { task_id, date, .. } = seen.value
  var task = access.own_task(db, user, task_id)
  handover = access.own_handover(db, user)
  progress.check_has_successor(db, task, handover)
  (learner_id, today) = (copy task.successor_id, handover.today(tx.now))
  stage = task.logbook.stage_to_record(learner_id, date)
  is_early = task.logbook.early_dates(today).has(date)
  if not is_early { check_in_time(date, today, handover.last_day) }
  seen.check_unchanged(
    Attempt { task_id, date, kind: task.logbook.occasions[date].kind, learner_id, stage },
    message: "This task's dates, stage or successor have changed. Close this, and look at it again.",
  )

  day = if outcome is :missed {
    date
  } else {
    done_on else fail calls.invalid("Enter the day that it was done.")
  }

  check_in_time(day, today, handover.last_day)
  recording.record_on_day(edit task.logbook, learner_id, date, day, outcome, remark, today)
  access.save_own_task(edit db, user, task_id, task)
}

// Says what `undo` would do, and saves nothing.
export query preview_undo(user: User, db: State, now: Now, task_id: Text, date: Date) -> AfterUndo {
  var task = access.own_task(db, user, task_id)
  handover = access.own_handover(db, user)
  undoing.undo_and_explain(edit task, db, handover, date, handover.today(now))
}

export mutation undo(
  user: User,
  edit db: State,
  edit tx: Tx,
  seen: Seen<ShownRecord>,
  told: Seen<AfterUndo>,
) {
  spec shown = seen.value
  spec home = home_of(old db, user, shown.task_id, shown.date, old tx.now)

  claim if succeeds { told.value.date == home }

  // If she's told that she can record it again, she can. If she's told that she can't, she can't.
  claim if succeeds and saved_occasion(old db, shown.task_id, shown.date)?.record is some(undone) {
    (id, again) = (shown.task_id, told.value.again)
    (again is :possible)
        == would_accept(db, user, id, home, undone.learner_id, shown.date, old tx.now)
      and (again is not :refused(_)) == any day: Date {
        would_accept(db, user, id, home, undone.learner_id, day, old tx.now)
      }
  }

  // The occasion isn't lost or relabeled, and no other changes.
  claim if succeeds {
    saved_occasion(old db, shown.task_id, shown.date) is some(was)
      and saved_occasion(db, shown.task_id, home) == Occasion { kind: was.kind }
  }

  claim if succeeds {
    every other: Date {
      other == home
        or saved_occasion(db, shown.task_id, other)
          == if other == shown.date { none } else { saved_occasion(old db, shown.task_id, other) }
    }
  }

  ShownRecord { task_id, date, .. } = seen.value
  var task = access.own_task(db, user, task_id)
  handover = access.own_handover(db, user)
  if task.logbook.record_on(date) is some(saved) {
    result = progress.result_of(db, task, progress.is_vacant(db, task, handover), saved)
    seen.check_unchanged(ShownRecord { task_id, date, result })
  }

  told.check_unchanged(
    undoing.undo_and_explain(edit task, db, handover, date, handover.today(tx.now)),
    message: "This task has changed since you were asked. Press Undo to see what it would do now.",
  )
  access.save_own_task(edit db, user, task_id, task)
}
