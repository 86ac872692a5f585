// Recording how an occasion went, and undoing a record that was a mistake.
import calls { Seen }
import time { Date }
import server/backend { Now, Tx, User }
import ../share/stages { Kind, Outcome, Remark, Stage }
import ./access
import ./forecast_rules
import ./logbook { Logbook, Occasion, Record }
import ./progress { Result }
import ./schedule
import ./state { Handover, State, Task }
import ./task_rules { saved_occasion }

// What the engineer believes that she's signing. If the task now has another successor, they've
// reached another stage, or the date is of another kind, she's refused, and doesn't sign something
// that she hasn't read. `date` is the one that's listed.
pub data Attempt { task_id: Text, date: Date, kind: Kind, learner_id: Text, stage: Stage }

pub data ShownRecord { task_id: Text, date: Date, result: Result }

// What she's told before she undoes a record. `date` is where its occasion will be.
pub data AfterUndo { date: Date, again: Again }

// Whether she could then record that occasion for the same person.
pub type Again =
  | possible
  | on_another_day  // but not as done on the day that its record is for
  | refused(Obstacle)

pub type Obstacle =
  | other_successor
  | successor_left
  | later_sign_off
  | later_attempt  // It needs another go.
  | handed_over
  | too_late     // Its date has come, and is after her last day.
  | not_next     // Its date is to come, and isn't the first of its kind.
  | no_free_day  // It could be recorded early, but not as done on any day.

// Whether this is the engineer's own task, and the attempt is its successor's next, at an occasion
// that can be recorded on that day.
spec fn is_fair(db: State, user: User, attempt: Attempt, day: Date, now: Moment) -> Bool {
  stored = db.tasks.row(attempt.task_id) else return false
  task = task_rules.task_in(stored) else return false
  handover = db.handovers.row(user.id) else return false
  (today, last_day) = (handover.today(now), handover.last_day)
  access.is_engineer_of(user, stored.owner)
    and attempt.learner_id == task.successor_id
    and Int(attempt.stage) == task.logbook.sign_off_count(task.successor_id)
    and not forecast_rules.has_left(db, task, handover)
    and task.logbook.kind_on(attempt.date) == attempt.kind
    and may_be_done_on(task.logbook, task.successor_id, attempt.date, day, today, last_day)
}

spec fn may_be_done_on(
  logbook: Logbook,
  learner_id: Str,
  date: Date,
  day: Date,
  today: Date,
  last_day: Date,
) -> Bool {
  logbook.is_unrecorded(date)
    and forecast_rules.follows_attempts(logbook, learner_id, date)
    and (date <= min(today, last_day) or logbook.is_next_after(today, date))
    and day <= min(today, last_day)
    and (day == date or may_move_to(logbook, learner_id, day, today))
}

spec fn may_move_to(logbook: Logbook, learner_id: Str, day: Date, today: Date) -> Bool {
  today.plus_months(-12) is some(year_ago)
    and year_ago <= day
    and not logbook.occasions.has(day)
    and forecast_rules.follows_attempts(logbook, learner_id, day)
}

// A missed occasion wasn't done on any day, so it stays where it's listed and needs no `done_on`.
export mutation record(
  user: User,
  edit db: State,
  edit tx: Tx,
  seen: Seen<Attempt>,
  outcome: Outcome,
  remark: Remark,
  done_on: Date?,
) {
  spec signed = seen.value
  spec given = if outcome is :missed { some(signed.date) } else { done_on }
  claim succeeds == (given is some(day) and is_fair(old db, user, signed, day, old tx.now))

  // The record is on the day that she gave and knows its listed date, and is of the kind she saw.
  claim if succeeds and given is some(day) {
    saved = saved_occasion(db, signed.task_id, day)
    (learner_id, stage) = (signed.learner_id, signed.stage)
    listed_for = if day == signed.date { none } else { some(signed.date) }
    saved?.record == Record { learner_id, stage, outcome, remark, listed_for }
      and saved?.kind == signed.kind
      and saved?.kind == saved_occasion(old db, signed.task_id, signed.date)?.kind
  }

  // The listed date goes, so it can't be recorded again.
  claim if succeeds and given != signed.date {
    saved_occasion(db, signed.task_id, signed.date) is none
  }

  // No other date is lost or changed, not even by being the day that she gave, and none is added.
  claim every other: Date {
    was = saved_occasion(old db, signed.task_id, other)
    other == signed.date
      or saved_occasion(db, signed.task_id, other) == was
      or (was is none and given == other)
  }

  claim if fails { identical(db, old db) }

  Attempt { task_id, date, .. } = seen.value
  var task = access.own_task(db, user, task_id)
  handover = access.own_handover(db, user)
  progress.check_has_successor(db, task, handover)
  (learner_id, today) = (copy task.successor_id, handover.today(tx.now))
  stage = task.logbook.stage_to_record(learner_id, date)
  is_early = task.logbook.early_dates(today).has(date)
  if not is_early { check_in_time(date, today, handover.last_day) }
  seen.check_unchanged(
    Attempt { task_id, date, kind: task.logbook.occasions[date].kind, learner_id, stage },
    message: "This task's dates, stage or successor have changed. Close this, and look at it again.",
  )

  day = if outcome is :missed {
    date
  } else {
    done_on else fail calls.invalid("Enter the day that it was done.")
  }

  check_in_time(day, today, handover.last_day)
  record_on_day(edit task.logbook, learner_id, date, day, outcome, remark, today)
  access.save_own_task(edit db, user, task_id, task)
}

// Records the occasion that's listed for `date`, and first moves it to `day` if that's another.
fn record_on_day(
  edit logbook: Logbook,
  learner_id: Str,
  date: Date,
  day: Date,
  outcome: Outcome,
  remark: Remark,
  today: Date,
) {
  proved require logbook.is_open(learner_id, date) and day <= today
  spec was = old logbook
  claim succeeds == (day == date or may_move_to(was, learner_id, day, today))
  claim if succeeds and was.next_stage(learner_id) is some(stage) {
    listed_for = if day == date { none } else { some(date) }
    logbook.occasions.get(day) == Occasion {
      ..was.occasions[date],
      record: Record { learner_id, stage, outcome, remark, listed_for },
    }
  }

  claim if succeeds {
    every other: Date {
      other == day
        or logbook.occasions.get(other)
          == if other == date { none } else { was.occasions.get(other) }
    }
  }

  claim if succeeds {
    every later, occasion in was.occasions {
      later < day
        or occasion.record?.learner_id != learner_id
        or occasion.record?.outcome == Outcome.missed
    }
  }

  claim every person: Text {
    advance = if succeeds and person == learner_id and outcome is :passed { 1 } else { 0 }
    logbook.stages_passed(person) == was.stages_passed(person) + advance
  }

  claim if was.is_in_order() { logbook.is_in_order() }

  if day != date {
    if day < schedule.months_after(today, -12) { fail calls.invalid("That's over a year ago.") }
    schedule.move(edit logbook, date, day, today)
  }

  // A move changes no record, so the day is judged by the attempts that were there before.
  prove every other: Date {
    logbook.is_attempted(learner_id, other) == was.is_attempted(learner_id, other)
  }

  logbook.record(
    learner_id,
    day,
    outcome,
    remark,
    listed_for: if day == date { none } else { date },
  )
}

fn check_in_time(day: Date, today: Date, last_day: Date) {
  if day > today { fail calls.invalid("That day hasn't come yet.") }
  if day > last_day { fail calls.invalid("That's after your last day.") }
}

// ## Undoing

// Says what `undo` would do, and saves nothing.
export query preview_undo(user: User, db: State, now: Now, task_id: Text, date: Date) -> AfterUndo {
  var task = access.own_task(db, user, task_id)
  handover = access.own_handover(db, user)
  undo_in(edit task, db, handover, date, handover.today(now))
}

// Where an undo has to leave the occasion that's recorded on this date.
spec fn home_of(db: State, user: User, task_id: Str, date: Date, now: Moment) -> Date {
  listed = saved_occasion(db, task_id, date)?.record?.listed_for else return date
  handover = db.handovers.row(user.id) else return date
  if listed >= handover.today(now) and saved_occasion(db, task_id, listed) is none {
    listed
  } else {
    date
  }
}

// Whether `record` would accept the occasion on this date, for this learner, as done on that day.
spec fn may_record(
  db: State,
  user: User,
  task_id: Text,
  date: Date,
  learner_id: Text,
  day: Date,
  now: Moment,
) -> Bool {
  kind = saved_occasion(db, task_id, date)?.kind else return false
  any stage: Stage {
    is_fair(db, user, Attempt { task_id, date, kind, learner_id, stage }, day, now)
  }
}

export mutation undo(
  user: User,
  edit db: State,
  edit tx: Tx,
  seen: Seen<ShownRecord>,
  told: Seen<AfterUndo>,
) {
  spec shown = seen.value
  spec home = home_of(old db, user, shown.task_id, shown.date, old tx.now)

  claim if succeeds { told.value.date == home }

  // If she's told that she can record it again, she can. If she's told that she can't, she can't.
  claim if succeeds and saved_occasion(old db, shown.task_id, shown.date)?.record is some(undone) {
    (id, again) = (shown.task_id, told.value.again)
    (again is :possible)
        == may_record(db, user, id, home, undone.learner_id, shown.date, old tx.now)
      and (again is not :refused(_)) == any day: Date {
        may_record(db, user, id, home, undone.learner_id, day, old tx.now)
      }
  }

  // The occasion isn't lost or relabeled, and no other changes.
  claim if succeeds {
    saved_occasion(old db, shown.task_id, shown.date) is some(was)
      and saved_occasion(db, shown.task_id, home) == Occasion { kind: was.kind }
  }

  claim if succeeds {
    every other: Date {
      other == home
        or saved_occasion(db, shown.task_id, other)
          == if other == shown.date { none } else { saved_occasion(old db, shown.task_id, other) }
    }
  }

  ShownRecord { task_id, date, .. } = seen.value
  var task = access.own_task(db, user, task_id)
  handover = access.own_handover(db, user)
  if task.logbook.record_on(date) is some(saved) {
    result = progress.result_of(db, task, handover, saved)
    seen.check_unchanged(ShownRecord { task_id, date, result })
  }

  told.check_unchanged(
    undo_in(edit task, db, handover, date, handover.today(tx.now)),
    message: "This task has changed since you were asked. Press Undo to see what it would do now.",
  )
  access.save_own_task(edit db, user, task_id, task)
}

// Undoes a record, and returns what she has to be told of that.
fn undo_in(edit task: Task, db: State, handover: Handover, date: Date, today: Date) -> AfterUndo {
  claim if succeeds { task_rules.is_undo(old task, task, date) }
  claim if succeeds { task_rules.holds_places((old task).logbook, task.logbook) }

  (undone, home) = take_back(edit task.logbook, date, today)
  again: Again = if undone.learner_id != task.successor_id {
    :refused(:other_successor)
  } else if progress.is_vacant(db, task, handover) {
    :refused(:successor_left)
  } else {
    again_for(task.logbook, task.successor_id, home, date, today, handover.last_day)
  }

  AfterUndo { date: home, again }
}

// Clears a record, and puts its occasion back on the listed date if that's free and hasn't passed.
// Returns the record, and the date that its occasion is left on.
fn take_back(edit logbook: Logbook, date: Date, today: Date) -> (Record, Date) {
  spec was = old logbook
  claim succeeds == was.may_undo(date)
  claim if succeeds { was.record_on(date) == result.0 }
  claim if succeeds {
    first = result.0.listed_for else date
    result.1 == if first >= today and not was.occasions.has(first) { first } else { date }
  }

  claim if succeeds {
    logbook.occasions.get(result.1) == Occasion { kind: was.occasions[date].kind }
  }

  claim if succeeds {
    every other: Date {
      other == result.1
        or logbook.occasions.get(other)
          == if other == date { none } else { was.occasions.get(other) }
    }
  }

  claim if succeeds {
    every other: Date {
      logbook.record_on(other) == if other == date { none } else { was.record_on(other) }
    }
  }

  claim if succeeds { task_rules.holds_places(was, logbook) }
  claim every person: Text { logbook.stages_passed(person) <= was.stages_passed(person) }
  claim if was.is_in_order() { logbook.is_in_order() }

  undone = logbook.undo(date)
  listed = undone.listed_for else return (undone, date)
  if listed < today or logbook.occasions.has(listed) { return (undone, date) }
  kind = logbook.occasions[date].kind
  logbook.remove(date)
  logbook.add(listed, kind)
  (undone, listed)
}

// Whether the unrecorded occasion on `date` could be recorded, as done on `done_on` or another day.
fn again_for(
  logbook: Logbook,
  learner_id: Str,
  date: Date,
  done_on: Date,
  today: Date,
  last_day: Date,
) -> Again {
  proved require logbook.is_unrecorded(date)
  spec is_learning = logbook.sign_off_count(learner_id) < 3
  claim (result is :possible)
    == (is_learning and may_be_done_on(logbook, learner_id, date, done_on, today, last_day))
  claim (result is not :refused(_))
    == (is_learning and any day: Date {
      may_be_done_on(logbook, learner_id, date, day, today, last_day)
    })

  latest = logbook.latest_attempt(learner_id)
  if latest is some(later) and later > date {
    is_signed_off = logbook.occasions[later].advances(learner_id)
    return :refused(if is_signed_off { :later_sign_off } else { :later_attempt })
  }

  if logbook.next_stage(learner_id) is none { return :refused(:handed_over) }
  if last_day < date <= today { return :refused(:too_late) }
  if date > today and not logbook.early_dates(today).has(date) { return :refused(:not_next) }

  // It can be done on its own date once that has come, or on a free day since the latest attempt.
  recent = schedule.months_after(today, -12).through(min(today, last_day))
  var days = recent.filter(
    day => not logbook.occasions.has(day) and (latest is not some(later) or later < day)
  )
  if date <= today { days.push(date) }
  if days.has(done_on) { return :possible }
  if days.is_empty() { return :refused(:no_free_day) }
  prove may_be_done_on(logbook, learner_id, date, days[0], today, last_day)
  :on_another_day
}
