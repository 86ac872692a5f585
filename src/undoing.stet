// Undoing a record that was a mistake, and working out what she's told before she agrees to that.
import time { Date }
import ./logbook { Logbook, Occasion, Record }
import ./progress { Result }
import ./record_rules { may_be_done_on }
import ./schedule
import ./state { Handover, State, Task }
import ./task_rules

pub data ShownRecord { task_id: Text, date: Date, result: Result }

// What she's told before she undoes a record. `date` is where its occasion will be.
pub data AfterUndo { date: Date, again: Again }

// Whether she could then record that occasion for the same person.
pub type Again =
  | possible
  | on_another_day  // but not as done on the day that its record is for
  | refused(Obstacle)

pub type Obstacle =
  | other_successor
  | successor_left
  | later_sign_off
  | later_attempt  // It needs another go.
  | handed_over
  | too_late     // Its date has come, and is after her last day.
  | not_next     // Its date is to come, and isn't the first of its kind.
  | no_free_day  // It could be recorded early, but not as done on any day.

// Undoes a record, and returns what she has to be told of that.
pub fn undo_and_explain(
  edit task: Task,
  db: State,
  handover: Handover,
  date: Date,
  today: Date,
) -> AfterUndo {
  claim if succeeds { task_rules.is_undo(old task, task, date) }
  claim if succeeds { task_rules.holds_places((old task).logbook, task.logbook) }

  (undone, home) = clear_and_put_back(edit task.logbook, date, today)
  again: Again = if undone.learner_id != task.successor_id {
    :refused(:other_successor)
  } else if progress.is_vacant(db, task, handover) {
    :refused(:successor_left)
  } else {
    again_for(task.logbook, task.successor_id, home, date, today, handover.last_day)
  }

  AfterUndo { date: home, again }
}

// Clears a record, and puts its occasion back on the listed date if that's free and hasn't passed.
// Returns the record, and the date that its occasion is left on.
fn clear_and_put_back(edit logbook: Logbook, date: Date, today: Date) -> (Record, Date) {
  spec was = old logbook
  claim succeeds == was.may_undo(date)
  claim if succeeds { was.record_on(date) == result.0 }
  claim if succeeds {
    first = result.0.listed_for else date
    result.1 == if first >= today and not was.occasions.has(first) { first } else { date }
  }

  claim if succeeds {
    logbook.occasions.get(result.1) == Occasion { kind: was.occasions[date].kind }
  }

  claim if succeeds {
    every other: Date {
      other == result.1
        or logbook.occasions.get(other)
          == if other == date { none } else { was.occasions.get(other) }
    }
  }

  claim if succeeds { task_rules.holds_places(was, logbook) }
  claim every person: Text { logbook.stages_passed(person) <= was.stages_passed(person) }
  claim if was.is_in_order() { logbook.is_in_order() }

  undone = logbook.clear_record(date)
  if undone.outcome is :passed {
    proof task_rules.last_attempt_is_behind_none(was, undone.learner_id, date)
  }

  listed = undone.listed_for else return (undone, date)
  if listed < today or logbook.occasions.has(listed) { return (undone, date) }

  // `schedule.move` refuses a date that's over ten years ahead, as this one may be if the clock has
  // been put back. That mustn't stop an undo.
  kind = logbook.occasions[date].kind
  logbook.remove(date)
  logbook.add(listed, kind)
  prove every other: Date {
    other == date or logbook.record_on(other) == was.record_on(other)
  }

  (undone, listed)
}

// Whether the unrecorded occasion on `date` could be recorded, as done on `done_on` or another day.
fn again_for(
  logbook: Logbook,
  learner_id: Str,
  date: Date,
  done_on: Date,
  today: Date,
  last_day: Date,
) -> Again {
  proved require logbook.is_unrecorded(date)
  spec is_learning = logbook.sign_off_count(learner_id) < 3
  claim (result is :possible)
    == (is_learning and may_be_done_on(logbook, learner_id, date, done_on, today, last_day))
  claim (result is not :refused(_))
    == (is_learning and any day: Date {
      may_be_done_on(logbook, learner_id, date, day, today, last_day)
    })

  latest = logbook.latest_attempt(learner_id)
  if latest is some(later) and later > date {
    is_signed_off = logbook.occasions[later].advances(learner_id)
    return :refused(if is_signed_off { :later_sign_off } else { :later_attempt })
  }

  if logbook.next_stage(learner_id) is none { return :refused(:handed_over) }
  if last_day < date <= today { return :refused(:too_late) }
  if date > today and not logbook.early_dates(today).has(date) { return :refused(:not_next) }

  // It can be done on its own date once that has come, or on a free day since the latest attempt.
  recent = schedule.months_after(today, -12).through(min(today, last_day))
  var days = recent.filter(
    day => not logbook.occasions.has(day) and (latest is not some(later) or later < day)
  )
  if date <= today { days.push(date) }
  if days.has(done_on) { return :possible }
  if days.is_empty() { return :refused(:no_free_day) }
  prove may_be_done_on(logbook, learner_id, date, days[0], today, last_day)
  :on_another_day
}
