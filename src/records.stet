// Recording how an occasion went, and undoing a record that was a mistake.
import calls { Seen }
import time { Date }
import server/backend { Tx, User }
import ../share/stages { Outcome, Remark, Stage }
import ./access
import ./forecast_rules
import ./logbook { Record }
import ./progress { Result }
import ./state { State }
import ./task_rules

// What the engineer believes that she's signing. If the task now has another successor, or they've
// reached another stage, she's refused, and doesn't sign something that she hasn't read.
pub data Attempt { task_id: Text, date: Date, learner_id: Text, stage: Stage }

pub data ShownRecord { task_id: Text, date: Date, result: Result }

// Whether this is the engineer's own task, and the attempt is its successor's next, on a date that
// can be recorded.
spec fn is_fair(db: State, user: User, attempt: Attempt, now: Moment) -> Bool {
  stored = db.tasks.row(attempt.task_id) else return false
  task = task_rules.task_in(stored) else return false
  handover = db.handovers.row(user.id) else return false
  access.is_engineer_of(user, stored.owner)
    and attempt.learner_id == task.successor_id
    and Int(attempt.stage) == task.logbook.sign_off_count(task.successor_id)
    and not forecast_rules.has_left(db, task, handover)
    and forecast_rules.may_record(task, attempt.date, handover.today(now), handover.last_day)
}

spec fn saved_record(db: State, task_id: Str, date: Date) -> Record? {
  task_rules.task_in(db.tasks.row(task_id))?.logbook.occasions.get(date)?.record
}

export mutation record(
  user: User,
  edit db: State,
  edit tx: Tx,
  seen: Seen<Attempt>,
  outcome: Outcome,
  remark: Remark,
) {
  claim if succeeds {
    saved_record(db, seen.value.task_id, seen.value.date)
      == Record { learner_id: seen.value.learner_id, stage: seen.value.stage, outcome, remark }
  }

  claim succeeds == is_fair(old db, user, seen.value, old tx.now)

  Attempt { task_id, date, .. } = seen.value
  var task = access.own_task(db, user, task_id)
  handover = access.own_handover(db, user)
  progress.check_has_successor(db, task, handover)
  learner_id = copy task.successor_id
  stage = task.logbook.stage_to_record(learner_id, date)
  if date > handover.today(tx.now) { fail calls.invalid("That day hasn't come yet.") }
  if date > handover.last_day { fail calls.invalid("That's after your last day.") }
  seen.check_unchanged(
    Attempt { task_id, date, learner_id, stage },
    message: "This task's stage or successor has changed. Close this, and look at it again.",
  )

  task.logbook.record(learner_id, date, outcome, remark)
  access.save_own_task(edit db, user, task_id, task)
}

export mutation undo(user: User, edit db: State, seen: Seen<ShownRecord>) {
  ShownRecord { task_id, date, .. } = seen.value
  var task = access.own_task(db, user, task_id)
  if task.logbook.record_on(date) is some(saved) {
    result = progress.result_of(db, task, access.own_handover(db, user), saved)
    seen.check_unchanged(ShownRecord { task_id, date, result })
  }

  task.logbook.undo(date)
  access.save_own_task(edit db, user, task_id, task)
}
