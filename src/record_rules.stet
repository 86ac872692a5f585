// Which records have to be accepted, and where an undo has to leave an occasion, in the words of
// NOTES.md. Only claims call these.
import time { Date }
import server/backend { User }
import ../share/stages { Stage }
import ./access
import ./forecast_rules
import ./logbook { Logbook }
import ./records { Attempt }
import ./state { State }
import ./task_rules { saved_occasion }

// Whether this is the engineer's own task, and the attempt is its successor's next, at an occasion
// that can be recorded on that day.
pub spec fn is_fair(db: State, user: User, attempt: Attempt, day: Date, now: Moment) -> Bool {
  stored = db.tasks.row(attempt.task_id) else return false
  task = task_rules.task_in(stored) else return false
  handover = db.handovers.row(user.id) else return false
  (today, last_day) = (handover.today(now), handover.last_day)
  access.is_engineer_of(user, stored.owner)
    and attempt.learner_id == task.successor_id
    and Int(attempt.stage) == task.logbook.sign_off_count(task.successor_id)
    and not forecast_rules.has_left(db, task, handover)
    and task.logbook.kind_on(attempt.date) == attempt.kind
    and may_be_done_on(task.logbook, task.successor_id, attempt.date, day, today, last_day)
}

pub spec fn may_be_done_on(
  logbook: Logbook,
  learner_id: Str,
  date: Date,
  day: Date,
  today: Date,
  last_day: Date,
) -> Bool {
  logbook.is_unrecorded(date)
    and forecast_rules.follows_attempts(logbook, learner_id, date)
    and (date <= min(today, last_day) or logbook.is_next_after(today, date))
    and day <= min(today, last_day)
    and (day == date or may_move_to(logbook, learner_id, day, today))
}

pub spec fn may_move_to(logbook: Logbook, learner_id: Str, day: Date, today: Date) -> Bool {
  today.plus_months(-12) is some(year_ago)
    and year_ago <= day
    and not logbook.occasions.has(day)
    and forecast_rules.follows_attempts(logbook, learner_id, day)
}

// Where an undo has to leave the occasion that's recorded on this date.
pub spec fn home_of(db: State, user: User, task_id: Str, date: Date, now: Moment) -> Date {
  listed = saved_occasion(db, task_id, date)?.record?.listed_for else return date
  handover = db.handovers.row(user.id) else return date
  if listed >= handover.today(now) and saved_occasion(db, task_id, listed) is none {
    listed
  } else {
    date
  }
}

// Whether `record` would accept the occasion on this date, for this learner, as done on that day.
pub spec fn would_accept(
  db: State,
  user: User,
  task_id: Text,
  date: Date,
  learner_id: Text,
  day: Date,
  now: Moment,
) -> Bool {
  kind = saved_occasion(db, task_id, date)?.kind else return false
  any stage: Stage {
    is_fair(db, user, Attempt { task_id, date, kind, learner_id, stage }, day, now)
  }
}
