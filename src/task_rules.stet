// What `State.rules` asks of each change to a task, or to the last day that its records depend on.
import time { Date }
import server/private_rows { Private }
import ./logbook { Logbook, Occasion, Record }
import ./state { Handover, State, Task }

pub fn teaches_others(before: State, after: State, user_id: Str) -> Bool {
  all_edits(before, after, (was, task) => {
    task.successor_id != user_id
      and task.logbook.stages_passed(user_id) <= was.logbook.stages_passed(user_id)
  })
}

// An occasion that was recorded is still there, with the same record unless that has been undone.
pub fn keeps_records(before: State, after: State) -> Bool {
  all_edits(before, after, (was, task) => was.logbook.occasions.all((date, earlier) => {
    earlier.record is none
      or task.logbook.record_on(date) == earlier.record
      or is_undo(was, task, date)
  }))
}

// An undo clears one record, may put its occasion back on a listed date that's free, and leaves the
// rest of the task alone. So a record can't go as a side effect of a change to the dates, to the
// successor or to another record.
pub fn is_undo(was: Task, task: Task, date: Date) -> Bool {
  (earlier, later) = (was.logbook.occasions, task.logbook.occasions)
  undone = earlier.get(date) else return false
  home = if later.has(date) { date } else { undone.record?.listed_for else return false }
  Task { ..task, logbook: Logbook {} } == Task { ..was, logbook: Logbook {} }
    and (home == date or not earlier.has(home))
    and later.get(home) == Occasion { kind: undone.kind }
    and earlier.all((other, occasion) => other == date or later.get(other) == occasion)
    and later.all((other, _) => other == home or earlier.has(other))
}

// A rehearsal stays one while it has a record, and as it gets or loses one. So does a real date.
pub fn keeps_kinds(before: State, after: State) -> Bool {
  all_edits(before, after, (was, task) => task.logbook.occasions.all((date, occasion) => {
    earlier = was.logbook.occasions.get(date) else return true
    occasion.kind == earlier.kind or (earlier.record is none and occasion.record is none)
  }))
}

// A task's new records are all about its successor.
pub fn records_successor(before: State, after: State) -> Bool {
  all_edits(before, after, (was, task) => task.logbook.occasions.all((date, occasion) => {
    record = occasion.record else return true
    was.logbook.record_on(date) is not none or record.learner_id == task.successor_id
  }))
}

// Nobody else can advance at all, since no new record is about them.
pub fn advances_one_stage(before: State, after: State) -> Bool {
  all_edits(before, after, (was, task) => {
    learner_id = task.successor_id
    task.logbook.stages_passed(learner_id) <= was.logbook.stages_passed(learner_id) + 1
  })
}

pub fn keeps_order(before: State, after: State) -> Bool {
  all_edits(
    before,
    after,
    (was, task) => task.logbook.is_in_order() or not was.logbook.is_in_order(),
  )
}

// An attempt that needs another go holds its place. For an earlier day, its learner gets no new
// record and loses no sign-off.
pub fn keeps_places(before: State, after: State) -> Bool {
  all_edits(before, after, (was, task) => holds_places(was.logbook, task.logbook))
}

pub fn holds_places(was: Logbook, logbook: Logbook) -> Bool {
  adds_none = logbook.occasions.all((date, occasion) => {
    added = occasion.record else return true
    was.record_on(date) is not none or not is_behind_failure(was, date, added)
  })

  // Each sign-off is looked for where it was, since an undo may move its occasion.
  adds_none and was.occasions.all((date, occasion) => {
    record = occasion.record else return true
    record.outcome is not :passed
      or logbook.record_on(date) is not none
      or not is_behind_failure(was, date, record)
  })
}

fn is_behind_failure(logbook: Logbook, date: Date, record: Record) -> Bool {
  logbook.occasions.any((later, occasion) => {
    later > date
      and occasion.record is some(attempt)
      and attempt.learner_id == record.learner_id
      and attempt.outcome is :needs_another_go
  })
}

// Takes a proof from `is_attempted`, which claims use, to the words of the rule above.
pub proof fn last_attempt_is_behind_none(logbook: Logbook, learner_id: Str, date: Date) {
  require every later: Date { later <= date or not logbook.is_attempted(learner_id, later) }
  claim every record: Record {
    record.learner_id != learner_id or not is_behind_failure(logbook, date, record)
  }
}

pub fn records_in_time(before: State, after: State, handover: Handover?, now: Moment) -> Bool {
  all_edits(before, after, (was, task) => task.logbook.occasions.all((date, occasion) => {
    if occasion.record is none or was.logbook.record_on(date) is not none { return true }
    handover is some(hers) and date <= hers.today(now) and date <= hers.last_day
  }))
}

pub fn dates_takeovers(before: State, after: State, handover: Handover?, now: Moment) -> Bool {
  all_edits(before, after, (was, task) => {
    if task.successor_id == was.successor_id { return task.taken_over_on == was.taken_over_on }
    handover is some(hers) and task.taken_over_on == hers.today(now)
  })
}

// Only a last day that's brought forward can leave a record behind, so no other reads the tasks.
pub fn last_day_follows_records(before: State, after: State) -> Bool {
  after.handovers.all_changes(before.handovers, (engineer_id, was, handover) => {
    (some(earlier), some(hers)) = (was, handover) else return true
    if hers.last_day >= earlier.last_day { return true }
    after.tasks.all_with_key(it => it.engineer, engineer_id).values().all(stored => {
      task = opened(stored) else return true
      task.logbook.occasions.all(
        (date, occasion) => occasion.record is none or date <= hers.last_day
      )
    })
  })
}

// Tests each task that was added or edited, beside what it was. A new one had an empty logbook.
fn all_edits(before: State, after: State, holds: fn(Task, Task) -> Bool) -> Bool {
  after.tasks.all_changes(before.tasks, (_, old_row, new_row) => {
    task = opened(new_row) else return true
    holds(opened(old_row) else Task { ..task, logbook: Logbook {} }, task)
  })
}

// Tells a proof which task the rules will find in a row.
pub spec fn is_saved(db: State, id: Str, owner: Str, task: Task) -> Bool {
  db.tasks.row(id)?.owner == owner
    and opened(db.tasks.row(id)) is some(saved)
    and identical(saved, task)
}

pub spec fn task_in(row: Private<Task>?) -> Task? { opened(row) }

pub spec fn saved_occasion(db: State, task_id: Str, date: Date) -> Occasion? {
  task_in(db.tasks.row(task_id))?.logbook.occasions.get(date)
}

fn opened(row: Private<Task>?) -> Task? {
  stored = try row
  stored.read(private_rows.read_as(stored.owner))
}
