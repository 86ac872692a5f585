// A task as the screens show it: how far its successor has come, and what each date is for.
import calls
import time { Date }
import ../share/outlook { Outlook }
import ../share/stages { Kind, Outcome, Stage, stage_count }
import ./account
import ./forecast
import ./forecast_rules { all_dates, is_outlook_of, is_plan_of, same_dates, unrecorded_dates }
import ./logbook { Logbook, Record }
import ./state { Handover, State, Task }

pub data Progress {
  key id: Text,
  title: Text,
  successor_id: Text,
  successor: Text,
  stages_passed: Int,
  outlook: Outlook,
  entries: List<Entry>,  // by date
}

// `is_due` and `can_undo` say whether the engineer could record the occasion now, or undo its
// record.
pub data Entry { key date: Date, kind: Kind, standing: Standing, is_due: Bool, can_undo: Bool }

pub type Standing =
  | recorded(Result)
  | overdue  // It has gone by, and could still be recorded.
  | planned(Stage)
  | spare           // It's there in case an earlier one doesn't go well.
  | too_late        // It's after the last day.
  | successors_own  // The task has been handed over.
  | passed_over     // It wasn't recorded, and a later one has been signed off.

// `is_current` is false if it's about someone who is no longer the task's successor.
pub data Result { learner: Text, is_current: Bool, stage: Stage, outcome: Outcome, remark: Text }

// Whether a task's successor has gone while the engineer was still here. What they had learned has
// gone with them.
fn is_vacant(db: State, task: Task, handover: Handover) -> Bool {
  db.leavers.get(task.successor_id) is some(left_at)
    and handover.today(left_at) <= handover.last_day
}

pub fn check_has_successor(db: State, task: Task, handover: Handover) {
  if is_vacant(db, task, handover) {
    fail calls.invalid("This task's successor has left. Give it to someone else first.")
  }
}

pub fn describe(db: State, id: Str, task: Task, handover: Handover, today: Date) -> Progress {
  claim result.id == id and result.successor_id == task.successor_id
  claim is_outlook_of(result.outlook, db, task, handover, today)
  claim is_plan_of(result, db, task, handover, today)

  (logbook, last_day, has_left) = (task.logbook, handover.last_day, is_vacant(db, task, handover))
  calendar = if has_left {
    calendar_for(logbook.unrecorded_part(), task.successor_id, today, last_day)
  } else {
    calendar_for(logbook, task.successor_id, today, last_day)
  }

  if has_left {
    proof same_dates(calendar.chances, unrecorded_dates(logbook, today, last_day))
  }

  proof same_dates(logbook.dates(), all_dates(logbook))
  prove if calendar.latest_sign_off is some(signed) {
    logbook.is_signed_off(task.successor_id, signed)
  }

  // If today's occasion can be used, it's the first that can, so it's never a spare.
  prove if calendar.chances.has(today) { calendar.chances.find(today) == 0 }

  entries = logbook.dates().map(date => {
    occasion = logbook.occasions[date]
    standing: Standing = match occasion.record {
      some(record) => :recorded(result_of(db, task, handover, record))
      none => calendar.standing_of(date)
    }

    is_due = not has_left and date <= today and standing is :overdue | :planned(_)
    Entry { date, kind: occasion.kind, standing, is_due, can_undo: logbook.may_undo(date) }
  })

  Progress {
    id,
    title: task.title,
    successor_id: task.successor_id,
    successor: account.name_of(db, task.successor_id),
    stages_passed: calendar.stages_passed,
    outlook: if has_left { :vacant(calendar.outlook.missing()) } else { calendar.outlook },
    entries,
  }
}

pub fn result_of(db: State, task: Task, handover: Handover, record: Record) -> Result {
  Result {
    learner: account.name_of(db, record.learner_id),
    is_current: record.learner_id == task.successor_id and not is_vacant(db, task, handover),
    stage: record.stage,
    outcome: record.outcome,
    remark: record.remark,
  }
}

// What decides the standing of a task's unrecorded dates.
data Calendar {
  outlook: Outlook,
  stages_passed: Int,
  latest_sign_off: Date?,
  chances: List<Date>,
  last_day: Date,
}

fn calendar_for(logbook: Logbook, learner_id: Str, today: Date, last_day: Date) -> Calendar {
  Calendar {
    outlook: forecast.outlook_for(logbook, learner_id, today, last_day),
    stages_passed: logbook.stages_passed(learner_id),
    latest_sign_off: logbook.sign_off_dates(learner_id).max(),
    chances: forecast.chances(logbook, learner_id, today, last_day),
    last_day,
  }
}

fn Calendar.standing_of(self, date: Date) -> Standing {
  if @chances.find(date) is some(position) {
    stage = Stage.all.get(@stages_passed + position) else return :spare
    return :planned(stage)
  }

  if @latest_sign_off is some(signed) and date < signed { return :passed_over }
  if @stages_passed >= stage_count { return :successors_own }
  if date > @last_day { :too_late } else { :overdue }
}
