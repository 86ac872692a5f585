// A task as the screens show it: how far its successor has come, and what each date is for.
import time { Date }
import ../share/stages { Kind, Outcome, Stage, stage_count }
import ./account
import ./forecast { Outlook }
import ./logbook { Record }
import ./state { State, Task }

pub data Progress {
  key id: Text,
  title: Text,
  successor_id: Text,
  successor: Text,
  stages_passed: Int,
  outlook: Outlook,
  entries: List<Entry>,  // by date
}

// `is_due` and `can_undo` say whether the engineer could record the occasion now, or undo its
// record.
pub data Entry { key date: Date, kind: Kind, standing: Standing, is_due: Bool, can_undo: Bool }

pub type Standing =
  | recorded(Result)
  | overdue  // It has gone by, and could still be recorded.
  | planned(Stage)
  | spare           // It's there in case an earlier one doesn't go well.
  | too_late        // It's after the last day.
  | successors_own  // The task has been handed over.
  | passed_over     // It wasn't recorded, and a later one has been signed off.

// `is_current` is false if it's about someone who is no longer the task's successor.
pub data Result { learner: Text, is_current: Bool, stage: Stage, outcome: Outcome, remark: Text }

pub fn describe(db: State, id: Str, task: Task, today: Date, last_day: Date) -> Progress {
  (logbook, learner_id) = (task.logbook, task.successor_id)
  calendar = Calendar {
    stages_passed: logbook.stages_passed(learner_id),
    latest_sign_off: logbook.sign_off_dates(learner_id).max(),
    chances: forecast.chances(logbook, learner_id, today, last_day),
    last_day,
  }

  entries = logbook.dates().map(date => {
    occasion = logbook.occasions[date]
    standing: Standing = match occasion.record {
      some(record) => :recorded(result_of(db, task, record))
      none => calendar.standing_of(date)
    }

    is_due = standing is :overdue or (date == today and standing is :planned(_))
    Entry { date, kind: occasion.kind, standing, is_due, can_undo: logbook.may_undo(date) }
  })

  Progress {
    id,
    title: task.title,
    successor_id: task.successor_id,
    successor: account.name_of(db, task.successor_id),
    stages_passed: calendar.stages_passed,
    outlook: forecast.outlook(logbook, learner_id, today, last_day),
    entries,
  }
}

pub fn result_of(db: State, task: Task, record: Record) -> Result {
  Result {
    learner: account.name_of(db, record.learner_id),
    is_current: record.learner_id == task.successor_id,
    stage: record.stage,
    outcome: record.outcome,
    remark: record.remark,
  }
}

// What decides the standing of a task's unrecorded dates.
data Calendar { stages_passed: Int, latest_sign_off: Date?, chances: List<Date>, last_day: Date }

fn Calendar.standing_of(self, date: Date) -> Standing {
  if @chances.find(date) is some(position) {
    stage = Stage.all.get(@stages_passed + position) else return :spare
    return :planned(stage)
  }

  if @latest_sign_off is some(signed) and date < signed { return :passed_over }
  if @stages_passed >= stage_count { return :successors_own }
  if date > @last_day { :too_late } else { :overdue }
}
