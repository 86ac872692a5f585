// A task as the screens show it: how far its successor has come, and what each date is for.
import time { Date }
import ../share/stages { Kind, Outcome, Stage, stage_count }
import ./account
import ./forecast { Outlook }
import ./state { State, Task }

pub data Progress {
  key id: Text,
  title: Text,
  successor_id: Text,
  successor: Text,
  stages_passed: Int,
  outlook: Outlook,
  entries: List<Entry>,  // by date
}

pub data Entry { key date: Date, kind: Kind, standing: Standing }

pub type Standing =
  | recorded(Result)
  | overdue  // It has gone by, and could still be recorded.
  | planned(Stage)
  | spare           // It's there in case an earlier one doesn't go well.
  | too_late        // It's after the last day.
  | successors_own  // The task has been handed over.
  | passed_over     // It wasn't recorded, and a later one has been signed off.

// `is_current` is false if it's about someone who is no longer the task's successor.
pub data Result { learner: Text, is_current: Bool, stage: Stage, outcome: Outcome, remark: Text }

pub fn describe(db: State, id: Str, task: Task, today: Date, last_day: Date) -> Progress {
  (logbook, learner_id) = (task.logbook, task.successor_id)
  stages_passed = logbook.stages_passed(learner_id)
  chances = forecast.chances(logbook, learner_id, today, last_day)
  latest_sign_off = logbook.sign_off_dates(learner_id).max()

  var entries = List<Entry>()
  for date in logbook.dates() {
    standing: Standing = if logbook.record_on(date) is some(record) {
      :recorded(Result {
        learner: account.name_of(db, record.learner_id),
        is_current: record.learner_id == learner_id,
        stage: record.stage,
        outcome: record.outcome,
        remark: record.remark,
      })
    } else if chances.find(date) is some(position) {
      if Stage.all.get(stages_passed + position) is some(stage) { :planned(stage) } else { :spare }
    } else if latest_sign_off is some(signed) and date < signed {
      :passed_over
    } else if stages_passed >= stage_count {
      :successors_own
    } else if date > last_day {
      :too_late
    } else {
      :overdue
    }

    entries.push(Entry { date, kind: logbook.occasions[date].kind, standing })
  }

  Progress {
    id,
    title: task.title,
    successor_id: task.successor_id,
    successor: account.name_of(db, task.successor_id),
    stages_passed,
    outlook: forecast.outlook(logbook, learner_id, today, last_day),
    entries,
  }
}
