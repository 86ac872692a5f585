// A task as the screens show it: how far its successor has come, and what each date is for.
import calls
import time { Date }
import ../share/outlook { Outlook }
import ../share/stages { Kind, Outcome, Stage, stage_count }
import ./account
import ./forecast { TimeLeft }
import ./forecast_rules {
  all_dates, dates_to_plan, is_entry_of, is_outlook_of, is_plan_of, same_dates, sign_off_dates,
  stages_kept, unrecorded_dates,
}
import ./logbook { Logbook, Record }
import ./state { Handover, State, Task }

pub data Progress {
  key id: Text,
  title: Text,
  successor_id: Text,
  successor: Text,
  stages_passed: Int,
  outlook: Outlook,
  entries: List<Entry>,  // by date
}

// `is_due` and `can_undo` say whether the engineer could record the occasion now, or undo its
// record.
pub data Entry { key date: Date, kind: Kind, standing: Standing, is_due: Bool, can_undo: Bool }

pub type Standing =
  | recorded(Result)
  | overdue                           // It has gone by, and could still be recorded.
  | before_takeover(successor: Text)  // So could this, but the task wasn't theirs then.
  | planned(Stage)
  | spare             // It's there in case an earlier one doesn't go well.
  | away(name: Text)  // It isn't counted on, but can be recorded if they came in after all.
  | unattended        // It's still to come, but the engineer can no longer sign off.
  | too_late          // It's after the last day.
  | successors_own    // The task has been handed over.
  | passed_over       // It wasn't recorded, and the learner has had a go since.

// `is_current` is false if it's about someone who is no longer the task's successor.
pub data Result {
  learner: Text,
  is_current: Bool,
  stage: Stage,
  outcome: Outcome,
  remark: Text,
  listed_for: Date?,
}

// All that a task's outlook and its dates depend on, apart from the task itself.
pub data Situation { time_left: TimeLeft, can_sign_off: Bool, is_vacant: Bool }

// Whether a task's successor has gone while the engineer was still here. What they had learned has
// gone with them.
pub fn is_vacant(db: State, task: Task, handover: Handover) -> Bool {
  db.leavers.get(task.successor_id) is some(left_at)
    and handover.today(left_at) <= handover.last_day
}

pub fn check_has_successor(db: State, task: Task, handover: Handover) {
  if is_vacant(db, task, handover) {
    fail calls.invalid("This task's successor has left. Give it to someone else first.")
  }
}

pub fn describe(db: State, id: Str, task: Task, situation: Situation) -> Progress {
  claim result.id == id and result.successor_id == task.successor_id
  claim is_outlook_of(result.outlook, task, situation)
  claim is_plan_of(result, task, situation)

  calendar = calendar_of(task, situation)
  dates = task.logbook.dates()
  proof same_dates(dates, all_dates(task.logbook))
  entries = dates.map(date => calendar.entry(db, task, situation, date))

  Progress {
    id,
    title: task.title,
    successor_id: task.successor_id,
    successor: account.name_of(db, task.successor_id),
    stages_passed: calendar.stages_passed,
    outlook: calendar.outlook,
    entries,
  }
}

pub fn result_of(db: State, task: Task, is_vacant: Bool, record: Record) -> Result {
  Result {
    learner: account.name_of(db, record.learner_id),
    is_current: record.learner_id == task.successor_id and not is_vacant,
    stage: record.stage,
    outcome: record.outcome,
    remark: record.remark,
    listed_for: record.listed_for,
  }
}

// A task's outlook, and what its records and its situation leave for its unrecorded dates.
data Calendar { outlook: Outlook, stages_passed: Int, latest_attempt: Date?, chances: List<Date> }

spec fn Calendar.is_of(self, task: Task, situation: Situation) -> Bool {
  @stages_passed == stages_kept(task, situation)
    and @chances == dates_to_plan(task, situation)
    and (situation.is_vacant or @latest_attempt == task.logbook.latest_attempt(task.successor_id))
}

fn calendar_of(task: Task, situation: Situation) -> Calendar {
  claim is_outlook_of(result.outlook, task, situation)
  claim result.is_of(task, situation)

  (logbook, learner_id) = (task.logbook, task.successor_id)
  proof same_dates(logbook.sign_off_dates(learner_id), sign_off_dates(logbook, learner_id))
  if not situation.is_vacant { return calendar_for(logbook, learner_id, situation) }

  afresh = calendar_for(logbook.unrecorded_part(), learner_id, situation)
  prove afresh.stages_passed == 0
  prove afresh.outlook.missing() == max(0, stage_count - afresh.chances.size)
  if situation.can_sign_off {
    proof same_dates(afresh.chances, unrecorded_dates(logbook, situation.time_left))
  }

  Calendar { ..afresh, outlook: :vacant(afresh.outlook.missing()) }
}

fn calendar_for(logbook: Logbook, learner_id: Str, situation: Situation) -> Calendar {
  Situation { time_left, can_sign_off, .. } = situation
  stages_passed = logbook.stages_passed(learner_id)
  is_stalled = not can_sign_off and stages_passed < stage_count
  Calendar {
    outlook: if is_stalled {
      :short(stage_count - stages_passed)
    } else {
      forecast.outlook_for(logbook, learner_id, time_left)
    },
    stages_passed,
    latest_attempt: logbook.latest_attempt(learner_id),
    chances: if is_stalled { [] } else { forecast.chances(logbook, learner_id, time_left) },
  }
}

fn Calendar.entry(self, db: State, task: Task, situation: Situation, date: Date) -> Entry {
  proved require @is_of(task, situation) and task.logbook.occasions.has(date)
  claim result.date == date and is_entry_of(result, task, situation)

  (occasion, today) = (task.logbook.occasions[date], situation.time_left.today)
  standing: Standing = match occasion.record {
    some(record) => :recorded(result_of(db, task, situation.is_vacant, record))
    none => @standing_of(db, task, situation, date)
  }

  // If today's occasion can be used, it's the first that can, so it's never a spare.
  prove if @chances.has(today) { @chances.find(today) == 0 }
  is_due = situation.can_sign_off
    and not situation.is_vacant
    and date <= today
    and standing is :overdue | :before_takeover(_) | :planned(_) | :away(_)
  Entry { date, kind: occasion.kind, standing, is_due, can_undo: task.logbook.may_undo(date) }
}

// An unrecorded date gets the first of these labels that fits it.
fn Calendar.standing_of(self, db: State, task: Task, situation: Situation, date: Date) -> Standing {
  if @chances.find(date) is some(position) {
    stage = Stage.all.get(@stages_passed + position) else return :spare
    return :planned(stage)
  }

  TimeLeft { today, last_day, away } = situation.time_left
  if @latest_attempt is some(latest) and date < latest { return :passed_over }
  if @stages_passed >= stage_count { return :successors_own }
  if date > last_day { return :too_late }
  if date >= today and not situation.can_sign_off { return :unattended }
  if away.who(date) is some(name) { return :away(name) }
  if task.taken_over_on is some(day) and date < day {
    return :before_takeover(account.name_of(db, task.successor_id))
  }

  :overdue
}
