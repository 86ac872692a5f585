// A task as the screens show it: how far its successor has come, and what each date is for.
import calls
import time { Date }
import ../share/away { Away }
import ../share/outlook { Outlook }
import ../share/stages { Kind, Outcome, Stage, stage_count }
import ./account
import ./forecast { TimeLeft }
import ./forecast_rules {
  all_dates, dates_to_plan, has_left, is_entry_of, is_outlook_of, is_plan_of, same_dates,
  sign_off_dates, stages_kept, unrecorded_dates,
}
import ./logbook { Logbook, Record }
import ./state { Handover, State, Task }

pub data Progress {
  key id: Text,
  title: Text,
  successor_id: Text,
  successor: Text,
  stages_passed: Int,
  outlook: Outlook,
  entries: List<Entry>,  // by date
}

// `is_due` and `can_undo` say whether the engineer could record the occasion now, or undo its
// record.
pub data Entry { key date: Date, kind: Kind, standing: Standing, is_due: Bool, can_undo: Bool }

pub type Standing =
  | recorded(Result)
  | overdue                           // It has gone by, and could still be recorded.
  | before_takeover(successor: Text)  // So could this, but the task wasn't theirs then.
  | planned(Stage)
  | spare             // It's there in case an earlier one doesn't go well.
  | away(name: Text)  // It isn't counted on, but can be recorded if they came in after all.
  | unattended        // It's still to come, but the engineer can no longer sign off.
  | too_late          // It's after the last day.
  | successors_own    // The task has been handed over.
  | passed_over       // It wasn't recorded, and the learner has had a go since.

// `is_current` is false if it's about someone who is no longer the task's successor.
pub data Result {
  learner: Text,
  is_current: Bool,
  stage: Stage,
  outcome: Outcome,
  remark: Text,
  listed_for: Date?,
}

// Whether a task's successor has gone while the engineer was still here. What they had learned has
// gone with them.
pub fn is_vacant(db: State, task: Task, handover: Handover) -> Bool {
  db.leavers.get(task.successor_id) is some(left_at)
    and handover.today(left_at) <= handover.last_day
}

pub fn check_has_successor(db: State, task: Task, handover: Handover) {
  if is_vacant(db, task, handover) {
    fail calls.invalid("This task's successor has left. Give it to someone else first.")
  }
}

pub fn describe(
  db: State,
  id: Str,
  task: Task,
  handover: Handover,
  today: Date,
  can_sign_off: Bool,
  away: Away,
) -> Progress {
  claim result.id == id and result.successor_id == task.successor_id
  claim is_outlook_of(result.outlook, db, task, handover, today, can_sign_off, away)
  claim is_plan_of(result, db, task, handover, today, can_sign_off, away)

  calendar = calendar_of(db, task, handover, today, can_sign_off, away)
  dates = task.logbook.dates()
  proof same_dates(dates, all_dates(task.logbook))
  entries = dates.map(date => calendar.entry(db, task, handover, today, can_sign_off, away, date))

  Progress {
    id,
    title: task.title,
    successor_id: task.successor_id,
    successor: account.name_of(db, task.successor_id),
    stages_passed: calendar.stages_passed,
    outlook: calendar.outlook,
    entries,
  }
}

pub fn result_of(db: State, task: Task, handover: Handover, record: Record) -> Result {
  Result {
    learner: account.name_of(db, record.learner_id),
    is_current: record.learner_id == task.successor_id and not is_vacant(db, task, handover),
    stage: record.stage,
    outcome: record.outcome,
    remark: record.remark,
    listed_for: record.listed_for,
  }
}

// A task's outlook, and what decides the standing of its unrecorded dates.
data Calendar {
  outlook: Outlook,
  stages_passed: Int,
  latest_attempt: Date?,
  chances: List<Date>,
  today: Date,
  last_day: Date,
}

spec fn Calendar.is_of(
  self,
  db: State,
  task: Task,
  handover: Handover,
  today: Date,
  can_sign_off: Bool,
  away: Away,
) -> Bool {
  (logbook, learner_id) = (task.logbook, task.successor_id)
  @stages_passed == stages_kept(db, task, handover)
    and @chances == dates_to_plan(db, task, handover, today, can_sign_off, away)
    and (@today, @last_day) == (today, handover.last_day)
    and (@outlook is :vacant(_)) == has_left(db, task, handover)
    and (@outlook is :vacant(_) or @latest_attempt == logbook.latest_attempt(learner_id))
}

fn calendar_of(
  db: State,
  task: Task,
  handover: Handover,
  today: Date,
  can_sign_off: Bool,
  away: Away,
) -> Calendar {
  claim is_outlook_of(result.outlook, db, task, handover, today, can_sign_off, away)
  claim result.is_of(db, task, handover, today, can_sign_off, away)

  (logbook, learner_id, last_day) = (task.logbook, task.successor_id, handover.last_day)
  proof same_dates(logbook.sign_off_dates(learner_id), sign_off_dates(logbook, learner_id))
  if not is_vacant(db, task, handover) {
    return calendar_for(logbook, learner_id, today, last_day, can_sign_off, away)
  }

  afresh = calendar_for(logbook.unrecorded_part(), learner_id, today, last_day, can_sign_off, away)
  prove afresh.stages_passed == 0
  prove afresh.outlook.missing() == max(0, stage_count - afresh.chances.size)
  if can_sign_off {
    proof same_dates(afresh.chances, unrecorded_dates(logbook, TimeLeft { today, last_day, away }))
  }

  Calendar { ..afresh, outlook: :vacant(afresh.outlook.missing()) }
}

fn calendar_for(
  logbook: Logbook,
  learner_id: Str,
  today: Date,
  last_day: Date,
  can_sign_off: Bool,
  away: Away,
) -> Calendar {
  stages_passed = logbook.stages_passed(learner_id)
  is_stalled = not can_sign_off and stages_passed < stage_count
  Calendar {
    outlook: if is_stalled {
      :short(stage_count - stages_passed)
    } else {
      forecast.outlook_for(logbook, learner_id, TimeLeft { today, last_day, away })
    },
    stages_passed,
    latest_attempt: logbook.latest_attempt(learner_id),
    chances: if is_stalled {
      []
    } else {
      forecast.chances(logbook, learner_id, TimeLeft { today, last_day, away })
    },
    today,
    last_day,
  }
}

fn Calendar.entry(
  self,
  db: State,
  task: Task,
  handover: Handover,
  today: Date,
  can_sign_off: Bool,
  away: Away,
  date: Date,
) -> Entry {
  proved require @is_of(db, task, handover, today, can_sign_off, away)
    and task.logbook.occasions.has(date)
  claim result.date == date and is_entry_of(result, db, task, handover, today, can_sign_off, away)

  occasion = task.logbook.occasions[date]
  standing: Standing = match occasion.record {
    some(record) => :recorded(result_of(db, task, handover, record))
    none => match @standing_of(date, can_sign_off, away) {
      :overdue if task.taken_over_on is some(day) and date < day =>
        :before_takeover(account.name_of(db, task.successor_id))
      other => other
    }
  }

  // If today's occasion can be used, it's the first that can, so it's never a spare.
  prove if @chances.has(today) { @chances.find(today) == 0 }
  is_due = can_sign_off
    and @outlook is not :vacant(_)
    and date <= today
    and standing is :overdue | :before_takeover(_) | :planned(_) | :away(_)
  Entry { date, kind: occasion.kind, standing, is_due, can_undo: task.logbook.may_undo(date) }
}

fn Calendar.standing_of(self, date: Date, can_sign_off: Bool, away: Away) -> Standing {
  if @chances.find(date) is some(position) {
    stage = Stage.all.get(@stages_passed + position) else return :spare
    return :planned(stage)
  }

  if @latest_attempt is some(latest) and date < latest { return :passed_over }
  if @stages_passed >= stage_count { return :successors_own }
  if date > @last_day { return :too_late }
  if date >= @today and not can_sign_off { return :unattended }
  if away.who(date) is some(name) { :away(name) } else { :overdue }
}
