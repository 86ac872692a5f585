// What the screens have to say about a task, in the words of NOTES.md. Only claims call these. Of
// the code that they judge they call just `Handover.today`, which is only tested.
import time { Date }
import server/members { Members }
import ../share/away { Away, DaysAway }
import ../share/outlook { Outlook }
import ../share/stages { Stage }
import ./access { saved_days }
import ./forecast { TimeLeft }
import ./logbook { Logbook, is_rising }
import ./progress { Entry, Progress, Situation }
import ./roles { Role }
import ./state { Handover, State, Task }

// ## A task's situation, from the saved rows

pub spec fn situation_of(
  db: State,
  accounts: Members,
  now: Moment,
  engineer_id: Str,
  task: Task,
  handover: Handover,
) -> Situation {
  away = away_of(db, engineer_id, task, handover)
  Situation {
    time_left: TimeLeft { today: handover.today(now), last_day: handover.last_day, away },
    can_sign_off: is_in_post(accounts, engineer_id),
    is_vacant: has_left(db, task, handover),
  }
}

// Whether the engineer is still there to sign off: she isn't shut out, and has the role.
pub spec fn is_in_post(accounts: Members, engineer_id: Str) -> Bool {
  accounts.get(engineer_id)?.disabled == false
    and (accounts.get(engineer_id)?.role else 0) >= Role.engineer.rank()
}

pub spec fn has_left(db: State, task: Task, handover: Handover) -> Bool {
  db.leavers.row(task.successor_id) is some(left_at)
    and handover.today(left_at) <= handover.last_day
}

// For a task that needs a new successor, only her days away matter.
pub spec fn away_of(db: State, engineer_id: Str, task: Task, handover: Handover) -> Away {
  Away {
    engineer: days_of(db, engineer_id),
    successor: if has_left(db, task, handover) { none } else { days_of(db, task.successor_id) },
  }
}

pub spec fn days_of(db: State, person_id: Str) -> DaysAway {
  DaysAway {
    person_id,
    name: db.names.row(person_id) else "",
    stretches: saved_days(db, person_id),
  }
}

// ## Its outlook

pub spec fn is_outlook_of(outlook: Outlook, task: Task, situation: Situation) -> Bool {
  Situation { time_left, can_sign_off, is_vacant } = situation
  passed = sign_off_dates(task.logbook, task.successor_id).size
  if is_vacant {
    dates_left = unrecorded_dates(task.logbook, time_left)
    outlook is :vacant(missing)
      and missing == if can_sign_off { max(0, 3 - dates_left.size) } else { 3 }
  } else if can_sign_off or passed >= 3 {
    is_outlook_for(outlook, task.logbook, task.successor_id, time_left)
  } else {
    outlook is :short(missing) and missing == 3 - passed
  }
}

pub spec fn is_outlook_for(
  outlook: Outlook,
  logbook: Logbook,
  learner_id: Str,
  time_left: TimeLeft,
) -> Bool {
  sign_offs = sign_off_dates(logbook, learner_id)
  usable = usable_dates(logbook, learner_id, time_left)
  needed = 3 - sign_offs.size
  match outlook {
    :handed_over(on) => needed <= 0 and on == sign_offs[2]
    :on_track(on, spare) =>
      0 < needed <= usable.size and on == usable[needed - 1] and spare == usable.size - needed
    :short(missing) => missing > 0 and missing == needed - usable.size
    :vacant(_) => false
  }
}

// ## What each of its dates is for

// A task's stage and its dates, beside the outlook that they have to agree with.
pub spec fn is_plan_of(shown: Progress, task: Task, situation: Situation) -> Bool {
  shown.stages_passed == stages_kept(task, situation)
    and shown.entries.map(entry => entry.date) == all_dates(task.logbook)
    and every entry in shown.entries { is_entry_of(entry, task, situation) }
}

pub spec fn is_entry_of(entry: Entry, task: Task, situation: Situation) -> Bool {
  opaque

  is_due = situation.can_sign_off
    and not situation.is_vacant
    and may_record_as_listed(task, entry.date, situation.time_left)
  task.logbook.occasions.get(entry.date)?.kind == entry.kind
    and shows_record(entry, task.logbook)
    and plans_stage(entry, dates_to_plan(task, situation), stages_kept(task, situation))
    and entry.is_due == is_due
    and heeds_takeover(entry, task)
}

// No date from before its successor took over is called overdue, and no other is let off.
spec fn heeds_takeover(entry: Entry, task: Task) -> Bool {
  is_before = task.taken_over_on is some(day) and entry.date < day
  if is_before { entry.standing is not :overdue } else { entry.standing is not :before_takeover(_) }
}

// What a successor has learned goes with them.
pub spec fn stages_kept(task: Task, situation: Situation) -> Int {
  if situation.is_vacant { 0 } else { task.logbook.sign_off_count(task.successor_id) }
}

pub spec fn dates_to_plan(task: Task, situation: Situation) -> [Date] {
  if not situation.can_sign_off {
    []
  } else if situation.is_vacant {
    unrecorded_dates(task.logbook, situation.time_left)
  } else if task.logbook.sign_off_count(task.successor_id) < 3 {
    usable_dates(task.logbook, task.successor_id, situation.time_left)
  } else {
    []
  }
}

spec fn shows_record(entry: Entry, logbook: Logbook) -> Bool {
  match (entry.standing, logbook.occasions.get(entry.date)?.record) {
    (:recorded(shown), some(saved)) => shown.stage == saved.stage
      and shown.outcome == saved.outcome
      and shown.remark == saved.remark
      and shown.listed_for == saved.listed_for
    (:recorded(_), none) | (_, some(_)) => false
    else => true
  }
}

// The stages that are left take the usable dates in order, and no other date is given one.
spec fn plans_stage(entry: Entry, usable: [Date], passed: Int) -> Bool {
  every stage: Stage {
    place = Int(stage) - passed
    (entry.standing == :planned(stage))
      == (0 <= place < usable.size and usable[place] == entry.date)
  }
}

// Whether this date could be recorded as done on that same day, which may be a day away.
spec fn may_record_as_listed(task: Task, date: Date, time_left: TimeLeft) -> Bool {
  date <= time_left.today
    and date <= time_left.last_day
    and task.logbook.is_unrecorded(date)
    and task.logbook.sign_off_count(task.successor_id) < 3
    and follows_attempts(task.logbook, task.successor_id, date)
}

// ## Lists of dates

pub spec fn all_dates(logbook: Logbook) -> [Date] {
  claim is_rising(result)
  claim every date: Date { result.has(date) == logbook.occasions.has(date) }

  logbook.occasions.keys().sorted()
}

pub spec fn sign_off_dates(logbook: Logbook, learner_id: Str) -> [Date] {
  claim is_rising(result)
  claim every date: Date { result.has(date) == logbook.is_signed_off(learner_id, date) }

  all_dates(logbook).filter(date => logbook.is_signed_off(learner_id, date))
}

// Whether this is a day from today through her last, on which nobody is away.
pub spec fn is_within(date: Date, time_left: TimeLeft) -> Bool {
  time_left.today <= date <= time_left.last_day and not time_left.away.rules_out(date)
}

pub spec fn unrecorded_dates(logbook: Logbook, time_left: TimeLeft) -> [Date] {
  claim is_rising(result)
  claim every date: Date {
    result.has(date) == (is_within(date, time_left) and logbook.is_unrecorded(date))
  }

  all_dates(logbook).filter(date => is_within(date, time_left) and logbook.is_unrecorded(date))
}

// These are all the unrecorded dates, unless the clock has been put back to before an attempt.
pub spec fn usable_dates(logbook: Logbook, learner_id: Str, time_left: TimeLeft) -> [Date] {
  claim is_rising(result)
  claim every date: Date {
    result.has(date)
      == (is_within(date, time_left)
        and logbook.is_unrecorded(date)
        and follows_attempts(logbook, learner_id, date))
  }

  unrecorded_dates(logbook, time_left).filter(date => follows_attempts(logbook, learner_id, date))
}

pub spec fn follows_attempts(logbook: Logbook, learner_id: Str, date: Date) -> Bool {
  every day: Date {
    if logbook.is_attempted(learner_id, day) { day < date }
  }
}

// Lets a proof swap the code's list of dates for one of those above.
pub proof fn same_dates(a: [Date], b: [Date]) {
  require is_rising(a) and is_rising(b)
  require every date: Date { a.has(date) == b.has(date) }
  claim a == b

  if a.size > 0 { prove b.has(a[0]) }
  if b.size > 0 { prove a.has(b[0]) }
  if a.size > 0 and b.size > 0 { same_dates(a[1..], b[1..]) }
}
