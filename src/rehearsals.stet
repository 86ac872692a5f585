// Extra occasions, arranged so that a task can be handed over in time.
import calls { CallError }
import time { Date }
import server/backend { Now, Tx, User }
import ./access
import ./account
import ./forecast { TimeLeft }
import ./progress
import ./schedule
import ./state { Handover, State, Task, Title }
import ./suggestions { Diary, Need }
import ./task_rules

// Returns how many occasions one of the user's tasks lacks, and the time that's left to add them.
fn shortfall_of(
  db: State,
  user: User,
  task: Task,
  handover: Handover,
  today: Date,
) -> (Int, TimeLeft) {
  proved require db.handovers.row(user.id) == handover and any id: Text {
    identical(some(task), access.listed_as(db, user, user.id, id))
  }

  away = access.away_for(db, user, user.id, task, handover)
  time_left = TimeLeft { today, last_day: handover.last_day, away }
  (forecast.outlook_for(task.logbook, task.successor_id, time_left).missing(), time_left)
}

// Suggests as many dates as the task lacks, or one for a task that lacks none.
export query suggest(user: User, db: State, now: Now, task_id: Text) -> List<Date> {
  task = access.own_task(db, user, task_id)
  handover = access.own_handover(db, user)
  today = handover.today(now)
  (missing, time_left) = shortfall_of(db, user, task, handover, today)
  Diary(access.tasks(db, user, user.id), today).best_days(Need(task, max(1, missing), time_left))
}

// A short task, and the rehearsals that are suggested for it. Fewer than `missing` may fit.
pub data Shortfall {
  key task_id: Text,
  title: Text,
  successor: Text,
  missing: Int,
  dates: List<Date>,
}

export query suggest_all(user: User, db: State, now: Now) -> List<Shortfall> {
  handover = access.own_handover(db, user)
  today = handover.today(now)
  tasks = access.tasks(db, user, user.id)
  var shortfalls = List<Shortfall>(), needs = Map<Text, Need>()
  for task_id, task in tasks {
    if progress.is_vacant(db, task, handover) { continue }
    (missing, time_left) = shortfall_of(db, user, task, handover, today)
    if missing == 0 { continue }
    needs[task_id] = Need(task, missing, time_left)
    successor = account.name_of(db, task.successor_id)
    shortfalls.push(Shortfall { task_id, title: task.title, successor, missing, dates: [] })
  }

  shares = Diary(tasks, today).share_out(needs)
  shortfalls.map(shortfall => Shortfall { ..shortfall, dates: shares[shortfall.task_id] })
}

// A form's blank fields arrive as none.
export mutation add(user: User, edit db: State, edit tx: Tx, task_id: Text, dates: List<Date?>) {
  task =
    with_rehearsals(db, user, tx.now, task_id, dates.filter_map(date => date), may_be_spare: true)
  access.save_own_task(edit db, user, task_id, task)
}

// A refusal calls the task by the title that she was shown, since it may have been removed.
pub data Choice { task_id: Text, title: Title, dates: List<Date?> }

// A refusal saves nothing, so all are added or none is.
export mutation add_all(user: User, edit db: State, edit tx: Tx, choices: List<Choice>) {
  _ = access.own_handover(db, user)
  filled_in = choices.filter(choice => choice.dates.any(date => date is not none))
  if filled_in.is_empty() { fail calls.invalid("Choose a date.") }
  for choice in filled_in {
    invariant every id: Text {
      identical(db.tasks.row(id), (old db).tasks.row(id))
        or (db.tasks.row(id)?.owner == user.id
          and task_rules.task_in(db.tasks.row(id)) is some(saved)
          and is_rescheduled(saved, old db, user, id))
    }

    dates = choice.dates.filter_map(date => date)
    task = with_rehearsals(
      db,
      user,
      tx.now,
      choice.task_id,
      dates,
      may_be_spare: false,
    ) catch refusal {
      fail CallError { ..refusal, message: "{choice.title}: {refusal.message}" }
    }

    prove is_rescheduled(task, old db, user, choice.task_id)
    access.save_own_task(edit db, user, choice.task_id, task)
  }
}

// Whether this is one of the user's saved tasks, with the same successor and the same records.
spec fn is_rescheduled(task: Task, db: State, user: User, id: Str) -> Bool {
  db.tasks.row(id)?.owner == user.id
    and task_rules.task_in(db.tasks.row(id)) is some(saved)
    and task.successor_id == saved.successor_id
    and task.taken_over_on == saved.taken_over_on
    and task.successor_id != user.id
    and task.logbook.has_records_of(saved.logbook)
}

// Returns one of the user's tasks, with rehearsals on these dates.
fn with_rehearsals(
  db: State,
  user: User,
  now: Moment,
  task_id: Str,
  dates: [Date],
  may_be_spare: Bool,
) -> Task {
  claim if succeeds { is_rescheduled(result, db, user, task_id) }

  var task = access.own_task(db, user, task_id)
  handover = access.own_handover(db, user)
  progress.check_has_successor(db, task, handover)
  if dates.is_empty() { fail calls.invalid("Choose a date.") }
  (missing, time_left) = shortfall_of(db, user, task, handover, handover.today(now))
  if not may_be_spare and dates.size > missing {
    fail calls.invalid("It no longer lacks that many occasions. Close this, and open it again.")
  }

  schedule.add_rehearsals(edit task.logbook, task.successor_id, dates, time_left)
  task
}
