// Extra occasions, arranged so that a task can be handed over in time.
import calls
import time { Date }
import server/backend { Now, Tx, User }
import ./access
import ./forecast
import ./progress
import ./schedule
import ./state { State }
import ./suggestions { Diary, Need }

// Suggests as many dates as the task lacks, or one for a task that lacks none.
export query suggest(user: User, db: State, now: Now, task_id: Text) -> List<Date> {
  task = access.own_task(db, user, task_id)
  handover = access.own_handover(db, user)
  (today, last_day) = (handover.today(now), handover.last_day)
  away = access.away_for(db, user, user.id, task, handover)
  outlook = forecast.outlook_for(task.logbook, task.successor_id, today, last_day, away)
  wanted = max(1, outlook.missing())
  Diary(access.tasks(db, user, user.id), today).best_days(Need(task, wanted, today, last_day, away))
}

// A form's blank fields arrive as none.
export mutation add(user: User, edit db: State, edit tx: Tx, task_id: Text, dates: List<Date?>) {
  var task = access.own_task(db, user, task_id)
  handover = access.own_handover(db, user)
  progress.check_has_successor(db, task, handover)
  chosen = dates.filter_map(date => date)
  if chosen.is_empty() { fail calls.invalid("Choose a date.") }
  today = handover.today(tx.now)
  away = access.away_for(db, user, user.id, task, handover)
  schedule.add_rehearsals(
    edit task.logbook,
    task.successor_id,
    chosen,
    today,
    handover.last_day,
    away,
  )
  access.save_own_task(edit db, user, task_id, task)
}
