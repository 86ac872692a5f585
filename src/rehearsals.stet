// Extra occasions, arranged so that a task can be handed over in time.
import calls
import time { Date }
import server/backend { Now, Tx, User }
import ./access
import ./forecast
import ./logbook { Logbook }
import ./progress
import ./schedule
import ./state { State }

// Suggests as many dates as the task lacks, or one for a task that lacks none.
export query suggest(user: User, db: State, now: Now, task_id: Text) -> List<Date> {
  task = access.own_task(db, user, task_id)
  handover = access.own_handover(db, user)
  (today, last_day) = (handover.today(now), handover.last_day)
  away = access.away_for(db, user, user.id, task, handover)
  outlook = forecast.outlook_for(task.logbook, task.successor_id, today, last_day, away)
  wanted = max(1, outlook.missing())

  var busy = Set<Date>()
  for _, other in access.tasks(db, user, user.id) {
    if other.successor_id != task.successor_id { continue }
    for date in other.logbook.dates() { busy.add(date) }
  }

  spread(best_days(task.logbook, busy, today, last_day, wanted), wanted)
}

// A weekday after today on which the successor has nothing else is best. If there aren't enough of
// those, any weekday will do, and then any day.
fn best_days(
  logbook: Logbook,
  busy: Set<Date>,
  today: Date,
  last_day: Date,
  wanted: Int,
) -> List<Date> {
  free = today.through(last_day).filter(date => not logbook.occasions.has(date))
  weekdays = free.filter(date => date.weekday() <= 5)
  quiet = weekdays.filter(date => date > today and not busy.has(date))
  if quiet.size >= wanted { quiet } else if weekdays.size >= wanted { weekdays } else { free }
}

// Picks days evenly, which leaves room after the last in case one slips.
fn spread(days: List<Date>, count: Int) -> List<Date> {
  if days.size <= count { return days }
  List.filled_by(count, i => days[(i + 1) * days.size / (count + 1)])
}

// A form's blank fields arrive as none.
export mutation add(user: User, edit db: State, edit tx: Tx, task_id: Text, dates: List<Date?>) {
  var task = access.own_task(db, user, task_id)
  handover = access.own_handover(db, user)
  progress.check_has_successor(db, task, handover)
  chosen = dates.filter_map(date => date)
  if chosen.is_empty() { fail calls.invalid("Choose a date.") }
  today = handover.today(tx.now)
  away = access.away_for(db, user, user.id, task, handover)
  schedule.add_rehearsals(
    edit task.logbook,
    task.successor_id,
    chosen,
    today,
    handover.last_day,
    away,
  )
  access.save_own_task(edit db, user, task_id, task)
}
