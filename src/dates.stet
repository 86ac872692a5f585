// Adding, moving and removing a task's dates. None of these touches an occasion that's recorded.
import time { Date }
import server/backend { Tx, User }
import ../share/repeats { Repeat }
import ./access
import ./schedule
import ./state { State }
import ./task_rules { saved_occasion }

// `replaces` first clears the real dates that are still to come, as when a monthly task becomes
// a quarterly one.
export mutation add(
  user: User,
  edit db: State,
  edit tx: Tx,
  task_id: Text,
  first: Date,
  repeat: Repeat,
  replaces: Bool,
) {
  // An occasion that was done on another day doesn't come back to be counted again.
  claim every date: Date {
    if task_rules.task_in((old db).tasks.row(task_id))?.logbook.is_used_up(date) == true {
      saved = saved_occasion(db, task_id, date)
      saved is none or saved == saved_occasion(old db, task_id, date)
    }
  }

  var task = access.own_task(db, user, task_id)
  handover = access.own_handover(db, user)
  today = handover.today(tx.now)
  if replaces { schedule.clear_real_dates(edit task.logbook, today) }
  schedule.add_real_dates(edit task.logbook, first, repeat, today, handover.last_day)
  access.save_own_task(edit db, user, task_id, task)
}

export mutation move(user: User, edit db: State, edit tx: Tx, task_id: Text, from: Date, to: Date) {
  var task = access.own_task(db, user, task_id)
  schedule.move(edit task.logbook, from, to, access.own_handover(db, user).today(tx.now))
  access.save_own_task(edit db, user, task_id, task)
}

export mutation remove(user: User, edit db: State, task_id: Text, date: Date) {
  var task = access.own_task(db, user, task_id)
  task.logbook.remove(date)
  access.save_own_task(edit db, user, task_id, task)
}
