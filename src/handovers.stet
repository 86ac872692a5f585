// An engineer's handover as a whole, and her last day.
import calls { Edit }
import time { Date }
import tzdata
import server/backend { Now, Staff, Tx, User }
import ./access
import ./account
import ./state { Handover, State }

pub data Overview {
  key engineer_id: Text,
  engineer: Text,
  is_mine: Bool,
  today: Date,
  last_day: Date,
}

export query overview(user: User, db: State, now: Now, engineer_id: Text) -> Overview {
  handover = access.handover(db, user, engineer_id)
  Overview {
    engineer_id,
    engineer: account.name_of(db, engineer_id),
    is_mine: engineer_id == user.id,
    today: handover.today(now),
    last_day: handover.last_day,
  }
}

// `zone` comes from the browser, and not from the engineer, so one that's unknown isn't refused.
export mutation start(staff: Staff, edit db: State, edit tx: Tx, last_day: Date, zone: Text) {
  if db.handovers.has(staff.id) { fail calls.invalid("You've already started your handover.") }
  handover = Handover { last_day, zone: if tzdata.load(zone) is none { "UTC" } else { zone } }
  check_last_day(last_day, handover.today(tx.now))
  db.handovers.insert(staff.id, handover)
}

export mutation move_last_day(user: User, edit db: State, edit tx: Tx, change: Edit<Date>) -> Date {
  handover = access.own_handover(db, user)
  last_day = change.over(handover.last_day)
  if last_day != handover.last_day { check_last_day(last_day, handover.today(tx.now)) }
  db.handovers.put(user.id, Handover { ..handover, last_day })
  last_day
}

fn check_last_day(last_day: Date, today: Date) {
  if last_day < today { fail calls.invalid("That day has already passed.") }
  if today.plus_months(60) is some(limit) and last_day > limit {
    fail calls.invalid("Choose a day within the next five years.")
  }
}
