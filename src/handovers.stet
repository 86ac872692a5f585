// An engineer's handover as a whole, and her last day.
import calls { Edit }
import fields
import time { Date }
import tzdata
import server/backend { Now, Request, Staff, Tx, User }
import server/members { Members }
import ../share/away { Stretch }
import ../share/outlook { Outlook }
import ./access
import ./account
import ./progress { Progress }
import ./roles { Role }
import ./schedule
import ./state { Handover, State, Task, read_with_accounts }
import ./view_rules { is_part_of, is_true_overview, is_true_view }
import ./viewing { Viewing }

pub data Overview {
  key engineer_id: Text,
  engineer: Text,
  is_mine: Bool,
  can_sign_off: Bool,
  today: Date,
  last_day: Date,
  zone: Text,
  tasks: List<Progress>,  // those that the user may see, with the most worrying first

  // Hers, and those of these tasks' present successors, by user id.
  days_away: Map<Text, List<Stretch>>,
}

export query overview(request: Request, user: User, now: Now, engineer_id: Text) -> Overview {
  read_with_accounts(request, (db, accounts) => {
    claim if succeeds {
      result.engineer_id == engineer_id and is_true_overview(result, db, accounts, user, now)
    }

    whole = describe(db, accounts, user, now, engineer_id)
    shorter = whole.up_to_last_day()
    proof view_rules.parts_are_true(shorter.tasks, whole.tasks, db, accounts, user, now)
    shorter
  })
}

pub fn describe(
  db: State,
  accounts: Members,
  user: User,
  now: Moment,
  engineer_id: Str,
) -> Overview {
  claim if succeeds {
    result.engineer_id == engineer_id and is_true_overview(result, db, accounts, user, now)
  }

  viewing = Viewing(db, accounts, user, now, engineer_id)
  visible = access.tasks(db, user, engineer_id)
  var tasks = visible.map((id, task) => viewing.describe(id, task))
  prove every shown in tasks { is_true_view(shown, db, accounts, user, now) }
  tasks.sort_by(task => urgency(task.outlook))

  Overview {
    engineer_id,
    engineer: account.name_of(db, engineer_id),
    is_mine: engineer_id == user.id,
    can_sign_off: viewing.can_sign_off,
    today: viewing.today,
    last_day: viewing.handover.last_day,
    zone: viewing.handover.zone,
    tasks,
    days_away: days_to_shade(db, user, engineer_id, visible, viewing.handover),
  }
}

fn days_to_shade(
  db: State,
  user: User,
  engineer_id: Str,
  visible: Map<Text, Task>,
  handover: Handover,
) -> Map<Text, List<Stretch>> {
  proved require db.handovers.row(engineer_id) == handover and every id, task in visible {
    identical(some(task), access.listed_as(db, user, engineer_id, id))
  }

  var by_person = Map<Text, List<Stretch>>()
  for _, task in visible {
    away = access.away_for(db, user, engineer_id, task, handover)
    by_person[engineer_id] = away.engineer.stretches
    if away.successor is some(theirs) { by_person[theirs.person_id] = theirs.stretches }
  }

  by_person
}

// Leaves out the dates that a timeline has no place for.
pub fn Overview.up_to_last_day(self) -> Overview {
  claim result.engineer_id == @engineer_id and result.tasks.size == @tasks.size
  claim result.can_sign_off == @can_sign_off
  claim every i in 0..@tasks.size { is_part_of(result.tasks[i], @tasks[i]) }

  var shorter = copy self
  for edit task in shorter.tasks { task.entries.retain(entry => entry.date <= @last_day) }
  shorter
}

// Puts first the tasks that have no successor, then those that lack most, then those that finish
// latest, and then the finished ones.
fn urgency(outlook: Outlook) -> (Int, Int) {
  match outlook {
    :vacant(missing) => (-1, -missing)
    :short(missing) => (0, -missing)
    :on_track(on, _) => (1, -on.day_number())
    :handed_over(on) => (2, -on.day_number())
  }
}

// A handover's totals, for the admin's list.
pub data Summary {
  engineer_id: Text,
  engineer: Text,
  can_sign_off: Bool,
  last_day: Date,
  tasks: Int,
  handed_over: Int,
  short: Int,
  missing: Int,
}

pub Summary is fields.Fields

export query all(request: Request, user: User, now: Now) -> List<Summary> {
  claim if succeeds { user.role >= Role.admin.rank() }

  read_with_accounts(request, (db, accounts) => {
    access.all_engineers(db, user).map(id => summary_of(describe(db, accounts, user, now, id)))
  })
}

fn summary_of(overview: Overview) -> Summary {
  Overview { engineer_id, engineer, can_sign_off, last_day, tasks, .. } = overview
  Summary {
    engineer_id,
    engineer,
    can_sign_off,
    last_day,
    tasks: tasks.size,
    handed_over: tasks.count(task => task.outlook is :handed_over(_)),
    short: tasks.count(task => task.outlook.falls_short()),
    missing: tasks.sum(task => task.outlook.missing()),
  }
}

// `zone` comes from the browser, and not from the engineer, so one that's unknown isn't refused.
export mutation start(_: Staff, edit db: State, edit tx: Tx, last_day: Date, zone: Text) {
  if db.handovers.has(tx.user_id) { fail calls.invalid("You've already started your handover.") }
  handover = Handover { last_day, zone: if tzdata.load(zone) is none { "UTC" } else { zone } }
  check_last_day(last_day, handover.today(tx.now))
  db.handovers.insert(tx.user_id, handover)
}

export mutation move_last_day(user: User, edit db: State, edit tx: Tx, change: Edit<Date>) -> Date {
  handover = access.own_handover(db, user)
  last_day = change.over(handover.last_day)
  if last_day != handover.last_day { check_last_day(last_day, handover.today(tx.now)) }
  if last_day < handover.last_day { check_covers_records(db, user, last_day) }
  db.handovers.put(user.id, Handover { ..handover, last_day })
  last_day
}

// It isn't enough that the day is still to come, since a clock can be put back.
fn check_covers_records(db: State, user: User, last_day: Date) {
  has_later = access.tasks(db, user, user.id).any((_, task) => {
    task.logbook.occasions.any((date, occasion) => date > last_day and occasion.record is not none)
  })

  if has_later {
    fail calls.invalid("An occasion has been recorded for a later day than that.")
  }
}

fn check_last_day(last_day: Date, today: Date) {
  if last_day < today { fail calls.invalid("That day has already passed.") }
  if last_day > schedule.months_after(today, 60) {
    fail calls.invalid("Choose a day within the next five years.")
  }
}
