// Who may see and do what. Queries and mutations get their rows from these functions, and don't
// test the user themselves.
import calls
import time { Date }
import server/backend { User }
import server/members { Members }
import server/private_rows { Private }
import ../share/away { Away, DaysAway, Stretch }
import ./account
import ./forecast_rules { away_of, has_left }
import ./progress
import ./roles { Role }
import ./state { Handover, State, Task }
import ./task_rules

const no_handover = "There's no such handover, or you have no part in it."
const no_task = "That task has been removed, or you have no part in it."
const not_hers = "Only the engineer who is handing this task over can do that."

pub fn is_admin(user: User) -> Bool { user.role >= Role.admin.rank() }

pub fn is_staff(user: User) -> Bool { user.role >= Role.engineer.rank() }

// A handover stays if its engineer is made a successor, but it's closed to her.
pub fn has_handover(db: State, user: User) -> Bool { is_staff(user) and db.handovers.has(user.id) }

// She can't while she's marked as left, or is only a successor.
pub fn can_sign_off(accounts: Members, engineer_id: Str) -> Bool {
  accounts.get(engineer_id) is some(hers)
    and not hers.disabled
    and hers.role >= Role.engineer.rank()
}

fn sees_everything(user: User, engineer_id: Str) -> Bool {
  (user.id == engineer_id and is_staff(user)) or is_admin(user)
}

// ## Reading

// Returns a handover that the user has a part in. To anyone else, it doesn't exist.
pub fn handover(db: State, user: User, engineer_id: Str) -> Handover {
  claim if succeeds {
    has_part(db, user, engineer_id) and db.handovers.row(engineer_id) == result
  }

  if not sees_everything(user, engineer_id) and not teachers(db, user).has(engineer_id) {
    fail calls.not_found(no_handover)
  }

  db.handovers.get(engineer_id) else fail calls.not_found(no_handover)
}

// The ids of everyone who has a handover.
pub fn all_engineers(db: State, user: User) -> List<Text> {
  if not is_admin(user) {
    fail calls.forbidden("Only an admin can see every handover.")
  }

  db.handovers.all().keys()
}

// The ids of the engineers who have named the user as a successor.
pub fn teachers(db: State, user: User) -> Set<Text> {
  claim every engineer_id in result { is_taught_by(db, user, engineer_id) }

  var engineer_ids = Set<Text>()
  for row in db.tasks.all_with_key(it => it.successor, user.id) {
    invariant every engineer_id in engineer_ids { is_taught_by(db, user, engineer_id) }

    prove task_rules.task_in(db.tasks.row(row.key()))?.successor_id == user.id
    engineer_ids.add(row.value().owner)
  }

  engineer_ids
}

// Whether it's the user's own handover, and they still have the role for one.
pub spec fn is_engineer_of(user: User, engineer_id: Str) -> Bool {
  user.id == engineer_id and user.role >= Role.engineer.rank()
}

pub spec fn may_see_all(user: User, engineer_id: Str) -> Bool {
  is_engineer_of(user, engineer_id) or user.role >= Role.admin.rank()
}

pub spec fn has_part(db: State, user: User, engineer_id: Str) -> Bool {
  may_see_all(user, engineer_id) or is_taught_by(db, user, engineer_id)
}

spec fn is_taught_by(db: State, user: User, engineer_id: Str) -> Bool {
  any id: Text {
    db.tasks.row(id)?.owner == engineer_id
      and task_rules.task_in(db.tasks.row(id))?.successor_id == user.id
  }
}

pub spec fn may_see(user: User, stored: Private<Task>) -> Bool {
  may_see_all(user, stored.owner) or task_rules.task_in(stored)?.successor_id == user.id
}

// Whether this is the saved task, less at most the occasions that were recorded about someone other
// than its successor.
pub spec fn is_copy_of(task: Task, saved: Task) -> Bool {
  task.successor_id == saved.successor_id and every date: Date {
    task.logbook.occasions.get(date) == saved.logbook.occasions.get(date)
      or (not task.logbook.occasions.has(date)
        and saved.logbook.occasions.get(date)?.record is some(record)
        and record.learner_id != saved.successor_id)
  }
}

// Returns as much of a task as the user may see, or none if it's nothing to do with them.
pub fn visible_task(user: User, stored: Private<Task>) -> Task? {
  claim if may_see_all(user, stored.owner) { identical(result, task_rules.task_in(stored)) }

  claim (result is not none) == may_see(user, stored)
  claim if result is some(task) and task_rules.task_in(stored) is some(saved) {
    is_copy_of(task, saved)
  }

  claim if result is some(task) and not may_see_all(user, stored.owner) {
    task.successor_id == user.id and every _, occasion in task.logbook.occasions {
      occasion.record is none or occasion.record?.learner_id == user.id
    }
  }

  var task = copy try stored.read(private_rows.read_as(stored.owner))
  if sees_everything(user, stored.owner) { return task }
  if task.successor_id != user.id { return none }
  task.logbook.occasions.retain((_, occasion) => {
    occasion.record is none or occasion.record?.learner_id == user.id
  })

  task
}

// The tasks of one handover that the user may see, by id.
pub fn tasks(db: State, user: User, engineer_id: Str) -> Map<Text, Task> {
  claim every id: Text {
    identical(result.get(id), listed_as(db, user, engineer_id, id))
  }

  var visible = Map<Text, Task>()
  for row in db.tasks.all_with_key(it => it.engineer, engineer_id) {
    invariant every id: Text {
      if _rest.rows_left().has(id) {
        not visible.has(id)
      } else {
        identical(visible.get(id), listed_as(db, user, engineer_id, id))
      }
    }

    if visible_task(user, row.value()) is some(task) { visible[row.key()] = task }
  }

  visible
}

pub spec fn listed_as(db: State, user: User, engineer_id: Str, id: Str) -> Task? {
  stored = try db.tasks.row(id)
  if stored.owner == engineer_id { visible_task(user, stored) } else { none }
}

// Returns a task that the user may see, with the id of its engineer.
pub fn task(db: State, user: User, id: Str) -> (Task, Text) {
  claim succeeds == (db.tasks.row(id) is some(stored) and may_see(user, stored))
  claim if succeeds { identical(some(result.0), listed_as(db, user, result.1, id)) }

  stored = db.tasks.get(id) else fail calls.not_found(no_task)
  (visible_task(user, stored) else fail calls.not_found(no_task), stored.owner)
}

// ## Changing

pub fn own_handover(db: State, user: User) -> Handover {
  if not is_staff(user) { fail calls.forbidden("Only an engineer has a handover.") }
  db.handovers.get(user.id) else fail calls.forbidden("You haven't started a handover of your own.")
}

// Returns a task that the user may change.
pub fn own_task(db: State, user: User, id: Str) -> Task {
  claim succeeds == (db.tasks.row(id) is some(stored) and is_engineer_of(user, stored.owner))
  claim if succeeds {
    task_rules.is_saved(db, id, user.id, result) and result.successor_id != user.id
  }

  stored = db.tasks.get(id) else fail calls.not_found(no_task)
  if visible_task(user, stored) is none { fail calls.not_found(no_task) }
  if not is_staff(user) { fail calls.forbidden(not_hers) }
  own = stored.read(private_rows.read_as(user.id)) else fail calls.forbidden(not_hers)
  if own.successor_id == user.id { panic("nobody is saved as their own successor") }
  own
}

pub fn save_own_task(edit db: State, user: User, id: Str, take task: Task) {
  claim task_rules.is_saved(db, id, user.id, old task)
  claim db.tasks.differs_only_at(old db.tasks, id)

  db.tasks.put(id, Private(user.id, task))
}

// If nobody saved who first sent someone's invitation, or they've been marked as left, only an
// admin may withdraw it.
pub fn may_withdraw(db: State, user_id: Str, rank: Int, invitee_id: Str) -> Bool {
  rank >= Role.admin.rank()
    or (db.inviters.get(invitee_id) == user_id and not db.leavers.has(invitee_id))
}

pub fn check_successor(db: State, user: User, successor_id: Str) {
  if successor_id == user.id {
    fail calls.invalid("You can't be your own successor.", field: "successor_id")
  }

  if not db.names.has(successor_id) or db.leavers.has(successor_id) {
    fail calls.invalid("Choose a successor from the list.", field: "successor_id")
  }
}

// ## Days away

pub spec fn may_see_days(db: State, user: User, person_id: Str) -> Bool {
  user.id == person_id
    or user.role >= Role.admin.rank()
    or is_taught_by(db, user, person_id)
    or (user.role >= Role.engineer.rank()
      and any id: Text { is_handing_to(db, user, id, person_id) })
}

// Whether this is one of the user's tasks, and that person is its present successor.
spec fn is_handing_to(db: State, user: User, task_id: Str, person_id: Str) -> Bool {
  db.tasks.row(task_id)?.owner == user.id
    and task_rules.task_in(db.tasks.row(task_id)) is some(saved)
    and saved.successor_id == person_id
    and db.handovers.row(user.id) is some(hers)
    and not has_left(db, saved, hers)
}

pub spec fn saved_days(db: State, person_id: Str) -> [Stretch] {
  stored = db.days_away.row(person_id) else return []
  stored.read(private_rows.read_as(stored.owner)) else []
}

// This is the only way to read someone's days away, and a caller has to prove that its user may.
pub fn days_away(db: State, user: User, person_id: Str) -> DaysAway {
  proved require may_see_days(db, user, person_id)
  claim result.person_id == person_id and result.stretches == saved_days(db, person_id)
  claim result.name == (db.names.row(person_id) else "")

  var stretches = List<Stretch>()
  if db.days_away.get(person_id) is some(stored) {
    stretches = stored.read(private_rows.read_as(stored.owner)) else panic("it's read as its owner")
  }

  DaysAway { person_id, name: account.name_of(db, person_id), stretches }
}

// Whoever may see a task may see the days away that its forecast depends on.
pub fn away_for(db: State, user: User, engineer_id: Str, task: Task, handover: Handover) -> Away {
  proved require db.handovers.row(engineer_id) == handover
    and any id: Text { identical(some(task), listed_as(db, user, engineer_id, id)) }
  claim result == away_of(db, engineer_id, task, handover)

  engineer = days_away(db, user, engineer_id)
  if progress.is_vacant(db, task, handover) { return Away { engineer, successor: none } }
  Away { engineer, successor: days_away(db, user, task.successor_id) }
}

// The ids of everyone whose days away the user may see.
pub fn people_in_sight(db: State, user: User) -> Set<Text> {
  claim every person_id in result { may_see_days(db, user, person_id) }

  if is_admin(user) { return Set.of(db.names.all().keys()) }
  var ids = teachers(db, user)
  ids.add(user.id)
  if is_staff(user) and db.handovers.get(user.id) is some(hers) {
    for _, task in tasks(db, user, user.id) {
      if not progress.is_vacant(db, task, hers) { ids.add(task.successor_id) }
    }
  }

  ids
}

// Returns stretches that the user may change.
pub fn days_to_change(db: State, user: User, person_id: Str) -> List<Stretch> {
  if person_id != user.id and not is_admin(user) {
    fail calls.forbidden("Only the person who is away, or an admin, can change that.")
  }

  if not db.names.has(person_id) {
    fail calls.invalid("Choose someone from the list.", field: "person_id")
  }

  days_away(db, user, person_id).stretches
}
