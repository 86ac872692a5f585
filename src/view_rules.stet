// What a query may send about a task, judged by the saved rows and by who is asking.
import server/backend { User }
import server/members { Members }
import ../share/away { falls_in }
import ../share/outlook { Outlook }
import ./access
import ./forecast_rules {
  is_entry_of, is_in_post, is_outlook_of, is_plan_of, same_dates, sign_off_dates, situation_of,
  unrecorded_dates, usable_dates,
}
import ./handovers { Overview }
import ./progress { Entry, Progress, Situation }
import ./state { State, Task }
import ./task_rules
import ./viewing { Viewing }

// The outlook is that of the whole task, even for a successor who is only given a part of it.
pub spec fn is_true_view(
  shown: Progress,
  db: State,
  accounts: Members,
  user: User,
  now: Moment,
) -> Bool {
  opaque

  stored = db.tasks.row(shown.id) else return false
  task = task_rules.task_in(stored) else return false
  handover = db.handovers.row(stored.owner) else return false
  sees_everything = access.may_see_all(user, stored.owner)
  situation = situation_of(db, accounts, now, stored.owner, task, handover)

  is_outlook_of(shown.outlook, task, situation)
    and (situation.can_sign_off or plans_nothing(shown))
    and spares_days_away(shown, db, stored.owner)
    and (situation.is_vacant or spares_days_away(shown, db, task.successor_id))
    and (sees_everything or (task.successor_id == user.id and has_only_own_records(shown, task)))
}

// It promises no handover, and has no lesson to come to and nothing to record.
spec fn plans_nothing(shown: Progress) -> Bool {
  shown.outlook is not :on_track(_, _)
    and every entry in shown.entries { entry.standing is not :planned(_) and not entry.is_due }
}

// No stage is planned for a day on which this person is away.
spec fn spares_days_away(shown: Progress, db: State, person_id: Str) -> Bool {
  every entry in shown.entries {
    entry.standing is not :planned(_) or not falls_in(entry.date, access.saved_days(db, person_id))
  }
}

spec fn has_only_own_records(shown: Progress, task: Task) -> Bool {
  every entry in shown.entries {
    if task.logbook.occasions.get(entry.date)?.record is some(record) {
      record.learner_id == task.successor_id
    }
  }
}

// An overview is for someone who has a part in the handover. It has each task that they may see,
// and no other.
pub spec fn is_true_overview(
  overview: Overview,
  db: State,
  accounts: Members,
  user: User,
  now: Moment,
) -> Bool {
  access.has_part(db, user, overview.engineer_id)
    and overview.can_sign_off == is_in_post(accounts, overview.engineer_id)
    and (every shown in overview.tasks { is_true_view(shown, db, accounts, user, now) })
    and every id: Text {
      overview.tasks.any(shown => shown.id == id)
        == (db.tasks.row(id) is some(stored)
          and stored.owner == overview.engineer_id
          and access.may_see(user, stored))
    }
}

// ## Lemmas

// Whether this is the same view, with at most some dates left out.
pub spec fn is_part_of(part: Progress, whole: Progress) -> Bool {
  (part.id, part.successor_id, part.outlook) == (whole.id, whole.successor_id, whole.outlook)
    and every entry in part.entries { whole.entries.has(entry) }
}

pub proof fn parts_are_true(
  parts: [Progress],
  wholes: [Progress],
  db: State,
  accounts: Members,
  user: User,
  now: Moment,
) {
  require parts.size == wholes.size and every i in 0..parts.size { is_part_of(parts[i], wholes[i]) }
  require every whole in wholes { is_true_view(whole, db, accounts, user, now) }
  claim every part in parts { is_true_view(part, db, accounts, user, now) }

  prove every i in 0..parts.size { is_true_view(parts[i], db, accounts, user, now) } by {
    part_is_true(parts[i], wholes[i], db, accounts, user, now)
  }
}

proof fn part_is_true(
  part: Progress,
  whole: Progress,
  db: State,
  accounts: Members,
  user: User,
  now: Moment,
) {
  require is_part_of(part, whole) and is_true_view(whole, db, accounts, user, now)
  claim is_true_view(part, db, accounts, user, now)
}

// What's left out of a successor's copy makes no difference to the outlook.
pub proof fn copy_has_same_outlook(
  outlook: Outlook,
  task: Task,
  saved: Task,
  situation: Situation,
) {
  require access.is_copy_of(task, saved)
  claim is_outlook_of(outlook, task, situation) == is_outlook_of(outlook, saved, situation)

  (part, whole, learner_id) = (task.logbook, saved.logbook, saved.successor_id)
  time_left = situation.time_left
  same_dates(sign_off_dates(part, learner_id), sign_off_dates(whole, learner_id))
  same_dates(unrecorded_dates(part, time_left), unrecorded_dates(whole, time_left))
  same_dates(usable_dates(part, learner_id, time_left), usable_dates(whole, learner_id, time_left))
}

// So two people who ask at the same moment are given the same outlook.
pub proof fn views_agree(
  db: State,
  accounts: Members,
  now: Moment,
  one: User,
  ones: Progress,
  other: User,
  others: Progress,
) {
  require is_true_view(ones, db, accounts, one, now)
    and is_true_view(others, db, accounts, other, now)
  claim if ones.id == others.id { ones.outlook == others.outlook }
}

proof fn nothing_is_planned(entry: Entry, task: Task, situation: Situation) {
  require is_entry_of(entry, task, situation) and not situation.can_sign_off
  claim entry.standing is not :planned(_) and not entry.is_due

  if entry.standing is :planned(stage) { prove entry.standing == :planned(stage) }
}

proof fn planned_day_is_free(entry: Entry, task: Task, situation: Situation) {
  require is_entry_of(entry, task, situation)
  claim entry.standing is not :planned(_) or not situation.time_left.away.rules_out(entry.date)

  if entry.standing is :planned(stage) { prove entry.standing == :planned(stage) }
}

// Takes a query from what `progress.describe` claims of the user's copy, to the saved task.
pub proof fn described_copy_is_true(
  shown: Progress,
  viewing: Viewing,
  task: Task,
  situation: Situation,
) {
  spec (db, accounts, user, now) = (viewing.db, viewing.accounts, viewing.user, viewing.now)
  spec engineer_id = viewing.engineer_id

  require identical(some(task), access.listed_as(db, user, engineer_id, shown.id))
  require db.handovers.row(engineer_id) == viewing.handover
  require situation == situation_of(db, accounts, now, engineer_id, task, viewing.handover)
  require is_outlook_of(shown.outlook, task, situation) and is_plan_of(shown, task, situation)

  claim is_true_view(shown, db, accounts, user, now)

  if not situation.can_sign_off {
    prove every entry in shown.entries { entry.standing is not :planned(_) } by {
      nothing_is_planned(entry, task, situation)
    }
  }

  prove every entry in shown.entries {
    entry.standing is not :planned(_) or not situation.time_left.away.rules_out(entry.date)
  } by {
    planned_day_is_free(entry, task, situation)
  }

  prove spares_days_away(shown, db, engineer_id)
  prove situation.is_vacant or spares_days_away(shown, db, task.successor_id)
  prove every entry in shown.entries { task.logbook.occasions.has(entry.date) }
  if task_rules.task_in(db.tasks.row(shown.id)) is some(saved) {
    prove access.may_see_all(user, engineer_id) or has_only_own_records(shown, saved)
    copy_has_same_outlook(shown.outlook, task, saved, situation)
  }
}
