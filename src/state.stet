// What the server saves, and the rules that it follows. Rows are held in memory, and each change is
// synced to a log on disk before the reply is sent.
import error
import time { Date }
import tzdata
import server/http
import server/marks
import server/members { Members }
import server/private_rows { Private }
import server/saved_state
import server/store
import ../share/away { Stretch }
import ./logbook { Logbook }
import ./roles { Role }
import ./task_rules

// A form shows the message that follows each `where`.
pub type UserName = Text
  where not it.is_blank() and it.char_count() <= 100, "Enter a name of up to 100 characters."

// `zone` is the time zone that says what day it is at the plant.
pub data Handover { last_day: Date, zone: Text }

pub fn Handover.today(self, now: Moment) -> Date {
  tzdata.load(@zone)?.to_local(now).date else time.date(now)
}

pub type Title = Text
  where not it.is_blank() and it.char_count() <= 100, "Name the task, in up to 100 characters."

pub type KnowHow = Text where it.char_count() <= 10_000, "Keep this to 10,000 characters."

pub data Task {
  title: Title,
  know_how: KnowHow,
  successor_id: Text,
  logbook: Logbook = Logbook {},

  // The day that its successor was last changed. An earlier release didn't save this.
  taken_over_on: Date? = none,
}

pub data TaskIndexes { engineer: store.Index<Text>, successor: store.Index<Text> }

pub TaskIndexes is store.Indexes<Text, Private<Task>> {
  fn add_keys(edit self, _id: Text, stored: Private<Task>) {
    @engineer.add(stored.owner)
    @successor.add(stored.read_for_index(@successor).successor_id)
  }
}

pub type State {
  // By user id. Show these to others, and not email addresses.
  pub names: store.Table<Text, UserName> = store.Table(),
  pub leavers: store.Table<Text, Moment> = store.Table(),      // when each left, by user id
  pub handovers: store.Table<Text, Handover> = store.Table(),  // by the engineer's id

  // Who first invited each person, by user id. An earlier release didn't save this.
  pub inviters: store.Table<Text, Text> = store.Table(),

  // By id. A task says how someone is getting on at work, so it's private. Its engineer owns it.
  pub tasks: store.Table<Text, Private<Task>, store.InMemory, TaskIndexes> = store.Table(),

  // By user id. Each is owned by the person who is away.
  pub days_away: store.Table<Text, Private<List<Stretch>>> = store.Table(),
}

pub State is store.Tables

pub const database = saved_state.Database<State>.new()

// Roles are saved with the accounts, which a query that takes `db` can't see. So one that depends
// on someone else's role runs in this.
pub fn read_with_accounts<T: Copy + Owned, E: Copy>(
  request: http.Request,
  query: pure fn(State, Members) -> T fails E | error.Error allowing marks.Rows,
) -> T {
  accounts = database.members()
  database.read(request, db => query(db, accounts))
}

// Users sign in with an email address that they've shown is theirs. Their session is in a cookie.
pub const store_options: saved_state.Options = saved_state.Options {
  members: members.Options {
    token_transport: :cookie,
    names: :confirmed_emails,
    // So that an admin who leaves can be removed by another.
    top_role: Role.admin.rank(),
  },
}

pub State is saved_state.Stored {
  keeps_members = true
  keeps_jobs = true
  staff_role = Role.engineer.rank()  // The lowest rank for an export that takes `Staff`.

  // This runs after every change, whichever mutation or job made it. If a rule is broken,
  // nothing is saved.
  fn rules(before: State, after: State, edit tx: saved_state.Tx) {
    State { names, leavers, handovers, inviters, tasks, days_away } = after

    // ## People
    // The two that use `guard_rule` are only checked here. Each that uses `keeps_rule`, in this
    // section and the rest, is also proved for every mutation, including any that's added later.

    only_own_name = names.all_changes(before.names, (member_id, _, _) => member_id == tx.user_id)
    tx.guard_rule(
      "only staff can set someone else's name",
      only_own_name or tx.role >= Role.engineer.rank(),
    )

    // Someone whose invitation is withdrawn has no account.
    only_invitees_go = leavers.all_changes(before.leavers, (id, _, _) => tx.members.get(id) is none)
    tx.guard_rule(
      "only an admin marks someone who has an account as left",
      only_invitees_go or tx.role >= Role.admin.rank(),
    )

    staff_mark_leavers = tx.keeps_rule(
      "only staff can say that someone has left",
      tx.role >= Role.engineer.rank() or leavers.all_changes(before.leavers, (_, _, _) => false),
    )
    proved require staff_mark_leavers

    inviters_withdraw = tx.keeps_rule(
      "only an admin, or whoever first invited them, says that someone has left",
      tx.role >= Role.admin.rank()
        or leavers.all_changes(before.leavers, (id, _, _) => before.inviters.get(id) == tx.user_id),
    )
    proved require inviters_withdraw

    // Everyone who has ever been invited has a name.
    invited_once = tx.keeps_rule(
      "whoever first invites someone stays their inviter",
      inviters.all_changes(
        before.inviters,
        (id, was, now) => was is none and now == tx.user_id and not before.names.has(id),
      ),
    )
    proved require invited_once

    admins_let_in = tx.keeps_rule(
      "only an admin lets someone back in",
      tx.role >= Role.admin.rank()
        or leavers.all_changes(before.leavers, (_, _, now) => now is not none),
    )
    proved require admins_let_in

    // That moment decides whether their tasks need a new successor.
    left_once = tx.keeps_rule(
      "the moment that someone left isn't changed",
      leavers.all_changes(
        before.leavers,
        (_, was, now) => was is none or now is none or was == now,
      ),
    )
    proved require left_once

    // ## Days away

    own_days = tx.keeps_rule(
      "only the person or an admin changes someone's days away",
      tx.role >= Role.admin.rank()
        or days_away.all_changes(before.days_away, (id, _, _) => id == tx.user_id),
    )
    proved require own_days

    tasks_untouched = tx.keeps_rule(
      "a change to days away changes no task, and so no record",
      days_away.all_changes(before.days_away, (_, _, _) => false)
        or tasks.all_changes(before.tasks, (_, _, _) => false),
    )
    proved require tasks_untouched

    // ## Who changes a handover

    own_handover = tx.keeps_rule(
      "only its engineer can change a handover",
      handovers.all_changes(before.handovers, (id, _, _) => id == tx.user_id),
    )
    proved require own_handover

    own_tasks = tx.keeps_rule(
      "only its engineer can change a task",
      tasks.all_old_rows(before.tasks, stored => stored.owner == tx.user_id)
        and tasks.all_new_values(before.tasks, stored => stored.owner, id => id == tx.user_id),
    )
    proved require own_tasks

    // Her handover stays if her role is taken away, so it isn't enough that it's hers.
    staff_hand_over = tx.keeps_rule(
      "a successor changes nothing in a handover",
      tx.role >= Role.engineer.rank()
        or (handovers.all_changes(before.handovers, (_, _, _) => false)
          and tasks.all_changes(before.tasks, (_, _, _) => false)),
    )
    proved require staff_hand_over

    no_own_sign_off = tx.keeps_rule(
      "nobody is their own successor, or signs off their own progress",
      task_rules.teaches_others(before, after, tx.user_id),
    )
    proved require no_own_sign_off

    // ## What stays on record

    records_stay = tx.keeps_rule(
      "a record is never overwritten, moved or dropped",
      task_rules.keeps_records(before, after),
    )
    proved require records_stay

    kinds_stay = tx.keeps_rule(
      "a recorded occasion is never relabeled as a rehearsal or as a real one",
      task_rules.keeps_kinds(before, after),
    )
    proved require kinds_stay

    // ## How a learner advances

    about_successor = tx.keeps_rule(
      "a new record is about the task's successor",
      task_rules.records_successor(before, after),
    )
    proved require about_successor

    one_stage = tx.keeps_rule(
      "a change advances a learner by at most one stage of a task",
      task_rules.advances_one_stage(before, after),
    )
    proved require one_stage

    in_order = tx.keeps_rule(
      "stages are passed in order, one to an occasion",
      task_rules.keeps_order(before, after),
    )
    proved require in_order

    places_held = tx.keeps_rule(
      "nothing is recorded, and no sign-off undone, behind an attempt that needs another go",
      task_rules.keeps_places(before, after),
    )
    proved require places_held

    // ## The days of records and takeovers

    in_time = tx.keeps_rule(
      "nothing is recorded before its day, or after the last day",
      task_rules.records_in_time(before, after, handovers.get(tx.user_id), tx.now),
    )
    proved require in_time

    after_records = tx.keeps_rule(
      "a last day isn't moved to before a record",
      task_rules.last_day_follows_records(before, after),
    )
    proved require after_records

    takeovers_dated = tx.keeps_rule(
      "a task keeps the day that its successor was last changed",
      task_rules.dates_takeovers(before, after, handovers.get(tx.user_id), tx.now),
    )
    proved require takeovers_dated
  }

  // This runs after every change too, and on all the rows when a new build starts.
  fn invariants(before: State, after: State, edit checks: saved_state.Checks) {
    State { handovers, tasks, .. } = after

    in_handover = checks.keeps_rule(
      "a task is part of a handover",
      tasks.all_new_values(before.tasks, stored => stored.owner, id => handovers.has(id)),
    )
    proved require in_handover

    no_tasks_left = checks.keeps_rule(
      "a handover that has tasks isn't removed",
      handovers.all_changes(before.handovers, (id, _, _) => {
        handovers.has(id) or tasks.count_by(it => it.engineer, id) == 0
      }),
    )
    proved require no_tasks_left
  }
}
