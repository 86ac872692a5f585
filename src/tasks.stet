// Listing a task, and saying who will take it over.
import calls { Edit, Seen }
import time { Date }
import unicode
import server/backend { Now, Request, Tx, User }
import server/members { Members }
import server/private_rows { Private }
import ../share/repeats { Repeat }
import ./access
import ./account
import ./forecast_rules { is_in_post }
import ./progress { Progress }
import ./schedule
import ./state { KnowHow, State, Task, Title, read_with_accounts }
import ./view_rules { is_true_view }
import ./viewing { Viewing }

pub data Details { title: Title, successor_id: Text, know_how: KnowHow }

// Someone who could take a task over, and how many of this engineer's they have already.
pub data Candidate { key id: Text, name: Text, task_count: Int }

// One task, with what its screen needs to know about the handover that it's in.
// `early_dates` are those that this user could record before they've come.
pub data TaskPage {
  progress: Progress,
  details: Details,
  removal: Removal,
  engineer_id: Text,
  engineer: Text,
  is_mine: Bool,
  can_sign_off: Bool,
  today: Date,
  last_day: Date,
  early_dates: List<Date>,
}

// What the engineer knows that she's about to lose.
pub data Removal { id: Text, title: Text, record_count: Int }

const most_tasks = 300

fn details_of(task: Task) -> Details {
  Details { title: task.title, successor_id: task.successor_id, know_how: task.know_how }
}

fn removal_of(id: Str, task: Task) -> Removal {
  record_count = task.logbook.occasions.count((_, occasion) => occasion.record is not none)
  Removal { id, title: task.title, record_count }
}

export query one(request: Request, user: User, now: Now, id: Text) -> TaskPage {
  read_with_accounts(request, (db, accounts) => {
    claim if succeeds {
      result.progress.id == id and is_true_view(result.progress, db, accounts, user, now)
    }

    claim if succeeds {
      result.can_sign_off == is_in_post(accounts, result.engineer_id)
    }

    page_of(db, accounts, user, now, id)
  })
}

pub fn page_of(db: State, accounts: Members, user: User, now: Moment, id: Str) -> TaskPage {
  (task, engineer_id) = access.task(db, user, id)
  viewing = Viewing(db, accounts, user, now, engineer_id)
  shown = viewing.describe(id, task)
  is_mine = engineer_id == user.id
  is_teaching = is_mine and shown.outlook is :short(_) | :on_track(_, _)
  TaskPage {
    progress: shown,
    details: details_of(task),
    removal: removal_of(id, task),
    engineer_id,
    engineer: account.name_of(db, engineer_id),
    is_mine,
    can_sign_off: viewing.can_sign_off,
    today: viewing.today,
    last_day: viewing.handover.last_day,
    early_dates: if is_teaching { task.logbook.early_dates(viewing.today) } else { [] },
  }
}

export query candidates(user: User, db: State) -> List<Candidate> {
  _ = access.own_handover(db, user)
  own_tasks = access.tasks(db, user, user.id)
  others = db.names.all().to_map().filter((id, _) => id != user.id and not db.leavers.has(id))
  listed = others.map((id, name) => Candidate {
    id,
    name,
    task_count: own_tasks.count((_, task) => task.successor_id == id),
  })

  listed.sorted_by(candidate => unicode.name_key(candidate.name))
}

// `first` is none for a task that has no date yet, such as an emergency procedure.
export mutation add(
  user: User,
  edit db: State,
  edit tx: Tx,
  details: Details,
  first: Date?,
  repeat: Repeat,
) -> Text {
  handover = access.own_handover(db, user)
  if db.tasks.count_by(it => it.engineer, user.id) >= most_tasks {
    fail calls.invalid("A handover can have up to {most_tasks} tasks.")
  }

  Details { title, successor_id, know_how } = details
  access.check_successor(db, user, successor_id)
  var task = Task { title, successor_id, know_how }
  if first is some(date) {
    schedule.add_real_dates(
      edit task.logbook,
      date,
      repeat,
      handover.today(tx.now),
      handover.last_day,
    )
  } else if repeat is not :once {
    fail calls.invalid("Say when it next comes around.", field: "first")
  }

  id = tx.new_id()

  // The rules' proofs need to know that a new task has no records.
  prove every _, occasion in task.logbook.occasions { occasion.record is none }
  db.tasks.insert(id, Private(user.id, task))
  id
}

// A new successor starts from watching. The last one's records stay, and count again if they
// return.
export mutation change(
  user: User,
  edit db: State,
  edit tx: Tx,
  id: Text,
  change: Edit<Details>,
) -> Details {
  var task = access.own_task(db, user, id)
  details = change.over(details_of(task))
  Details { title, successor_id, know_how } = details
  if successor_id != task.successor_id {
    access.check_successor(db, user, successor_id)
    task.taken_over_on = access.own_handover(db, user).today(tx.now)
  }

  access.save_own_task(edit db, user, id, Task { ..task, title, successor_id, know_how })
  details
}

export mutation remove(user: User, edit db: State, seen: Seen<Removal>) {
  id = seen.value.id
  task = access.own_task(db, user, id)
  seen.check_unchanged(removal_of(id, task))
  db.tasks.remove(id)
}
