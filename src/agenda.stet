// What a successor has coming, from every engineer that they're taking over from.
import json { Json }
import time { Date }
import server/backend { Now, Request, User }
import server/members { Members }
import ../share/stages { Kind }
import ./access
import ./forecast_rules { is_in_post }
import ./handovers { Overview }
import ./progress { Entry, Progress, Standing }
import ./state { State, read_with_accounts }
import ./view_rules { is_true_view }

pub data Appointment {
  task_id: Text,
  title: Text,
  engineer: Text,
  date: Date,
  days_until: Int,
  kind: Kind,
  standing: Standing,
}

// Open tabs still use the name that this field had before.
pub Appointment is Json { days_until as "days_away" }

pub data Agenda { appointments: List<Appointment> = [], handovers: List<Overview> = [] }

export query mine(request: Request, user: User, now: Now) -> Agenda {
  read_with_accounts(request, (db, accounts) => {
    claim if succeeds {
      every overview in result.handovers { is_own_part(overview, db, accounts, user, now) }
    }

    claim if succeeds {
      every listed in result.appointments { is_worth_keeping(listed, db, accounts) }
    }

    var agenda = Agenda {}
    for engineer_id in access.teachers(db, user) {
      invariant every listed in agenda.handovers { is_own_part(listed, db, accounts, user, now) }
      invariant every listed in agenda.appointments { is_worth_keeping(listed, db, accounts) }

      var overview = handovers.describe(db, accounts, user, now, engineer_id)
      overview.tasks.retain(task => task.successor_id == user.id)
      for task in overview.tasks {
        invariant every listed in agenda.appointments { is_worth_keeping(listed, db, accounts) }

        for entry in next_entries(task, overview.today) {
          invariant every listed in agenda.appointments { is_worth_keeping(listed, db, accounts) }

          next = appointment(overview, task, entry)
          prove is_worth_keeping(next, db, accounts)
          agenda.appointments.push(next)
        }
      }

      shorter = overview.up_to_last_day()
      proof view_rules.parts_are_true(shorter.tasks, overview.tasks, db, accounts, user, now)
      agenda.handovers.push(shorter)
    }

    agenda.appointments.sort_by(appointment => appointment.date)
    agenda
  })
}

spec fn is_own_part(
  overview: Overview,
  db: State,
  accounts: Members,
  user: User,
  now: Moment,
) -> Bool {
  access.has_part(db, user, overview.engineer_id)
    and overview.can_sign_off == is_in_post(accounts, overview.engineer_id)
    and every shown in overview.tasks {
      shown.successor_id == user.id and is_true_view(shown, db, accounts, user, now)
    }
}

// Nobody is called to a lesson that can't be signed off, or to a rehearsal that isn't a lesson.
spec fn is_worth_keeping(listed: Appointment, db: State, accounts: Members) -> Bool {
  if listed.standing is not :planned(_) { return listed.kind is :real }
  db.tasks.row(listed.task_id) is some(stored) and is_in_post(accounts, stored.owner)
}

// A date for each stage that's planned, or else the next on which the task will fall to them,
// whether they're ready or not.
fn next_entries(task: Progress, today: Date) -> List<Entry> {
  planned = task.entries.filter(entry => entry.standing is :planned(_))
  if not planned.is_empty() { return planned }
  on_their_own = task.entries.first_where(entry => {
    entry.kind is :real
      and entry.date >= today
      and entry.standing is :successors_own | :too_late | :unattended | :away(_)
  })

  if on_their_own is some(entry) { [copy entry] } else { [] }
}

fn appointment(overview: Overview, task: Progress, entry: Entry) -> Appointment {
  Appointment {
    task_id: task.id,
    title: task.title,
    engineer: overview.engineer,
    date: entry.date,
    days_until: entry.date.day_number() - overview.today.day_number(),
    kind: entry.kind,
    standing: entry.standing,
  }
}
