// What a successor has coming, from every engineer that they're taking over from.
import time { Date }
import server/backend { Now, User }
import ../share/stages { Kind }
import ./access
import ./handovers { Overview }
import ./progress { Entry, Progress, Standing }
import ./state { State }
import ./view_rules { is_true_view }

pub data Appointment {
  task_id: Text,
  title: Text,
  engineer: Text,
  date: Date,
  days_away: Int,
  kind: Kind,
  standing: Standing,
}

pub data Agenda { appointments: List<Appointment> = [], handovers: List<Overview> = [] }

export query mine(user: User, db: State, now: Now) -> Agenda {
  claim if succeeds {
    every overview in result.handovers { is_own_part(overview, db, user, now) }
  }

  claim if succeeds {
    every listed in result.appointments { is_worth_keeping(listed) }
  }

  var agenda = Agenda {}
  for engineer_id in access.teachers(db, user) {
    invariant every listed in agenda.handovers { is_own_part(listed, db, user, now) }
    invariant every listed in agenda.appointments { is_worth_keeping(listed) }

    var overview = handovers.describe(db, user, now, engineer_id)
    overview.tasks.retain(task => task.successor_id == user.id)
    for task in overview.tasks {
      invariant every listed in agenda.appointments { is_worth_keeping(listed) }

      for entry in next_entries(task, overview.today) {
        invariant every listed in agenda.appointments { is_worth_keeping(listed) }

        agenda.appointments.push(appointment(overview, task, entry))
      }
    }

    shorter = overview.up_to_last_day()
    proof view_rules.parts_are_true(shorter.tasks, overview.tasks, db, user, now)
    agenda.handovers.push(shorter)
  }

  agenda.appointments.sort_by(appointment => appointment.date)
  agenda
}

spec fn is_own_part(overview: Overview, db: State, user: User, now: Moment) -> Bool {
  access.has_part(db, user, overview.engineer_id) and every shown in overview.tasks {
    shown.successor_id == user.id and is_true_view(shown, db, user, now)
  }
}

// Nobody is called to a rehearsal at which they couldn't pass a stage.
spec fn is_worth_keeping(listed: Appointment) -> Bool {
  listed.kind is :routine or listed.standing is :planned(_)
}

// A date for each stage that's planned, or else the next on which the task will fall to them,
// whether they're ready or not.
fn next_entries(task: Progress, today: Date) -> List<Entry> {
  planned = task.entries.filter(entry => entry.standing is :planned(_))
  if not planned.is_empty() { return planned }
  on_their_own = task.entries.first_where(entry => {
    entry.kind is :routine and entry.date >= today and entry.standing is :successors_own | :too_late
  })

  if on_their_own is some(entry) { [copy entry] } else { [] }
}

fn appointment(overview: Overview, task: Progress, entry: Entry) -> Appointment {
  Appointment {
    task_id: task.id,
    title: task.title,
    engineer: overview.engineer,
    date: entry.date,
    days_away: entry.date.day_number() - overview.today.day_number(),
    kind: entry.kind,
    standing: entry.standing,
  }
}
