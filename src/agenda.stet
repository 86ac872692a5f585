// What a successor has coming, from every engineer that they're taking over from.
import time { Date }
import server/backend { Now, User }
import ../share/stages { Kind }
import ./access
import ./handovers { Overview }
import ./progress { Entry, Progress, Standing }
import ./state { State }

pub data Appointment {
  task_id: Text,
  title: Text,
  engineer: Text,
  date: Date,
  days_away: Int,
  kind: Kind,
  standing: Standing,
}

pub data Agenda { appointments: List<Appointment> = [], handovers: List<Overview> = [] }

export query mine(user: User, db: State, now: Now) -> Agenda {
  var agenda = Agenda {}
  for engineer_id in access.teachers(db, user) {
    var overview = handovers.describe(db, user, now, engineer_id)
    overview.tasks.retain(task => task.successor_id == user.id)
    for task in overview.tasks {
      for entry in next_entries(task, overview.today) {
        agenda.appointments.push(appointment(overview, task, entry))
      }
    }

    agenda.handovers.push(overview.up_to_last_day())
  }

  agenda.appointments.sort_by(appointment => appointment.date)
  agenda
}

// A date for each stage that's planned, or else the next on which the task will fall to them,
// whether they're ready or not.
fn next_entries(task: Progress, today: Date) -> List<Entry> {
  planned = task.entries.filter(entry => entry.standing is :planned(_))
  if not planned.is_empty() { return planned }
  on_their_own = task.entries.first_where(entry => {
    entry.date >= today and entry.standing is :successors_own | :too_late
  })

  if on_their_own is some(entry) { [copy entry] } else { [] }
}

fn appointment(overview: Overview, task: Progress, entry: Entry) -> Appointment {
  Appointment {
    task_id: task.id,
    title: task.title,
    engineer: overview.engineer,
    date: entry.date,
    days_away: entry.date.day_number() - overview.today.day_number(),
    kind: entry.kind,
    standing: entry.standing,
  }
}
