// What a successor has coming, from every engineer that they're taking over from.
import time { Date }
import server/backend { Now, User }
import ../share/stages { Kind, Stage }
import ./access
import ./handovers { Overview }
import ./progress { Entry, Progress }
import ./state { State }

// `stage` is none for a task that has been handed over, and is simply theirs to do.
pub data Appointment {
  task_id: Text,
  title: Text,
  engineer: Text,
  date: Date,
  days_away: Int,
  kind: Kind,
  stage: Stage?,
}

pub data Agenda { appointments: List<Appointment> = [], handovers: List<Overview> = [] }

export query mine(user: User, db: State, now: Now) -> Agenda {
  var agenda = Agenda {}
  for engineer_id in access.teachers(db, user) {
    var overview = handovers.describe(db, user, now, engineer_id)
    overview.tasks.retain(task => task.successor_id == user.id)
    for task in overview.tasks {
      for entry in next_entries(task, overview.today) {
        agenda.appointments.push(appointment(overview, task, entry))
      }
    }

    agenda.handovers.push(overview.up_to_last_day())
  }

  agenda.appointments.sort_by(appointment => appointment.date)
  agenda
}

// A date for each stage that's left, or else the next on which they do the task as their own.
fn next_entries(task: Progress, today: Date) -> List<Entry> {
  own = task.entries.first_where(entry => entry.standing is :successors_own and entry.date >= today)
  if own is some(entry) { return [copy entry] }
  task.entries.filter(entry => entry.standing is :planned(_))
}

fn appointment(overview: Overview, task: Progress, entry: Entry) -> Appointment {
  Appointment {
    task_id: task.id,
    title: task.title,
    engineer: overview.engineer,
    date: entry.date,
    days_away: entry.date.day_number() - overview.today.day_number(),
    kind: entry.kind,
    stage: if entry.standing is :planned(stage) { stage } else { none },
  }
}
