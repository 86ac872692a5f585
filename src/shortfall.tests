// "Rehearse all that fall short".
import calls { Seen }
import tasks as concurrent
import server/scenarios
import ../share/outlook { Outlook }
import ./account { signed_in }
import ./dates
import ./helpers { Plant, day, going_away, new_plant, retiring }
import ./main { play }
import ./people { invited }
import ./rehearsals { Choice }
import ./tasks

with scenarios

data Tasks { valves: Text, pumps: Text, traps: Text }

// It's Monday the 18th of October, and Marta is away from the 25th to the 27th. Jonas's Pumps and
// Sam's Valves have no dates. Nor has Traps, whose successor has left.
fn late_october() -> (Plant, Tasks) {
  var plant = new_plant()
  (jonas_id, bo_id) = (invited("Jonas").1, invited("Bo").1)
  pumps = plant.add_task("Pumps", "", :once, successor_id: jonas_id)
  valves = plant.add_task("Valves", "", :once)
  traps = plant.add_task("Traps", "", :once, successor_id: bo_id)
  signed_in("admin").send(Server.people.set_disabled(bo_id, true))
  plant.skip_days(231)
  plant.marta.send(going_away(plant.marta_id, "2027-10-25", "2027-10-27"))
  (plant, Tasks { valves, pumps, traps })
}

fn Tasks.outlooks(self, plant: Plant) -> List<Outlook> {
  [@pumps, @valves, @traps].map(id => plant.progress(id).outlook)
}

fn suggested(plant: Plant) -> List<Choice> {
  plant.marta.send(Server.rehearsals.suggest_all()).map(it => {
    Choice { task_id: it.task_id, title: it.title, dates: it.dates.map(date => some(date)) }
  })
}

test "the suggestions are added once, even if they're accepted twice at the same moment" {
  play(() => {
    (plant, listed) = late_october()
    accepting = Server.rehearsals.add_all(suggested(plant))
    simulate(only: [], () => {
      _ = concurrent.map_index(2, _ => plant.marta.post_call(accepting))
      expect listed.outlooks(plant)
        == [:on_track(day("2027-10-28"), 0), :on_track(day("2027-10-29"), 0), :vacant(3)]
      expect suggested(plant).is_empty()
    })
  })
}

test "suggestions that no longer fit are all refused, naming the task" {
  play(() => {
    (plant, listed) = late_october()
    accepting = Server.rehearsals.add_all(suggested(plant))
    removal = plant.marta.send(Server.tasks.one(listed.valves)).removal
    (sender, change, reason) = each(
      ("Sam", going_away(plant.sam_id, "2027-10-19", "2027-10-29"), "Sam is away on 19 October"),
      (
        "Marta",
        Server.dates.add(listed.valves, day("2027-10-23"), :once, false),
        "It no longer lacks",
      ),
      ("Marta", Server.tasks.remove(Seen.of(removal)), "That task has been removed"),
      ("admin", Server.people.set_disabled(plant.sam_id, true), "This task's successor has left"),
    )
    signed_in(sender).send(change)
    expect plant.marta.send(accepting) fails e and e.message.starts_with("Valves: {reason}")
    expect plant.progress(listed.pumps).entries.is_empty()
  })
}

test "nobody else can add her rehearsals" {
  play(() => {
    (plant, listed) = late_october()
    accepting = Server.rehearsals.add_all(suggested(plant))
    for other in [copy plant.sam, signed_in("admin")] {
      expect other.send(accepting) fails e and e.kind is :forbidden
    }

    expect retiring("Olga").0.send(accepting) fails e and e.kind is :not_found
    expect listed.outlooks(plant) == [:short(3), :short(3), :vacant(3)]
  })
}

test "a task is only suggested what it lacks, counting the dates that days away have taken" {
  play(() => {
    plant = new_plant()
    tower = plant.add_task("Tower", "2027-04-22", :quarterly)
    _ = plant.add_task("Water", "2027-03-03", :weekly)
    plant.sam.send(going_away(plant.sam_id, "2027-07-19", "2027-07-30"))
    choices = suggested(plant)
    expect choices.map(it => "{it.title} {it.dates.size}") == ["Tower 1"]
    plant.marta.send(Server.rehearsals.add_all(choices))
    expect plant.progress(tower).outlook == :on_track(day("2027-10-22"), 0)
  })
}
