// What happens to a handover while its engineer is marked as left, or is only a successor.
import test_tabs { css }
import server/scenarios { becomes_true, kill, start }
import ../share/outlook { Outlook }
import ../share/stages { Stage }
import ./account { signed_in }
import ./dates
import ./helpers { Plant, day, new_plant }
import ./main { play }
import ./people
import ./tasks
import ./rehearsals
import ./agenda

with scenarios

data Tasks { water: Text, valves: Text, pumps: Text }

// It's the 3rd of March. Sam has just watched Water, hasn't begun Valves, and has taken over Pumps.
fn third_of_march() -> (Plant, Tasks) {
  var plant = new_plant()
  plant.skip_days(2)
  water = plant.add_task("Water", "2027-03-03", :weekly)
  valves = plant.add_task("Valves", "2027-03-16", :monthly)
  pumps = plant.add_task("Pumps")
  plant.sign_off(water, "2027-03-03", :watch)
  for i, date in ["2027-02-28", "2027-03-01", "2027-03-02"] {
    plant.marta.send(Server.dates.add(pumps, day(date), :once, false))
    plant.sign_off(pumps, date, Stage.all[i])
  }

  (plant, Tasks { water, valves, pumps })
}

fn Tasks.outlooks(self) -> List<Outlook> {
  admin = signed_in("admin")
  [@water, @valves, @pumps].map(id => admin.send(Server.tasks.one(id)).progress.outlook)
}

const pumps_done = Outlook.handed_over(day("2027-03-02"))

// The warnings on the timeline, a task's screen, the successor's page and the admin's list.
fn warnings(plant: Plant, task_id: Str) -> List<Text> {
  (office, his) = (signed_in("admin"), signed_in("Sam"))
  [
    office.open_tab("/handovers/{plant.marta_id}"),
    his.open_tab("/tasks/{task_id}"),
    his.open_tab("/dates"),
    office.open_tab("/handovers"),
  ].flat_map(tab => tab.texts(css(".gone")))
}

test "no date is counted on once she's marked as left, or made a successor" with test_tabs {
  play(() => {
    (plant, listed) = third_of_march()
    expect listed.outlooks()
      == [:on_track(day("2027-03-17"), 32), :on_track(day("2027-05-16"), 5), pumps_done]

    signed_in("admin").send(
      each(
        Server.people.set_disabled(plant.marta_id, true),
        Server.people.set_role(plant.marta_id, :successor),
      )
    )
    if each(false, true) {
      kill()
      start([])
    }

    expect listed.outlooks() == [:short(2), :short(3), pumps_done]
    expect signed_in("admin").open_tab("/").texts(css("tbody td"))[1..]
      == ["Oct 29, 2027", "3", "1", "2", "5"]
    expect plant.sam.open_tab("/").texts(css(".appointments a, .stage, .when")) == [
      "Water", "Nobody to sign it off", "In 7 days · from Marta",
      "Valves", "Nobody to sign it off", "In 13 days · from Marta",
    ]

    warning: Text = "Marta can no longer sign off, so no date can be counted on."
    expect warnings(plant, listed.water) == [warning, warning, warning, "Can no longer sign off"]
  })
}

test "her dates count again once she's back" with test_tabs {
  play(() => {
    var (plant, listed) = third_of_march()
    signed_in("admin").send(Server.people.set_role(plant.marta_id, :successor))
    plant.skip_days(8)
    signed_in("admin").send(Server.people.set_role(plant.marta_id, :engineer))
    expect warnings(plant, listed.water).is_empty()
    expect listed.outlooks()
      == [:on_track(day("2027-03-24"), 31), :on_track(day("2027-05-16"), 5), pumps_done]

    plant.sign_off(listed.water, "2027-03-10", :supervised)
    expect listed.outlooks()[0] == :on_track(day("2027-03-17"), 32)
  })
}

test "a task that needs a new successor lacks three occasions while she's gone" {
  play(() => {
    ((plant, listed), admin) = (third_of_march(), signed_in("admin"))
    admin.send(Server.people.set_disabled(plant.marta_id, true))
    admin.send(Server.people.set_disabled(plant.sam_id, true))
    expect listed.outlooks() == [:vacant(3), :vacant(3), :vacant(3)]
    admin.send(Server.people.set_disabled(plant.marta_id, false))
    expect listed.outlooks() == [:vacant(0), :vacant(0), :vacant(3)]
  })
}

test "a screen that's open follows her going, and says what each date is now for" with test_tabs {
  play(() => {
    var (plant, listed) = third_of_march()
    plant.skip_days(14)
    tab = plant.sam.open_tab("/tasks/{listed.water}")
    signed_in("admin").send(Server.people.set_role(plant.marta_id, :successor))
    expect becomes_true(15s, () => tab.count(css(".gone")) == 1)
    expect tab.texts(css(".verdict strong, .verdict small"))
      == ["2 occasions missing", "Sam has 2 stages to pass, with nobody to supervise."]
    expect tab.texts(css("td .status"))[..3]
      == ["Watched", "Not recorded yet", "Nobody to sign it off"]
  })
}

test "nobody is called to a rehearsal while she's gone" {
  play(() => {
    (plant, listed) = third_of_march()
    plant.marta.send(Server.rehearsals.add(listed.valves, [some(day("2027-03-04"))]))
    signed_in("admin").send(Server.people.set_disabled(plant.marta_id, true))
    expect plant.sam.send(Server.agenda.mine()).appointments.map(it => "{it.title} {it.date}")
      == ["Water 2027-03-10", "Valves 2027-03-16"]
  })
}
