// "Rehearse all that fall short".
import calls { Seen }
import tasks as concurrent
import test_tabs { BrowserTab, css }
import server/scenarios { becomes_true }
import ../share/outlook { Outlook }
import ./account { signed_in }
import ./dates
import ./helpers { Plant, day, going_away, new_plant, retiring }
import ./main { play }
import ./people { invited }
import ./rehearsals { Choice }
import ./tasks

with scenarios

data Tasks { valves: Text, pumps: Text, traps: Text }

// It's Monday the 18th of October, and Marta is away from the 25th to the 27th. Jonas's Pumps and
// Sam's Valves have no dates. Nor has Traps, whose successor has left.
fn late_october() -> (Plant, Tasks) {
  var plant = new_plant()
  (jonas_id, bo_id) = (invited("Jonas").1, invited("Bo").1)
  pumps = plant.add_task("Pumps", successor_id: jonas_id)
  valves = plant.add_task("Valves")
  traps = plant.add_task("Traps", successor_id: bo_id)
  signed_in("admin").send(Server.people.set_disabled(bo_id, true))
  plant.skip_days(231)
  plant.marta.send(going_away(plant.marta_id, "2027-10-25", "2027-10-27"))
  (plant, Tasks { valves, pumps, traps })
}

fn Tasks.outlooks(self, plant: Plant) -> List<Outlook> {
  [@pumps, @valves, @traps].map(id => plant.progress(id).outlook)
}

fn suggested(plant: Plant) -> List<Choice> {
  plant.marta.send(Server.rehearsals.suggest_all()).map(it => {
    Choice { task_id: it.task_id, title: it.title, dates: it.dates.map(date => some(date)) }
  })
}

const rehearse_all = "Rehearse all that fall short"

fn dates_for(tab: BrowserTab, title: Str) -> List<Text> {
  [1, 2, 3]
    .map(i => "Rehearsal {i} for {title}")
    .filter(it => tab.is_visible(it))
    .map(it => tab.value(it))
}

test "two tasks share out the six weekdays that are left" with test_tabs {
  play(() => {
    tab = late_october().0.marta.open_tab("/")
    tab.click(rehearse_all)
    expect tab.texts(css("dialog legend, dialog .alert")) == ["Pumps · Jonas", "Valves · Sam"]
    expect (dates_for(tab, "Valves") + dates_for(tab, "Pumps")).sorted()
      == [19, 20, 21, 22, 28, 29].map(it => "2027-10-{it}")

    tab.click("Add to the plan")
    expect tab.texts(css(".verdict small"))
      == ["3 occasions missing", "No date to spare", "No date to spare"]
    expect not tab.is_visible(rehearse_all)
  })
}

test "days away that are added while the dialog is open refuse it, and then fewer fit"
    with test_tabs {
  play(() => {
    (plant, listed) = late_october()
    tab = plant.marta.open_tab("/")
    tab.click(rehearse_all)
    plant.sam.send(going_away(plant.sam_id, "2027-10-19", "2027-10-29"))
    expect becomes_true(15s, () => tab.count(css("li .away")) == 4)
    tab.click("Add to the plan")
    expect tab.is_visible("Valves: Sam is away on 19 October 2027.")
    expect listed.outlooks(plant) == [:short(3), :short(3), :vacant(3)]

    tab.click("Cancel")
    tab.click(rehearse_all)
    expect dates_for(tab, "Valves") == ["2027-10-18"]
    expect dates_for(tab, "Pumps") == ["2027-10-20", "2027-10-22", "2027-10-28"]
    expect tab.texts(css("dialog .alert"))
      == ["2 occasions would still be missing, since no more will fit."]
    tab.click("Add to the plan")
    expect listed.outlooks(plant) == [:on_track(day("2027-10-28"), 0), :short(2), :vacant(3)]

    // A task for which nothing fits doesn't hold up the others.
    plant.marta.send(Server.dates.remove(listed.pumps, day("2027-10-28")))
    tab.click(rehearse_all)
    expect dates_for(tab, "Valves").is_empty()
    tab.click("Add to the plan")
    expect listed.outlooks(plant).map(it => it.missing()) == [0, 2, 3]
  })
}

test "she can change or blank any date" with test_tabs {
  play(() => {
    (plant, listed) = late_october()
    tab = plant.marta.open_tab("/")
    tab.click(rehearse_all)
    for i in 1..=3 { tab.type("Rehearsal {i} for Pumps", "") }
    tab.type("Rehearsal 1 for Valves", "")
    tab.type("Rehearsal 2 for Valves", "2027-10-23")
    tab.click("Add to the plan")
    expect plant.progress(listed.valves).entries.map(it => "{it.date}")
      == ["2027-10-23", "2027-10-29"]
    expect plant.progress(listed.pumps).entries.is_empty()
  })
}

test "the suggestions are added once, even if they're accepted twice at the same moment" {
  play(() => {
    (plant, listed) = late_october()
    accepting = Server.rehearsals.add_all(suggested(plant))
    simulate(only: [], () => {
      _ = concurrent.map_index(2, _ => plant.marta.post_call(accepting))
      expect listed.outlooks(plant)
        == [:on_track(day("2027-10-28"), 0), :on_track(day("2027-10-29"), 0), :vacant(3)]
      expect suggested(plant).is_empty()
    })
  })
}

test "suggestions that no longer fit are all refused, naming the task" {
  play(() => {
    (plant, listed) = late_october()
    accepting = Server.rehearsals.add_all(suggested(plant))
    removal = plant.marta.send(Server.tasks.one(listed.valves)).removal
    (sender, change, reason) = each(
      ("Sam", going_away(plant.sam_id, "2027-10-19", "2027-10-29"), "Sam is away on 19 October"),
      (
        "Marta",
        Server.dates.add(listed.valves, day("2027-10-23"), :once, false),
        "It no longer lacks",
      ),
      ("Marta", Server.tasks.remove(Seen.of(removal)), "That task has been removed"),
      ("admin", Server.people.set_disabled(plant.sam_id, true), "This task's successor has left"),
    )
    signed_in(sender).send(change)
    expect plant.marta.send(accepting) fails e and e.message.starts_with("Valves: {reason}")
    expect plant.progress(listed.pumps).entries.is_empty()
  })
}

test "nobody else can add her rehearsals" {
  play(() => {
    (plant, listed) = late_october()
    accepting = Server.rehearsals.add_all(suggested(plant))
    for other in [copy plant.sam, signed_in("admin")] {
      expect other.send(accepting) fails e and e.kind is :forbidden
    }

    expect retiring("Olga").0.send(accepting) fails e and e.kind is :not_found
    expect listed.outlooks(plant) == [:short(3), :short(3), :vacant(3)]
  })
}

test "a task is only suggested what it lacks, counting the dates that days away have taken" {
  play(() => {
    plant = new_plant()
    tower = plant.add_task("Tower", "2027-04-22", :quarterly)
    _ = plant.add_task("Water", "2027-03-03", :weekly)
    plant.sam.send(going_away(plant.sam_id, "2027-07-19", "2027-07-30"))
    choices = suggested(plant)
    expect choices.map(it => "{it.title} {it.dates.size}") == ["Tower 1"]
    plant.marta.send(Server.rehearsals.add_all(choices))
    expect plant.progress(tower).outlook == :on_track(day("2027-10-22"), 0)
  })
}
