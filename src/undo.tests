// Where an undo leaves an occasion, and what she's told before she agrees to it.
import test_tabs { BrowserTab, css }
import server/scenarios
import ./dates
import ./helpers { Plant, day, new_plant, undoing }
import ./main { play }
import ./rehearsals

with scenarios, test_tabs

// Opens a task's screen, and presses Undo on one of its dates.
fn asking_to_undo(plant: Plant, task_id: Str, date: Str) -> BrowserTab {
  tab = plant.marta.open_tab("/tasks/{task_id}")
  tab.click("Undo {date}")
  tab
}

fn says(tab: BrowserTab, words: Str) -> Bool { tab.has_text(css("dialog"), words) }

// Tower is quarterly from the 22nd of April, which is recorded as done today, the 1st of March.
fn tower_done_early() -> (Plant, Text) {
  plant = new_plant()
  tower = plant.add_task("Tower", "2027-04-22", :quarterly)
  plant.marta.send(plant.recording(tower, "2027-04-22", :watch, done_on: "2027-03-01"))
  (plant, tower)
}

// ## Where the occasion ends up

test "undoing an early record puts the occasion back, up to the day that it was listed for" {
  play(() => {
    var (plant, tower) = tower_done_early()
    plant.skip_days(each(1, 52))
    tab = asking_to_undo(plant, tower, "Mar 1, 2027")
    is_told = says(tab, "The occasion goes back to Apr 22, 2027.")
    tab.click("Undo record")
    expect tab.texts(css("td .day"))[..2] == ["Thu, Apr 22, 2027", "Thu, Jul 22, 2027"] and is_told
    expect tab.texts(css(".verdict strong")) == ["Hands over Oct 22, 2027"]
  })
}

test "once its listed date has passed, it stays on the day that it was done" {
  play(() => {
    var (plant, tower) = tower_done_early()
    plant.skip_days(53)
    tab = asking_to_undo(plant, tower, "Mar 1, 2027")
    expect says(tab, "The occasion stays on Mar 1, 2027.")
    tab.click("Undo record")
    expect tab.texts(css("td .day"))[..2] == ["Mon, Mar 1, 2027", "Thu, Jul 22, 2027"]
    expect tab.texts(css(".verdict strong")) == ["1 occasion missing"]
  })
}

test "a rehearsal goes back as one, unless another date has taken its place" {
  play(() => {
    var plant = new_plant()
    valves = plant.add_task("Valves", "", :once)
    plant.marta.send(Server.rehearsals.add(valves, [some(day("2027-05-20"))]))
    plant.skip_days(4)
    plant.marta.send(
      plant.recording(valves, "2027-05-20", :watch, done_on: "2027-03-05", kind: :rehearsal)
    )
    if each(false, true) {
      plant.marta.send(undoing(plant.marta, valves, "2027-03-05"))
      expect plant.progress(valves).entries.map(it => "{it.date} {it.kind.name}")
        == ["2027-05-20 rehearsal"]
      return
    }

    plant.marta.send(Server.dates.add(valves, day("2027-05-20"), :once, false))
    expect plant.progress(valves).outlook == :short(1)
    tab = asking_to_undo(plant, valves, "Mar 5, 2027")
    expect says(tab, "The occasion stays on Mar 5, 2027.")
    tab.click("Undo record")
    expect plant.progress(valves).entries.map(it => "{it.date} {it.kind.name}")
      == ["2027-03-05 rehearsal", "2027-05-20 routine"]
    expect tab.is_visible("Record Mar 5, 2027") and plant.progress(valves).outlook == :short(1)
  })
}

test "a late record stays on its day, and its listed date can then be added" {
  play(() => {
    var plant = new_plant()
    water = plant.add_task("Water", "2027-03-03", :weekly)
    plant.skip_days(4)
    plant.marta.send(plant.recording(water, "2027-03-03", :watch, done_on: "2027-03-04"))
    adding = Server.dates.add(water, day("2027-03-03"), :once, false)
    expect plant.marta.send(adding) fails e and e.message.contains("was done on 4 March 2027")
    tab = asking_to_undo(plant, water, "Mar 4, 2027")
    tab.click("Undo record")
    expect tab.texts(css("td .day"))[..2] == ["Thu, Mar 4, 2027", "Wed, Mar 10, 2027"]

    tab.click("Edit")
    tab.type("Task", "Boiler water")
    tab.click("Save")
    tab.visit("/")
    expect tab.texts(css(".due a, .due small")) == ["Boiler water", "Mar 4 · Sam"]
    plant.marta.send(adding)
  })
}

test "a dialog that's behind doesn't leave the occasion somewhere that it didn't say" {
  play(() => {
    (plant, tower) = tower_done_early()
    tab = asking_to_undo(plant, tower, "Mar 1, 2027")
    plant.marta.send(Server.rehearsals.add(tower, [some(day("2027-04-22"))]))
    tab.click("Undo record")
    expect plant.progress(tower).stages_passed == 1

    tab.click("Undo Mar 1, 2027")
    expect says(tab, "The occasion stays on Mar 1, 2027.")
    tab.click("Undo record")
    expect plant.progress(tower).stages_passed == 0
  })
}
