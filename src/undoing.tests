// Where an undo leaves an occasion, and what she's told before she agrees to it.
import tasks as concurrent
import test_tabs { BrowserTab, css }
import server/scenarios { kill, start }
import ../share/stages { Outcome }
import ./account { signed_in }
import ./agenda
import ./dates
import ./helpers { Plant, day, new_plant, tower_done_early, undo_call, water_on }
import ./main { play }
import ./people { invited }
import ./rehearsals

with scenarios, test_tabs

// Opens a task's screen, and presses Undo on one of its dates.
fn asking_to_undo(plant: Plant, task_id: Str, date: Str) -> BrowserTab {
  tab = plant.marta.open_tab("/tasks/{task_id}")
  tab.click("Undo {date}")
  tab
}

fn says(tab: BrowserTab, words: Str) -> Bool { tab.has_text(css("dialog"), words) }

// ## Where the occasion ends up

test "undoing an early record puts the occasion back, up to the day that it was listed for" {
  play(() => {
    var (plant, tower) = tower_done_early("2027-04-22")
    plant.skip_days(each(1, 52))
    tab = asking_to_undo(plant, tower, "Mar 1, 2027")
    is_told = says(tab, "The occasion goes back to Apr 22, 2027.")
    tab.click("Undo record")
    expect tab.texts(css("td .day"))[..2] == ["Thu, Apr 22, 2027", "Thu, Jul 22, 2027"] and is_told
    expect tab.texts(css(".verdict strong")) == ["Hands over Oct 22, 2027"]
  })
}

test "once its listed date has passed, it stays on the day that it was done" {
  play(() => {
    var (plant, tower) = tower_done_early("2027-04-22")
    plant.skip_days(53)
    tab = asking_to_undo(plant, tower, "Mar 1, 2027")
    expect says(tab, "The occasion stays on Mar 1, 2027.")
    tab.click("Undo record")
    expect tab.texts(css("td .day"))[..2] == ["Mon, Mar 1, 2027", "Thu, Jul 22, 2027"]
    expect tab.texts(css(".verdict strong")) == ["1 occasion missing"]
  })
}

test "a rehearsal goes back as one, unless another date has taken its place" {
  play(() => {
    var plant = new_plant()
    valves = plant.add_task("Valves")
    plant.marta.send(Server.rehearsals.add(valves, [some(day("2027-05-20"))]))
    plant.skip_days(4)
    plant.marta.send(
      plant.recording(valves, "2027-05-20", :watch, done_on: "2027-03-05", kind: :rehearsal)
    )
    if each(false, true) {
      plant.marta.send(undo_call(plant.marta, valves, "2027-03-05"))
      expect plant.dates_and_kinds(valves) == ["2027-05-20 rehearsal"]
      return
    }

    plant.marta.send(Server.dates.add(valves, day("2027-05-20"), :once, false))
    expect plant.progress(valves).outlook == :short(1)
    tab = asking_to_undo(plant, valves, "Mar 5, 2027")
    expect says(tab, "The occasion stays on Mar 5, 2027.")
    tab.click("Undo record")
    expect plant.dates_and_kinds(valves) == ["2027-03-05 rehearsal", "2027-05-20 real"]
    expect tab.is_visible("Record Mar 5, 2027") and plant.progress(valves).outlook == :short(1)
  })
}

test "a late record stays on its day, and its listed date can then be added" {
  play(() => {
    (plant, water) = water_on(5)
    plant.marta.send(plant.recording(water, "2027-03-03", :watch, done_on: "2027-03-04"))
    if each(false, true) {
      kill()
      start([])
    }

    adding = Server.dates.add(water, day("2027-03-03"), :once, false)
    expect plant.marta.send(adding) fails e and e.message.contains("was done on 4 March 2027")
    tab = asking_to_undo(plant, water, "Mar 4, 2027")
    tab.click("Undo record")
    expect tab.texts(css("td .day"))[..2] == ["Thu, Mar 4, 2027", "Wed, Mar 10, 2027"]
    tab.visit("/")
    expect tab.texts(css(".due a, .due small")) == ["Water", "Mar 4 · Sam"]

    tab.visit("/tasks/{water}")
    tab.click("Edit")
    tab.type("Task", "Boiler water")
    tab.click("Save")
    tab.visit("/")
    expect tab.texts(css(".due a, .due small")) == ["Boiler water", "Mar 4 · Sam"]
    plant.marta.send(adding)
  })
}

test "an earlier successor's occasion goes back too, and the new successor can use it" {
  play(() => {
    var (plant, tower) = tower_done_early("2027-04-22")
    plant.skip_days(1)
    (priya, priya_id) = invited("Priya")
    plant.reassign(tower, priya_id)
    expect plant.progress(tower).outlook == :short(1)
    expect priya.open_tab("/tasks/{tower}").texts(css("td .day"))[0] == "Thu, Jul 22, 2027"

    tab = asking_to_undo(plant, tower, "Mar 1, 2027")
    expect says(tab, "The occasion goes back to Apr 22, 2027.")
    expect refuses(tab, ", because the task has gone to someone else")
    tab.click("Undo record")
    expect tab.texts(css(".verdict strong")) == ["Hands over Oct 22, 2027"]
    expect priya.send(Server.agenda.mine()).appointments.map(it => "{it.date}")
      == ["2027-04-22", "2027-07-22", "2027-10-22"]
  })
}

test "it goes back even if the clock has since been put back, and that date couldn't be entered" {
  var logbook = Logbook {}
  (done_on, listed) = (day("2027-03-01"), day("2037-03-01"))
  logbook.add(done_on, :real)
  logbook.record("sam", done_on, :passed, "", listed_for: listed)
  _ = clear_and_put_back(edit logbook, done_on, day("2027-02-28"))
  expect logbook.dates() == [listed]
}

test "a dialog that's behind doesn't leave the occasion somewhere that it didn't say" {
  play(() => {
    (plant, tower) = tower_done_early("2027-04-22")
    tab = asking_to_undo(plant, tower, "Mar 1, 2027")
    plant.marta.send(Server.rehearsals.add(tower, [some(day("2027-04-22"))]))
    tab.click("Undo record")
    expect plant.progress(tower).stages_passed == 1

    tab.click("Undo Mar 1, 2027")
    expect says(tab, "The occasion stays on Mar 1, 2027.")
    tab.click("Undo record")
    expect plant.progress(tower).stages_passed == 0
  })
}

test "an undo that races a rehearsal for its listed date loses neither occasion" {
  play(() => {
    (plant, tower) = tower_done_early("2027-04-22")
    date_count = plant.progress(tower).entries.size
    racing = [
      undo_call(plant.marta, tower, "2027-03-01"),
      Server.rehearsals.add(tower, [some(day("2027-04-22"))]),
    ]
    simulate(only: [], () => {
      replies = concurrent.map_index(racing.size, i => plant.marta.post_call(racing[i]))
      expect replies.count(reply => reply.status() == 200) == 1
      after = plant.progress(tower)
      expect (after.stages_passed, after.entries.size)
        == if replies[0].status() == 200 { (0, date_count) } else { (1, date_count + 1) }
    })
  })
}

// ## Whether she can record it again

const promise = "You can then record the occasion again."

fn refuses(tab: BrowserTab, words: Str) -> Bool {
  says(tab, "You can't record it for Sam again{words}.") and not says(tab, "You can then")
}

test "she isn't promised a new record behind a later attempt, but is for that attempt" {
  play(() => {
    (plant, water) = water_on(18)
    plant.sign_off(water, "2027-03-03", :watch)
    tab = plant.marta.open_tab("/tasks/{water}")
    tab.click("Record Mar 10, 2027")
    tab.click(
      each("Did it supervised, but needs another go", "It didn't happen, or they weren't there")
    )
    tab.type(css("textarea"), "Teh pump was down.")
    tab.click("Save record")
    (outcome, reason) = each(
      (Outcome.passed, "a later occasion has been signed off"),
      (Outcome.needs_another_go, "a later attempt needs another go"),
    )
    plant.marta.send(plant.recording(water, "2027-03-17", :supervised, outcome))
    tab.reload()
    tab.click("Undo Mar 10, 2027")
    expect refuses(tab, ", because {reason}")
    tab.click("Cancel")
    tab.reload()
    expect tab.is_visible("Teh pump was down.")

    for date in ["Mar 17, 2027", "Mar 10, 2027"] {
      tab.click("Undo {date}")
      expect says(tab, promise)
      tab.click("Undo record")
    }

    for date in ["Mar 10, 2027", "Mar 17, 2027"] {
      tab.click("Record {date}")
      tab.click("Save record")
    }

    expect tab.texts(css(".verdict strong")) == ["Handed over Mar 17, 2027"]
  })
}

test "nor for an earlier successor or one who has left, whose record she can still undo" {
  play(() => {
    (plant, water) = water_on(5)
    plant.sign_off(water, "2027-03-03", :watch)
    reason = if each(true, false) {
      plant.reassign(water, invited("Priya").1)
      "the task has gone to someone else"
    } else {
      signed_in("admin").send(Server.people.set_disabled(plant.sam_id, true))
      "Sam has left"
    }

    tab = asking_to_undo(plant, water, "Mar 3, 2027")
    expect refuses(tab, ", because {reason}")
    tab.click("Undo record")
    expect plant.progress(water).entries[0].standing is not :recorded(_)
  })
}

test "nor for an occasion that was missed after the day that the task was handed over" {
  play(() => {
    (plant, water) = water_on(25)
    plant.sign_off(water, "2027-03-03", :watch)
    plant.marta.send(plant.recording(water, "2027-03-24", :supervised, :missed))
    plant.sign_off(water, "2027-03-10", :supervised)
    plant.sign_off(water, "2027-03-17", :alone)
    expect refuses(
      asking_to_undo(plant, water, "Mar 24, 2027"),
      ", because the task is handed over",
    )
  })
}

test "an occasion that goes back can be recorded early again, if it's the next of its kind" {
  play(() => {
    (plant, tower) = tower_done_early("2027-04-22")
    plant.marta.send(Server.rehearsals.add(tower, [some(day("2027-04-01"))]))
    tab = asking_to_undo(plant, tower, "Mar 1, 2027")
    expect says(tab, promise)
    tab.click("Undo record")
    plant.marta.send(plant.recording(tower, "2027-04-22", :watch, done_on: "2027-03-01"))

    plant.marta.send(Server.dates.add(tower, day("2027-04-02"), :once, false))
    expect refuses(
      asking_to_undo(plant, tower, "Mar 1, 2027"),
      " for now, because another date comes before it",
    )
  })
}

test "one that goes back past a later attempt needs a free day after that" {
  play(() => {
    var plant = new_plant()
    tower = plant.add_task("Tower", "2027-04-22", :quarterly)
    plant.marta.send(
      plant.recording(tower, "2027-04-22", :watch, :needs_another_go, done_on: "2027-02-26")
    )
    plant.marta.send(plant.recording(tower, "2027-07-22", :watch, done_on: "2027-03-01"))
    expect refuses(
      asking_to_undo(plant, tower, "Feb 26, 2027"),
      " for now, because there's no free day on which it could count",
    )

    plant.skip_days(1)
    tab = asking_to_undo(plant, tower, "Feb 26, 2027")
    expect says(tab, "You can then record the occasion again, but not as done on Feb 26, 2027.")
    tab.click("Undo record")
    tab.click("Record early")
    tab.click("Save record")
    expect plant.progress(tower).stages_passed == 2
  })
}

test "one that goes back to today can't be recorded once her last day has passed" {
  play(() => {
    var plant = new_plant()
    pumps = plant.add_task("Pumps", "2027-11-01", :once)
    plant.marta.send(plant.recording(pumps, "2027-11-01", :watch, done_on: "2027-03-01"))
    plant.skip_days(245)
    expect refuses(
      asking_to_undo(plant, pumps, "Mar 1, 2027"),
      ", because that's after your last day",
    )
  })
}

test "a promise that's broken while the dialog is open stops the undo" {
  play(() => {
    (plant, water) = water_on(18)
    plant.sign_off(water, "2027-03-03", :watch)
    plant.marta.send(plant.recording(water, "2027-03-10", :supervised, :needs_another_go))
    tab = asking_to_undo(plant, water, "Mar 10, 2027")
    expect says(tab, promise)
    plant.sign_off(water, "2027-03-17", :supervised)
    tab.click("Undo record")
    expect plant.progress(water).entries[1].standing is :recorded(_)
    expect tab.screen().contains("This task has changed since you were asked.")
  })
}
