// The dates that went by before a task's successor took over.
import test_tabs { BrowserTab, css }
import server/scenarios { becomes_true, kill, start }
import ../share/stages { Stage }
import ./account { signed_in }
import ./dates
import ./helpers { Plant, day, going_away, new_plant }
import ./main { play }
import ./people { invited }

with scenarios, test_tabs

// What the first dates on a task's screen are for.
fn standings(tab: BrowserTab, count: Int) -> List<Text> { tab.texts(css("td .status"))[..count] }

// It's the 1st of September. Sam finished Water in March, and it has just gone to Priya.
fn water_for_priya() -> (Plant, Text) {
  var plant = new_plant()
  water = plant.add_task("Water", "2027-03-03", :weekly)
  plant.skip_days(184)
  for i, date in ["2027-03-03", "2027-03-10", "2027-03-17"] {
    plant.sign_off(water, date, Stage.all[i])
  }

  plant.reassign(water, invited("Priya").1)
  (plant, water)
}

test "she's only asked to record a new successor's dates from the day that they took over" {
  play(() => {
    (plant, water) = water_for_priya()
    kill()
    start([])
    timeline = plant.marta.open_tab("/")
    expect timeline.texts(css(".due a, .due small")) == ["Water", "Today · Priya"]
    expect timeline.count(css(".mark.overdue")) == 0

    tab = plant.marta.open_tab("/tasks/{water}")
    expect standings(tab, 25)[3..].all(words => words == "Before Priya took over")
    tab.click("Next page")
    expect standings(tab, 2) == ["Before Priya took over", "Watch"]
    expect tab.is_visible("Record Aug 25, 2027") and tab.count(css("td button.primary")) == 1

    timeline.click("Record Water")
    expect timeline.count(css("dialog .warning")) == 0
    timeline.click("Save record")
    expect becomes_true(15s, () => standings(tab, 2) == ["Not used", "Watched"])
    expect tab.texts(css(".verdict strong")) == ["Hands over Sep 15, 2027"]
  })
}

test "she can still record one from the task's screen, and isn't warned of the others" {
  play(() => {
    (plant, water) = water_for_priya()
    tab = plant.marta.open_tab("/tasks/{water}")
    tab.click("Next page")
    tab.click("Record Aug 25, 2027")
    expect tab.count(css("dialog .warning")) == 0
    tab.click("Save record")
    expect standings(tab, 2) == ["Watched", "Do it supervised"]
  })
}

test "it goes by the latest change, and a day away keeps its label" {
  play(() => {
    var plant = new_plant()
    pumps = plant.add_task("Pumps", "2027-03-02", :quarterly)
    plant.marta.send(going_away(plant.marta_id, "2027-03-02", "2027-03-02"))
    plant.reassign(pumps, invited("Priya").1)
    plant.skip_days(185)
    plant.reassign(pumps, plant.sam_id)
    plant.skip_days(1)
    plant.reassign(pumps, plant.sam_id)  // This is saved, but changes nothing.
    for reader in [copy plant.marta, signed_in("Sam")] {
      tab = reader.open_tab("/tasks/{pumps}")
      expect standings(tab, 3) == ["Marta is away", "Before Sam took over", "Not recorded yet"]
      expect tab.has_text(css(".verdict small"), "until it's recorded, and one isn't yet.")
    }
  })
}

test "it covers a date that's added later, and not the day that they took over" {
  play(() => {
    var plant = new_plant()
    valves = plant.add_task("Valves")
    plant.skip_days(9)
    plant.reassign(valves, invited("Priya").1)
    plant.skip_days(2)
    for date in ["2027-03-09", "2027-03-10"] {
      plant.marta.send(Server.dates.add(valves, day(date), :once, false))
    }

    tab = plant.marta.open_tab("/tasks/{valves}")
    expect standings(tab, 2) == ["Before Priya took over", "Not recorded yet"]
    tab.visit("/")
    expect tab.texts(css(".due small")) == ["Mar 10 · Priya"]
    expect tab.texts(css(".verdict strong")) == ["3 occasions missing"]
    expect signed_in("Priya").open_tab("/").is_visible("Your tasks have no dates coming up.")
  })
}
