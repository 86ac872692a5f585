// An attempt that needs another go holds its place among its learner's records.
import test_tabs { css }
import server/scenarios
import ../share/stages { Outcome }
import ./dates
import ./helpers { Plant, day, new_plant, undo_call }
import ./main { play }
import ./people { invited }
import ./rehearsals

with scenarios

// It's the 1st of April. Sam was signed off on the 3rd and the 10th of March, the 17th isn't
// recorded, and the 24th went as given. Returns the task's id too.
fn first_of_april(outcome: Outcome) -> (Plant, Text) {
  var plant = new_plant()
  plant.skip_days(31)
  boiler = plant.add_task("Boiler", "2027-04-07", :once)
  for date in ["2027-03-03", "2027-03-10", "2027-03-17", "2027-03-24"] {
    plant.marta.send(Server.dates.add(boiler, day(date), :once, false))
  }

  plant.sign_off(boiler, "2027-03-03", :watch)
  plant.sign_off(boiler, "2027-03-10", :supervised)
  plant.marta.send(plant.recording(boiler, "2027-03-24", :alone, outcome))
  (plant, boiler)
}

test "nothing is recorded, rehearsed or undone behind it, until it's undone itself" {
  play(() => {
    (plant, boiler) = first_of_april(:needs_another_go)
    behind = each(
      plant.recording(boiler, "2027-03-17", :alone, :passed),
      plant.recording(boiler, "2027-03-17", :alone, :needs_another_go),
      plant.recording(boiler, "2027-03-17", :alone, :missed),
      undo_call(plant.marta, boiler, "2027-03-10"),
      Server.rehearsals.add(boiler, [some(day("2027-03-19"))]),
    )
    expect plant.marta.send(behind) fails e
      and e.message == "A later attempt needs another go. Undo that attempt first."
    expect plant.progress(boiler).outlook == :on_track(day("2027-04-07"), 0)

    plant.marta.send(undo_call(plant.marta, boiler, "2027-03-24"))
    plant.marta.send(behind)
  })
}

test "the screen offers only to undo the attempt, and then the day before it" with test_tabs {
  play(() => {
    (plant, boiler) = first_of_april(:needs_another_go)
    tab = plant.marta.open_tab("/tasks/{boiler}")
    expect tab.texts(css("td .status")) == [
      "Watched",
      "Did it supervised",
      "Not used",
      "Did it alone, but needs another go",
      "Do it alone",
    ]
    expect not tab.is_visible("Record Mar 17, 2027") and not tab.is_visible("Undo Mar 10, 2027")

    tab.click("Undo Mar 24, 2027")
    tab.click("Undo record")
    tab.click("Record Mar 17, 2027")
    tab.click("Save record")
    expect tab.texts(css(".verdict strong")) == ["Handed over Mar 17, 2027"]
  })
}

test "a missed occasion holds no place" {
  play(() => {
    (plant, boiler) = first_of_april(:missed)
    plant.sign_off(boiler, "2027-03-17", :alone)
    expect plant.progress(boiler).outlook == :handed_over(day("2027-03-17"))
  })
}

test "another learner's attempt holds no place" {
  play(() => {
    ((plant, boiler), (_, jonas_id)) = (first_of_april(:needs_another_go), invited("Jonas"))
    plant.reassign(boiler, jonas_id)
    plant.sign_off(boiler, "2027-03-17", :watch, learner_id: jonas_id)
    expect plant.progress(boiler).stages_passed == 1
  })
}
