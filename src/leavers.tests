// What happens to a task when its successor leaves.
import test_tabs { css }
import server/scenarios
import ./account { signed_in }
import ./helpers { busy_plant, day, new_plant }
import ./main { play }
import ./people { invited }
import ./rehearsals
import ./tasks
import ./handovers

with scenarios

test "a successor who leaves takes their progress with them, until they come back" with test_tabs {
  play(() => {
    plant = busy_plant()
    signed_in("admin").send(Server.people.set_disabled(plant.sam_id, true))
    tab = plant.marta.open_tab("/")
    expect tab.texts(css(".timeline .name a, .verdict strong, .verdict small"))[..8] == [
      "Relief valve pop tests", "Needs a new successor", "2 occasions missing",
      "Annual boiler shutdown and inspection", "Needs a new successor", "1 occasion missing",
      "Boiler water chemistry", "Needs a new successor",
    ]
    expect tab.texts(css(".stats dd")) == ["4", "6", "3", "0 of 7"]
    expect not tab.is_visible("Record Boiler water chemistry")

    signed_in("admin").send(Server.people.set_disabled(plant.sam_id, false))
    tab.reload()
    expect tab.texts(css(".stats dd")) == ["3", "5", "3", "1 of 7"]
  })
}

test "nothing more is planned or recorded for someone who has left" with test_tabs {
  play(() => {
    plant = new_plant()
    boiler = plant.add_task("Boiler", "2027-03-01", :monthly)
    signed_in("admin").send(Server.people.set_disabled(plant.sam_id, true))
    expect plant.sign_off(boiler, "2027-03-01", :watch) fails e and e.message.contains("has left")
    rehearsing = Server.rehearsals.add(boiler, [some(day("2027-05-05"))])
    expect plant.marta.send(rehearsing) fails e and e.message.contains("has left")
    expect plant.add_task("Pumps") fails e and e.message.contains("from the list")

    _ = invited("Bo")
    tab = plant.marta.open_tab("/tasks/{boiler}")
    tab.click("Edit")
    expect tab.texts(css("dialog option"))
      == ["Someone who has left", "Admin (0 tasks)", "Bo (0 tasks)"]
    tab.type("Successor", "Bo (0 tasks)")
    tab.click("Save")
    expect tab.is_visible("Hands over May 1, 2027")
  })
}

test "a task's screen says that its successor has left, and what someone new would lack"
    with test_tabs {
  play(() => {
    plant = new_plant()
    water = plant.add_task("Water", "2027-03-03", :weekly)
    shutdown = plant.add_task("Shutdown", "2027-07-19", :yearly)
    signed_in("admin").send(Server.people.set_disabled(plant.sam_id, true))
    tab = plant.marta.open_tab("/")
    expect tab.has_text(css(".upcoming"), "Nothing else is planned.")
    for (task_id, words) in [
      (water, "Sam has left. Edit the task to give it to someone else."),
      (shutdown, "Sam has left. Someone new would have 2 occasions missing."),
    ] {
      tab.visit("/tasks/{task_id}")
      expect tab.texts(css(".verdict small")) == [words] and not tab.is_visible("Add rehearsals")
    }
  })
}

test "withdrawing an invitation leaves its tasks without a successor" {
  play(() => {
    plant = new_plant()
    plant.marta.send(Server.people.invite("Bo", "bo@example.com", :successor))
    bo = plant.marta.send(Server.tasks.candidates())[1]
    boiler = plant.add_task("Boiler", "2027-03-01", :yearly, successor_id: bo.id)
    plant.marta.send(Server.people.withdraw(bo.id))
    expect plant.progress(boiler).outlook == :vacant(2) and plant.progress(boiler).successor == "Bo"
  })
}

test "withdrawing a leaver's invitation doesn't change when they left" {
  play(() => {
    var plant = new_plant()
    plant.marta.send(Server.people.invite("Bo", "bo@example.com", :successor))
    bo = plant.marta.send(Server.tasks.candidates())[1]
    boiler = plant.add_task("Boiler", successor_id: bo.id)
    signed_in("admin").send(Server.people.set_disabled(bo.id, true))
    plant.skip_days(300)
    signed_in("admin").send(Server.people.withdraw(bo.id))
    expect plant.progress(boiler).outlook == :vacant(3)
  })
}

test "a handover that's over isn't reopened when a successor leaves later" {
  play(() => {
    var plant = busy_plant()
    (days, still_handed_over) = each((198, 0), (199, 1))  // The last day is 198 days off.
    plant.skip_days(days)
    signed_in("admin").send(Server.people.set_disabled(plant.sam_id, true))
    expect signed_in("admin").send(Server.handovers.all())[0].handed_over == still_handed_over
  })
}
