import test_tabs { css }
import server/scenarios
import ./account { signed_in }
import ./handovers
import ./helpers { day, new_plant }
import ./main { play }
import ./people { invited }

with scenarios

test "tasks are listed with the most worrying first" {
  play(() => {
    plant = new_plant()
    _ = plant.add_task("Weekly", "2027-03-03", :weekly)
    _ = plant.add_task("Yearly", "2027-06-14", :yearly)
    _ = plant.add_task("Quarterly", "2027-04-01", :quarterly)
    _ = plant.add_task("Never")
    _ = plant.add_task("Twice", "2027-04-29", :half_yearly)
    listed = plant.marta.send(Server.handovers.overview(plant.marta_id)).tasks
    expect listed.map(task => "{task.title}") == ["Never", "Yearly", "Twice", "Quarterly", "Weekly"]
    expect listed.map(task => task.outlook) == [
      :short(3),
      :short(2),
      :short(1),
      :on_track(day("2027-10-01"), 0),
      :on_track(day("2027-03-17"), 32),
    ]
  })
}

test "a task is refused if its successor or its first date makes no sense" {
  play(() => {
    plant = new_plant()
    expect plant.add_task("Boiler", successor_id: plant.marta_id) fails e
      and e.message == "You can't be your own successor."
    expect plant.add_task("Boiler", successor_id: "nobody") fails e
      and e.message == "Choose a successor from the list."
    expect plant.add_task("Boiler", repeat: :weekly) fails e and e.message.starts_with("Say when")
    expect plant.add_task("Boiler", "2027-02-28", :weekly) fails e
      and e.message.contains("still to come")
    for far_off in ["2026-02-28", "2037-03-02", "0027-03-02"] {
      expect plant.add_task("Boiler", far_off, :once) fails e and e.message.starts_with("Check the")
    }

    expect plant.marta.send(Server.handovers.overview(plant.marta_id)).tasks.is_empty()
  })
}

test "a successor sees only their own tasks, and only once they have one" {
  play(() => {
    plant = new_plant()
    (bo, bo_id) = invited("Bo")
    _ = plant.add_task("Boiler", "2027-06-14", :yearly)
    reading = Server.handovers.overview(plant.marta_id)
    expect bo.send(reading) fails e and e.kind is :not_found

    _ = plant.add_task("Pumps", "2027-06-14", :yearly, successor_id: bo_id)
    expect bo.send(reading).tasks.map(task => "{task.title}") == ["Pumps"]
    expect signed_in("admin").send(reading).tasks.size == 2
  })
}

test "a new successor starts from watching, and the first takes up where they left off" {
  play(() => {
    plant = new_plant()
    (bo, bo_id) = invited("Bo")
    boiler = plant.add_task("Boiler", "2027-03-01", :quarterly)
    plant.sign_off(boiler, "2027-03-01", :watch)
    plant.reassign(boiler, bo_id)
    expect plant.progress(boiler).outlook == :short(1)
    expect plant.sam.send(Server.tasks.one(boiler)) fails e and e.kind is :not_found

    his_view = bo.send(Server.tasks.one(boiler)).progress
    expect his_view.outlook == :short(1) and his_view.entries[0].date == day("2027-06-01")
    plant.reassign(boiler, plant.sam_id)
    expect plant.progress(boiler).outlook == :on_track(day("2027-09-01"), 0)
    expect plant.reassign(boiler, plant.marta_id) fails e and e.message.contains("your own")
  })
}

test "a screen that's behind can't sign off the wrong person, or remove a record unseen" {
  play(() => {
    plant = new_plant()
    boiler = plant.add_task("Boiler", "2027-03-01", :quarterly)
    removing = Server.tasks.remove(Seen.of(plant.marta.send(Server.tasks.one(boiler)).removal))
    plant.reassign(boiler, invited("Bo").1)
    expect plant.sign_off(boiler, "2027-03-01", :watch) fails e and e.code == "changed_elsewhere"

    plant.reassign(boiler, plant.sam_id)
    plant.sign_off(boiler, "2027-03-01", :watch)
    expect plant.marta.send(removing) fails e and e.code == "changed_elsewhere"
  })
}

test "a successor or an admin can't edit or remove a task" {
  play(() => {
    plant = new_plant()
    id = plant.add_task("Boiler", "2027-03-01", :quarterly)
    details = plant.sam.send(Server.tasks.one(id)).details
    for reader in [copy plant.sam, signed_in("admin")] {
      changing = Server.tasks.change(id, Edit.of(details, Details { ..details, title: "Tea" }))
      expect reader.send(changing) fails e and e.kind is :forbidden
      removing = Server.tasks.remove(Seen.of(Removal { id, title: "Boiler", record_count: 0 }))
      expect reader.send(removing) fails e and e.kind is :forbidden
    }
  })
}

// ## Through the page

test "an engineer adds a task, and is told at once that it won't come around enough"
    with test_tabs {
  play(() => {
    tab = new_plant().marta.open_tab("/")
    expect tab.is_visible("No tasks yet")
    tab.click("Add a task")
    tab.type("Task", "Relief valve test")
    tab.type("Successor", "Sam (0 tasks)")
    tab.type("Next date", "2027-04-29")
    tab.type("Repeats", "Twice a year")
    expect tab.texts(css("output"))
      == ["That's 2 occasions by your last day. A handover takes 3 occasions."]
    tab.click("Add task")
    expect tab.texts(css(".verdict strong")) == ["1 occasion missing"]
    tab.click("Add a task")
    expect tab.texts(css("[name=successor_id] option"))
      == ["Choose someone", "Admin (0 tasks)", "Sam (1 task)"]
  })
}

test "the totals count tasks and missing occasions separately" with test_tabs {
  play(() => {
    plant = new_plant()
    _ = plant.add_task("Yearly", "2027-06-14", :yearly)
    _ = plant.add_task("Never")
    _ = plant.add_task("Quarterly", "2027-04-01", :quarterly)
    tab = plant.marta.open_tab("/")
    expect tab.texts(css(".stats dd")) == ["2", "5", "1", "0 of 3"]
    expect tab.texts(css(".verdict strong"))
      == ["3 occasions missing", "2 occasions missing", "Hands over Oct 1, 2027"]
  })
}

test "an engineer gives a task to someone else, and then removes it" with test_tabs {
  play(() => {
    plant = new_plant()
    _ = invited("Bo")
    boiler = plant.add_task("Boiler", "2027-03-01", :quarterly)
    plant.sign_off(boiler, "2027-03-01", :watch)
    tab = plant.marta.open_tab("/tasks/{boiler}")
    tab.click("Edit")
    tab.type("Successor", "Bo (0 tasks)")
    tab.type("What they need to know", "The key is in the top drawer.")
    expect tab.has_text(css("dialog"), "starts by watching")
    tab.click("Save")
    expect tab.is_visible("The key is in the top drawer.")
    expect tab.texts(css("td .status"))[..2] == ["Watched (Sam, an earlier successor)", "Watch"]

    tab.click("Remove")
    expect tab.is_visible("Its dates and 1 record go with it, for good.")
    tab.click("Remove task")
    expect tab.is_visible("No tasks yet")
  })
}

test "a click beside a form doesn't throw away what was typed, though Escape cancels it"
    with test_tabs {
  play(() => {
    plant = new_plant()
    task_screen = "/tasks/{plant.add_task("Boiler", "2027-03-01", :once)}"
    tab = plant.marta.open_tab("/")
    for (address, button) in [
      ("/", "Add a task"),
      (task_screen[..], "Edit"),
      (task_screen[..], "Record Mar 1, 2027"),
    ] {
      tab.visit(address)
      tab.click(button)
      tab.type(css("textarea"), "The key is in the top drawer.")
      tab.point_at(css("dialog"), -20.0, 20.0)
      tab.pointer_down()
      tab.pointer_up()
      expect tab.count(css("dialog")) == 1
      expect tab.value(css("textarea")) == "The key is in the top drawer."
      tab.press("escape")
      expect tab.count(css("dialog")) == 0
    }
  })
}

test "an edit doesn't overwrite one from another device unasked" with test_tabs {
  play(() => {
    plant = new_plant()
    address = "/tasks/{plant.add_task("Boiler")}"
    (laptop, phone) =
      (plant.marta.open_tab(address), plant.marta.open_tab(address, browser: "phone"))
    for (tab, title) in [(laptop, "Boiler one"), (phone, "Boiler two")] {
      tab.click("Edit")
      tab.type("Task", title)
    }

    laptop.click("Save")
    phone.click("Save")
    expect phone.has_text(css("dialog"), "This changed to “Boiler one” while you were editing")
    expect laptop.texts(css("h1")) == ["Boiler one"]
  })
}
