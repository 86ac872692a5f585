import calls { Edit }
import test_tabs { css }
import server/scenarios
import ./account { signed_in }
import ./helpers { Plant, day, new_plant }
import ./main { play }
import ./handovers
import ./rehearsals

with scenarios

fn dates_of(plant: Plant, task_id: Str) -> List<Text> {
  plant.progress(task_id).entries.map(entry => "{entry.date}")
}

test "a recorded occasion can't be moved, removed or added again, to be counted twice" {
  play(() => {
    plant = new_plant()
    boiler = plant.add_task("Boiler", "2027-03-01", :yearly)
    plant.sign_off(boiler, "2027-03-01", :watch)
    (recorded, next_year) = (day("2027-03-01"), day("2028-03-01"))
    for (call, reason) in [
      (Server.dates.move(boiler, recorded, day("2027-03-02")), "has been recorded"),
      (Server.dates.remove(boiler, recorded), "has been recorded"),
      (Server.dates.add(boiler, recorded, :once, true), "already in the plan"),
      (Server.dates.move(boiler, next_year, recorded), "already has an occasion on 1 March 2027"),
      (Server.dates.move(boiler, day("2027-05-05"), day("2027-05-06")), "already been moved"),
      (Server.dates.move(boiler, next_year, day("2207-05-06")), "Check the year"),
    ] {
      expect plant.marta.send(call) fails e and e.message.contains(reason)
    }

    expect dates_of(plant, boiler) == ["2027-03-01", "2028-03-01"]
  })
}

test "replacing the upcoming dates keeps those that are past or recorded" {
  play(() => {
    plant = new_plant()
    boiler = plant.add_task("Boiler", "2027-03-01", :weekly)
    plant.marta.send(Server.dates.add(boiler, day("2027-02-10"), :once, false))
    plant.sign_off(boiler, "2027-03-01", :watch)
    plant.marta.send(Server.dates.add(boiler, day("2027-09-09"), :yearly, true))
    expect dates_of(plant, boiler) == ["2027-02-10", "2027-03-01", "2027-09-09", "2028-09-09"]
  })
}

test "a date that's listed on a rehearsal's day isn't lost" {
  play(() => {
    plant = new_plant()
    (valves, autumn) = (plant.add_task("Valves", "2027-04-05", :once), day("2027-10-05"))
    plant.marta.send(Server.rehearsals.add(valves, [some(autumn)]))
    (first, repeat) = each((day("2027-04-05"), Repeat.half_yearly), (autumn, Repeat.once))
    plant.marta.send(Server.dates.add(valves, first, repeat, false))
    expect plant.dates_and_kinds(valves)[..2] == ["2027-04-05 real", "2027-10-05 real"]
  })
}

test "staying longer brings a task's later dates into reach" {
  play(() => {
    plant = new_plant()
    boiler = plant.add_task("Boiler", "2027-06-15", :quarterly)
    expect plant.progress(boiler).outlook == :short(1)
    staying = Server.handovers.move_last_day(Edit.of(day("2027-10-29"), day("2027-12-15")))
    _ = plant.marta.send(staying)
    expect plant.progress(boiler).outlook == :on_track(day("2027-12-15"), 0)
  })
}

test "a task can't be given dates without end" {
  play(() => {
    plant = new_plant()
    boiler = plant.add_task("Boiler")
    for number in 1..=6 {
      plant.marta.send(Server.dates.add(boiler, day("2027-03-0{number}"), :weekly, false))
    }

    expect plant.marta.send(Server.dates.add(boiler, day("2027-03-07"), :weekly, false)) fails e
      and e.message == "A task can have up to 600 dates."
  })
}

test "a task can have exactly 600 dates, whichever way the next would be added" {
  play(() => {
    plant = new_plant()
    boiler = plant.add_task("Boiler")
    days = day("2026-03-01").through(day("2027-10-21"))
    expect days.size == 600
    plant.marta.send(Server.rehearsals.add(boiler, days.map(date => some(date))))
    next = day("2027-10-22")
    for call in [
      Server.rehearsals.add(boiler, [some(next)]),
      Server.dates.add(boiler, next, :once, false),
    ] {
      expect plant.marta.send(call) fails e and e.message == "A task can have up to 600 dates."
    }
  })
}

test "a successor or an admin can't change a task's dates" {
  play(() => {
    plant = new_plant()
    (boiler, date) = (plant.add_task("Boiler", "2027-03-01", :once), day("2027-03-01"))
    for reader in [copy plant.sam, signed_in("admin")] {
      for call in [
        Server.dates.add(boiler, day("2027-03-02"), :once, false),
        Server.dates.move(boiler, date, day("2027-03-02")),
        Server.dates.remove(boiler, date),
      ] {
        expect reader.send(call) fails e and e.kind is :forbidden
      }
    }
  })
}

test "the outlook follows as dates are added, moved and removed" with test_tabs {
  play(() => {
    plant = new_plant()
    tab = plant.marta.open_tab("/tasks/{plant.add_task("Boiler")}")
    expect tab.is_visible("This task has no dates yet.")
    tab.click("Add dates")
    tab.type("Next date", "2027-05-03")
    tab.type("Repeats", "Every quarter")
    tab.click("Save dates")
    expect tab.texts(css(".verdict strong")) == ["1 occasion missing"]

    tab.click("Move Nov 3, 2027")
    tab.type("New date", "2027-10-28")
    tab.click("Move date")
    expect tab.texts(css(".verdict strong")) == ["Hands over Oct 28, 2027"]
    expect tab.texts(css("td .day"))[..3]
      == ["Mon, May 3, 2027", "Tue, Aug 3, 2027", "Thu, Oct 28, 2027"]

    tab.click("Remove May 3, 2027")
    tab.click("Remove date")
    expect tab.texts(css(".verdict strong")) == ["1 occasion missing"]
  })
}
