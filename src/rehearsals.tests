import test_tabs { css }
import server/scenarios
import ./account { signed_in }
import ./agenda
import ./helpers { day, going_away, new_plant }
import ./main { play }
import ./dates

with scenarios

const monday = day("2027-03-01")

test "each rehearsal makes up for exactly one missing occasion" {
  play(() => {
    plant = new_plant()
    drill = plant.add_task("Drill")
    for (date, missing) in [("2027-10-29", 2), ("2027-03-01", 1), ("2027-06-01", 0)] {
      plant.marta.send(Server.rehearsals.add(drill, [some(day(date))]))
      expect plant.progress(drill).outlook.missing() == missing
    }

    plant.sign_off(drill, "2027-03-01", :watch, kind: :rehearsal)
    expect plant.progress(drill).outlook == :on_track(day("2027-10-29"), 0)
  })
}

test "a suggestion avoids a day on which the successor has another task" {
  play(() => {
    plant = new_plant()
    drill = plant.add_task("Drill", "2027-04-01", :half_yearly)
    first = plant.marta.send(Server.rehearsals.suggest(drill))
    _ = plant.add_task("Boiler", "{first[0]}", :once)
    second = plant.marta.send(Server.rehearsals.suggest(drill))
    expect first.size == 1 and second.size == 1 and first != second
  })
}

test "rehearsals are all refused if one of them couldn't count" {
  play(() => {
    plant = new_plant()
    drill = plant.add_task("Drill", "2027-03-01", :once)
    plant.sign_off(drill, "2027-03-01", :watch)
    for (date, reason) in [
      ("2027-10-30", "30 October 2027 is after your last day."),
      ("2027-03-01", "a day can only count once"),
      ("2027-05-05", "a day can only count once"),
      ("2027-02-20", "A later occasion has been signed off."),
    ] {
      adding = Server.rehearsals.add(drill, [some(day("2027-05-05")), some(day(date))])
      expect plant.marta.send(adding) fails e and e.message.contains(reason)
    }

    expect plant.marta.send(Server.rehearsals.add(drill, [none])) fails e and e.kind is :invalid
    expect plant.progress(drill).entries.size == 1
  })
}

test "a new rehearsal is refused on a day away, but any date can be moved there" {
  play(() => {
    plant = new_plant()
    shutdown = plant.add_task("Shutdown", "2027-07-19", :yearly)
    expect plant.progress(shutdown).outlook == :short(2)
    plant.marta.send(going_away(plant.marta_id, "2027-07-12", "2027-07-23"))
    expect plant.progress(shutdown).outlook == :short(3)
    expect plant.marta.send(Server.rehearsals.add(shutdown, [some(day("2027-07-23"))])) fails e
      and e.message == "Marta is away on 23 July 2027."

    plant.marta.send(Server.rehearsals.add(shutdown, [some(day("2027-07-26"))]))
    expect plant.progress(shutdown).outlook == :short(2)
    plant.marta.send(Server.dates.move(shutdown, day("2027-07-26"), day("2027-07-20")))
    plant.marta.send(Server.dates.add(shutdown, day("2027-07-21"), :once, false))
    expect plant.progress(shutdown).outlook == :short(3)
    expect plant.sam.send(Server.agenda.mine()).appointments.map(it => it.date)
      == [day("2027-07-19")]
  })
}

test "a rehearsal that has already happened can be entered on a day away" {
  play(() => {
    plant = new_plant()
    drill = plant.add_task("Drill")
    plant.sam.send(going_away(plant.sam_id, "2027-02-28", "2027-03-01"))
    expect plant.marta.send(Server.rehearsals.add(drill, [some(monday)])) fails e
      and e.message == "Sam is away on 1 March 2027."
    plant.marta.send(Server.rehearsals.add(drill, [some(day("2027-02-28"))]))
    plant.sign_off(drill, "2027-02-28", :watch, kind: :rehearsal)
  })
}

test "a successor or an admin can't add a rehearsal" {
  play(() => {
    plant = new_plant()
    adding = Server.rehearsals.add(plant.add_task("Drill"), [some(monday)])
    for reader in [copy plant.sam, signed_in("admin")] {
      expect reader.send(adding) fails e and e.kind is :forbidden
    }
  })
}

test "an engineer closes a yearly task's gap with the suggested rehearsals" with test_tabs {
  play(() => {
    plant = new_plant()
    tab = plant.marta.open_tab("/tasks/{plant.add_task("Shutdown", "2027-06-14", :yearly)}")
    tab.click("Add rehearsals")
    expect tab.count(css("dialog input")) == 2
    tab.type("Rehearsal 1", "2027-04-06")
    tab.type("Rehearsal 2", "")
    tab.click("Add to the plan")
    expect tab.texts(css(".verdict strong")) == ["1 occasion missing"]

    tab.click("Add rehearsals")
    expect tab.value("Rehearsal 1") == "2027-07-02"
    tab.click("Add to the plan")
    expect tab.texts(css(".stages small"))
      == ["Apr 6, 2027 · rehearsal", "Jun 14, 2027", "Jul 2, 2027 · rehearsal"]
  })
}

test "a rehearsal stays one when it's moved, and when the real dates are replaced" {
  play(() => {
    plant = new_plant()
    drill = plant.add_task("Drill", "2027-04-01", :once)
    plant.marta.send(Server.rehearsals.add(drill, [some(day("2027-05-05"))]))
    plant.marta.send(Server.dates.move(drill, day("2027-05-05"), day("2027-05-06")))
    plant.marta.send(Server.dates.add(drill, day("2027-06-01"), :once, true))
    expect plant.dates_and_kinds(drill) == ["2027-05-06 rehearsal", "2027-06-01 real"]
  })
}

test "a recorded rehearsal stays one when real dates are added over it" with test_tabs {
  play(() => {
    plant = new_plant()
    drill = plant.add_task("Drill")
    plant.marta.send(Server.rehearsals.add(drill, [some(monday)]))
    plant.sign_off(drill, "2027-03-01", :watch, kind: :rehearsal)
    plant.marta.send(Server.dates.add(drill, monday, :weekly, each(false, true)))
    tab = plant.marta.open_tab("/tasks/{drill}")
    expect tab.texts(css(".stages small"))
      == ["Mar 1, 2027 · rehearsal", "Mar 8, 2027", "Mar 15, 2027"]
    expect tab.texts(css("td .badge")) == ["Today", "Rehearsal"]
    expect tab.texts(css(".verdict strong")) == ["Hands over Mar 15, 2027"]
  })
}

test "with too few days left, she's offered those that there are, and has to keep one"
    with test_tabs {
  play(() => {
    var plant = new_plant()
    drill = plant.add_task("Drill")
    plant.skip_days(241)
    tab = plant.marta.open_tab("/tasks/{drill}")
    tab.click("Add rehearsals")
    expect tab.count(css("dialog input")) == 2
    expect (tab.value("Rehearsal 1"), tab.value("Rehearsal 2")) == ("2027-10-28", "2027-10-29")
    expect tab.is_visible("There aren't enough days left before your last day.")

    tab.type("Rehearsal 1", "")
    tab.type("Rehearsal 2", "")
    tab.click("Add to the plan")
    expect tab.is_visible("Choose a date.")

    tab.type("Rehearsal 1", "2027-10-28")
    tab.type("Rehearsal 2", "2027-10-29")
    tab.click("Add to the plan")
    expect tab.texts(css(".verdict strong")) == ["1 occasion missing"]
  })
}

test "on a rehearsal's own day, both of its badges fit in its row" with test_tabs {
  play(() => {
    var plant = new_plant()
    shutdown = plant.add_task("Shutdown", "2027-07-19", :yearly)
    plant.marta.send(Server.rehearsals.add(shutdown, [some(day("2027-05-20"))]))
    plant.skip_days(80)
    tab = plant.marta.open_tab("/tasks/{shutdown}")
    for width in [390, 820, 1280] {
      tab.resize(width, 1300)
      tab.screenshot("rehearsal_today_{width}")
      expect tab.texts(css("td .badge")) == ["Today", "Rehearsal"]
      expect not tab.overflows_horizontally(css("td:has(.badge), td .badge"))
    }
  })
}
