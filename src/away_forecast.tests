// How days away change the forecast, and what's offered for recording.
import test_tabs { css }
import server/scenarios { becomes_true, kill, start }
import ./account { signed_in }
import ./agenda
import ./days_away
import ./handovers
import ./helpers { Plant, day, going_away, new_plant, retiring, stretch }
import ./main { play }
import ./people { invited }
import ./tasks { Details }

with scenarios, test_tabs

fn sams_dates(plant: Plant) -> List<Text> {
  plant.sam.send(Server.agenda.mine()).appointments.map(it => "{it.date}")
}

test "a date doesn't count while either of them is away, and says who is" {
  play(() => {
    plant = new_plant()
    water = plant.add_task("Water", "2027-03-03", :weekly)
    expect plant.progress(water).outlook == :on_track(day("2027-03-17"), 32)

    plant.marta.send(going_away(plant.marta_id, "2027-03-08", "2027-03-17"))
    expect plant.progress(water).outlook == :on_track(day("2027-03-31"), 30)
    tab = plant.marta.open_tab("/tasks/{water}")
    expect tab.texts(css("td .status"))[..6]
      == ["Watch", "Marta is away", "Marta is away", "Do it supervised", "Do it alone", "Spare"]

    plant.sam.send(going_away(plant.sam_id, "2027-03-17", "2027-03-24"))
    expect becomes_true(15s, () => tab.is_visible("Hands over Apr 7, 2027"))
    expect tab.texts(css("td .status"))[1..4] == ["Marta is away", "Marta is away", "Sam is away"]
    if each(false, true) {
      kill()
      start([])
    }

    expect sams_dates(plant) == ["2027-03-03", "2027-03-31", "2027-04-07"]
    plant.marta.send(Server.days_away.remove(plant.marta_id, stretch("2027-03-08", "2027-03-17")))
    expect sams_dates(plant) == ["2027-03-03", "2027-03-10", "2027-03-31"]
  })
}

test "days away apply in every handover, but only those of a task's present successor" {
  play(() => {
    (plant, (olga, _), admin) = (new_plant(), retiring("Olga"), signed_in("admin"))
    tower = plant.add_task("Tower", "2027-04-22", :quarterly)
    details = Details { title: "Chiller", successor_id: plant.sam_id, know_how: "" }
    _ = olga.send(Server.tasks.add(details, day("2027-04-22"), :quarterly))
    expect plant.progress(tower).outlook == :on_track(day("2027-10-22"), 0)

    plant.sam.send(going_away(plant.sam_id, "2027-07-19", "2027-07-30"))
    shown =
      [plant.marta, olga, plant.sam].flat_map(it => it.open_tab("/").texts(css(".verdict strong")))
    expect shown.size == 4 and shown.all(verdict => verdict == "1 occasion missing")
    expect admin.send(Server.handovers.all()).map(it => (it.short, it.missing)) == [(1, 1), (1, 1)]

    (_, jonas_id) = invited("Jonas")
    plant.reassign(tower, jonas_id)
    expect plant.progress(tower).outlook == :on_track(day("2027-10-22"), 0)
    admin.send(going_away(jonas_id, "2027-04-22", "2027-07-22"))
    expect plant.progress(tower).outlook == :short(2)
    admin.send(Server.people.set_disabled(jonas_id, true))
    expect plant.progress(tower).outlook == :vacant(0)
    plant.marta.send(going_away(plant.marta_id, "2027-10-22", "2027-10-22"))
    expect plant.progress(tower).outlook == :vacant(1)
  })
}

test "a date on a day away can be recorded, though she isn't asked to, and its record stays" {
  play(() => {
    var plant = new_plant()
    water = plant.add_task("Water", "2027-03-03", :weekly)
    plant.skip_days(10)
    plant.sign_off(water, "2027-03-03", :watch)
    plant.sam.send(going_away(plant.sam_id, "2027-03-08", "2027-03-12"))
    tab = plant.marta.open_tab("/")
    expect tab.count(css(".due li, .mark.overdue")) == 0
      and tab.is_visible("Hands over Mar 24, 2027")

    tab.visit("/tasks/{water}")
    expect tab.texts(css("td .status"))[..2] == ["Watched", "Sam is away"]
    tab.click("Record Mar 10, 2027")
    tab.click("Save record")
    plant.sam.send(going_away(plant.sam_id, "2027-03-01", "2027-03-05"))
    tab.reload()
    expect tab.texts(css("td .status"))[..2] == ["Watched", "Did it supervised"]
    expect tab.is_visible("Hands over Mar 17, 2027")
  })
}

test "the dates to record skip those on days away, with no warning about them" {
  play(() => {
    var plant = new_plant()
    _ = plant.add_task("Water", "2027-03-03", :weekly)
    plant.skip_days(16)
    for date in ["2027-03-03", "2027-03-17"] {
      plant.sam.send(going_away(plant.sam_id, date, date))
    }

    tab = plant.marta.open_tab("/")
    expect tab.texts(css(".due small")) == ["Mar 10 · Sam"]
    tab.click("Record Water")
    expect tab.is_visible("Water, Mar 10, 2027") and tab.count(css("dialog .alert")) == 0
  })
}

test "a successor with no stage planned is given the next real date, which says who's away" {
  play(() => {
    plant = new_plant()
    _ = plant.add_task("Shutdown", "2027-07-19", :yearly)
    plant.marta.send(going_away(plant.marta_id, "2027-07-12", "2027-07-23"))
    expect plant.sam.open_tab("/").texts(css("time > *, .stage, .verdict strong"))
      == ["Jul", "19", "Mon", "Marta is away", "3 occasions missing"]
  })
}
