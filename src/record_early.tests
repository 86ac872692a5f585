// Recording a task's next date before it has come.
import test_tabs { BrowserTab, css }
import server/scenarios
import ./account { signed_in }
import ./dates
import ./helpers { Plant, day, going_away, new_plant, water_on }
import ./main { play }
import ./people
import ./rehearsals

with scenarios, test_tabs

// The dates whose rows have "Record early".
fn offered(tab: BrowserTab) -> List<Text> {
  rows = tab.texts(css("tbody tr")).filter(row => row.contains("Record early"))
  tab.texts(css("td .day")).filter(date => rows.any(row => row.contains(date)))
}

test "the next date is recorded as done today, even if it's on a day away" {
  play(() => {
    plant = new_plant()
    tower = plant.add_task("Tower", "2027-04-22", :quarterly)
    plant.marta.send(going_away(plant.marta_id, "2027-04-22", "2027-04-22"))
    tab = plant.marta.open_tab("/tasks/{tower}")
    expect tab.texts(css(".verdict strong, .verdict small")) == [
      "1 occasion missing",
      "Sam has 3 stages to pass, with 2 usable dates left up to Oct 29, 2027.",
    ]
    expect offered(tab) == ["Thu, Apr 22, 2027"]

    tab.click("Record early")
    expect tab.value("Done on") == "2027-03-01"
    expect tab.texts(css("dialog fieldset label"))
      == ["Watched, and I sign that off", "Watched, but needs another go"]
    tab.click("Save record")
    expect tab.texts(css("td .day, td .status"))[..4]
      == ["Mon, Mar 1, 2027", "Watched", "Thu, Jul 22, 2027", "Do it supervised"]
    expect tab.texts(css(".verdict strong")) == ["Hands over Oct 22, 2027"]
    expect offered(tab) == ["Thu, Jul 22, 2027"]
  })
}

test "a date after her last day is recorded early, and everyone sees one fewer missing" {
  play(() => {
    plant = new_plant()
    report = plant.add_task("Report", "2028-01-31", :yearly)
    tab = plant.marta.open_tab("/tasks/{report}")
    expect tab.texts(css(".verdict strong")) == ["3 occasions missing"]
    tab.click("Record early")
    tab.type("Done on", "2027-02-26")
    tab.click("Save record")
    expect tab.texts(css("td .day, td .status")) == ["Fri, Feb 26, 2027", "Watched"]

    tab.visit("/")
    for timeline in [tab, plant.sam.open_tab("/")] {
      expect timeline.texts(css(".timeline .verdict strong")) == ["2 occasions missing"]
    }

    expect signed_in("admin").open_tab("/handovers").texts(css("td strong")) == ["2"]
  })
}

test "only the engineer records early, and not while the task needs a new successor" {
  play(() => {
    (plant, admin) = (new_plant(), signed_in("admin"))
    water = plant.add_task("Water", "2027-03-03", :weekly)
    early = plant.recording(water, "2027-03-03", :watch, done_on: "2027-03-01")
    for other in [plant.sam, admin] {
      expect offered(other.open_tab("/tasks/{water}")).is_empty()
      expect other.send(early) fails e and e.kind is :forbidden
    }

    tab = plant.marta.open_tab("/tasks/{water}")
    expect offered(tab) == ["Wed, Mar 3, 2027"]
    admin.send(Server.people.set_disabled(plant.sam_id, true))
    tab.reload()
    expect offered(tab).is_empty()
    expect plant.marta.send(early) fails e and e.message.contains("successor has left")
  })
}

test "an early record isn't missed, for a day that's still to come, or of a later date" {
  play(() => {
    plant = new_plant()
    water = plant.add_task("Water", "2027-03-03", :weekly)
    before = plant.progress(water)
    refused = each(
      plant.recording(water, "2027-03-03", :watch, :missed, done_on: "2027-03-01"),
      plant.recording(water, "2027-03-03", :watch, done_on: "2027-03-02"),
      plant.recording(water, "2027-03-03", :watch),
      plant.recording(water, "2027-03-10", :watch, done_on: "2027-03-01"),
    )
    expect plant.marta.send(refused) fails e and e.message == "That day hasn't come yet."
    expect plant.progress(water) == before
  })
}

test "it's for the next stage, warns of a date that's waiting, and ends with the handover" {
  play(() => {
    var (plant, water) = water_on(17)
    plant.sign_off(water, "2027-03-03", :watch)
    plant.sign_off(water, "2027-03-10", :supervised)
    tab = plant.marta.open_tab("/tasks/{water}")
    expect offered(tab) == ["Wed, Mar 24, 2027"] and tab.is_visible("Record Mar 17, 2027")

    plant.skip_days(1)
    later = plant.marta.open_tab("/tasks/{water}", browser: "phone")
    later.click("Record early")
    expect later.has_text(css("dialog .warning"), "Mar 17, 2027 isn't recorded yet.")
    later.click("Did it alone, and I sign that off")
    later.click("Save record")
    expect later.texts(css(".verdict strong")) == ["Handed over Mar 18, 2027"]
    expect offered(later).is_empty()
  })
}

test "two stages aren't signed off on one day by recording early twice" {
  play(() => {
    plant = new_plant()
    water = plant.add_task("Water", "2027-03-03", :weekly)
    tab = plant.marta.open_tab("/tasks/{water}")
    for _ in 0..2 {
      tab.click("Record early")
      tab.click("Save record")
    }

    expect tab.has_text(css("dialog"), "This task already has an occasion on 1 March 2027")
    expect plant.progress(water).stages_passed == 1
  })
}

test "once her last day has passed, the next date can still be recorded as done by then" {
  play(() => {
    var plant = new_plant()
    pumps = plant.add_task("Pumps", "2027-11-03", :once)
    plant.skip_days(245)
    tab = plant.marta.open_tab("/tasks/{pumps}")
    tab.click("Record early")
    tab.click("Save record")
    expect tab.has_text(css("dialog"), "That's after your last day.")
    tab.type("Done on", "2027-10-29")
    tab.click("Save record")
    expect tab.texts(css("td .day, td .status")) == ["Fri, Oct 29, 2027", "Watched"]
  })
}

// It's the 3rd of May. Shutdown is yearly from the 19th of July, with a rehearsal on each side.
fn shutdown_in_may() -> (Plant, Text) {
  var plant = new_plant()
  shutdown = plant.add_task("Shutdown", "2027-07-19", :yearly)
  days = [some(day("2027-05-20")), some(day("2027-08-11"))]
  plant.marta.send(Server.rehearsals.add(shutdown, days))
  plant.skip_days(63)
  (plant, shutdown)
}

test "the real job is recorded early though a rehearsal comes first, and both stay what they are" {
  play(() => {
    (plant, shutdown) = shutdown_in_may()
    tab = plant.marta.open_tab("/tasks/{shutdown}")
    expect offered(tab) == ["Thu, May 20, 2027", "Mon, Jul 19, 2027"]
    expect plant.marta.send(
      plant.recording(shutdown, "2027-08-11", :watch, done_on: "2027-05-03", kind: :rehearsal)
    ) fails e and e.message == "That day hasn't come yet."
    expect plant.marta.send(
      plant.recording(shutdown, "2028-07-19", :watch, done_on: "2027-05-03")
    ) fails e and e.message == "That day hasn't come yet."

    tab.click(css("tbody tr:nth-child(2) button", text: "Record early"))
    expect tab.has_text(css("dialog h2"), "Jul 19, 2027")
    expect not tab.has_text(css("dialog"), "ehearsal")
    tab.click("Save record")
    expect plant.dates_and_kinds(shutdown)
      == ["2027-05-03 real", "2027-05-20 rehearsal", "2027-08-11 rehearsal", "2028-07-19 real"]
    expect tab.texts(css(".verdict strong")) == ["Hands over Aug 11, 2027"]
  })
}

test "a rehearsal's dialog says that it's one, wherever it's opened" {
  play(() => {
    var (plant, shutdown) = shutdown_in_may()
    (days_later, path, button) = each(
      (0, "/tasks/{shutdown}", css("tbody tr:nth-child(1) button", text: "Record early")),
      (17, "/tasks/{shutdown}", css("tbody tr:nth-child(1) button", text: "Record")),
      (17, "/", css(".due button")),
    )
    plant.skip_days(days_later)
    tab = plant.marta.open_tab(path)
    tab.click(button)
    expect tab.has_text(css("dialog"), "This is a rehearsal")
  })
}

test "a dialog that's behind doesn't record the real job as a rehearsal" {
  play(() => {
    plant = new_plant()
    (drill, date) = (plant.add_task("Drill", "2027-03-01", :once), day("2027-03-01"))
    tab = plant.marta.open_tab("/tasks/{drill}")
    tab.click("Record Mar 1, 2027")
    plant.marta.send(Server.dates.remove(drill, date))
    plant.marta.send(Server.rehearsals.add(drill, [some(date)]))
    tab.click("Save record")
    expect plant.progress(drill).stages_passed == 0
    expect tab.has_text(css("dialog"), "Close this, and look at it again.")
  })
}
