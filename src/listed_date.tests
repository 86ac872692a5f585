// The date that an occasion was listed for, once it's recorded on another day.
import test_tabs { css }
import server/scenarios { kill, start }
import ./dates
import ./helpers { day, tower_done_early, water_on }
import ./main { play }
import ./rehearsals

with scenarios

test "entering a schedule again doesn't bring back a date that was done early" with test_tabs {
  play(() => {
    (plant, tower) = tower_done_early("2027-07-22")
    kill()
    start([])
    tab = plant.marta.open_tab("/tasks/{tower}")
    tab.click("Add dates")
    tab.type("Next date", "2027-07-22")
    tab.type("Repeats", "Every quarter")
    for replaces in [false, true] {
      if replaces {
        tab.click("Replace the upcoming dates, apart from rehearsals")
      }

      tab.click("Save dates")
      expect tab.texts(css("td .day"))[..2] == ["Mon, Mar 1, 2027", "Fri, Oct 22, 2027"]
      expect tab.texts(css(".verdict strong")) == ["1 occasion missing"]
      expect tab.is_visible("That's already in the plan.") != replaces
    }

    tab.click("Add dates")
    tab.type("Next date", "2027-07-22")
    tab.click("Save dates")
    expect tab.has_text(css("dialog"), "was done on 1 March 2027")

    plant.marta.send(Server.rehearsals.add(tower, [some(day("2027-07-22"))]))
    expect plant.progress(tower).outlook == :on_track(day("2027-10-22"), 0)
  })
}

test "a record shows the date that it was listed for, if that was another" with test_tabs {
  play(() => {
    var (plant, tower) = tower_done_early("2027-07-22")
    plant.skip_days(235)
    plant.sign_off(tower, "2027-10-22", :supervised)
    for reader in [plant.marta, plant.sam] {
      expect reader.open_tab("/tasks/{tower}").texts(css("td small")) == ["Listed for Jul 22, 2027"]
    }
  })
}

test "a repeat skips the date even after another go, and leaves a rehearsal that's on it" {
  play(() => {
    (plant, tower) = tower_done_early("2027-07-22", each(:passed, :needs_another_go))
    plant.marta.send(Server.rehearsals.add(tower, [some(day("2027-07-22"))]))
    plant.marta.send(Server.dates.add(tower, day("2027-06-22"), :monthly, each(false, true)))
    expect plant.dates_and_kinds(tower)[..4]
      == ["2027-03-01 real", "2027-06-22 real", "2027-07-22 rehearsal", "2027-08-22 real"]
  })
}

test "a past date that was done on another day isn't added again, but a move or another record may use it" {
  play(() => {
    (plant, water) = water_on(5)
    plant.marta.send(plant.recording(water, "2027-03-03", :watch, done_on: "2027-03-02"))
    expect plant.marta.send(
      Server.dates.add(water, day("2027-03-03"), :once, each(false, true))
    ) fails e and e.message.contains("was done on 2 March 2027")

    plant.marta.send(
      each(
        Server.dates.move(water, day("2027-03-10"), day("2027-03-03")),
        plant.recording(water, "2027-03-10", :supervised, done_on: "2027-03-03"),
      )
    )
    expect plant.dates_and_kinds(water)[..3]
      == ["2027-03-02 real", "2027-03-03 real", "2027-03-17 real"]
  })
}
