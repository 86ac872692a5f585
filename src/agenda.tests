import calls { Edit }
import test_tabs { css }
import server/scenarios { wait }
import ../share/stages { Stage }
import ./account { signed_in }
import ./handovers
import ./helpers { busy_plant, day, new_plant, retiring }
import ./main { play }
import ./people { invited }
import ./rehearsals
import ./tasks { Details }

with scenarios, test_tabs

test "a successor sees their own next dates in order, and what each is for" {
  play(() => {
    tab = busy_plant().sam.open_tab("/")
    expect tab.texts(css(".appointments a, .appointments .stage, .appointments .when")) == [
      "Boiler water chemistry", "It's yours now", "Today",
      "Annual boiler shutdown and inspection", "Watch", "In 41 days · rehearsal · from Marta",
      "Annual boiler shutdown and inspection", "Do it supervised", "In 96 days · from Marta",
      "Relief valve pop tests", "Do it supervised", "In 155 days · from Marta",
    ]
    expect tab.texts(css("li:nth-child(2) time > *")) == ["May", "25", "Tue"]
    expect tab.texts(css(".verdict strong"))
      == ["1 occasion missing", "1 occasion missing", "Handed over Mar 31, 2027"]
    expect not tab.received_text().contains("Priya")
  })
}

test "a successor is warned of a task that next comes around once the engineer has gone" {
  play(() => {
    plant = new_plant()
    _ = plant.add_task("Emissions report", "2028-01-31", :quarterly)
    expect plant.sam.open_tab("/").texts(css(".stage, .when"))
      == ["After the last day", "In 336 days · from Marta"]
  })
}

test "a rehearsal that's no longer of use doesn't hide a task's next real date" {
  play(() => {
    plant = new_plant()
    report = plant.add_task("Emissions report", "2028-01-31", :yearly)
    days = ["2027-02-25", "2027-02-26", "2027-03-01", "2027-10-05"]
    plant.marta.send(Server.rehearsals.add(report, days.map(it => some(day(it)))))
    for i in 0..2 {
      plant.sign_off(report, days[i], Stage.all[i], kind: :rehearsal)
    }

    if each(true, false) {
      plant.sign_off(report, days[2], :alone, kind: :rehearsal)
      expect plant.sam.open_tab("/").texts(css(".stage, .when"))
        == ["It's yours now", "In 336 days"]
    } else {
      plant.marta.send(plant.recording(report, days[2], :alone, :missed, kind: :rehearsal))
      sooner = Edit.of(day("2027-10-29"), day("2027-09-30"))
      _ = plant.marta.send(Server.handovers.move_last_day(sooner))
      expect plant.sam.open_tab("/").texts(css(".stage, .when"))
        == ["After the last day", "In 336 days · from Marta"]
    }
  })
}

test "dates from two engineers are merged, and an admin's list has only their own" {
  play(() => {
    plant = new_plant()
    _ = plant.add_task("Boiler", "2027-03-02", :half_yearly)
    _ = plant.add_task("Pumps", "2027-03-03", :once, successor_id: invited("Bo").1)
    details = Details { title: "Chiller", successor_id: plant.sam_id, know_how: "" }
    _ = retiring("Olga").0.send(Server.tasks.add(details, day("2027-03-11"), :once))
    signed_in("admin").send(Server.people.set_role(plant.sam_id, :admin))
    expect signed_in("Sam").open_tab("/dates").texts(css(".when"))
      == ["Tomorrow · from Marta", "In 10 days · from Olga", "In 185 days · from Marta"]
  })
}

test "a screen that's left open overnight moves on to the new day" {
  set_time_limit(2m)
  play(() => {
    plant = new_plant()
    _ = plant.add_task("Boiler", "2027-03-02", :once)
    scenarios.move_clock(14h + 50m)
    tab = signed_in("Sam").open_tab("/")
    expect tab.texts(css(".when")) == ["Tomorrow · from Marta"]
    wait(16m)
    expect tab.texts(css(".when")) == ["Today · from Marta"]
  })
}

test "someone with no tasks is told so" {
  play(() => {
    expect invited("Bo").0.open_tab("/").has_text(css(".empty"), "No task has been passed to you")
  })
}
