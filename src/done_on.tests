// Recording an occasion on the day that it was done, when that isn't its listed date.
import tasks as concurrent
import test_tabs { BrowserTab, css }
import server/scenarios { kill, start, wait }
import ./agenda
import ./helpers { day, going_away, new_plant, water_on }
import ./main { play }
import ./rehearsals

with scenarios

fn save_as_done_on(tab: BrowserTab, date: Str) {
  tab.type("Done on", date)
  tab.click("Save record")
}

// Each of the first rows on a task's screen, as its date and then what it's for.
fn first_rows(tab: BrowserTab, count: Int) -> List<Text> {
  tab.texts(css("td .day, td .status"))[..2 * count]
}

test "a late sign-off takes the listed date's place" with test_tabs {
  play(() => {
    (plant, water) = water_on(5)
    later_dates = plant.progress(water).entries[1..].map(it => it.date)
    tab = plant.marta.open_tab("/")
    tab.click("Record Water")
    expect tab.value("Done on") == "2027-03-03"
    save_as_done_on(tab, "2027-03-04")
    if each(false, true) {
      kill()
      start([])
      tab.reload()
    }

    expect tab.has_text(css(".due"), "You're up to date.")
    expect tab.texts(css(".verdict strong")) == ["Hands over Mar 17, 2027"]
    expect plant.progress(water).entries.map(it => it.date) == [day("2027-03-04")] + later_dates

    tab.visit("/tasks/{water}")
    expect first_rows(tab, 1) == ["Thu, Mar 4, 2027", "Watched"]
  })
}

test "she's warned when the day passes over another date, which then isn't used" with test_tabs {
  play(() => {
    (plant, water) = water_on(12)
    tab = plant.marta.open_tab("/tasks/{water}")
    tab.click("Record Mar 3, 2027")
    expect tab.count(css("dialog .warning")) == 0
    tab.type("Done on", "2027-03-11")
    expect tab.has_text(css("dialog .warning"), "Mar 10, 2027 isn't recorded yet.")
    tab.click("Save record")
    expect first_rows(tab, 2) == ["Wed, Mar 10, 2027", "Not used", "Thu, Mar 11, 2027", "Watched"]
    expect tab.texts(css(".verdict strong")) == ["Hands over Mar 24, 2027"]
    expect plant.sam.send(Server.agenda.mine()).appointments.map(it => "{it.date}")
      == ["2027-03-17", "2027-03-24"]

    expect plant.marta.send(
      plant.recording(water, "2027-03-10", :supervised, done_on: "2027-03-12")
    ) fails e and e.message.starts_with("A later occasion has been signed off.")
  })
}

test "a rehearsal is still one on the day that it was done, which may be a day away"
    with test_tabs {
  play(() => {
    var plant = new_plant()
    valves = plant.add_task("Valves")
    plant.marta.send(Server.rehearsals.add(valves, [some(day("2027-03-09"))]))
    plant.sam.send(going_away(plant.sam_id, "2027-03-11", "2027-03-11"))
    plant.skip_days(11)
    tab = plant.marta.open_tab("/tasks/{valves}")
    tab.click("Record Mar 9, 2027")
    tab.click("Watched, but needs another go")
    save_as_done_on(tab, "2027-03-11")
    expect tab.texts(css("td .day, td .badge, td .status"))
      == ["Thu, Mar 11, 2027", "Rehearsal", "Watched, but needs another go"]
    expect tab.texts(css(".verdict strong")) == ["3 occasions missing"]
  })
}

test "a refusal says why and keeps her remark, and a missed occasion stays where it's listed"
    with test_tabs {
  play(() => {
    (plant, water) = water_on(5)
    before = plant.progress(water)
    tab = plant.marta.open_tab("/")
    tab.click("Record Water")
    tab.type(css("textarea"), "The pump was down.")
    for (date, reason) in [
      ("2027-03-06", "That day hasn't come yet."),
      ("2026-03-04", "That's over a year ago."),
      ("", "Enter the day that it was done."),
    ] {
      save_as_done_on(tab, date)
      expect tab.has_text(css("dialog"), reason) and plant.progress(water) == before
      expect tab.value(css("textarea")) == "The pump was down." and tab.value("Done on") == date
      expect tab.texts(css(".due small")) == ["Mar 3 · Sam"]
    }

    tab.type("Done on", each("2027-03-04", "2027-03-06", "2020-01-01", ""))
    tab.click("It didn't happen, or they weren't there")
    tab.click("Save record")
    tab.visit("/tasks/{water}")
    expect first_rows(tab, 2) == ["Wed, Mar 3, 2027", "Missed", "Wed, Mar 10, 2027", "Watch"]
    expect tab.texts(css(".verdict strong")) == ["Hands over Mar 24, 2027"]
  })
}

test "a day that's half typed stops a sign-off, but not a missed occasion" with test_tabs {
  play(() => {
    (plant, water) = water_on(5)
    tab = plant.marta.open_tab("/tasks/{water}")
    tab.click("Record Mar 3, 2027")
    tab.screenshot("half_typed")  // This needs Chromium, whose date field has parts to clear.
    tab.press_in("Done on", "backspace")
    tab.click("Save record")
    expect tab.count(css("dialog .field-error")) == 1 and plant.progress(water).stages_passed == 0
    tab.click("It didn't happen, or they weren't there")
    tab.click("Save record")
    expect first_rows(tab, 1) == ["Wed, Mar 3, 2027", "Missed"]
  })
}

test "the day still counts if she chooses missed and then changes her mind" with test_tabs {
  play(() => {
    (plant, water) = water_on(5)
    tab = plant.marta.open_tab("/tasks/{water}")
    tab.click("Record Mar 3, 2027")
    tab.type("Done on", "2027-03-04")
    tab.click("It didn't happen, or they weren't there")
    expect tab.is_disabled("Done on")
    tab.click("Watched, and I sign that off")
    tab.click("Save record")
    expect first_rows(tab, 1) == ["Thu, Mar 4, 2027", "Watched"]
  })
}

test "it can be done on her last day, and no later" with test_tabs {
  play(() => {
    var plant = new_plant()
    pumps = plant.add_task("Pumps", "2027-10-28", :once)
    plant.skip_days(245)
    tab = plant.marta.open_tab("/tasks/{pumps}")
    tab.click("Record Oct 28, 2027")
    save_as_done_on(tab, "2027-10-30")
    expect tab.has_text(css("dialog"), "That's after your last day.")
    save_as_done_on(tab, "2027-10-29")
    expect tab.texts(css("td .day, td .status")) == ["Fri, Oct 29, 2027", "Watched"]
    expect tab.texts(css(".verdict strong")) == ["2 occasions missing"]
  })
}

test "a date after her last day isn't recorded once it has come, whenever it was done" {
  play(() => {
    var plant = new_plant()
    pumps = plant.add_task("Pumps", "2027-10-30", :once)
    plant.skip_days(245)
    recording = plant.recording(pumps, "2027-10-30", :watch, done_on: "2027-10-29")
    expect plant.marta.send(recording) fails e and e.message == "That's after your last day."
  })
}

test "the day can be a year ago, and an older date is still recorded where it's listed" {
  play(() => {
    var plant = new_plant()
    pumps = plant.add_task("Pumps", "2026-03-01", :once)
    plant.skip_days(4)
    done_on = each("2026-03-05", "2026-03-01")
    plant.marta.send(plant.recording(pumps, "2026-03-01", :watch, done_on: done_on))
    after = plant.progress(pumps)
    expect after.stages_passed == 1 and after.entries.map(it => it.date) == [day(done_on)]
  })
}

test "the day can't be another of the task's dates, or before the learner's last attempt" {
  play(() => {
    (plant, water) = water_on(19)
    plant.marta.send(Server.rehearsals.add(water, [some(day("2027-03-12"))]))
    plant.marta.send(plant.recording(water, "2027-03-03", :watch, :needs_another_go))
    before = plant.progress(water)
    for (done_on, reason) in [
      ("2027-03-03", "already has an occasion on 3 March 2027"),
      ("2027-03-12", "already has an occasion on 12 March 2027"),
      ("2027-03-17", "already has an occasion on 17 March 2027"),
      ("2027-03-02", "A later attempt needs another go."),
    ] {
      expect plant.marta.send(
        plant.recording(water, "2027-03-10", :watch, done_on: done_on)
      ) fails e and e.message.contains(reason)
      expect plant.progress(water) == before
    }
  })
}

test "an occasion that several devices record at once, each on another day, counts once" {
  play(() => {
    (plant, water) = water_on(5)
    date_count = plant.progress(water).entries.size
    racing = [
      plant.recording(water, "2027-03-03", :watch),
      plant.recording(water, "2027-03-03", :watch, done_on: "2027-03-04"),
      plant.recording(water, "2027-03-03", :supervised, done_on: "2027-03-05"),
      plant.recording(water, "2027-03-03", :watch, done_on: "2027-03-02"),
    ]
    simulate(only: [], () => {
      replies = concurrent.map_index(racing.size, i => plant.marta.post_call(racing[i]))
      expect replies.count(reply => reply.status() == 200) == 1
      after = plant.progress(water)
      expect after.stages_passed == 1 and after.entries.size == date_count
    })
  })
}

test "a record on another day is saved once, whatever the network does" with test_tabs {
  play(() => {
    (plant, water) = water_on(5)
    tab = plant.marta.open_tab("/tasks/{water}")
    tab.click("Record Mar 3, 2027")
    tab.set_network(each(:lost_request(1), :lost_reply(1), :repeat(5s)))
    save_as_done_on(tab, "2027-03-04")
    wait(45s)
    expect not tab.is_visible("Save record")
    expect first_rows(tab, 2)
      == ["Thu, Mar 4, 2027", "Watched", "Wed, Mar 10, 2027", "Do it supervised"]
  })
}
