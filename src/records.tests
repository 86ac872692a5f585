import tasks as concurrent
import test_tabs { css }
import server/scenarios { anonymous, becomes_true, kill, start, wait }
import ./account { signed_in }
import ./helpers { day, new_plant, retiring, undo_call, water_on }
import ./main { play }
import ./people { invited }
import ./dates

with scenarios

test "three occasions hand a task over, and survive a restart" {
  play(() => {
    var plant = new_plant()
    boiler = plant.add_task("Boiler", "2027-03-01", :weekly)
    plant.sign_off(boiler, "2027-03-01", :watch)
    plant.skip_days(21)
    plant.marta.send(plant.recording(boiler, "2027-03-08", :supervised, :needs_another_go))
    plant.sign_off(boiler, "2027-03-15", :supervised)
    expect plant.progress(boiler).outlook == :on_track(day("2027-03-22"), 31)
    plant.sign_off(boiler, "2027-03-22", :alone)
    kill()
    start([])
    expect plant.progress(boiler).outlook == :handed_over(day("2027-03-22"))
  })
}

test "an occasion that's recorded twice advances its learner once" {
  play(() => {
    plant = new_plant()
    boiler = plant.add_task("Boiler", "2027-03-01", :weekly)
    plant.sign_off(boiler, "2027-03-01", :watch)
    expect plant.sign_off(boiler, "2027-03-01", each(:watch, :supervised)) fails e
      and e.message == "That occasion is already recorded, so it hasn't been counted again."
    expect plant.progress(boiler).stages_passed == 1
  })
}

test "of several devices that record an occasion at once, just one is counted" {
  play(() => {
    plant = new_plant()
    boiler = plant.add_task("Boiler", "2027-03-01", :weekly)
    simulate(only: [], () => {
      stages: List<Stage> = [:watch, :supervised, :watch, :alone]
      attempts = stages.map(stage => plant.recording(boiler, "2027-03-01", stage))
      replies = concurrent.map_index(attempts.size, i => plant.marta.post_call(attempts[i]))
      expect replies.count(reply => reply.status() == 200) == 1
      expect plant.progress(boiler).stages_passed == 1
    })
  })
}

test "an occasion that's recorded and moved at once is one or the other, and not both" {
  play(() => {
    plant = new_plant()
    boiler = plant.add_task("Boiler", "2027-03-01", :once)
    simulate(only: [], () => {
      racing = [
        plant.recording(boiler, "2027-03-01", :watch),
        Server.dates.move(boiler, day("2027-03-01"), day("2027-03-02")),
      ]
      replies = concurrent.map_index(racing.size, i => plant.marta.post_call(racing[i]))
      expect replies.count(reply => reply.status() == 200) == 1
      after = plant.progress(boiler)
      expect after.entries.size == 1 and after.outlook == :short(2)
    })
  })
}

test "a sign-off that races the undoing of the stage before it never leaves a gap" {
  play(() => {
    var plant = new_plant()
    boiler = plant.add_task("Boiler", "2027-03-01", :weekly)
    plant.skip_days(7)
    plant.sign_off(boiler, "2027-03-01", :watch)
    racing = [
      undo_call(plant.marta, boiler, "2027-03-01"),
      plant.recording(boiler, "2027-03-08", :supervised),
    ]
    simulate(only: [], () => {
      replies = concurrent.map_index(racing.size, i => plant.marta.post_call(racing[i]))
      expect replies.count(reply => reply.status() == 200) == 1
      expect plant.progress(boiler).stages_passed == if replies[0].status() == 200 { 0 } else { 2 }
    })
  })
}

test "a record is saved once, even if the server crashes or its disk fails" {
  play(() => {
    plant = new_plant()
    boiler = plant.add_task("Boiler", "2027-03-01", :weekly)
    same_call = plant.marta.with_header("idempotency-key", "first-record")
    _ = simulate(() => same_call.post_call(plant.recording(boiler, "2027-03-01", :watch)))
    same_call.send(plant.recording(boiler, "2027-03-01", :watch))
    expect plant.progress(boiler).stages_passed == 1
  })
}

test "only the engineer signs off or undoes, and not the learner, even if they're an admin" {
  play(() => {
    plant = new_plant()
    boiler = plant.add_task("Boiler", "2027-03-01", :weekly)
    admin = signed_in("admin")
    admin.send(Server.people.set_role(plant.sam_id, each(:successor, :admin)))
    (sam, olga) = (signed_in("Sam"), retiring("Olga").0)
    recording = plant.recording(boiler, "2027-03-01", :watch)
    expect sam.send(recording) fails e and e.message.starts_with("Only the engineer")
    expect admin.send(recording) fails e and e.kind is :forbidden
    expect olga.send(recording) fails e and e.kind is :not_found
    expect anonymous().send(recording) fails e and e.kind is :signed_out

    plant.marta.send(recording)
    expect sam.send(undo_call(plant.marta, boiler, "2027-03-01")) fails e and e.kind is :forbidden
    expect plant.progress(boiler).stages_passed == 1
  })
}

test "a day can't be recorded before it comes, if it isn't planned, or after the last day" {
  play(() => {
    var plant = new_plant()
    boiler = plant.add_task("Boiler", "2027-10-23", :weekly)
    expect plant.sign_off(boiler, "2027-10-23", :watch) fails e
      and e.message.contains("hasn't come")
    expect plant.sign_off(boiler, "2027-03-01", :watch) fails e and e.message.contains("removed")
    plant.skip_days(250)
    expect plant.sign_off(boiler, "2027-10-30", :watch) fails e and e.message.contains("your last")
    plant.sign_off(boiler, "2027-10-23", :watch)
    expect plant.progress(boiler).outlook == :short(2)
  })
}

test "a date that has gone by isn't counted on until it's recorded" {
  play(() => {
    var plant = new_plant()
    boiler = plant.add_task("Boiler", "2027-03-01", :quarterly)
    expect plant.progress(boiler).outlook == :on_track(day("2027-09-01"), 0)
    plant.skip_days(1)
    expect plant.progress(boiler).outlook == :short(1)
    plant.sign_off(boiler, "2027-03-01", :watch)
    expect plant.progress(boiler).outlook == :on_track(day("2027-09-01"), 0)
  })
}

test "a screen that's behind can't sign off a stage, or undo a record, that it didn't show" {
  play(() => {
    var plant = new_plant()
    boiler = plant.add_task("Boiler", "2027-03-01", :weekly)
    plant.skip_days(7)
    plant.marta.send(plant.recording(boiler, "2027-03-01", :watch, :missed))
    late_undo = undo_call(plant.marta, boiler, "2027-03-01")
    plant.marta.send(late_undo)
    expect plant.marta.send(late_undo) fails e and e.message.contains("already been undone")

    plant.sign_off(boiler, "2027-03-01", :watch)
    expect plant.marta.send(late_undo) fails e and e.code == "changed_elsewhere"
    expect plant.sign_off(boiler, "2027-03-08", :watch) fails e and e.code == "changed_elsewhere"
    expect plant.progress(boiler).stages_passed == 1
  })
}

// ## Through the page

test "an engineer signs off an occasion with a remark, which the successor reads" with test_tabs {
  play(() => {
    plant = new_plant()
    boiler = plant.add_task("Boiler", "2027-03-01", :half_yearly)
    (hers, his) = (plant.marta.open_tab("/tasks/{boiler}"), plant.sam.open_tab("/tasks/{boiler}"))
    expect his.count(css("main td button")) == 0
    hers.click("Record Mar 1, 2027")
    hers.type(css("textarea"), "Asked good questions.")
    hers.click("Save record")
    expect becomes_true(15s, () => his.is_visible("Asked good questions."))
    for tab in [hers, his] {
      expect tab.texts(css(".stages strong")) == ["Watched", "Do it supervised", "Do it alone"]
      expect tab.texts(css(".stages small")) == ["Mar 1, 2027", "Sep 1, 2027", "No date for this"]
      expect tab.texts(css(".verdict strong, .verdict small")) == [
        "1 occasion missing",
        "Sam has 2 stages to pass, with 1 usable date left up to Oct 29, 2027.",
      ]
      expect tab.texts(css("td .status"))
        == ["Watched", "Do it supervised", "After the last day", "After the last day"]
    }
  })
}

test "an attempt that needs another go costs a date, until it's undone" with test_tabs {
  play(() => {
    plant = new_plant()
    tab = plant.marta.open_tab("/tasks/{plant.add_task("Boiler", "2027-03-01", :quarterly)}")
    tab.click("Record Mar 1, 2027")
    tab.click("Watched, but needs another go")
    tab.click("Save record")
    expect tab.texts(css(".verdict strong")) == ["1 occasion missing"]
    tab.click("Undo Mar 1, 2027")
    tab.click("Undo record")
    expect tab.texts(css(".verdict strong")) == ["Hands over Sep 1, 2027"]
  })
}

test "a record counts once, whatever the network does, and a second device is told" with test_tabs {
  play(() => {
    plant = new_plant()
    boiler = plant.add_task("Boiler", "2027-03-01", :weekly)
    laptop = plant.marta.open_tab("/tasks/{boiler}")
    phone = plant.marta.open_tab("/tasks/{boiler}", browser: "phone")
    for tab in [laptop, phone] { tab.click("Record Mar 1, 2027") }
    laptop.set_network(each(:lost_request(1), :lost_reply(1), :repeat(5s)))
    laptop.click("Save record")
    wait(45s)
    expect not laptop.is_visible("Save record")
    phone.click("Save record")
    expect phone.is_visible("That occasion is already recorded, so it hasn't been counted again.")
    expect plant.progress(boiler).stages_passed == 1
  })
}

test "she's warned before a sign-off passes over a date that's unrecorded" with test_tabs {
  play(() => {
    var plant = new_plant()
    boiler = plant.add_task("Boiler", "2027-03-01", :weekly)
    plant.skip_days(8)
    tab = plant.marta.open_tab("/tasks/{boiler}")
    tab.click("Record Mar 8, 2027")
    expect tab.has_text(css("dialog"), "Mar 1, 2027 isn't recorded yet.")
    tab.click("Save record")
    expect tab.texts(css("td .status"))[..5]
      == ["Not used", "Watched", "Do it supervised", "Do it alone", "Spare"]
    expect not tab.is_visible("Record Mar 1, 2027")
  })
}

test "the screen says why past dates don't count, and offers to undo only the latest sign-off"
    with test_tabs {
  play(() => {
    var plant = new_plant()
    boiler = plant.add_task("Boiler", "2027-10-15", :weekly)
    plant.skip_days(242)
    tab = plant.marta.open_tab("/tasks/{boiler}")
    expect tab.texts(css(".verdict small")) == [
      "Sam has 3 stages to pass, with 1 usable date left up to Oct 29, 2027. A past date doesn't count until it's recorded, and 2 aren't yet.",
    ]

    plant.sign_off(boiler, "2027-10-15", :watch)
    plant.sign_off(boiler, "2027-10-22", :supervised)
    plant.skip_days(1)
    later = plant.marta.open_tab("/tasks/{boiler}", browser: "phone")
    expect later.is_visible("Undo Oct 22, 2027") and not later.is_visible("Undo Oct 15, 2027")
    expect later.is_visible("Record Oct 29, 2027")
  })
}

test "she works through what's waiting to be recorded, until the task is handed over"
    with test_tabs {
  play(() => {
    (plant, water) = water_on(25)
    tab = plant.marta.open_tab("/")
    for waiting in [
      "Mar 3 · Sam · 3 more after this",
      "Mar 10 · Sam · 2 more after this",
      "Mar 17 · Sam · 1 more after this",
    ] {
      expect tab.texts(css(".due small")) == [waiting]
      tab.click("Record Water")
      tab.click("Save record")
    }

    expect tab.has_text(css(".due"), "You're up to date.")
    tab.visit("/tasks/{water}")
    expect tab.texts(css(".verdict strong, .verdict small"))
      == ["Handed over Mar 17, 2027", "Sam has done it alone."]
    expect tab.texts(css("td .day, td .status"))[6..8]
      == ["Wed, Mar 24, 2027", "After the handover"]
    expect not tab.is_visible("Record Mar 24, 2027")
  })
}

test "a remark can have 1,000 characters, and a longer one is kept for her to cut" with test_tabs {
  play(() => {
    plant = new_plant()
    water = plant.add_task("Water", "2027-03-01", :weekly)
    (longest, too_long) = ("é".repeat(1_000), "é".repeat(1_001))
    tab = plant.marta.open_tab("/tasks/{water}")
    tab.click("Record Mar 1, 2027")
    tab.type(css("textarea"), too_long)
    tab.click("Save record")
    expect tab.is_visible("Keep the remark to 1,000 characters.")
    expect tab.value(css("textarea")) == too_long and plant.progress(water).stages_passed == 0

    tab.type(css("textarea"), longest)
    tab.click("Save record")
    expect plant.progress(water).stages_passed == 1
    expect plant.sam.open_tab("/tasks/{water}").texts(css("td .know-how")) == [longest]
  })
}
