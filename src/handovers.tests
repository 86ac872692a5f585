import test_tabs { css }
import server/scenarios { anonymous, wait }
import ./account { signed_in }
import ./helpers { busy_plant, day, new_plant, retiring }
import ./main { play }
import ./people { invited }

with scenarios

test "an engineer starts her handover, and later moves her last day" with test_tabs {
  play(() => {
    tab = invited("Marta", :engineer).0.open_tab("/")
    tab.type("Your last day", "2027-02-26")
    tab.click("Start my handover")
    expect tab.is_visible("That day has already passed.")
    tab.type("Your last day", "2027-10-29")
    tab.click("Start my handover")
    expect tab.texts(css("hgroup p"))
      == ["Last day Friday, October 29, 2027 (UTC) · 242 days to go"]

    tab.click("Change last day")
    tab.type("Your last day", "2027-03-02")
    tab.click("Save")
    expect tab.texts(css("hgroup p")) == ["Last day Tuesday, March 2, 2027 (UTC) · 1 day to go"]
  })
}

test "the handover's time zone is beside her last day, wherever it's read" with test_tabs {
  play(() => {
    (marta, id) = invited("Marta", :engineer)
    marta.send(Server.handovers.start(day("2027-10-29"), "Europe/Berlin"))
    expect signed_in("admin").open_tab("/handovers/{id}").texts(css("hgroup p"))
      == ["Last day Friday, October 29, 2027 (Europe/Berlin) · 242 days to go"]
  })
}

test "a last day is from today to five years ahead" {
  play(() => {
    (marta, _) = retiring("Marta", "2027-03-01")
    for refused in ["2027-02-28", "2032-03-02", "9999-12-31"] {
      moving = Server.handovers.move_last_day(Edit.of(day("2027-03-01"), day(refused)))
      expect marta.send(moving) fails e and e.kind is :invalid
    }

    _ = marta.send(Server.handovers.move_last_day(Edit.of(day("2027-03-01"), day("2032-03-01"))))
  })
}

test "a last day can't be moved to before a record, even if the server's clock is put back" {
  play(() => {
    var plant = new_plant()
    boiler = plant.add_task("Boiler", "2027-03-04", :once)
    plant.skip_days(3)
    plant.sign_off(boiler, "2027-03-04", :watch)
    plant.skip_days(-2)
    too_soon = Server.handovers.move_last_day(Edit.of(day("2027-10-29"), day("2027-03-03")))
    expect plant.marta.send(too_soon) fails e and e.message.contains("recorded for a later day")
    _ = plant.marta.send(
      Server.handovers.move_last_day(Edit.of(day("2027-10-29"), day("2027-03-04")))
    )
  })
}

test "only an engineer starts a handover, and only once" {
  play(() => {
    starting = Server.handovers.start(day("2027-12-31"), "UTC")
    expect invited("Sam").0.send(starting) fails e and e.kind is :forbidden
    expect retiring("Marta").0.send(starting) fails e and e.message.contains("already started")
  })
}

test "an admin can read a handover, and a colleague or a visitor can't" {
  play(() => {
    reading = Server.handovers.overview(retiring("Marta").1)
    expect not signed_in("admin").send(reading).is_mine
    expect retiring("Olga").0.send(reading) fails e and e.kind is :not_found
    expect anonymous().send(reading) fails e and e.kind is :signed_out
  })
}

test "today is the date at the plant" {
  play(() => {
    (marta, id) = invited("Marta", :engineer)
    (zone, today) = each(("Pacific/Auckland", "2027-03-02"), ("Nowhere/Known", "2027-03-01"))
    marta.send(Server.handovers.start(day("2027-10-29"), zone))
    wait(3h)
    expect marta.send(Server.handovers.overview(id)).today == day(today)
  })
}

test "an admin sees each handover's totals, soonest first, and can only read one" with test_tabs {
  play(() => {
    expect signed_in("admin").open_tab("/").is_visible("Nobody has started one yet")
    plant = busy_plant()
    _ = retiring("Olga", "2027-06-30")
    tab = signed_in("admin").open_tab("/")
    expect tab.texts(css("tbody td")) == [
      "Olga", "Jun 30, 2027", "0", "0", "0", "0",
      "Marta", "Oct 29, 2027", "7", "1", "3", "5",
    ]
    tab.click("Marta")
    expect tab.count(css(".timeline li")) == 7
    expect tab.count(css("main button")) == tab.count(css(".successors button"))
    expect plant.marta.send(Server.handovers.all()) fails e and e.kind is :forbidden
  })
}
