import tasks as concurrent
import test_tabs { BrowserTab, css }
import server/scenarios { TestClient }
import ./account { signed_in }
import ./helpers { day, going_away, new_plant, retiring, stretch }
import ./main { play }
import ./people { invited }

with scenarios

// Each stretch that someone is sent.
fn seen_by(viewer: TestClient) -> List<Text> {
  viewer.send(Server.days_away.list()).flat_map(person => {
    person.stretches.map(it => "{person.name} {it.first} {it.last}")
  })
}

fn names_seen_by(name: Str) -> List<Text> {
  signed_in(name).send(Server.days_away.list()).map(person => copy person.name)
}

test "a stretch doesn't end before it starts, and has a single date's limits" {
  play(() => {
    (sam, id) = invited("Sam")
    for (first, last) in [
      ("2027-03-10", "2027-03-09"), ("2026-02-28", "2027-03-09"), ("2027-03-10", "2037-03-02"),
    ] {
      expect sam.send(going_away(id, first, last)) fails e and e.kind is :invalid
    }

    sam.send(going_away(id, "2026-03-01", "2037-03-01"))
    expect seen_by(sam) == ["Sam 2026-03-01 2037-03-01"]

    // It can still be removed once it's too old to add.
    scenarios.move_clock(48h)
    signed_in("Sam").send(Server.days_away.remove(id, stretch("2026-03-01", "2037-03-01")))
    expect seen_by(signed_in("Sam")).is_empty()
  })
}

test "stretches may overlap, and one that's entered twice is kept once, even at the same moment" {
  play(() => {
    ((sam, id), admin) = (invited("Sam"), signed_in("admin"))
    simulate(only: [], () => {
      _ = concurrent.map_index(3, i => match i {
        0 => sam.post_call(going_away(id, "2027-04-07", "2027-04-07"))
        1 => sam.post_call(going_away(id, "2027-04-05", "2027-04-09"))
        else => admin.post_call(going_away(id, "2027-04-05", "2027-04-09"))
      })

      expect seen_by(sam) == ["Sam 2027-04-05 2027-04-09", "Sam 2027-04-07 2027-04-07"]
    })
  })
}

test "a person's 101st stretch is refused" {
  play(() => {
    plant = new_plant()
    for last in day("2027-03-01").through(day("2027-06-08")) {
      plant.sam.send(going_away(plant.sam_id, "2027-03-01", "{last}"))
    }

    one_more = going_away(plant.sam_id, "2027-07-01", "2027-07-01")
    expect plant.sam.send(one_more) fails e and e.message.contains("up to 100")
    plant.sam.send(going_away(plant.sam_id, "2027-03-01", "2027-03-01"))
    expect seen_by(plant.sam).size == 100

    plant.marta.send(going_away(plant.marta_id, "2027-07-01", "2027-07-01"))
    plant.sam.send(Server.days_away.remove(plant.sam_id, stretch("2027-03-01", "2027-03-01")))
    plant.sam.send(one_more)
  })
}

test "an engineer sees her successor's days away, but only he or an admin changes them" {
  play(() => {
    (plant, admin) = (new_plant(), signed_in("admin"))
    _ = plant.add_task("Water")
    plant.sam.send(going_away(plant.sam_id, "2027-04-05", "2027-04-09"))
    removing = Server.days_away.remove(plant.sam_id, stretch("2027-04-05", "2027-04-09"))
    adding = going_away(plant.sam_id, "2027-05-03", "2027-05-04")
    for call in [copy removing, copy adding] {
      expect plant.marta.send(call) fails e and e.kind is :forbidden
    }

    expect seen_by(plant.marta) == ["Sam 2027-04-05 2027-04-09"]
    for call in [removing, adding] { admin.send(call) }
    expect seen_by(plant.marta) == ["Sam 2027-05-03 2027-05-04"]
    expect admin.send(going_away("nobody", "2027-05-03", "2027-05-04")) fails e
      and e.kind is :invalid
  })
}

test "whose days away someone sees follows the tasks and the roles" {
  play(() => {
    (plant, (_, jonas_id), admin) = (new_plant(), invited("Jonas"), signed_in("admin"))
    water = plant.add_task("Water")
    expect names_seen_by("Marta") == ["Marta", "Sam"] and names_seen_by("Sam") == ["Marta", "Sam"]
    expect names_seen_by("Jonas") == ["Jonas"]

    plant.reassign(water, jonas_id)
    expect names_seen_by("Marta") == ["Jonas", "Marta"] and names_seen_by("Sam") == ["Sam"]

    admin.send(Server.people.set_role(plant.marta_id, :successor))
    expect names_seen_by("Marta") == ["Marta"] and names_seen_by("Jonas") == ["Jonas", "Marta"]

    admin.send(Server.people.set_role(plant.marta_id, :engineer))
    admin.send(Server.people.set_disabled(jonas_id, true))
    expect names_seen_by("Marta") == ["Marta"]
    expect names_seen_by("admin") == ["Admin", "Jonas", "Marta", "Sam"]
  })
}

fn enter(tab: BrowserTab, first: Str, last: Str) {
  tab.type("First day", first)
  tab.type("Last day", last)
  tab.click("Add days away")
}

test "a successor adds and removes his days away, and his engineer only reads them" with test_tabs {
  play(() => {
    plant = new_plant()
    _ = plant.add_task("Water")
    tab = plant.sam.open_tab("/")
    tab.click("Days away")
    notice = "An engineer sees the days away of anyone to whom she gives a task."
    expect tab.has_text(css("hgroup"), notice)
    enter(tab, "2027-03-10", "2027-03-09")
    expect tab.is_visible("The last day can't be before the first.")
    for _ in 0..2 { enter(tab, "2027-04-05", "2027-04-09") }
    expect tab.texts(css(".own tbody td"))
      == ["Sam", "Mon, Apr 5, 2027", "Fri, Apr 9, 2027", "Remove"]

    hers = plant.marta.open_tab("/away")
    expect hers.texts(css(".others tbody td"))
      == ["Sam", "Mon, Apr 5, 2027", "Fri, Apr 9, 2027", ""]

    tab.click("Remove Apr 5, 2027 to Apr 9, 2027 for Sam")
    expect tab.has_text(css(".own"), "No days away.")
  })
}

test "an admin adds and removes anyone's days away" with test_tabs {
  play(() => {
    (sam, _) = invited("Sam")
    tab = signed_in("admin").open_tab("/away")
    tab.type("Who", "Sam")
    enter(tab, "2027-04-05", "2027-04-09")
    tab.type("Who", "Admin")
    enter(tab, "2027-05-03", "2027-05-03")
    expect seen_by(signed_in("admin"))
      == ["Admin 2027-05-03 2027-05-03", "Sam 2027-04-05 2027-04-09"]
    tab.click("Remove Apr 5, 2027 to Apr 9, 2027 for Sam")
    expect seen_by(sam).is_empty()
  })
}
