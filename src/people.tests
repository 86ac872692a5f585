import test_tabs { css }
import server/scenarios { TestClient, anonymous, checkpoint }
import ./account { address_of, mailed_code, signed_in }
import ./handovers
import ./helpers { new_plant }
import ./main { play }
import ./people
import ./reset
import ./roles { Role }
import ./tasks

// Returns someone whom the admin has invited, and their account's id.
pub fn invited(name: Str, role: Role = :successor) -> (TestClient, Text) {
  (admin, since) = (signed_in("admin"), checkpoint())
  admin.send(Server.people.invite(name, address_of(name), role))
  anonymous().send(Server.reset.set_password(mailed_code(name, since), "a-password"))
  (signed_in(name), id_of(admin, name))
}

fn id_of(staff: TestClient, name: Str) -> Text {
  everyone = staff.send(Server.people.list())
  copy (everyone.first_where(it => it.email == address_of(name)) else panic("not listed")).id
}

test "an admin invites someone as an engineer, demotes them, and disables them"
    with scenarios, test_tabs {
  play(() => {
    (office, since) = (signed_in("admin").open_tab("/account"), checkpoint())
    office.click("People")
    office.click("Invite someone")
    office.type("Their name", "ann")
    office.type("Their email", "ann@example.com")
    office.type("Their role", "engineer")
    office.click("Invite")
    anonymous().send(Server.reset.set_password(mailed_code("ann", since), "a-password"))

    ann = signed_in("ann")
    expect ann.send(Server.people.list()).size == 2
    office.click("Change ann@example.com")
    office.click("Make successor")
    expect ann.send(Server.people.list()) fails e and e.kind is :forbidden
    office.click("Change ann@example.com")
    office.click("Mark as left, and sign out")
    expect office.texts(css("td .status")) == ["Active", "Has left"]
    expect ann.send(Server.people.list()) fails e and e.kind is :signed_out
  })
}

test "an engineer who is made a successor loses her handover, until she has the role again"
    with scenarios, test_tabs {
  play(() => {
    (plant, admin) = (new_plant(), signed_in("admin"))
    boiler = plant.add_task("Boiler", "2027-03-01", :monthly)
    admin.send(Server.people.set_role(plant.marta_id, :successor))
    expect plant.sign_off(boiler, "2027-03-01", :watch) fails e and e.kind is :not_found
    expect plant.add_task("Pumps") fails e and e.kind is :forbidden
    expect plant.marta.send(Server.tasks.candidates()) fails e and e.kind is :forbidden
    reading = Server.handovers.overview(plant.marta_id)
    expect plant.marta.send(reading) fails e and e.kind is :not_found
    expect plant.marta.open_tab("/").texts(css("nav a, h1"))
      == ["My dates", "Days away", "My dates"]
    expect admin.send(reading).tasks.size == 1 and plant.sam.send(reading).tasks.size == 1

    admin.send(Server.people.set_role(plant.marta_id, :engineer))
    plant.sign_off(boiler, "2027-03-01", :watch)
  })
}

test "engineers can't give a role, or change their equals or an admin" with scenarios {
  play(() => {
    ((ann, _), _) = (invited("ann", :engineer), invited("bo", :engineer))
    inviting = Server.people.invite("cy", "cy@example.com", :engineer)
    expect ann.send(inviting) fails e and e.kind is :forbidden
    for person in ann.send(Server.people.list()) {
      expect ann.send(Server.people.set_disabled(person.id, true)) fails e and e.kind is :forbidden
    }
  })
}

test "an admin can disable another, even the first, but not themselves" with scenarios {
  play(() => {
    ((ann, ann_id), first) = (invited("ann", :admin), signed_in("admin"))
    ann.send(Server.people.set_disabled(id_of(ann, "admin"), true))
    expect first.send(Server.people.list()) fails e and e.kind is :signed_out
    expect ann.send(Server.people.set_disabled(ann_id, true)) fails e and e.kind is :forbidden
  })
}

test "only an admin marks a successor as left, or lets them back in" with scenarios, test_tabs {
  play(() => {
    (plant, (olga, _), admin) = (new_plant(), invited("Olga", :engineer), signed_in("admin"))
    for is_disabled in [true, false] {
      changing = Server.people.set_disabled(plant.sam_id, is_disabled)
      for engineer in [copy plant.marta, copy olga] {
        expect engineer.send(changing) fails e and e.kind is :forbidden
        expect not engineer.open_tab("/people").is_visible("Change sam@example.com")
      }

      office = admin.open_tab("/people")
      office.click("Change sam@example.com")
      office.click(if is_disabled { "Mark as left, and sign out" } else { "Let back in" })
      expect office.texts(css("td .status")).last()
        == if is_disabled { "Has left" } else { "Active" }
    }
  })
}
