// Who may withdraw an invitation, and what they're asked first.
import tasks as concurrent
import test_tabs { css }
import server/scenarios
import ./access
import ./account { signed_in }
import ./helpers { Plant, day, new_plant }
import ./main { play }
import ./people { invited }
import ./roles { Role }
import ./state { State }
import ./tasks

with scenarios, test_tabs

const priyas_menu = "Change priya@example.com"

// Marta has invited Priya, who hasn't accepted, and has signed off two stages of a task for her.
// Returns Priya's id and the task's too.
fn priya_invited() -> (Plant, Text, Text) {
  var plant = new_plant()
  plant.marta.send(Server.people.invite("Priya", "priya@example.com", :successor))
  priya_id = copy plant.marta.send(Server.tasks.candidates())[1].id
  boiler = plant.add_task("Boiler", "2027-03-01", :weekly, successor_id: priya_id)
  plant.skip_days(7)
  plant.sign_off(boiler, "2027-03-01", :watch, learner_id: priya_id)
  plant.sign_off(boiler, "2027-03-08", :supervised, learner_id: priya_id)
  (plant, priya_id, boiler)
}

test "another engineer can't withdraw an invitation, even one that she has sent again" {
  play(() => {
    ((plant, priya_id, boiler), (olga, _)) = (priya_invited(), invited("Olga", :engineer))
    if each(false, true) {
      olga.send(Server.people.invite("Priya", "Priya@example.com", :successor))
    }

    expect olga.send(Server.people.withdraw(priya_id)) fails e and e.kind is :forbidden
    expect not olga.open_tab("/people").is_visible(priyas_menu)
    expect plant.progress(boiler).stages_passed == 2

    signed_in(each("Marta", "admin")).send(Server.people.withdraw(priya_id))
    expect plant.progress(boiler).outlook == :vacant(0)
  })
}

test "once an invitee is marked as left, only an admin withdraws the invitation" {
  play(() => {
    ((plant, priya_id, _), admin) = (priya_invited(), signed_in("admin"))
    admin.send(Server.people.set_disabled(priya_id, true))
    expect not plant.marta.open_tab("/people").is_visible(priyas_menu)
    expect plant.marta.send(Server.people.withdraw(priya_id)) fails e and e.kind is :forbidden

    tab = admin.open_tab("/people")
    tab.click(priyas_menu)
    tab.click("Withdraw invitation")
    tab.click("Withdraw")
    expect not admin.send(Server.people.list()).any(person => person.id == priya_id)
  })
}

test "the page asks before it withdraws an invitation, and says what that costs" {
  play(() => {
    (plant, _, boiler) = priya_invited()
    tab = plant.marta.open_tab("/people")
    tab.click(priyas_menu)
    expect tab.texts(css("[role=menuitem]")) == ["Withdraw invitation"]
    tab.click("Withdraw invitation")
    expect tab.is_visible("Withdraw Priya's invitation?")
    expect tab.is_visible(
      "This can't be undone. Someone who's invited again starts with no sign-offs."
    )
    tab.click("Cancel")
    expect plant.progress(boiler).outlook == :on_track(day("2027-03-15"), 32)

    tab.click(priyas_menu)
    tab.click("Withdraw invitation")
    tab.click("Withdraw")
    expect plant.progress(boiler).outlook == :vacant(0) and not tab.is_visible(priyas_menu)
  })
}

test "of two engineers who invite someone at once, just one may withdraw it" {
  play(() => {
    (engineers, admin) =
      (["Marta", "Olga"].map(name => invited(name, :engineer).0), signed_in("admin"))
    simulate(only: [], () => {
      inviting = Server.people.invite("Priya", "priya@example.com", :successor)
      _ = concurrent.map_index(2, i => engineers[i].post_call(inviting))
      offers = engineers.map(her => her.send(Server.people.list()).count(it => it.may_withdraw))
      expect offers.sorted() == [0, 1]
      expect admin.send(Server.people.list()).count(it => it.may_withdraw) == 1
    })
  })
}

test "only an admin may withdraw an invitation whose sender isn't known" {
  expect Role.all.filter(role => access.may_withdraw(State {}, "marta", role.rank(), "priya"))
    == [Role.admin]
}
