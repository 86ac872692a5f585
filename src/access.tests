import calls { Edit, Seen }
import json
import server/access_test { Customer }
import server/scenarios { TestClient, anonymous }
import server/two_worlds
import ./account { signed_in }
import ./helpers { day, going_away, new_plant, retiring, undo_call }
import ./main { play }
import ./people { invited }
import ./progress { Result }
import ./records { Attempt }
import ./undoing { AfterUndo, ShownRecord }
import ./rehearsals { Choice }
import ./tasks { Details }
import ./handovers

// This fails if a user can see or change what's another's, or use what's only for staff. It finds
// each export by itself. What the app is meant to share is listed here.
test "each route keeps users apart" with scenarios {
  set_time_limit(5m)
  access_test.run(play, set_up_users, [
    :shared("/_calls/account/join"),
    :shared("/_calls/reset/*"),
    :shared("/_calls/people/*"),  // Every engineer can see and invite successors.
    :shared_reply("/_calls/tasks/candidates"),
    :shared_input("/_calls/tasks/*", "successor_id"),  // Any colleague can be named as one.
  ])
}

// The test above lets a `:shared` route send anything. This one plays a scene twice, changing only
// a secret, and fails if any route then sends an outsider something different. Each thing that
// the app hides has a test like it.
test "only staff can tell what someone's email address is" with scenarios {
  set_time_limit(5m)
  two_worlds.run(play, worlds => {
    (admin, (bo, _)) = (signed_in("admin"), invited("bo"))
    _ = worlds.secretly_either(
      owner: admin,
      outsiders: [bo, anonymous()],
      () => admin.post_call(Server.people.invite("Ann", "ann@example.com", :successor)),
      () => admin.post_call(Server.people.invite("Ann", "amy@example.com", :successor)),
    )
  })
}

test "a successor can't tell what's written about a colleague, even on a task that's now theirs"
    with scenarios {
  set_time_limit(5m)
  two_worlds.run(play, worlds => {
    plant = new_plant()
    (bo, bo_id) = invited("Bo")
    task_id = plant.add_task("Boiler", "2027-03-01", :yearly)
    date = day("2027-03-01")
    seen = Seen.of(Attempt { task_id, date, kind: :real, learner_id: plant.sam_id, stage: :watch })
    _ = worlds.secretly_either(
      owner: plant.marta,
      outsiders: [bo, retiring("Olga").0, anonymous()],
      () => plant.marta.post_call(Server.records.record(seen, :passed, "Careful", date)),
      () => plant.marta.post_call(Server.records.record(seen, :needs_another_go, "Careless", date)),
    )
    plant.reassign(task_id, bo_id)
  })
}

test "nobody who has no part in a handover can tell that it exists" with scenarios {
  set_time_limit(5m)
  two_worlds.run(play, worlds => {
    (marta, _) = invited("Marta", :engineer)
    outsiders = [invited("Bo").0, retiring("Olga").0, anonymous()]
    _ = worlds.secretly(
      owner: marta,
      outsiders: outsiders,
      () => marta.post_call(Server.handovers.start(day("2027-10-29"), "UTC")),
    )

    moving = Server.handovers.move_last_day(Edit.of(day("2027-10-29"), day("2027-09-30")))
    for outsider in outsiders { _ = outsider.post_call(moving) }
  })
}

test "a successor can't tell that a colleague has a task in the same handover" with scenarios {
  set_time_limit(5m)
  two_worlds.run(play, worlds => {
    plant = new_plant()
    details = Details { title: "Pumps", successor_id: invited("Bo").1, know_how: "Prime them" }
    _ = plant.add_task("Boiler", "2027-03-01", :yearly)
    (outsiders, date) = ([copy plant.sam, retiring("Olga").0, anonymous()], day("2027-03-01"))
    added = worlds.secretly(
      owner: plant.marta,
      outsiders: outsiders,
      () => plant.marta.post_call(Server.tasks.add(details, date, :yearly)),
    )

    task_id = json.decode<Text>(added.body)
    try_recording(outsiders, Attempt {
      task_id,
      date,
      kind: :real,
      learner_id: details.successor_id,
      stage: :watch,
    })
  })
}

// two_worlds can't find arguments for these calls by itself.
fn try_recording(outsiders: [TestClient], attempt: Attempt) {
  Attempt { task_id, date, .. } = attempt
  result = Result {
    learner: "Bo",
    is_current: true,
    stage: :watch,
    outcome: :passed,
    remark: "",
    listed_for: none,
  }

  shown = ShownRecord { task_id, date, result }
  for outsider in outsiders {
    _ = outsider.post_call(Server.records.record(Seen.of(attempt), :passed, "", date))
    _ = outsider.post_call(Server.records.preview_undo(task_id, date))
    _ = outsider.post_call(
      Server.records.undo(Seen.of(shown), Seen.of(AfterUndo { date, again: :possible }))
    )
  }
}

// Jonas has a task of Marta's too, so he may know of her days away. Olga has none for Sam.
fn hides_days_away(are_martas: Bool) {
  // By naming someone as her successor, Olga would stop being an outsider (see NOTES.md).
  naming: [Str] = ["POST /_calls/tasks/add", "POST /_calls/tasks/change"]
  two_worlds.run(play, except: naming, worlds => {
    (plant, (jonas, jonas_id), (olga, _)) = (new_plant(), invited("Jonas"), retiring("Olga"))
    task_id = plant.add_task("Water", "2027-03-03", :monthly)
    _ = plant.add_task("Pumps", "2027-04-06", :once, successor_id: jonas_id)
    details = Details { title: "Chiller", successor_id: jonas_id, know_how: "" }
    _ = olga.send(Server.tasks.add(details, day("2027-04-06"), :once))

    (owner, id) = if are_martas { (plant.marta, plant.marta_id) } else { (plant.sam, plant.sam_id) }
    outsiders = [olga, if are_martas { anonymous() } else { jonas }]
    _ = worlds.secretly(
      owner: owner,
      outsiders: outsiders,
      () => owner.post_call(going_away(id, "2027-03-01", "2027-08-31")),
    )

    date = day("2027-03-03")
    try_recording(outsiders, Attempt {
      task_id,
      date,
      kind: :real,
      learner_id: plant.sam_id,
      stage: :watch,
    })
  })
}

test "neither a colleague nor another engineer can tell that a successor is away" with scenarios {
  set_time_limit(5m)
  hides_days_away(are_martas: false)
}

test "another engineer can't tell that she's away, even if they share a successor" with scenarios {
  set_time_limit(5m)
  hides_days_away(are_martas: true)
}

// List what a lower role may use after `except`, so that a route that's added later is refused too.
const only_for_admins = """
  /_calls/handovers/all /_calls/people/* except /_calls/people/list /_calls/people/invite /_calls/people/withdraw
  """

// This is called for each of two users, on one server. If the test can't make an export work, it
// prints a line to add here, and a release waits for that.
fn set_up_users(name: Str) -> Customer {
  ((user, user_id), signed_out, admin) =
    (retiring(name), invited("old-{name}").0, signed_in("admin"))
  expect signed_out.post("/_calls/sign_out", "").status() == 204
  ((clerk, _), (leaver, leaver_id)) = (retiring("clerk-{name}"), invited("left-{name}", :engineer))
  (successor, successor_id) = invited("new-{name}")
  teach(user, successor_id, name)
  teach(user, leaver_id, name)
  teach(clerk, user_id, name)
  rehearse_two(user, successor_id, name)
  Customer {
    people: [user, successor],
    staff: [copy admin, copy clerk],  // They may see every user's data.
    staff_only: ["/_calls/handovers/all"],
    refused: [(signed_out, "/_calls/account/me"), (clerk, only_for_admins)],
    leavers: [(leaver, admin.new_call(Server.people.set_disabled(leaver_id, true)))],
  }
}

// Adds a task that has a record, by calls that the test can then copy.
fn teach(engineer: TestClient, learner_id: Str, name: Str) {
  details = Details { title: "Boiler of {name}", successor_id: learner_id, know_how: "Ask {name}" }
  task_id = engineer.send(Server.tasks.add(details, day("2027-03-01"), :monthly))
  seen =
    Seen.of(Attempt { task_id, date: day("2027-03-01"), kind: :real, learner_id, stage: :watch })
  engineer.send(Server.records.record(seen, :passed, "Seen by {name}", day("2027-03-01")))
  engineer.send(undo_call(engineer, task_id, "2027-03-01"))
  engineer.send(Server.records.record(seen, :passed, "Seen by {name}", day("2027-03-01")))
}

fn rehearse_two(engineer: TestClient, learner_id: Str, name: Str) {
  details = Details { title: "Drill of {name}", successor_id: learner_id, know_how: "" }
  choices = ["2027-04-06", "2027-04-07"].map(date => Choice {
    task_id: engineer.send(Server.tasks.add(details, none, :once)),
    title: details.title,
    dates: [some(day(date))],
  })

  engineer.send(Server.rehearsals.add_all(choices))
}
