// Draws long runs of calls through the server. Each call has to get the model's answer, and after
// it everyone has to see what the model says.
import calls { CallError, Edit, Seen }
import random { Rng }
import time { Date }
import server/scenarios { TestClient, kill, start }
import ../share/away { Stretch }
import ../share/stages { Outcome, Stage }
import ./account { signed_in }
import ./agenda
import ./dates
import ./days_away
import ./handovers
import ./helpers { day }
import ./main { play }
import ./model { Absence, Change, Job, Mark, Model, Person, Refusal, TaskChange, engineers, plus }
import ./people { invited }
import ./progress { Progress }
import ./reached { Call, Event, Reached }
import ./records { Attempt }
import ./undoing { AfterUndo, Again, Obstacle, ShownRecord }
import ./rehearsals
import ./tasks { Details, Removal, TaskPage }

with scenarios

test "the server agrees with a plain model" (seed: u32) {
  set_time_limit(5m)
  play(() => { _ = live_through(seed, steps: 60) })
}

// A run that was always refused, or never got far, would agree too.
test "a long run reaches each outlook, and has each call both accepted and refused" {
  set_time_limit(5m)
  play(() => {
    reached = live_through(1, steps: 600)
    for event in Event.all { expect reached.events.has(event) }
    for call in Call.all {
      expect reached.accepted.has(call) and reached.refused.has(call)
    }

    expect reached.told_by_undo.has(:refused(:successor_left))
  })
}

// The runs above spread their calls too thinly for one task to build up many records. Here it also
// gets early attempts that need another go, since those can be undone from behind a later one.
test "the server agrees with the model about one busy task" (seed: u32) {
  set_time_limit(5m)
  play(() => { _ = work_on_one_task(seed, steps: 60) })
}

test "busy tasks reach the rarer things that Undo can say" {
  set_time_limit(5m)
  var told = List<Again>()
  for seed in 0..6 {
    play(() => {
      told += work_on_one_task(seed, steps: 100).told_by_undo.keys()
    })
  }

  expect told.has(:possible) and told.has(:on_another_day)
  obstacles: [Obstacle] = [
    :other_successor, :later_sign_off, :later_attempt, :not_next, :no_free_day,
  ]
  for obstacle in obstacles { expect told.has(:refused(obstacle)) }
}

data Run { model: Model, clients: Map<Person, TestClient>, reached: Reached = Reached {} }

fn live_through(seed: Int, steps: Int) -> Reached {
  var run = new_run(), rng = random.new(seed)
  for step in 0..steps {
    match rng.below(100) {
      0..=11 => run.pass_days(rng.between(1, 3))
      12 => {
        kill()
        start([])
      }
      13..=22 => {
        (actor, change) = draw_absence(edit rng, run.model)
        run.make(actor, change)
      }
      else => {
        (actor, change) = draw_change(edit rng, run.model, remark: "Step {step}")
        run.make(actor, change)
      }
    }

    for viewer in Person.all { run.compare_views(viewer) }
  }

  run.reached
}

fn work_on_one_task(seed: Int, steps: Int) -> Reached {
  var run = new_run(), rng = random.new(seed)
  run.make(:marta, :add_task(:sam, none))
  run.make(:marta, :edit_task(0, :add_date(day("2027-03-03"), true, false)))
  for step in 0..steps {
    if rng.chance(0.15) { run.pass_days(rng.between(1, 3)) }
    near = plus(run.model.utc_date, rng.between(-4, 8))
    job = copy run.model.jobs[0]
    change: TaskChange = if rng.chance(0.25)
        and rng.choice(run.model.early_dates(job)) is some(date) {
      stage = Stage.all[job.passes(job.successor).size]
      mark = Mark { learner: job.successor, stage, outcome: :needs_another_go, remark: "" }
      :record(date, plus(run.model.utc_date, -rng.below(3)), mark)
    } else {
      draw_task_change(edit rng, run.model, job, near, "Step {step}")
    }

    if change is :remove { continue }
    run.make(:marta, :edit_task(0, change))
    run.compare_views(:marta)
  }

  run.reached
}

fn new_run() -> Run {
  last_days =
    Map.of(engineers, it => (it, day(if it is :marta { "2027-03-25" } else { "2027-03-08" })))
  var run = Run {
    model: Model { utc_date: day("2027-03-01"), ids: Map(), last_days },
    clients: Map(),
  }

  for person in Person.all {
    client = match person {
      :admin => signed_in("admin")
      :marta | :olga => invited(person.label, :engineer).0
      :sam | :bo => invited(person.label).0
    }

    run.model.ids[person] = client.send(Server.account.me()).id
    run.clients[person] = client
  }

  run.clients[:marta].send(Server.handovers.start(last_days[:marta], "UTC"))
  run.clients[:olga].send(Server.handovers.start(last_days[:olga], "Pacific/Pago_Pago"))
  run
}

// Sessions don't last for months, so everyone signs in again.
fn Run.pass_days(edit self, days: Int) {
  scenarios.move_clock(24h * days)
  @model.utc_date = plus(@model.utc_date, days)
  for person in Person.all {
    if not @model.left_on.has(person) { @clients[person] = signed_in(person.label) }
  }
}

// ## Drawing a change
// Most are ones that a person would make, since random ones would nearly all be refused.

fn pick<T: Copy>(edit rng: Rng, choices: [T]) -> T { rng.choice(choices) else panic("no choices") }

fn draw_change(edit rng: Rng, model: Model, remark: Str) -> (Person, Change) {
  (engineer, anyone) = (pick(edit rng, engineers), pick(edit rng, Person.all))
  near = plus(model.utc_date, rng.between(-4, 8))
  (usual_actor, change): (Person, Change) = match rng.below(100) {
    0..=3 =>
      (pick(edit rng, [engineer, :admin, :admin]), :set_left(pick(edit rng, Person.all[..4]), true))
    4..=11 if rng.choice(model.left_on.keys()) is some(leaver) => (:admin, :set_left(leaver, false))
    12..=17 => (engineer, :move_last_day(plus(model.utc_date, rng.between(-3, 20))))
    18..=19 => (:admin, :set_demoted(engineer, true))
    20..=31 if rng.choice(engineers.filter(it => model.demoted.has(it))) is some(demoted) =>
      (:admin, :set_demoted(demoted, false))
    roll if model.jobs.size < 2 or (roll >= 92 and model.jobs.size < 4) =>
      (engineer, :add_task(anyone, if rng.chance(0.8) { near } else { none }))
    else => {
      index = rng.below(model.jobs.size)
      job = model.jobs[index]
      (job.engineer, :edit_task(index, draw_task_change(edit rng, model, job, near, remark)))
    }
  }

  (if rng.chance(0.2) { pick(edit rng, Person.all) } else { usual_actor }, change)
}

fn draw_absence(edit rng: Rng, model: Model) -> (Person, Change) {
  first = plus(model.utc_date, rng.between(-4, 8))
  fresh = Absence {
    person: pick(edit rng, Person.all),
    first,
    last: plus(first, rng.between(-1, 5)),
  }

  recent = model.absences.keys().filter(it => it.last >= plus(model.utc_date, -4))
  absence = if rng.chance(0.35) { rng.choice(recent) else fresh } else { fresh }
  actor = if rng.chance(0.4) { pick(edit rng, Person.all) } else { absence.person }
  removes = rng.chance(if absence == fresh { 0.1 } else { 0.8 })
  (actor, if removes { :remove_absence(absence) } else { :add_absence(absence) })
}

fn draw_task_change(edit rng: Rng, model: Model, job: Job, soon: Date, remark: Str) -> TaskChange {
  // A date that a record has left is the likeliest to be mishandled.
  left = rng.choice(job.marks.values().filter_map(mark => mark.listed_for))
  near = if rng.chance(0.5) { left else soon } else { soon }
  listed = rng.choice(job.dates.keys().filter(date => date <= near)) else near
  due = model.progress(:admin, job).entries.filter(entry => entry.is_due).map(it => it.date)
  usual_mark = Mark {
    learner: job.successor,
    stage: Stage.all.get(job.passes(job.successor).size) else :alone,
    outcome: if rng.chance(0.7) { :passed } else { pick(edit rng, Outcome.all) },
    remark,
  }

  days_ago = if rng.chance(0.1) { rng.between(363, 368) } else { rng.between(-1, 3) }
  other_day = plus(model.today(job.engineer), -days_ago)
  done_on = if rng.chance(0.5) { listed } else { other_day }

  match rng.below(100) {
    0..=23 if not due.is_empty() => {
      date = pick(edit rng, due[..min(2, due.size)])
      :record(date, if rng.chance(0.6) { date } else { other_day }, usual_mark)
    }
    24..=29 if rng.choice(model.early_dates(job)) is some(date) =>
      :record(date, other_day, usual_mark)
    30..=37 => :record(listed, done_on, usual_mark)
    38..=40 => :record(listed, done_on, Mark { ..usual_mark, stage: pick(edit rng, Stage.all) })
    41..=43 => :record(listed, done_on, Mark { ..usual_mark, learner: pick(edit rng, Person.all) })
    44..=52 => :undo(rng.choice(job.marks.keys()) else listed)
    53..=60 => :move_date(listed, near)
    61..=66 => :remove_date(listed)
    67..=75 => :reassign(pick(edit rng, Person.all))
    76..=78 => :remove
    79..=88 =>
      :add_rehearsals(if rng.chance(0.7) { [near] } else { [near, plus(near, rng.below(3))] })
    else => :add_date(near, rng.chance(0.15), rng.chance(0.2))
  }
}

// ## Making it

fn refusal_of(error: CallError) -> Refusal {
  Refusal.from_name(error.kind.name) else panic("the server failed: {error.message}")
}

fn Run.make(edit self, actor: Person, change: Change) {
  var refusal: Refusal? = none, expected: Refusal? = none
  new_id = @send(@clients[actor], actor, change) catch error {
    refusal = refusal_of(error)
    ""
  }

  { @model = @model.after(actor, change, new_id) } catch why { expected = why }
  expect refusal == expected
  @reached.note_call(change, refusal, @model)
  if change is :set_left(person, false) and refusal is none {
    @clients[person] = signed_in(person.label)
  }
}

fn Run.details(self, successor: Person) -> Details {
  Details { title: "Boiler", successor_id: @model.ids[successor], know_how: "" }
}

// Returns the id of a task that's added, or else "".
fn Run.send(self, client: TestClient, actor: Person, change: Change) -> Text {
  match change {
    :set_left(person, has_left) =>
      client.send(Server.people.set_disabled(@model.ids[person], has_left))
    :set_demoted(person, is_demoted) => client.send(
      Server.people.set_role(@model.ids[person], if is_demoted { :successor } else { :engineer })
    )
    :add_absence(Absence { person, first, last }) =>
      client.send(Server.days_away.add(@model.ids[person], Stretch { first, last }))
    :remove_absence(Absence { person, first, last }) =>
      client.send(Server.days_away.remove(@model.ids[person], Stretch { first, last }))
    :move_last_day(date) => {
      _ = client.send(
        Server.handovers.move_last_day(Edit.of(@model.last_days.get(actor) else date, date))
      )
    }
    :add_task(successor, first) =>
      return client.send(Server.tasks.add(@details(successor), first, :once))
    :edit_task(index, task_change) => @send_for(client, @model.jobs[index], task_change)
  }

  ""
}

fn Run.send_for(self, client: TestClient, job: Job, change: TaskChange) {
  task_id = job.id
  match change {
    :record(date, done_on, Mark { learner, stage, outcome, remark, .. }) => {
      kind = job.dates.get(date) else :real
      attempt = Attempt { task_id, date, kind, learner_id: @model.ids[learner], stage }
      client.send(Server.records.record(Seen.of(attempt), outcome, remark, done_on))
    }
    :undo(date) => {
      mark = job.marks.get(date)
        else Mark { learner: job.successor, stage: :watch, outcome: :passed, remark: "" }
      shown = ShownRecord { task_id, date, result: @model.result(job, mark) }
      told = @model.after_undo(job, date) catch _ { AfterUndo { date, again: :possible } }
      client.send(Server.records.undo(Seen.of(shown), Seen.of(told)))
    }
    :add_date(first, is_weekly, replaces) => client.send(
      Server.dates.add(task_id, first, if is_weekly { :weekly } else { :once }, replaces)
    )
    :add_rehearsals(days) => client.send(Server.rehearsals.add(task_id, days.map(it => some(it))))
    :move_date(from, to) => client.send(Server.dates.move(task_id, from, to))
    :remove_date(date) => client.send(Server.dates.remove(task_id, date))
    :reassign(person) => {
      _ = client.send(
        Server.tasks.change(task_id, Edit.of(@details(job.successor), @details(person)))
      )
    }
    :remove => {
      removal = Removal { id: task_id, title: "Boiler", record_count: job.marks.size }
      client.send(Server.tasks.remove(Seen.of(removal)))
    }
  }
}

// ## Comparing what each person sees

fn Run.compare_views(edit self, viewer: Person) {
  client = @clients[viewer]
  if @model.left_on.has(viewer) {
    expect client.send(Server.agenda.mine()) fails e and e.kind is :signed_out
    return
  }

  for job in @model.jobs {
    page = compare_task(@model, client, viewer, job) else continue
    told = if viewer == job.engineer { compare_undoing(@model, client, job) } else { [] }
    @reached.note_page(page)
    @reached.note_undos(told)
  }

  for engineer in engineers { compare_timeline(@model, client, viewer, engineer) }
  compare_agenda(@model, client, viewer)
  compare_days_away(@model, client, viewer)
  if viewer is :admin { compare_totals(@model, client) }
}

// Returns the task's screen, or none if it's hidden from this viewer.
fn compare_task(model: Model, client: TestClient, viewer: Person, job: Job) -> TaskPage? {
  reading = Server.tasks.one(job.id)
  if not model.may_see(viewer, job) {
    expect client.send(reading) fails e and e.kind is :not_found
    return none
  }

  page = client.send(reading)
  expect page.progress == model.progress(viewer, job)
  expect page.can_sign_off != model.has_gone(job.engineer)
  expect page.early_dates == if viewer == job.engineer { model.early_dates(job) } else { [] }
  page
}

// Returns what she'd be told of each record that she can undo.
fn compare_undoing(model: Model, engineer: TestClient, job: Job) -> List<Again> {
  job.marks.keys().filter_map(date => {
    previewing = Server.records.preview_undo(job.id, date)
    expected = model.after_undo(job, date) catch _ {
      expect engineer.send(previewing) fails e and e.kind is :invalid
      return none
    }

    expect engineer.send(previewing) == expected
    some(expected.again)
  })
}

fn by_id(listed: [Progress]) -> List<Progress> { listed.sorted_by(it => copy it.id) }

fn timeline_of(model: Model, viewer: Person, jobs: [Job]) -> List<Progress> {
  by_id(jobs.map(job => {
    var shown = model.progress(viewer, job)
    shown.entries.retain(entry => entry.date <= model.last_days[job.engineer])
    shown
  }))
}

fn compare_timeline(model: Model, client: TestClient, viewer: Person, engineer: Person) {
  jobs = model.jobs.filter(job => job.engineer == engineer and model.may_see(viewer, job))
  reading = Server.handovers.overview(model.ids[engineer])
  if jobs.is_empty() and not model.oversees(viewer, engineer) {
    expect client.send(reading) fails e and e.kind is :not_found
    return
  }

  overview = client.send(reading)
  expect (overview.today, overview.last_day) == (model.today(engineer), model.last_days[engineer])
  expect overview.can_sign_off != model.has_gone(engineer)
  expect by_id(overview.tasks) == timeline_of(model, viewer, jobs)
  for person in Person.all {
    is_shaded = overview.tasks.any(task => {
      person == engineer or (task.successor == person.label and task.outlook is not :vacant(_))
    })

    sent = overview.days_away.get(model.ids[person])
    expect if is_shaded { sent == stretches_of(model, person) } else { sent is none }
  }
}

fn stretches_of(model: Model, person: Person) -> List<Stretch> {
  pairs = model.absences.keys().filter(it => it.person == person).map(it => (it.first, it.last))
  pairs.sorted().map(((first, last)) => Stretch { first, last })
}

fn compare_days_away(model: Model, client: TestClient, viewer: Person) {
  in_sight = Person.all.filter(it => model.sees_days_of(viewer, it)).sorted_by(it => it.label)
  listed = client.send(Server.days_away.list())
  expect listed.map(it => copy it.person_id) == in_sight.map(it => copy model.ids[it])
  expect listed.map(it => copy it.stretches) == in_sight.map(it => stretches_of(model, it))
}

fn compare_agenda(model: Model, client: TestClient, viewer: Person) {
  jobs = model.jobs.filter(job => job.successor == viewer)
  var expected = List<(Date, Text, Int)>()
  for job in jobs {
    today = model.today(job.engineer)
    coming = model.progress(viewer, job).entries
      .filter(it => it.date >= today and not job.marks.has(it.date))
    lessons = coming.filter(entry => entry.standing is :planned(_))
    real = coming.filter(entry => entry.kind is :real)
    for entry in if lessons.is_empty() { real[..min(1, real.size)] } else { lessons[..] } {
      expected.push((entry.date, job.id, today.through(entry.date).size - 1))
    }
  }

  mine = client.send(Server.agenda.mine())
  expect mine.appointments.map(it => it.date) == expected.sorted().map(it => it.0)
  expect mine.appointments.map(it => (it.date, copy it.task_id, it.days_until)).sorted()
    == expected.sorted()
  expect by_id(mine.handovers.flat_map(it => copy it.tasks)) == timeline_of(model, viewer, jobs)
}

fn compare_totals(model: Model, admin: TestClient) {
  totals = admin.send(Server.handovers.all())
  expect totals.size == engineers.size
  for engineer in engineers {
    var tasks = 0, handed_over = 0, short = 0, missing = 0
    for job in model.jobs.filter(it => it.engineer == engineer) {
      tasks += 1
      match model.progress(:admin, job).outlook {
        :handed_over(_) => handed_over += 1
        :short(count) | :vacant(count) => (short, missing) = (short + 1, missing + count)
        :on_track(_, _) => {}
      }
    }

    hers = totals.first_where(it => it.engineer_id == model.ids[engineer])
    expect hers?.can_sign_off == not model.has_gone(engineer)
    expect hers.map(it => (it.tasks, it.handed_over, it.short, it.missing))
      == (tasks, handed_over, short, missing)
  }
}
