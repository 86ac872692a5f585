// What the tests share. A scene starts on Monday 2027-03-01.
//
// `Server.FILE.NAME(…)` makes the call that the page would. A client's `send` sends it and returns
// the result, or fails as it would on the page. `post_call` returns the whole reply.
import calls { Edit, ExportCall, Seen }
import time { Date }
import server/scenarios { TestClient }
import ../share/away { Stretch }
import ../share/repeats { Repeat }
import ../share/stages { Kind, Outcome, Stage }
import ./account { signed_in }
import ./days_away
import ./handovers
import ./people { invited }
import ./progress { Progress }
import ./records { Attempt }
import ./undoing { AfterUndo, ShownRecord }
import ./rehearsals
import ./tasks { Details }
import ./state { Title }

pub fn day(text: Str) -> Date { Date.parse(text) else panic("that isn't a date") }

pub fn stretch(first: Str, last: Str) -> Stretch { Stretch { first: day(first), last: day(last) } }

// The call that adds a stretch to someone's days away.
pub fn going_away(person_id: Str, first: Str, last: Str) -> ExportCall<()> {
  Server.days_away.add(person_id, stretch(first, last))
}

// Returns an engineer who has started her handover, and her id.
pub fn retiring(name: Str, last_day: Str = "2027-10-29") -> (TestClient, Text) {
  (engineer, id) = invited(name, :engineer)
  engineer.send(Server.handovers.start(day(last_day), "UTC"))
  (engineer, id)
}

// Marta leaves on Friday 2027-10-29, and Sam is to take over from her.
pub data Plant { marta: TestClient, marta_id: Text, sam: TestClient, sam_id: Text }

pub fn new_plant() -> Plant {
  ((marta, marta_id), (sam, sam_id)) = (retiring("Marta"), invited("Sam"))
  Plant { marta, marta_id, sam, sam_id }
}

// Adds a task, and returns its id. Unless it says otherwise, it's for Sam and has no dates.
pub fn Plant.add_task(
  self,
  title: Title,
  first: Str? = none,
  repeat: Repeat = :once,
  successor_id: Str? = none,
) -> Text {
  details = Details { title, successor_id: successor_id else @sam_id, know_how: "" }
  @marta.send(Server.tasks.add(details, first.map(day), repeat))
}

pub fn Plant.progress(self, task_id: Str) -> Progress {
  @marta.send(Server.tasks.one(task_id)).progress
}

// Each of a task's dates, as in "2027-05-20 rehearsal".
pub fn Plant.dates_and_kinds(self, task_id: Str) -> List<Text> {
  @progress(task_id).entries.map(entry => "{entry.date} {entry.kind.name}")
}

// The call that would undo a task's record for one date, as the page now shows it. If that can't
// be undone yet, the call is the one for when it can.
pub fn undo_call(engineer: TestClient, task_id: Str, date: Str) -> ExportCall<()> {
  entries = engineer.send(Server.tasks.one(task_id)).progress.entries
  entry = entries.first_where(it => it.date == day(date)) else panic("that isn't listed")
  :recorded(result) = entry.standing else panic("that isn't recorded")
  told = if entry.can_undo {
    engineer.send(Server.records.preview_undo(task_id, entry.date))
  } else {
    AfterUndo { date: entry.date, again: :possible }
  }

  Server.records.undo(Seen.of(ShownRecord { task_id, date: entry.date, result }), Seen.of(told))
}

// The call that the page makes to record a stage, by default for Sam and on the listed date.
pub fn Plant.recording(
  self,
  task_id: Str,
  date: Str,
  stage: Stage,
  outcome: Outcome = :passed,
  done_on: Str? = none,
  kind: Kind = :real,
  learner_id: Str? = none,
) -> ExportCall<()> {
  attempt = Attempt { task_id, date: day(date), kind, learner_id: learner_id else @sam_id, stage }
  Server.records.record(Seen.of(attempt), outcome, "", day(done_on else date))
}

pub fn Plant.sign_off(
  self,
  task_id: Str,
  date: Str,
  stage: Stage,
  kind: Kind = :real,
  learner_id: Str? = none,
) {
  @marta.send(@recording(task_id, date, stage, kind: kind, learner_id: learner_id))
}

// Sessions don't last for months, so this signs both of them in again.
pub fn Plant.skip_days(edit self, days: Int) {
  scenarios.move_clock(24h * days)
  (@marta, @sam) = (signed_in("Marta"), signed_in("Sam"))
}

pub fn Plant.reassign(self, task_id: Str, successor_id: Str) {
  was = @marta.send(Server.tasks.one(task_id)).details
  _ = @marta.send(Server.tasks.change(task_id, Edit.of(was, Details { ..was, successor_id })))
}

// ## Plants that several files start from

// It's that day of March. Water is weekly from the 3rd, and has no records. Returns its id too.
pub fn water_on(day_of_march: Int) -> (Plant, Text) {
  var plant = new_plant()
  water = plant.add_task("Water", "2027-03-03", :weekly)
  plant.skip_days(day_of_march - 1)
  (plant, water)
}

// Tower is quarterly from `first`, which is recorded as done today, the 1st of March.
pub fn tower_done_early(first: Str, outcome: Outcome = :passed) -> (Plant, Text) {
  plant = new_plant()
  tower = plant.add_task("Tower", first, :quarterly)
  plant.marta.send(plant.recording(tower, first, :watch, outcome, done_on: "2027-03-01"))
  (plant, tower)
}

// A handover as it might stand in the middle of April, with a task in each kind of state.
pub fn busy_plant() -> Plant {
  var plant = new_plant()
  (priya, jonas) = (invited("Priya Raman").1, invited("Jonas Berg").1)
  water = plant.add_task("Boiler water chemistry", "2027-03-03", :weekly)
  valves = plant.add_task("Relief valve pop tests", "2027-03-16", :half_yearly)
  shutdown = plant.add_task("Annual boiler shutdown and inspection", "2027-07-19", :yearly)
  _ = plant.add_task(
    "Emissions report to the regulator",
    "2028-01-31",
    :yearly,
    successor_id: priya,
  )
  _ = plant.add_task("Cooling tower clean", "2027-04-22", :quarterly, successor_id: priya)
  _ = plant.add_task("Standby generator load test", "2027-04-09", :monthly, successor_id: jonas)
  _ = plant.add_task("Steam trap survey", "2027-04-14", :fortnightly, successor_id: jonas)
  plant.skip_days(44)
  plant.sign_off(water, "2027-03-03", :watch)
  plant.marta.send(plant.recording(water, "2027-03-10", :supervised, :needs_another_go))
  plant.sign_off(water, "2027-03-17", :supervised)
  plant.sign_off(water, "2027-03-31", :alone)
  plant.sign_off(valves, "2027-03-16", :watch)
  plant.marta.send(Server.rehearsals.add(shutdown, [some(day("2027-05-25"))]))
  plant
}
