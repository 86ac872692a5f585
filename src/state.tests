// These tests break each rule in `State.rules` on purpose. The mutations never do, so nothing else
// would notice if a rule were weakened or removed.
import ../share/stages { Kind, Outcome, Stage }
import ./helpers { day, stretch }
import ./logbook { Occasion, Record }

const now = day("2027-03-10").start_of_day()
const successor = Role.successor.rank()
const staff = Role.engineer.rank()
const admin = Role.admin.rank()

fn leaving_on(last_day: Str) -> Handover { Handover { last_day: day(last_day), zone: "UTC" } }

fn passed(learner_id: Str, stage: Stage) -> Occasion {
  Occasion { kind: :real, record: Record { learner_id, stage, outcome: :passed, remark: "" } }
}

const unrecorded = Occasion { kind: :real }

const missed = Occasion {
  kind: :real,
  record: Record { learner_id: "sam", stage: :watch, outcome: :missed, remark: "" },
}

// Sam missed this in February and watched it on the 1st of March. It's now the 10th.
fn boiler() -> Task {
  Task { title: "Boiler", know_how: "", successor_id: "sam" }
    .having("2027-02-01", missed)
    .having("2027-03-01", passed("sam", :watch))
    .having("2027-04-01", unrecorded)
}

fn Task.having(self, date: Str, occasion: Occasion?) -> Task {
  var task = copy self
  task.logbook.occasions.swap_remove(day(date))
  if occasion is some(added) { task.logbook.occasions[day(date)] = added }
  task
}

// Returns the rule that `user_id` would break by this edit, of a State in which Ann has one task.
fn broken_rule(
  user_id: Str,
  role: Int = staff,
  saved: Task? = none,
  make_edit: fn(edit State),
) -> Text? {
  var before = State {}
  before.handovers.insert("ann", leaving_on("2027-10-29"))
  before.names.insert("sam", "Sam")
  before.names.insert("di", "Di")  // Nobody saved who invited her.
  before.inviters.insert("sam", "ann")
  before.leavers.insert("cy", now - 24h)
  before.tasks.insert("boiler", Private("ann", saved else boiler()))
  var after = copy before, tx = saved_state.fake_tx(user_id, now, role)
  make_edit(edit after)
  saved_state.run_rules(before, after, edit tx)
  tx.broken_rule.map(error => "{error.text()}")
}

fn is_allowed(user_id: Str, role: Int = staff, make_edit: fn(edit State)) -> Bool {
  broken_rule(user_id, role: role, make_edit) is none
}

// Returns the rule that Ann would break by giving her task this occasion, or "".
fn broken_by_occasion(date: Str, occasion: Occasion?, last_day: Str = "2027-10-29") -> Text {
  broken_by_task(boiler().having(date, occasion), last_day)
}

// Returns the rule that Ann would break by saving this in place of her task, or "".
fn broken_by_task(task: Task, last_day: Str = "2027-10-29") -> Text {
  broken = broken_rule("ann", current => {
    current.handovers.put("ann", leaving_on(last_day))
    current.tasks.put("boiler", Private("ann", task))
  })

  broken else ""
}

// Returns the rule that Ann would break by this edit, or "", if the 8th of March had gone as given.
fn broken_after(eighth: Occasion, date: Str, occasion: Occasion) -> Text {
  saved = boiler().having("2027-03-08", eighth)
  edited = Private("ann", saved.having(date, occasion))
  broken_rule("ann", saved: saved, current => current.tasks.put("boiler", edited)) else ""
}

test "only staff can set someone else's name" {
  expect is_allowed("ann", successor, current => current.names.put("ann", "Ann"))
  expect not is_allowed("bo", successor, current => current.names.put("ann", "Ann"))
  expect is_allowed("bo", staff, current => current.names.put("ann", "Ann"))
}

test "only an admin, or the engineer who invited them, can say that someone has left" {
  expect not is_allowed(each("ann", "bo"), successor, current => current.leavers.put("sam", now))
  expect is_allowed("ann", staff, current => current.leavers.put("sam", now))
  expect not is_allowed("bo", staff, current => current.leavers.put("sam", now))
  expect not is_allowed("ann", staff, current => current.leavers.put("di", now))
  for id in ["sam", "di"] {
    expect is_allowed("bo", admin, current => current.leavers.put(id, now))
  }
}

test "an inviter is only saved for someone new, and never changes" {
  expect is_allowed("bo", current => current.inviters.put("eve", "bo"))
  expect not is_allowed("bo", current => current.inviters.put("eve", "ann"))
  expect not is_allowed("bo", current => current.inviters.put(each("sam", "di"), "bo"))
  expect not is_allowed("ann", current => current.inviters.remove("sam"))
}

test "only an admin marks someone who has an account as left" {
  for role in [staff, admin] {
    var before = State {}, tx = saved_state.fake_tx("ann", now, role)
    sam = members.add_account(edit tx, "sam@example.com", members.no_password(), database)
    before.inviters.insert(sam.id, "ann")
    var after = copy before
    after.leavers.insert(sam.id, now)
    saved_state.run_rules(before, after, edit tx)
    expect (tx.broken_rule is none) == (role == admin)
  }
}

test "only an admin lets someone back in, and nobody says that they left at another time" {
  expect is_allowed("ann", admin, current => current.leavers.remove("cy"))
  expect not is_allowed("ann", staff, current => current.leavers.remove("cy"))
  expect not is_allowed("ann", each(staff, admin), current => current.leavers.put("cy", now))
}

fn send_sam_away(edit current: State) {
  current.days_away.put("sam", Private("sam", [stretch("2027-03-01", "2027-03-05")]))
}

test "only the person or an admin changes someone's days away" {
  expect is_allowed("sam", successor, send_sam_away) and is_allowed("bo", admin, send_sam_away)
  expect not is_allowed("ann", each(successor, staff), send_sam_away)
}

test "a change to days away changes no record" {
  broken = broken_rule("ann", role: admin, current => {
    send_sam_away(edit current)
    current.tasks.put("boiler", Private("ann", boiler().having("2027-03-01", unrecorded)))
  })

  expect broken?.contains("changes no task") == true
}

test "only its engineer can change a handover" {
  sooner = leaving_on("2027-06-30")
  expect is_allowed("ann", current => current.handovers.put("ann", sooner))
  expect not is_allowed("bo", admin, current => current.handovers.put("ann", sooner))
  expect not is_allowed("bo", current => current.handovers.remove("ann"))
}

test "only its engineer can change a task" {
  expect is_allowed("ann", current => current.tasks.remove("boiler"))
  expect not is_allowed("sam", admin, current => current.tasks.remove("boiler"))
  blank = Task { title: "Pumps", know_how: "", successor_id: "sam" }
  expect not is_allowed("bo", current => current.tasks.put("boiler", Private("bo", blank)))
  expect not is_allowed("bo", current => current.tasks.put("pumps", Private("ann", blank)))
}

test "a successor changes nothing in a handover, even one that was hers" {
  (sooner, renamed) = (leaving_on("2027-06-30"), Private("ann", Task { ..boiler(), title: "Tea" }))
  expect not is_allowed("ann", successor, current => current.handovers.put("ann", sooner))
  expect not is_allowed("ann", successor, current => current.tasks.put("boiler", renamed))
  expect not is_allowed("ann", successor, current => current.tasks.remove("boiler"))
  expect is_allowed("ann", staff, current => current.tasks.put("boiler", renamed))
}

test "nobody is their own successor, or signs off their own progress" {
  own = Task { ..boiler(), successor_id: "ann" }
  expect not is_allowed("ann", current => current.tasks.put("boiler", Private("ann", own)))
  expect broken_by_occasion("2027-03-05", passed("ann", :watch)).contains("their own")
}

test "a record can be undone, but never overwritten or dropped" {
  expect broken_by_occasion("2027-03-01", Occasion { kind: :real }) == ""
  expect broken_by_occasion("2027-03-01", passed("bo", :watch)).contains("overwritten")
  expect broken_by_occasion("2027-03-01", none).contains("dropped")
}

test "a record that's cleared along with anything else has been dropped, and not undone" {
  undone = boiler().having("2027-03-01", unrecorded)
  for task in [
    undone.having("2027-05-01", unrecorded),
    undone.having("2027-04-01", none),
    undone.having("2027-03-01", Occasion { kind: :rehearsal }),
    undone.having("2027-03-02", passed("sam", :watch)),
    undone.having("2027-02-01", unrecorded),
    Task { ..undone, successor_id: "bo" },
  ] {
    expect broken_by_task(task).contains("dropped")
  }

  expect broken_by_task(boiler().having("2027-04-01", none).having("2027-05-01", unrecorded)) == ""
}

test "an undo may put an occasion back on its listed date, if that's free, and nowhere else" {
  for (listed, date, kind, is_undo) in [
    ("2027-05-01", "2027-05-01", Kind.rehearsal, true),
    ("2027-05-01", "2027-05-01", Kind.real, false),
    ("2027-05-01", "2027-05-02", Kind.rehearsal, false),
    ("2027-04-01", "2027-04-01", Kind.rehearsal, false),
  ] {
    record = Record {
      learner_id: "sam",
      stage: :supervised,
      outcome: :passed,
      remark: "",
      listed_for: day(listed),
    }

    saved = boiler().having("2027-03-08", Occasion { kind: :rehearsal, record })
    edited = Private("ann", boiler().having(date, Occasion { kind }))
    broken = broken_rule("ann", saved: saved, current => current.tasks.put("boiler", edited))
    expect if is_undo { broken is none } else { broken?.contains("dropped") == true }
  }
}

test "an occasion isn't relabeled while it has a record, or as it gets one" {
  (was, kind): (Kind, Kind) = each((:rehearsal, :real), (:real, :rehearsal))
  record = passed("sam", :supervised).record
  expect broken_after(Occasion { kind: was }, "2027-03-08", Occasion { kind }) == ""
  for earlier in [Occasion { kind: was }, Occasion { kind: was, record }] {
    expect broken_after(earlier, "2027-03-08", Occasion { kind, record }).contains("relabeled")
  }
}

test "a new record is about the task's successor" {
  expect broken_by_occasion("2027-03-05", passed("bo", :watch)).contains("the task's successor")
  bos = Task { ..boiler(), successor_id: "bo", taken_over_on: day("2027-03-10") }
  expect broken_by_task(bos) == ""
  expect broken_by_task(bos.having("2027-03-05", passed("bo", :watch))) == ""
  expect broken_by_task(bos.having("2027-03-05", each(missed, passed("sam", :supervised))))
    .contains("the task's successor")
}

test "a task keeps the day that its successor was last changed, and no other" {
  for task in [
    Task { ..boiler(), successor_id: "bo" },
    Task { ..boiler(), successor_id: "bo", taken_over_on: day("2027-03-09") },
    Task { ..boiler(), title: "Tea", taken_over_on: day("2027-03-10") },
  ] {
    expect broken_by_task(task).contains("last changed")
  }
}

test "a change advances a learner by at most one stage, even in a new task" {
  supervised = boiler().having("2027-03-05", passed("sam", :supervised))
  expect broken_by_task(supervised.having("2027-03-06", passed("sam", :alone))).contains("at most")
  adding = broken_rule("ann", current => current.tasks.put("pumps", Private("ann", supervised)))
  expect adding?.contains("at most") == true
}

test "stages are passed in order" {
  expect broken_by_occasion("2027-03-05", passed("sam", :supervised)) == ""
  expect broken_by_occasion("2027-03-05", passed("sam", each(:watch, :alone))).contains("in order")
  expect broken_by_occasion("2027-02-05", passed("sam", each(:watch, :supervised)))
    .contains("in order")
}

fn attempted(learner_id: Str, outcome: Outcome) -> Occasion {
  Occasion { kind: :real, record: Record { learner_id, stage: :supervised, outcome, remark: "" } }
}

test "an attempt that needs another go holds its place, for its own learner" {
  failed = attempted("sam", :needs_another_go)
  for (date, occasion) in [
    ("2027-03-05", passed("sam", :supervised)),
    ("2027-03-05", missed),
    ("2027-03-01", unrecorded),
  ] {
    expect broken_after(failed, date, occasion).contains("another go")
    expect broken_after(attempted("sam", :missed), date, occasion) == ""
    expect broken_after(attempted("bo", :needs_another_go), date, occasion) == ""
  }

  expect broken_after(failed, "2027-03-09", passed("sam", :supervised)) == ""
  expect broken_after(failed, each("2027-02-01", "2027-03-08"), unrecorded) == ""
}

test "a sign-off behind such an attempt isn't undone by going back to its listed date" {
  record = Record {
    learner_id: "sam",
    stage: :watch,
    outcome: :passed,
    remark: "",
    listed_for: day("2027-05-01"),
  }

  saved = boiler()
    .having("2027-03-01", Occasion { kind: :real, record })
    .having("2027-03-08", attempted("sam", :needs_another_go))
  edited = Private("ann", saved.having("2027-03-01", none).having("2027-05-01", unrecorded))
  broken = broken_rule("ann", saved: saved, current => current.tasks.put("boiler", edited))
  expect broken?.contains("another go") == true
}

test "nothing is recorded before its day, or after the last day" {
  next = passed("sam", :supervised)
  expect broken_by_occasion("2027-03-10", next, last_day: "2027-03-10") == ""
  expect broken_by_occasion("2027-03-11", next).contains("before its day")
  expect broken_by_occasion("2027-03-10", next, last_day: "2027-03-09").contains("after the last")
}

test "a last day isn't moved to before a record" {
  expect is_allowed("ann", current => current.handovers.put("ann", leaving_on("2027-03-01")))
  broken = broken_rule("ann", current => current.handovers.put("ann", leaving_on("2027-02-28")))
  expect broken?.contains("before a record") == true
}

test "no task is left without a handover" {
  broken = broken_rule("ann", current => current.handovers.remove("ann"))
  expect broken?.contains("has tasks") == true
  expect is_allowed("ann", current => {
    current.tasks.remove("boiler")
    current.handovers.remove("ann")
  })

  blank = Task { title: "Pumps", know_how: "", successor_id: "sam" }
  expect is_allowed("ann", current => current.tasks.put("pumps", Private("ann", blank)))
  homeless = broken_rule("bo", current => current.tasks.put("pumps", Private("bo", blank)))
  expect homeless?.contains("part of a handover") == true
}
