// These tests break each rule in `State.rules` on purpose. The mutations never do, so nothing else
// would notice if a rule were weakened or removed.
import ./helpers { day }

fn leaving_on(last_day: Str) -> Handover { Handover { last_day: day(last_day), zone: "UTC" } }

// Returns whether the rules let `user_id` make this edit, starting from a State in which Ann has
// a handover.
fn is_allowed(user_id: Str, role: Int = 0, make_edit: fn(edit State)) -> Bool {
  var before = State {}
  before.handovers.insert("ann", leaving_on("2027-10-29"))
  var after = copy before, tx = saved_state.fake_tx(user_id, Moment.epoch(), role)
  make_edit(edit after)
  saved_state.run_rules(before, after, edit tx)
  tx.broken_rule is none  // It's an Error, whose text() is the rule's message, or else its name.
}

test "only staff can set someone else's name" {
  expect is_allowed("ann", current => current.names.put("ann", "Ann"))
  expect not is_allowed("bo", current => current.names.put("ann", "Ann"))
  expect is_allowed("bo", Role.engineer.rank(), current => current.names.put("ann", "Ann"))
}

test "only its engineer can change a handover" {
  sooner = leaving_on("2027-06-30")
  expect is_allowed("ann", current => current.handovers.put("ann", sooner))
  expect not is_allowed("bo", Role.admin.rank(), current => current.handovers.put("ann", sooner))
  expect not is_allowed("bo", current => current.handovers.remove("ann"))
}
