// One task's occasions, and what was recorded about each.
//
// Progress isn't stored, but counted from the records. A day has one occasion and an occasion has
// one record, so there's nowhere to put a second advance.
import calls
import time { Date }
import ../share/stages { Kind, Outcome, Remark, Stage, stage_count }

// A record names its learner, since a task's successor can change.
pub data Record {
  learner_id: Text,
  stage: Stage,
  outcome: Outcome,
  remark: Remark,

  // The occasion's date until it was recorded, if it was done on another day. An earlier release
  // didn't save this.
  listed_for: Date? = none,
}

pub data Occasion { kind: Kind, record: Record? = none }
pub data Logbook { occasions: Map<Date, Occasion> = Map() }

pub fn Occasion.advances(self, learner_id: Str) -> Bool {
  // The code and the other claims all call this, so only this claim would notice a mistake in it.
  claim result == (@record?.learner_id == learner_id and @record?.outcome == Outcome.passed)

  @record is some(record) and record.learner_id == learner_id and record.outcome is :passed
}

pub spec fn is_rising(dates: [Date]) -> Bool {
  every i in 0..dates.size {
    every j in 0..i { dates[j] < dates[i] }
  }
}

// ## The words that claims use
// No code calls these, so a slip in the code can't change what a claim says.

pub spec fn Logbook.is_unrecorded(self, date: Date) -> Bool {
  @occasions.has(date) and @occasions[date].record is none
}

// Whether this is the first unrecorded date of its kind after that day.
pub spec fn Logbook.is_next_after(self, day: Date, date: Date) -> Bool {
  day < date and @is_unrecorded(date) and every other: Date {
    if day < other < date and @is_unrecorded(other) { @kind_on(other) != @kind_on(date) }
  }
}

pub spec fn Logbook.kind_on(self, date: Date) -> Kind? { @occasions.get(date)?.kind }

// Whether the task is down to come around on this date, unless that day is already on record.
pub spec fn Logbook.comes_around(self, date: Date) -> Bool {
  @occasions.get(date) is some(occasion) and (occasion.kind is :real or occasion.record is not none)
}

// Whether a real occasion that was listed for this date stands recorded on another day.
pub spec fn Logbook.is_used_up(self, date: Date) -> Bool {
  any day: Date {
    @kind_on(day) == Kind.real and @occasions.get(day)?.record?.listed_for == date
  }
}

pub spec fn Logbook.is_signed_off(self, learner_id: Str, date: Date) -> Bool {
  @occasions.get(date)?.record is some(Record { learner_id: id, outcome: :passed, .. })
    and id == learner_id
}

// Whether the learner had a go on this date, signed off or not. A missed occasion wasn't one.
pub spec fn Logbook.is_attempted(self, learner_id: Str, date: Date) -> Bool {
  @occasions.get(date)?.record
      is some(Record { learner_id: id, outcome: :passed | :needs_another_go, .. })
    and id == learner_id
}

pub spec fn Logbook.sign_off_count(self, learner_id: Str) -> Int {
  @occasions.count((_, occasion) => {
    occasion.record?.learner_id == learner_id and occasion.record?.outcome == Outcome.passed
  })
}

// ## Reading

pub fn Logbook.dates(self) -> List<Date> {
  claim every date: Date { result.has(date) == @occasions.has(date) }
  claim is_rising(result)

  @occasions.keys().sorted()
}

pub fn Logbook.record_on(self, date: Date) -> Record? {
  claim result == if @occasions.has(date) { @occasions[date].record } else { none }

  @occasions.get(date)?.record
}

pub fn Logbook.stages_passed(self, learner_id: Str) -> Int {
  claim result == @sign_off_count(learner_id)

  @occasions.count((_, occasion) => occasion.advances(learner_id))
}

// Returns none once the learner has done the task alone.
pub fn Logbook.next_stage(self, learner_id: Str) -> Stage? {
  claim result == match @sign_off_count(learner_id) {
    0 => some(Stage.watch)
    1 => some(Stage.supervised)
    2 => some(Stage.alone)
    else => none
  }

  Stage.all.get(@stages_passed(learner_id))
}

// An attempt holds its place whether or not it was signed off, so earlier days are closed.
pub fn Logbook.latest_attempt(self, learner_id: Str) -> Date? {
  claim if result is some(latest) { @is_attempted(learner_id, latest) }
  claim every day: Date {
    if @is_attempted(learner_id, day) { result is some(latest) and day <= latest }
  }

  @occasions
    .filter((_, occasion) => {
      occasion.record is some(record)
        and record.learner_id == learner_id
        and record.outcome is not :missed
    })
    .keys()
    .max()
}

fn Logbook.has_attempted_since(self, learner_id: Str, date: Date) -> Bool {
  claim result == any later: Date { date < later and @is_attempted(learner_id, later) }

  @latest_attempt(learner_id) is some(latest) and latest > date
}

fn Logbook.needs_another_go_since(self, learner_id: Str, date: Date) -> Bool {
  @occasions.any((later, occasion) => {
    later > date
      and occasion.record?.learner_id == learner_id
      and occasion.record?.outcome == Outcome.needs_another_go
  })
}

// Whether the learner's next stage could be recorded for this date, once it has come.
pub fn Logbook.is_open(self, learner_id: Str, date: Date) -> Bool {
  spec follows_attempts = every day: Date {
    if @is_attempted(learner_id, day) { day < date }
  }

  claim result == (@is_unrecorded(date) and @sign_off_count(learner_id) < 3 and follows_attempts)

  @occasions.get(date) is some(occasion)
    and occasion.record is none
    and @stages_passed(learner_id) < stage_count
    and not @has_attempted_since(learner_id, date)
}

// The days on which the learner passed a stage, from the first.
pub fn Logbook.sign_off_dates(self, learner_id: Str) -> List<Date> {
  claim result.size == @stages_passed(learner_id)
  claim every date: Date {
    result.has(date) == (@occasions.get(date)?.advances(learner_id) == true)
  }

  claim is_rising(result)

  @occasions.filter((_, occasion) => occasion.advances(learner_id)).keys().sorted()
}

// The dates that `is_open` accepts, from the first.
pub fn Logbook.open_dates(self, learner_id: Str) -> List<Date> {
  claim every date: Date { result.has(date) == @is_open(learner_id, date) }
  claim is_rising(result)

  if @stages_passed(learner_id) >= stage_count { return [] }
  unrecorded = @dates().filter(date => @record_on(date) is none)
  latest = @latest_attempt(learner_id) else return unrecorded
  unrecorded.filter(date => date > latest)
}

// The dates that can be recorded before they've come: the next real one, and the next rehearsal.
pub fn Logbook.early_dates(self, today: Date) -> List<Date> {
  claim every date: Date { result.has(date) == @is_next_after(today, date) }

  Kind.all.filter_map(kind => @first_unrecorded_after(today, kind))
}

fn Logbook.first_unrecorded_after(self, day: Date, kind: Kind) -> Date? {
  claim if result is some(first) {
    day < first and @is_unrecorded(first) and @kind_on(first) == kind
  }

  claim every date: Date {
    if day < date and @is_unrecorded(date) and @kind_on(date) == kind {
      result is some(first) and first <= date
    }
  }

  @occasions.filter((date, occasion) => date > day and occasion == Occasion { kind }).keys().min()
}

// The day on which a real occasion that was listed for this date was done instead.
pub fn Logbook.done_instead_on(self, listed: Date) -> Date? {
  claim (result is not none) == @is_used_up(listed)
  claim if result is some(day) { @record_on(day)?.listed_for == listed }

  @occasions
    .filter((_, occasion) => occasion.kind is :real and occasion.record?.listed_for == listed)
    .keys()
    .min()
}

// The occasions that someone who starts afresh could still use.
pub fn Logbook.unrecorded_part(self) -> Logbook {
  claim every date: Date {
    result.occasions.has(date) == @is_unrecorded(date) and result.record_on(date) is none
  }

  Logbook { occasions: @occasions.filter((_, occasion) => occasion.record is none) }
}

// Whether each sign-off is for the stage that follows those which its learner had passed by then.
pub fn Logbook.is_in_order(self) -> Bool {
  @occasions.all((date, occasion) => {
    record = occasion.record else return true
    record.outcome is not :passed or Int(record.stage) == @passed_before(record.learner_id, date)
  })
}

fn Logbook.passed_before(self, learner_id: Str, date: Date) -> Int {
  @occasions.count((other, occasion) => other < date and occasion.advances(learner_id))
}

// What `is_in_order` means to a learner. A later day has a later stage, and no stage is beyond
// their number of sign-offs, so none has been skipped.
pub proof fn order_skips_no_stage(logbook: Logbook, learner_id: Text, date: Date) {
  require logbook.is_in_order() and logbook.is_signed_off(learner_id, date)

  spec stage = logbook.stage_on(date)
  claim every later: Date {
    if date < later and logbook.is_signed_off(learner_id, later) { stage < logbook.stage_on(later) }
  }

  claim stage < logbook.sign_off_count(learner_id)
}

spec fn Logbook.stage_on(self, date: Date) -> Int {
  if @occasions.get(date)?.record is some(record) { Int(record.stage) } else { -1 }
}

// ## Changing

// What a change to the dates has to leave as it was.
pub spec fn Logbook.has_records_of(self, earlier: Logbook) -> Bool {
  every date: Date { @record_on(date) == earlier.record_on(date) }
    and every date: Date {
      @record_on(date) is none or @kind_on(date) == earlier.kind_on(date)
    }
    and every person: Text { @stages_passed(person) == earlier.stages_passed(person) }
    and (@is_in_order() or not earlier.is_in_order())
}

// A day has one occasion, so a real one takes the place of a rehearsal that isn't recorded.
pub fn Logbook.has_room(self, date: Date, kind: Kind) -> Bool {
  occasion = @occasions.get(date) else return true
  kind is :real and occasion == Occasion { kind: :rehearsal }
}

pub fn Logbook.add(edit self, date: Date, kind: Kind) {
  claim @occasions.has(date) and @has_records_of(old self)
  claim if kind is :real { @comes_around(date) }
  claim every other: Date {
    other == date or @occasions.get(other) == (old @occasions).get(other)
  }

  if @has_room(date, kind) { @occasions[date] = Occasion { kind } }
}

pub fn Logbook.add_all(edit self, dates: [Date], kind: Kind) {
  claim @has_records_of(old self)
  claim if kind is :real {
    every date in dates { @comes_around(date) }
  }

  claim every other: Date {
    dates.has(other) or @occasions.get(other) == (old @occasions).get(other)
  }

  for at, date in dates {
    invariant @has_records_of(old self)
    invariant every other: Date {
      dates.has(other) or @occasions.get(other) == (old @occasions).get(other)
    }

    invariant if kind is :real {
      every added in dates[..at] { @comes_around(added) }
    }

    @add(date, kind)
  }
}

pub fn Logbook.remove(edit self, date: Date) {
  claim if succeeds { not @occasions.has(date) }
  claim @has_records_of(old self)

  if @record_on(date) is not none {
    fail calls.invalid("That occasion has been recorded. Undo the record first.")
  }

  @occasions.swap_remove(date)
}

// Whether nothing has changed but this date's record.
pub spec fn Logbook.differs_only_on(self, date: Date, earlier: Logbook) -> Bool {
  @kind_on(date) == earlier.kind_on(date) and every other: Date {
    other == date or @occasions.get(other) == earlier.occasions.get(other)
  }
}

const undo_attempt_first = "A later attempt needs another go. Undo that attempt first."

// Records the learner's attempt at their next stage.
pub fn Logbook.record(
  edit self,
  learner_id: Str,
  date: Date,
  outcome: Outcome,
  remark: Remark,
  listed_for: Date? = none,
) {
  claim succeeds == (old self).is_open(learner_id, date)
  claim if fails { identical(self, old self) } else { @record_on(date) is not none }
  claim if succeeds and (old self).next_stage(learner_id) is some(stage) {
    @record_on(date) == Record { learner_id, stage, outcome, remark, listed_for }
  }

  claim @differs_only_on(date, old self)
  claim every person: Text {
    advance = if succeeds and person == learner_id and outcome is :passed { 1 } else { 0 }
    @stages_passed(person) == (old self).stages_passed(person) + advance
  }

  claim if (old self).is_in_order() { @is_in_order() }

  stage = @stage_to_record(learner_id, date)
  @occasions[date].record = Record { learner_id, stage, outcome, remark, listed_for }
}

// Returns the stage that a record for this date would be about, or says why there can't be one.
pub fn Logbook.stage_to_record(self, learner_id: Str, date: Date) -> Stage {
  occasion = @occasions.get(date) else fail calls.invalid("That date has been moved or removed.")
  if occasion.record is not none {
    fail calls.invalid("That occasion is already recorded, so it hasn't been counted again.")
  }

  stage = @next_stage(learner_id) else fail calls.invalid("This task is already handed over.")
  if @needs_another_go_since(learner_id, date) { fail calls.invalid(undo_attempt_first) }
  if @has_attempted_since(learner_id, date) {
    fail calls.invalid("A later occasion has been signed off. Undo that one first.")
  }

  stage
}

// A sign-off can't be undone while a later attempt rests on it.
pub fn Logbook.may_undo(self, date: Date) -> Bool {
  spec is_rested_on = any learner_id: Text {
    @is_signed_off(learner_id, date)
      and any later: Date { date < later and @is_attempted(learner_id, later) }
  }

  claim result == (@occasions.has(date) and not @is_unrecorded(date) and not is_rested_on)

  @record_on(date) is some(record)
    and (record.outcome is not :passed or not @has_attempted_since(record.learner_id, date))
}

// Leaves the occasion unrecorded where it is, and returns the record that it had.
pub fn Logbook.clear_record(edit self, date: Date) -> Record {
  claim succeeds == (old self).may_undo(date)
  claim if succeeds {
    @record_on(date) is none and (old self).record_on(date) == result
  }

  claim if succeeds and (old self).record_on(date) is some(undone) and undone.outcome is :passed {
    every later: Date {
      later <= date or not (old self).is_attempted(undone.learner_id, later)
    }
  }

  claim @differs_only_on(date, old self)
  claim every person: Text { @stages_passed(person) <= (old self).stages_passed(person) }
  claim if (old self).is_in_order() { @is_in_order() }

  record = @record_on(date) else fail calls.invalid("That record has already been undone.")
  if not @may_undo(date) {
    if @needs_another_go_since(record.learner_id, date) { fail calls.invalid(undo_attempt_first) }
    fail calls.invalid("A later sign-off rests on this one. Undo that one first.")
  }

  @occasions[date].record = none
  record
}

// However an occasion is recorded twice, and for whomever, nobody gains more than one stage.
pub proof fn recording_twice_advances_once(
  before: Logbook,
  date: Date,
  first: Record,
  second: Record,
  person: Text,
) {
  claim recorded(recorded(before, date, first), date, second).stages_passed(person)
    <= before.stages_passed(person) + 1
}

spec fn recorded(before: Logbook, date: Date, attempt: Record) -> Logbook {
  var after = copy before
  Record { learner_id, outcome, remark, listed_for, .. } = attempt
  after.record(learner_id, date, outcome, remark, listed_for: listed_for) catch _ {}
  after
}
