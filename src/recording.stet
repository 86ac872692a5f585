// Recording an occasion on the day that it was done, which may not be its listed date.
import calls
import time { Date }
import ../share/stages { Outcome, Remark }
import ./logbook { Logbook, Occasion, Record }
import ./record_rules { may_move_to }
import ./schedule
import ./task_rules

// Records the occasion that's listed for `date`, and first moves it to `day` if that's another.
pub fn record_on_day(
  edit logbook: Logbook,
  learner_id: Str,
  date: Date,
  day: Date,
  outcome: Outcome,
  remark: Remark,
  today: Date,
) {
  proved require logbook.is_open(learner_id, date) and day <= today
  spec was = old logbook
  claim succeeds == (day == date or may_move_to(was, learner_id, day, today))
  claim if succeeds and was.next_stage(learner_id) is some(stage) {
    listed_for = if day == date { none } else { some(date) }
    logbook.occasions.get(day) == Occasion {
      ..was.occasions[date],
      record: Record { learner_id, stage, outcome, remark, listed_for },
    }
  }

  claim if succeeds {
    every other: Date {
      other == day
        or logbook.occasions.get(other)
          == if other == date { none } else { was.occasions.get(other) }
    }
  }

  claim if succeeds {
    every later: Date { later < day or not was.is_attempted(learner_id, later) }
  }

  claim if succeeds { task_rules.holds_places(was, logbook) }
  claim every person: Text {
    advance = if succeeds and person == learner_id and outcome is :passed { 1 } else { 0 }
    logbook.stages_passed(person) == was.stages_passed(person) + advance
  }

  claim if was.is_in_order() { logbook.is_in_order() }

  if day != date {
    if day < schedule.months_after(today, -12) { fail calls.invalid("That's over a year ago.") }
    schedule.move(edit logbook, date, day, today)
  }

  // A move changes no record, so the day is judged by the attempts that were there before.
  prove every other: Date {
    logbook.is_attempted(learner_id, other) == was.is_attempted(learner_id, other)
  }

  logbook.record(
    learner_id,
    day,
    outcome,
    remark,
    listed_for: if day == date { none } else { date },
  )
}

pub fn check_in_time(day: Date, today: Date, last_day: Date) {
  if day > today { fail calls.invalid("That day hasn't come yet.") }
  if day > last_day { fail calls.invalid("That's after your last day.") }
}
