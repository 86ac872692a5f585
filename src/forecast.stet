// When a task will be handed over, or how far it falls short.
import time { Date }
import ../share/away { Away }
import ../share/outlook { Outlook }
import ../share/stages { stage_count }
import ./forecast_rules { follows_attempts, is_within, same_dates, sign_off_dates, usable_dates }
import ./logbook { Logbook, is_rising }

// The days that a task has left: from today through her last, less those when someone is away.
pub data TimeLeft { today: Date, last_day: Date, away: Away }

// The dates on which the learner can still pass a stage before the engineer leaves, from the first.
// One that has gone by isn't counted on, since it may have been missed.
pub fn chances(logbook: Logbook, learner_id: Str, time_left: TimeLeft) -> List<Date> {
  claim every date: Date {
    result.has(date) == (is_within(date, time_left) and logbook.is_open(learner_id, date))
  }

  claim is_rising(result)
  spec usable = usable_dates(logbook, learner_id, time_left)
  claim if logbook.sign_off_count(learner_id) < 3 { result == usable }

  TimeLeft { today, last_day, away } = time_left
  dates = logbook.open_dates(learner_id)
    .filter(date => today <= date <= last_day and away.who(date) is none)
  prove if logbook.sign_off_count(learner_id) < 3 { dates == usable } by {
    same_dates(dates, usable)
  }

  dates
}

pub fn outlook_for(logbook: Logbook, learner_id: Str, time_left: TimeLeft) -> Outlook {
  spec needed = stage_count - logbook.stages_passed(learner_id)
  spec available = chances(logbook, learner_id, time_left)
  claim match result {
    :handed_over(on) => needed <= 0 and on == logbook.sign_off_dates(learner_id)[stage_count - 1]
    :on_track(on, spare) =>
      needed > 0 and spare >= 0 and spare == available.size - needed and on == available[needed - 1]
    :short(missing) => missing > 0 and missing == needed - available.size
    :vacant(_) => false
  }

  claim forecast_rules.is_outlook_for(result, logbook, learner_id, time_left)

  // She's never told to count on a day that has gone, or on which she'll have left.
  claim if result is :on_track(on, _) {
    time_left.today <= on <= time_left.last_day and logbook.record_on(on) is none
  }

  claim if result is :on_track(on, _) { not time_left.away.rules_out(on) }

  sign_offs = logbook.sign_off_dates(learner_id)
  proof same_dates(sign_offs, sign_off_dates(logbook, learner_id))
  if sign_offs.size >= stage_count { return :handed_over(sign_offs[stage_count - 1]) }

  stages_left = stage_count - sign_offs.size
  dates = chances(logbook, learner_id, time_left)
  if dates.size < stages_left { return :short(stages_left - dates.size) }
  :on_track(dates[stages_left - 1], dates.size - stages_left)
}

// The count is what she has to act on. Another occasion, on any free day that's left when nobody
// is away, makes up for exactly one that's missing. So that many rehearsals are enough, and fewer
// aren't.
pub proof fn an_occasion_makes_up_one(
  before: Logbook,
  after: Logbook,
  date: Date,
  learner_id: Text,
  time_left: TimeLeft,
) {
  require not before.occasions.has(date) and after.is_unrecorded(date)
  require every other: Date {
    other == date or after.occasions.get(other) == before.occasions.get(other)
  }

  require is_within(date, time_left) and follows_attempts(before, learner_id, date)
  claim outlook_for(after, learner_id, time_left).missing()
    == max(0, outlook_for(before, learner_id, time_left).missing() - 1)

  had = usable_dates(before, learner_id, time_left)
  has = usable_dates(after, learner_id, time_left)
  same_dates(sign_off_dates(before, learner_id), sign_off_dates(after, learner_id))
  at = has.find(date) else return
  same_dates(had, has[..at] + has[at + 1..])
}
