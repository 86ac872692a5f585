// When a task will be handed over, or how far it falls short.
import time { Date }
import ../share/outlook { Outlook }
import ../share/stages { stage_count }
import ./forecast_rules { same_dates, usable_dates }
import ./logbook { Logbook, is_rising }

// The dates on which the learner can still pass a stage before the engineer leaves, from the first.
// One that has gone by isn't counted on, since it may have been missed.
pub fn chances(logbook: Logbook, learner_id: Str, today: Date, last_day: Date) -> List<Date> {
  claim every date: Date {
    result.has(date) == (today <= date <= last_day and logbook.is_open(learner_id, date))
  }

  claim is_rising(result)
  spec usable = usable_dates(logbook, learner_id, today, last_day)
  claim if logbook.sign_off_count(learner_id) < 3 { result == usable }

  dates = logbook.open_dates(learner_id).filter(date => today <= date <= last_day)
  prove if logbook.sign_off_count(learner_id) < 3 { dates == usable } by {
    same_dates(dates, usable)
  }

  dates
}

pub fn outlook_for(logbook: Logbook, learner_id: Str, today: Date, last_day: Date) -> Outlook {
  spec needed = stage_count - logbook.stages_passed(learner_id)
  spec available = chances(logbook, learner_id, today, last_day)
  claim match result {
    :handed_over(on) => needed <= 0 and on == logbook.sign_off_dates(learner_id)[stage_count - 1]
    :on_track(on, spare) =>
      needed > 0 and spare >= 0 and spare == available.size - needed and on == available[needed - 1]
    :short(missing) => missing > 0 and missing == needed - available.size
    :vacant(_) => false
  }

  claim forecast_rules.is_outlook_for(result, logbook, learner_id, today, last_day)

  // She's never told to count on a day that has gone, or on which she'll have left.
  claim if result is :on_track(on, _) { today <= on <= last_day and logbook.record_on(on) is none }

  sign_offs = logbook.sign_off_dates(learner_id)
  proof same_dates(sign_offs, forecast_rules.sign_off_dates(logbook, learner_id))
  if sign_offs.size >= stage_count { return :handed_over(sign_offs[stage_count - 1]) }

  stages_left = stage_count - sign_offs.size
  dates = chances(logbook, learner_id, today, last_day)
  if dates.size < stages_left { return :short(stages_left - dates.size) }
  :on_track(dates[stages_left - 1], dates.size - stages_left)
}
