// Which dates may go in a task's logbook.
import calls
import time { Date }
import zone
import ../share/repeats { Repeat }
import ./forecast { TimeLeft, outlook_for }
import ./logbook { Logbook, Occasion }

// A weekly task needs about half of this, even if the last day is five years off.
const most_occasions = 600

// Repeats go on for a year after the last day. The successor then knows what's coming, and the
// forecast stays right if the engineer stays a little longer.
pub fn add_real_dates(
  edit logbook: Logbook,
  first: Date,
  repeat: Repeat,
  today: Date,
  last_day: Date,
) {
  claim logbook.has_records_of(old logbook)
  claim if succeeds and last_day.plus_months(12) is some(end) {
    every date in repeat.dates(first, end) {
      logbook.comes_around(date) or (old logbook).is_used_up(date)
    }
  }

  claim every date: Date {
    if (old logbook).is_used_up(date) {
      logbook.occasions.get(date) == (old logbook).occasions.get(date)
    }
  }

  check_near(first, today)
  if first < today and repeat is not :once {
    fail calls.invalid("Start the repeats from the next date that's still to come.", field: "first")
  }

  asked_for = repeat.dates(first, months_after(last_day, 12))
  if asked_for.size == 1 and logbook.done_instead_on(first) is some(day) {
    fail calls.invalid(
      "The occasion that was listed for {in_words(first)} was done on {in_words(day)}.",
      field: "first",
    )
  }

  dates = asked_for.filter(date => logbook.done_instead_on(date) is none)
  if not dates.any(date => logbook.has_room(date, :real)) {
    fail calls.invalid("That's already in the plan.", field: "first")
  }

  logbook.add_all(dates, :real)
  check_size(logbook)
}

// A rehearsal is only worth arranging if it could count, so any other is refused. A past one may be
// on a day away, since people sometimes come in after all.
pub fn add_rehearsals(edit logbook: Logbook, learner_id: Str, dates: [Date], time_left: TimeLeft) {
  claim logbook.has_records_of(old logbook)
  claim if succeeds {
    every date in dates { date < time_left.today or not time_left.away.rules_out(date) }
  }

  spec lacked = outlook_for(old logbook, learner_id, time_left).missing()
  claim if succeeds and dates.all(date => date >= time_left.today) {
    outlook_for(logbook, learner_id, time_left).missing() == max(0, lacked - dates.size)
  }

  TimeLeft { today, last_day, away } = time_left
  for added, date in dates {
    invariant logbook.has_records_of(old logbook)
    invariant if dates.all(it => it >= today) {
      outlook_for(logbook, learner_id, time_left).missing() == max(0, lacked - added)
    }

    spec before = logbook
    check_near(date, today)
    if date >= today and away.who(date) is some(name) {
      fail calls.invalid("{name} is away on {in_words(date)}.")
    }

    check_free(logbook, date)
    if date > last_day {
      fail calls.invalid("{in_words(date)} is after your last day.")
    }

    logbook.add(date, :rehearsal)
    check_size(logbook)
    _ = logbook.stage_to_record(learner_id, date)
    if date >= today {
      proof forecast.an_occasion_makes_up_one(before, logbook, date, learner_id, time_left)
    }
  }
}

// Removes the unrecorded real dates from today on.
pub fn clear_real_dates(edit logbook: Logbook, today: Date) {
  claim logbook.has_records_of(old logbook)
  claim every kept, occasion in logbook.occasions { (old logbook).occasions.get(kept) == occasion }

  unrecorded = Occasion { kind: :real }
  for date in logbook.dates() {
    invariant logbook.has_records_of(old logbook)
    invariant every kept, occasion in logbook.occasions {
      (old logbook).occasions.get(kept) == occasion
    }

    if date >= today and logbook.occasions.get(date) == unrecorded { logbook.remove(date) }
  }
}

pub fn move(edit logbook: Logbook, from: Date, to: Date, today: Date) {
  claim logbook.has_records_of(old logbook)
  spec is_free = to == from or not (old logbook).occasions.has(to)
  spec is_near = months_after(today, -12) <= to <= months_after(today, 120)
  claim succeeds == ((old logbook).is_unrecorded(from) and is_free and is_near)
  claim if succeeds {
    every date: Date {
      logbook.occasions.get(date)
        == if date == to {
          (old logbook).occasions.get(from)
        } else if date == from {
          none
        } else {
          (old logbook).occasions.get(date)
        }
    }
  }

  kind = logbook.occasions.get(from)?.kind
    else fail calls.invalid("That date has already been moved or removed.")
  check_near(to, today)
  logbook.remove(from)
  check_free(logbook, to)
  logbook.add(to, kind)
}

fn check_free(logbook: Logbook, date: Date) {
  if logbook.occasions.has(date) {
    fail calls.invalid(
      "This task already has an occasion on {in_words(date)}, and a day can only count once."
    )
  }
}

pub fn months_after(date: Date, count: Int) -> Date {
  claim date.plus_months(count) == result
  claim if count > 0 { date < result }

  date.plus_months(count) else panic("today and a last day are far from the calendar's ends")
}

fn in_words(date: Date) -> Text { zone.format("%-d %B %Y", date.start_of_day()) }

// A date may be in the past, so that an occasion which has already happened can be recorded.
pub fn check_near(date: Date, today: Date) {
  if date < months_after(today, -12) or date > months_after(today, 120) {
    fail calls.invalid("Check the year. A date can be up to one year ago, or ten years ahead.")
  }
}

pub fn room_left(logbook: Logbook) -> Int { most_occasions - logbook.occasions.size }

fn check_size(logbook: Logbook) {
  if logbook.occasions.size > most_occasions {
    fail calls.invalid("A task can have up to {most_occasions} dates.")
  }
}
