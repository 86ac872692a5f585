// Choosing the days to suggest for rehearsals.
import time { Date }
import ./forecast { TimeLeft }
import ./forecast_rules { follows_attempts, is_within }
import ./logbook { is_rising }
import ./schedule
import ./state { Task }

// How many rehearsals to find for one task, and the days on which it could have one.
pub type Need { successor_id: Text, wanted: Int, days: List<Date> }
  claim is_rising(@days)

// Whether these are as many of its days as it wants, or else all of them, and none twice.
spec fn Need.is_met_by(self, dates: [Date]) -> Bool {
  dates.size == min(max(0, @wanted), @days.size)
    and dates.all_distinct(date => date)
    and every date in dates { @days.has(date) }
}

pub fn Need.new(task: Task, wanted: Int, time_left: TimeLeft) -> Need {
  claim every date: Date {
    result.days.has(date)
      == (is_within(date, time_left)
        and not task.logbook.occasions.has(date)
        and follows_attempts(task.logbook, task.successor_id, date))
  }

  latest = task.logbook.latest_attempt(task.successor_id)
  days = time_left.today.through(time_left.last_day).filter(date => {
    not task.logbook.occasions.has(date)
      and time_left.away.who(date) is none
      and not (latest is some(attempted) and date < attempted)
  })

  Need {
    successor_id: task.successor_id,
    wanted: min(wanted, schedule.room_left(task.logbook)),
    days,
  }
}

// What a handover has on each day, counting what has been suggested so far.
pub type Diary {
  today: Date,
  rehearsals: Map<Date, Int> = Map(),
  busy: Map<Text, Set<Date>> = Map(),  // by successor
}

pub fn Diary.new(tasks: Map<Text, Task>, today: Date) -> Diary {
  var diary = Diary { today }
  for _, task in tasks {
    edit busy = diary.busy.get_or_insert(task.successor_id, Set())
    for date, occasion in task.logbook.occasions {
      busy.add(date)
      if occasion.kind is :rehearsal { diary.rehearsals.get_or_insert(date, 0) += 1 }
    }
  }

  diary
}

fn Diary.rehearsals_on(self, date: Date) -> Int { @rehearsals.get(date) else 0 }

fn is_weekend(date: Date) -> Bool { date.weekday() > 5 }

fn Diary.is_clear(self, date: Date) -> Bool {
  date > @today and not is_weekend(date) and @rehearsals_on(date) == 0
}

// What there is against a day, from the weightiest.
fn Diary.drawbacks(self, successor_id: Str, date: Date) -> (Bool, Bool, Int, Bool) {
  is_busy = @busy.get(successor_id) is some(dates) and dates.has(date)
  (not @is_clear(date), is_weekend(date), @rehearsals_on(date), is_busy)
}

// Takes the days with the least against them, and then the next best, until it has enough.
pub fn Diary.best_days(self, need: Need) -> List<Date> {
  claim need.is_met_by(result)

  var chosen = List<Date>(), left = copy need.days
  while chosen.size < need.wanted {
    invariant is_rising(left) and every date in left { need.days.has(date) }
    invariant chosen.all_distinct(date => date)
    invariant every date in chosen { need.days.has(date) and not left.has(date) }
    invariant chosen.size <= min(max(0, need.wanted), need.days.size)
    invariant chosen.size == need.wanted or chosen.size + left.size == need.days.size

    least = left.map(date => @drawbacks(need.successor_id, date)).min() else break
    best = left.filter(date => @drawbacks(need.successor_id, date) == least)
    chosen += spread(best, need.wanted - chosen.size)
    rest = left.filter(date => @drawbacks(need.successor_id, date) != least)
    prove best.size + rest.size == left.size
    left = rest
  }

  chosen.sorted()
}

// Returns the days for several tasks at once, by the same ids.
pub fn Diary.share_out(take self, needs: Map<Text, Need>) -> Map<Text, List<Date>> {
  claim every id, need in needs { result.get(id) is some(dates) and need.is_met_by(dates) }

  // A task that has few clear days to choose from goes first.
  clear_days = Map.of(needs.keys(), id => (copy id, needs[id].days.count(date => @is_clear(date))))
  turns = needs.keys().sorted_by(id => clear_days[id])
  var shares = Map<Text, List<Date>>()
  for done, id in turns {
    invariant every earlier in turns[..done] {
      shares.has(earlier) and needs[earlier].is_met_by(shares[earlier])
    }

    dates = @best_days(needs[id])
    for date in dates { @book(needs[id].successor_id, date) }
    shares[id] = dates
  }

  for id, need in needs {
    invariant every other, its_need in needs {
      shares.has(other) and its_need.is_met_by(shares[other])
    }

    @make_way(need, edit shares[id])
  }

  shares
}

// A later task may have had to double up on a day that this one can do without.
fn Diary.make_way(edit self, need: Need, edit dates: List<Date>) {
  proved require need.is_met_by(dates)
  claim need.is_met_by(dates)

  for i in 0..dates.size {
    invariant need.is_met_by(dates)

    if @rehearsals_on(dates[i]) > 1
        and need.days.first_where(date => @is_clear(date) and not dates.has(date)) is some(clear) {
      @rehearsals[dates[i]] -= 1
      @book(need.successor_id, clear)
      dates[i] = clear
    }
  }

  dates.sort()
}

fn Diary.book(edit self, successor_id: Str, date: Date) {
  @rehearsals.get_or_insert(date, 0) += 1
  @busy.get_or_insert(successor_id, Set()).add(date)
}

// Picks days evenly, which leaves room after the last in case one slips.
fn spread(days: List<Date>, count: Int) -> List<Date> {
  proved require is_rising(days) and count > 0
  claim result.size == min(count, days.size) and is_rising(result)
  claim every date in result { days.has(date) }

  if days.size <= count { return days }
  List.filled_by(count, i => days[(i + 1) * days.size / (count + 1)])
}
