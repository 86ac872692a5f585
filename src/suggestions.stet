// Choosing the days to suggest for rehearsals.
import time { Date }
import ../share/away { Away }
import ./schedule
import ./state { Task }

// How many rehearsals to find for one task, and the days on which it could have one.
pub data Need { successor_id: Text, wanted: Int, days: List<Date> }

pub fn Need.new(task: Task, wanted: Int, today: Date, last_day: Date, away: Away) -> Need {
  latest = task.logbook.latest_attempt(task.successor_id)
  days = today.through(last_day).filter(date => {
    not task.logbook.occasions.has(date)
      and away.who(date) is none
      and not (latest is some(attempted) and date < attempted)
  })

  Need {
    successor_id: task.successor_id,
    wanted: min(wanted, schedule.room_left(task.logbook)),
    days,
  }
}

// What a handover has on each day, counting what has been suggested so far.
pub type Diary {
  today: Date,
  rehearsals: Map<Date, Int> = Map(),
  busy: Map<Text, Set<Date>> = Map(),  // by successor
}

pub fn Diary.new(tasks: Map<Text, Task>, today: Date) -> Diary {
  var diary = Diary { today }
  for _, task in tasks {
    edit busy = diary.busy.get_or_insert(task.successor_id, Set())
    for date, occasion in task.logbook.occasions {
      busy.add(date)
      if occasion.kind is :rehearsal { diary.rehearsals.get_or_insert(date, 0) += 1 }
    }
  }

  diary
}

fn Diary.rehearsals_on(self, date: Date) -> Int { @rehearsals.get(date) else 0 }

fn is_weekend(date: Date) -> Bool { date.weekday() > 5 }

fn Diary.is_clear(self, date: Date) -> Bool {
  date > @today and not is_weekend(date) and @rehearsals_on(date) == 0
}

// What there is against a day, from the weightiest.
fn Diary.drawbacks(self, successor_id: Str, date: Date) -> (Bool, Bool, Int, Bool) {
  is_busy = @busy.get(successor_id) is some(dates) and dates.has(date)
  (not @is_clear(date), is_weekend(date), @rehearsals_on(date), is_busy)
}

// Takes the days with the least against them, and then the next best, until it has enough.
pub fn Diary.best_days(self, need: Need) -> List<Date> {
  var chosen = List<Date>(), left = copy need.days
  while chosen.size < need.wanted {
    least = left.map(date => @drawbacks(need.successor_id, date)).min() else break
    best = left.filter(date => @drawbacks(need.successor_id, date) == least)
    chosen += spread(best, need.wanted - chosen.size)
    left.retain(date => @drawbacks(need.successor_id, date) != least)
  }

  chosen.sorted()
}

// Returns the days for several tasks at once, by the same ids.
pub fn Diary.share_out(take self, needs: Map<Text, Need>) -> Map<Text, List<Date>> {
  // A task that has few clear days to choose from goes first.
  turns = needs.map((id, need) => (need.days.count(date => @is_clear(date)), copy id)).sorted()
  var shares = Map<Text, List<Date>>()
  for (_, id) in turns {
    dates = @best_days(needs[id])
    for date in dates { @book(needs[id].successor_id, date) }
    shares[id] = dates
  }

  for id, need in needs { @make_way(need, edit shares[id]) }
  shares
}

// A later task may have had to double up on a day that this one can do without.
fn Diary.make_way(edit self, need: Need, edit dates: List<Date>) {
  for i in 0..dates.size {
    if @rehearsals_on(dates[i]) > 1
        and need.days.first_where(date => @is_clear(date)) is some(clear) {
      @rehearsals[dates[i]] -= 1
      @book(need.successor_id, clear)
      dates[i] = clear
    }
  }

  dates.sort()
}

fn Diary.book(edit self, successor_id: Str, date: Date) {
  @rehearsals.get_or_insert(date, 0) += 1
  @busy.get_or_insert(successor_id, Set()).add(date)
}

// Picks days evenly, which leaves room after the last in case one slips.
fn spread(days: List<Date>, count: Int) -> List<Date> {
  if days.size <= count { return days }
  List.filled_by(count, i => days[(i + 1) * days.size / (count + 1)])
}
