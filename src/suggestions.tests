import ../share/away { Away, DaysAway, Stretch }
import ../share/stages { Kind }
import ./helpers { day, stretch }

const monday = day("2027-03-01")

fn task_with(dates: [Date], kind: Kind = :real, successor_id: Str = "sam") -> Task {
  var task = Task { title: "Drill", know_how: "", successor_id }
  task.logbook.add_all(dates, kind)
  task
}

fn time_until(last_day: Date, away: [Stretch] = []) -> TimeLeft {
  engineer = DaysAway { person_id: "marta", name: "Marta", stretches: away }
  TimeLeft { today: monday, last_day, away: Away { engineer, successor: none } }
}

// Sam has another task on the `busy` days, and she rehearses with Jonas on the `rehearsed` ones.
fn suggestions(
  taken: [Str],
  busy: [Str],
  last_day: Str,
  wanted: Int,
  rehearsed: [Str] = [],
  away: [Stretch] = [],
) -> List<Text> {
  var tasks = Map<Text, Task>()
  tasks["drill"] = task_with(taken.map(day))
  tasks["boiler"] = task_with(busy.map(day))
  tasks["pumps"] = task_with(rehearsed.map(day), kind: :rehearsal, successor_id: "jonas")
  need = Need(tasks["drill"], wanted, time_until(day(last_day), away))
  Diary(tasks, monday).best_days(need).map(date => "{date}")
}

test "suggestions are spread over the weekdays that are free" {
  expect suggestions([], [], "2027-03-12", 2) == ["2027-03-05", "2027-03-10"]
  expect suggestions(["2027-03-03"], ["2027-03-04"], "2027-03-07", 2)
    == ["2027-03-02", "2027-03-05"]
}

test "when time is short, busy days and weekends are suggested too" {
  taken: [Str] = ["2027-03-01", "2027-03-02", "2027-03-03"]
  expect suggestions(taken, ["2027-03-04"], "2027-03-06", 2) == ["2027-03-04", "2027-03-05"]
  expect suggestions(taken, [], "2027-03-06", 3) == ["2027-03-04", "2027-03-05", "2027-03-06"]
  expect suggestions(taken, [], "2027-03-04", 3) == ["2027-03-04"]
  expect suggestions([], [], "2027-02-28", 3).is_empty()
}

test "a day away is never suggested, however short time is" {
  expect suggestions([], [], "2027-03-06", 3, away: [stretch("2027-03-02", "2027-03-05")])
    == ["2027-03-01", "2027-03-06"]
}

test "a weekday with no other rehearsal comes before one that the successor has free" {
  rehearsed: [Str] = ["2027-03-02", "2027-03-03", "2027-03-04"]
  expect suggestions([], ["2027-03-05"], "2027-03-07", 1, rehearsed: rehearsed) == ["2027-03-05"]

  // It's taken even if there aren't enough like it.
  expect suggestions(["2027-03-01"], [], "2027-03-07", 2, rehearsed: rehearsed)
    == ["2027-03-03", "2027-03-05"]
}

test "no more is suggested than a task has room for" {
  nearly_full = task_with(day("2028-01-01").through(day("2029-12-31"))[..599])
  need = Need(nearly_full, 3, time_until(day("2027-10-29")))
  expect Diary(Map(), monday).best_days(need).size == 1
}

test "nothing is suggested before an attempt, even if the clock has been put back" {
  var task = task_with([day("2027-03-04")])
  task.logbook.record("sam", day("2027-03-04"), :needs_another_go, "")
  need = Need(task, 3, time_until(day("2027-03-05")))
  expect Diary(Map(), monday).best_days(need) == [day("2027-03-05")]
}

type Offset = Int where 0 <= it <= 11

// Each task has a successor of its own, with days away of their own.
data Drawn { real: List<Offset>, rehearsed: Offset?, away: List<(Offset, Offset)> }

fn in_days(offset: Offset) -> Date { monday.plus_days(offset) else panic("that's near enough") }

test "each task gets all the days that fit, and shares none while it has a clear one left" (
  drawn: List<Drawn>,
  leaves_in: Offset,
) {
  last_day = in_days(leaves_in)
  var tasks = Map<Text, Task>(), needs = Map<Text, Need>()
  for i, one in drawn {
    var task = task_with(one.real.map(in_days), successor_id: "{i}")
    if one.rehearsed is some(offset) { task.logbook.add(in_days(offset), :rehearsal) }
    away = one.away.map(((a, b)) => Stretch { first: in_days(a), last: in_days(b) })
    needs["{i}"] = Need(task, 1 + i % 3, time_until(last_day, away))
    tasks["{i}"] = task
  }

  shares = Diary(tasks, monday).share_out(needs)
  rehearsals = shares.values().flat_map(dates => copy dates) + tasks.values().flat_map(task => {
    task.logbook.occasions.filter((_, occasion) => occasion.kind is :rehearsal).keys()
  })

  for i, one in drawn {
    free = List
      .filled_by(leaves_in + 1, it => it)
      .filter(it => not one.real.any(listed => listed == it) and one.rehearsed != it)
      .filter(it => not one.away.any(((a, b)) => a <= it <= b))
      .map(it => in_days(it))
    dates = shares["{i}"]
    expect dates.size == min(1 + i % 3, free.size) and dates == free.filter(it => dates.has(it))

    weekdays = free.filter(it => it > monday and it.weekday() <= 5)
    if weekdays.any(it => not rehearsals.has(it)) {
      expect dates.all(date => weekdays.has(date) and rehearsals.count(it => it == date) == 1)
    }
  }
}

test "a task gives up a day that a later one can't do without" {
  var needs = Map<Text, Need>()
  days = day("2027-03-02").through(day("2027-03-05"))
  needs["a"] = Need { successor_id: "sam", wanted: 1, days: days[..3] }
  needs["b"] = Need { successor_id: "jonas", wanted: 3, days: days[1..] }
  shares = Diary(Map(), monday).share_out(needs)
  expect shares["a"] == days[..1] and shares["b"] == days[1..]
}
