import ../share/away { DaysAway, Stretch }
import ../share/stages { Kind }
import ./helpers { day, stretch }

const monday = day("2027-03-01")

fn task_with(dates: [Date], kind: Kind = :routine, successor_id: Str = "sam") -> Task {
  var task = Task { title: "Drill", know_how: "", successor_id }
  task.logbook.add_all(dates, kind)
  task
}

fn away_during(stretches: [Stretch]) -> Away {
  Away { engineer: DaysAway { person_id: "marta", name: "Marta", stretches }, successor: none }
}

// Sam has another task on the `busy` days, and she rehearses with Jonas on the `rehearsed` ones.
fn suggestions(
  taken: [Str],
  busy: [Str],
  last_day: Str,
  wanted: Int,
  rehearsed: [Str] = [],
  away: [Stretch] = [],
) -> List<Text> {
  var tasks = Map<Text, Task>()
  tasks["drill"] = task_with(taken.map(day))
  tasks["boiler"] = task_with(busy.map(day))
  tasks["pumps"] = task_with(rehearsed.map(day), kind: :rehearsal, successor_id: "jonas")
  need = Need(tasks["drill"], wanted, monday, day(last_day), away_during(away))
  Diary(tasks, monday).best_days(need).map(date => "{date}")
}

test "suggestions are spread over the weekdays that are free" {
  expect suggestions([], [], "2027-03-12", 2) == ["2027-03-05", "2027-03-10"]
  expect suggestions(["2027-03-03"], ["2027-03-04"], "2027-03-07", 2)
    == ["2027-03-02", "2027-03-05"]
}

test "when time is short, busy days and weekends are suggested too" {
  taken: [Str] = ["2027-03-01", "2027-03-02", "2027-03-03"]
  expect suggestions(taken, ["2027-03-04"], "2027-03-06", 2) == ["2027-03-04", "2027-03-05"]
  expect suggestions(taken, [], "2027-03-06", 3) == ["2027-03-04", "2027-03-05", "2027-03-06"]
  expect suggestions(taken, [], "2027-03-04", 3) == ["2027-03-04"]
  expect suggestions([], [], "2027-02-28", 3).is_empty()
}

test "a day away is never suggested, however short time is" {
  expect suggestions([], [], "2027-03-06", 3, away: [stretch("2027-03-02", "2027-03-05")])
    == ["2027-03-01", "2027-03-06"]
}

test "a weekday with no other rehearsal comes before one that the successor has free" {
  rehearsed: [Str] = ["2027-03-02", "2027-03-03", "2027-03-04"]
  expect suggestions([], ["2027-03-05"], "2027-03-07", 1, rehearsed: rehearsed) == ["2027-03-05"]

  // It's taken even if there aren't enough like it.
  expect suggestions(["2027-03-01"], [], "2027-03-07", 2, rehearsed: rehearsed)
    == ["2027-03-03", "2027-03-05"]
}

test "no more is suggested than a task has room for" {
  nearly_full = task_with(day("2028-01-01").through(day("2029-12-31"))[..599])
  need = Need(nearly_full, 3, monday, day("2027-10-29"), away_during([]))
  expect Diary(Map(), monday).best_days(need).size == 1
}

test "nothing is suggested before an attempt, even if the clock has been put back" {
  var task = task_with([day("2027-03-04")])
  task.logbook.record("sam", day("2027-03-04"), :needs_another_go, "")
  need = Need(task, 3, monday, day("2027-03-05"), away_during([]))
  expect Diary(Map(), monday).best_days(need) == [day("2027-03-05")]
}
