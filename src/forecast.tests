import ./helpers { day }
import ../share/away { DaysAway }
import ../share/stages { Outcome }

const today = day("2027-03-01")
const last_day = day("2027-10-29")

const nobody_away = Away {
  engineer: DaysAway { person_id: "marta", name: "Marta", stretches: [] },
  successor: none,
}

const time_left = TimeLeft { today, last_day, away: nobody_away }

fn logbook_with(dates: [Str]) -> Logbook {
  var logbook = Logbook {}
  for date in dates { logbook.add(day(date), :real) }
  logbook
}

fn outlook_with(dates: [Str]) -> Outlook { outlook_for(logbook_with(dates), "sam", time_left) }

test "a task is short by the occasions that it lacks" {
  expect outlook_with([]) == :short(3)
  expect outlook_with(["2027-06-14", "2028-06-14"]) == :short(2)
  expect outlook_with(["2027-09-01", "2027-03-02", "2027-09-01"]) == :short(1)
}

test "today and the last day count, and the days either side of them don't" {
  expect outlook_with(["2027-10-29", "2027-03-01", "2027-06-01"]) == :on_track(last_day, 0)
  expect outlook_with(["2027-10-30", "2027-02-28", "2027-06-01"]) == :short(2)
}

test "a task is handed over on the third of its dates, in whatever order they were added" {
  dates: [Str] = ["2027-09-01", "2027-05-01", "2027-08-01", "2027-04-01", "2027-07-01"]
  expect outlook_with(dates) == :on_track(day("2027-07-01"), 2)
}

test "a stage that's passed needs no date, but only for whoever passed it" {
  var logbook = logbook_with(["2027-03-01", "2027-04-01", "2027-05-01"])
  logbook.record("sam", today, :passed, "")
  expect outlook_for(logbook, "sam", time_left) == :on_track(day("2027-05-01"), 0)
  expect outlook_for(logbook, "bo", time_left) == :short(1)
}

test "once the last day has gone, every stage that's left is missing" {
  var logbook = logbook_with(["2027-03-01", "2027-04-01", "2027-11-01"])
  logbook.record("sam", today, :passed, "")
  expect outlook_for(logbook, "sam", TimeLeft { ..time_left, today: day("2027-10-30") })
    == :short(2)
}

type Offset = Int where -6 <= it <= 6

fn from_today(days: Int) -> Date { today.plus_days(days) else panic("that's near enough") }

// Lives through each day that's left, with Sam passing whenever a record is accepted. Returns how
// many stages he has passed by the end, and the day of the last.
fn live_through(take logbook: Logbook, leaves: Date) -> (Int, Date?) {
  var latest = logbook.sign_off_dates("sam").last().map(date => copy date)
  for date in today.through(leaves) {
    logbook.record("sam", date, :passed, "") catch _ { continue }
    latest = date
  }

  (logbook.stages_passed("sam"), latest)
}

test "the outlook is what happens if every occasion goes well" (
  dates: List<(Offset, Outcome?)>,
  leaves_in: Offset,
) {
  var logbook = Logbook {}
  for (offset, outcome) in dates {
    logbook.add(from_today(offset), :real)
    if offset <= 0 and outcome is some(recorded) {
      logbook.record("sam", from_today(offset), recorded, "") catch _ {}
    }
  }

  (passed, latest) = live_through(logbook, from_today(leaves_in))
  match outlook_for(logbook, "sam", TimeLeft { ..time_left, last_day: from_today(leaves_in) }) {
    :short(missing) => expect passed + missing == 3 and missing > 0
    :on_track(on, _) | :handed_over(on) => expect passed == 3 and latest == on
    :vacant(_) => panic("Sam hasn't left")
  }
}
