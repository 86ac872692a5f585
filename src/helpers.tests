// What the tests share. A scene starts on Monday 2027-03-01.
import time { Date }
import server/scenarios { TestClient }
import ./handovers
import ./people { invited }

pub fn day(text: Str) -> Date { Date.parse(text) else panic("that isn't a date") }

// Returns an engineer who has started her handover, and her id.
pub fn retiring(name: Str, last_day: Str = "2027-10-29") -> (TestClient, Text) {
  (engineer, id) = invited(name, :engineer)
  engineer.send(Server.handovers.start(day(last_day), "UTC"))
  (engineer, id)
}
