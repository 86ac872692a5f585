// What the tests share. A scene starts on Monday 2027-03-01.
import time { Date }
import server/scenarios { TestClient }
import ../share/repeats { Repeat }
import ./handovers
import ./people { invited }
import ./progress { Progress }
import ./tasks { Details }
import ./state { Title }

pub fn day(text: Str) -> Date { Date.parse(text) else panic("that isn't a date") }

// Returns an engineer who has started her handover, and her id.
pub fn retiring(name: Str, last_day: Str = "2027-10-29") -> (TestClient, Text) {
  (engineer, id) = invited(name, :engineer)
  engineer.send(Server.handovers.start(day(last_day), "UTC"))
  (engineer, id)
}

// Marta leaves on Friday 2027-10-29, and Sam is to take over from her.
pub data Plant { marta: TestClient, marta_id: Text, sam: TestClient, sam_id: Text }

pub fn new_plant() -> Plant {
  ((marta, marta_id), (sam, sam_id)) = (retiring("Marta"), invited("Sam"))
  Plant { marta, marta_id, sam, sam_id }
}

// Adds a task, which is for Sam unless it says otherwise, and returns its id.
pub fn Plant.add_task(
  self,
  title: Title,
  first: Str,
  repeat: Repeat,
  successor_id: Str? = none,
) -> Text {
  details = Details { title, successor_id: successor_id else @sam_id, know_how: "" }
  @marta.send(Server.tasks.add(details, Date.parse(first), repeat))
}

pub fn Plant.progress(self, task_id: Str) -> Progress {
  listed = @marta.send(Server.handovers.overview(@marta_id)).tasks
  copy (listed.first_where(task => task.id == task_id) else panic("there's no such task"))
}
