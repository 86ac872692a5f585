// What the engineer has to attend to: occasions to record, and the next ones that she'll teach.
import locale
import time { Date }
import ../../src/progress { Entry, Progress }
import ./record_dialog { RecordDialog, Recording, recording_of }
import ./standings { awaits_record }

const most_upcoming = 3

pub view ToDo(tasks: [Progress], today: Date) {
  var recording: Recording? = none

  // A task's occasions have to be recorded in order, so only its first is listed.
  live due = tasks
    .filter_map(task => some((copy task, try task.entries.first_where(awaits_record))))
    .sorted_by(((_, entry)) => entry.date)
  live upcoming = tasks
    .filter(task => task.outlook is not :vacant(_))
    .flat_map(task => task.entries.filter(is_lesson).map(entry => (copy task, copy entry)))
    .sorted_by(((_, entry)) => entry.date)

  <div class="columns">
    <section class="due">
      <h2>"To record"</h2>
      if @due.is_empty() { <p class="muted">"You're up to date."</p> }
      <ul class="list">
        for (task, entry) in @due key task.id {
          <li>
            <Occasion task={task} entry={entry} today={today}/>
            <button
              aria-label="Record {task.title}"
              on.click={@recording = recording_of(task, entry, today)}
            >
              "Record"
            </button>
          </li>
        }
      </ul>
    </section>
    <section class="upcoming">
      <h2>"Coming up"</h2>
      if @upcoming.is_empty() { <p class="muted">"Nothing else is planned."</p> }
      <ul class="list">
        for (task, entry) in @upcoming[..min(most_upcoming, @upcoming.size)]
            key (task.id, entry.date) {
          <li>
            <Occasion task={task} entry={entry} today={today}/>
            <span class="badge">{standings.words(entry.standing)}</span>
          </li>
        }
      </ul>
    </section>
  </div>
  if @recording is some(recording) {
    <RecordDialog recording={recording} on.close={@recording = none}/>
  }
}

fn is_lesson(entry: Entry) -> Bool { entry.standing is :planned(_) and not entry.is_due }

view Occasion(task: Progress, entry: Entry, today: Date) {
  live more_due = task.entries.count(awaits_record) - 1

  <div>
    <a class="title" href="/tasks/{task.id}">{task.title}</a>
    <small>
      if entry.date == today { "Today" } else { {locale.date(entry.date, :month_and_day)} }
      " · {task.successor}"
      if entry.kind is :rehearsal { " · rehearsal" }
      if entry.is_due and @more_due > 0 { " · {@more_due} more after this" }
    </small>
  </div>
}
