// Asks the engineer how an occasion went.
import calls { Seen }
import locale
import time { Date }
import widgets/toasts
import ../../share/stages { Outcome, Remark, Stage }
import ../../src/progress { Entry, Progress }
import ../../src/records { Attempt }
import ./layout { FormButtons, FormDialog }
import ./standings { awaits_record }

// This is fixed when the dialog opens, so the stage can't change while she's deciding. `waiting` is
// the first of the task's other dates that she has yet to record.
pub data Recording { attempt: Attempt, title: Text, learner: Text, waiting: Date?, today: Date }

// Returns none if the task is already handed over.
pub fn recording_of(task: Progress, entry: Entry, today: Date) -> Recording? {
  Entry { date, kind, .. } = entry
  stage = try Stage.all.get(task.stages_passed)
  Recording {
    attempt: Attempt { task_id: task.id, date, kind, learner_id: task.successor_id, stage },
    title: task.title,
    learner: task.successor,
    waiting: task.entries.first_where(other => awaits_record(other) and other.date != date)?.date,
    today,
  }
}

pub view RecordDialog(recording: Recording, on.close) {
  live attempt = recording.attempt
  live is_early = @attempt.date > recording.today
  var done_on: Date? = min(recording.attempt.date, recording.today)
  var is_missed = false

  fn save(outcome: Outcome, remark: Remark) {
    // allow(unchecked-edit): No refresh changes a Recording.
    await Server.records.record(Seen.of(@attempt), outcome, remark, @done_on)
    toasts.show("The occasion was recorded.", kind: :success)
  }

  <FormDialog title="{recording.title}, {locale.date(@attempt.date)}" on.close={on.close()}>
    <form
      key={(@attempt.task_id, @attempt.date)}
      on.submit={
        // allow(unchecked-edit): This adds a record, and the server never replaces one.
        await save(form)
        form.reset()
        on.close()
      }
    >
      if @attempt.kind is :rehearsal {
        <p class="alert">"This is a rehearsal, and not the real job."</p>
      }
      if recording.waiting is some(date) and @done_on is some(day) and date < day {
        <p class="alert warning">
          "{locale.date(date)} isn't recorded yet. If it should count, record it before this one."
        </p>
      }
      <fieldset name="outcome">
        <legend>"How did {recording.learner} get on?"</legend>
        for outcome in Outcome.all key outcome {
          if @is_early and outcome is :missed { continue }
          <label>
            <input
              type="radio"
              name="outcome"
              value={outcome.name}
              checked={outcome is :passed}
              on.change={@is_missed = outcome is :missed}
            />
            {choice(outcome, @attempt.stage)}
          </label>
        }
      </fieldset>
      // A disabled field isn't checked, so not even a half-typed day stops a missed occasion.
      <div>
        <label>"Done on" <input type="date" value={edit @done_on} disabled={@is_missed}/></label>
      </div>
      <label>
        "Remark"
        <textarea name="remark" rows="2"></textarea>
        <small>"{recording.learner} can read this, and so can an admin."</small>
      </label>
      <FormButtons submit="Save record" on.cancel={on.close()}/>
    </form>
  </FormDialog>
}

fn choice(outcome: Outcome, stage: Stage) -> Text {
  match outcome {
    :passed => "{stage.past}, and I sign that off"
    :needs_another_go => "{stage.past}, but needs another go"
    :missed => "It didn't happen, or they weren't there"
  }
}
