// Asks the engineer how an occasion went.
import calls { Seen }
import locale
import time { Date }
import widgets/toasts
import ../../share/stages { Outcome, Remark, Stage }
import ../../src/progress { Progress }
import ../../src/records { Attempt }
import ./layout { FormButtons, FormDialog }
import ./standings { awaits_record }

// This is fixed when the dialog opens, so the stage can't change while she's deciding. `earlier` is
// a date before this one that's still unrecorded.
pub data Recording { attempt: Attempt, title: Text, learner: Text, earlier: Date? }

// Returns none if the task is already handed over.
pub fn recording_of(task: Progress, date: Date) -> Recording? {
  stage = try Stage.all.get(task.stages_passed)
  Recording {
    attempt: Attempt { task_id: task.id, date, learner_id: task.successor_id, stage },
    title: task.title,
    learner: task.successor,
    earlier: task.entries.first_where(entry => awaits_record(entry) and entry.date < date)?.date,
  }
}

pub view RecordDialog(recording: Recording, on.close) {
  live attempt = recording.attempt

  fn save(outcome: Outcome, remark: Remark) {
    // allow(unchecked-edit): No refresh changes a Recording.
    await Server.records.record(Seen.of(@attempt), outcome, remark)
    toasts.show("The occasion was recorded.", kind: :success)
  }

  <FormDialog title="{recording.title}, {locale.date(@attempt.date)}" on.close={on.close()}>
    <form
      key={(@attempt.task_id, @attempt.date)}
      on.submit={
        // allow(unchecked-edit): This adds a record, and the server never replaces one.
        await save(form)
        form.reset()
        on.close()
      }
    >
      if recording.earlier is some(date) {
        <p class="alert warning">
          "{locale.date(date)} isn't recorded yet. If it should count, record it before this one."
        </p>
      }
      <fieldset name="outcome">
        <legend>"How did {recording.learner} get on?"</legend>
        for outcome in Outcome.all key outcome {
          <label>
            <input type="radio" name="outcome" value={outcome.name} checked={outcome is :passed}/>
            {choice(outcome, @attempt.stage)}
          </label>
        }
      </fieldset>
      <label>
        "Remark"
        <textarea name="remark" rows="2"></textarea>
        <small>"{recording.learner} can read this, and so can an admin."</small>
      </label>
      <FormButtons submit="Save record" on.cancel={on.close()}/>
    </form>
  </FormDialog>
}

fn choice(outcome: Outcome, stage: Stage) -> Text {
  match outcome {
    :passed => "{stage.past}, and I sign that off"
    :needs_another_go => "{stage.past}, but needs another go"
    :missed => "It didn't happen, or they weren't there"
  }
}
