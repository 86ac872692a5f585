// Asks the engineer how an occasion went.
import calls { Seen }
import locale
import time { Date }
import widgets/toasts
import ../../share/stages { Outcome, Remark, Stage }
import ../../src/progress { Progress }
import ../../src/records { Attempt }
import ./layout { Field, FormButtons, FormDialog }
import ./standings { awaits_record }

// This is fixed when the dialog opens, so the stage can't change while she's deciding. `waiting` is
// the first of the task's other dates that she has yet to record.
pub data Recording { attempt: Attempt, title: Text, learner: Text, waiting: Date?, today: Date }

// Returns none if the task is already handed over.
pub fn recording_of(task: Progress, date: Date, today: Date) -> Recording? {
  stage = try Stage.all.get(task.stages_passed)
  Recording {
    attempt: Attempt { task_id: task.id, date, learner_id: task.successor_id, stage },
    title: task.title,
    learner: task.successor,
    waiting: task.entries.first_where(entry => awaits_record(entry) and entry.date != date)?.date,
    today,
  }
}

pub view RecordDialog(recording: Recording, on.close) {
  live attempt = recording.attempt
  live is_early = @attempt.date > recording.today
  live default_day = if @is_early { recording.today } else { @attempt.date }
  var typed_day: Date? = none

  // The day comes as text, so that nothing in its field can stop a missed occasion's record.
  fn save(outcome: Outcome, remark: Remark, done_on: Text) {
    // allow(unchecked-edit): No refresh changes a Recording.
    await Server.records.record(Seen.of(@attempt), outcome, remark, Date.parse(done_on))
    toasts.show("The occasion was recorded.", kind: :success)
  }

  <FormDialog title="{recording.title}, {locale.date(@attempt.date)}" on.close={on.close()}>
    <form
      key={(@attempt.task_id, @attempt.date)}
      on.submit={
        // allow(unchecked-edit): This adds a record, and the server never replaces one.
        await save(form)
        form.reset()
        on.close()
      }
    >
      if recording.waiting is some(date) and date < (@typed_day else @default_day) {
        <p class="alert warning">
          "{locale.date(date)} isn't recorded yet. If it should count, record it before this one."
        </p>
      }
      <fieldset name="outcome">
        <legend>"How did {recording.learner} get on?"</legend>
        for outcome in Outcome.all key outcome {
          if @is_early and outcome is :missed { continue }
          <label>
            <input type="radio" name="outcome" value={outcome.name} checked={outcome is :passed}/>
            {choice(outcome, @attempt.stage)}
          </label>
        }
      </fieldset>
      <Field
        label="Done on"
        name="done_on"
        type="date"
        value="{@default_day}"
        on.input={@typed_day = Date.parse(value)}
      />
      <label>
        "Remark"
        <textarea name="remark" rows="2"></textarea>
        <small>"{recording.learner} can read this, and so can an admin."</small>
      </label>
      <FormButtons submit="Save record" on.cancel={on.close()}/>
    </form>
  </FormDialog>
}

fn choice(outcome: Outcome, stage: Stage) -> Text {
  match outcome {
    :passed => "{stage.past}, and I sign that off"
    :needs_another_go => "{stage.past}, but needs another go"
    :missed => "It didn't happen, or they weren't there"
  }
}
