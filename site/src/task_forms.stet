// The forms that add a task and edit one.
import editing { Draft }
import time { Date }
import widgets/toasts
import ../../share/repeats { Repeat }
import ../../share/stages { stage_count }
import ../../src/handovers { Overview }
import ../../src/tasks { Candidate, Details }
import ./layout { Field, FormButtons, FormDialog }

pub view NewTaskDialog(overview: Overview, on.close) {
  live candidates = Server.tasks.candidates()

  <FormDialog title="Add a task" on.close={on.close()}>
    <form
      on.submit={
        // allow(unchecked-edit): This adds a task, so it replaces nothing.
        _ = await Server.tasks.add(form)
        toasts.show("The task was added.", kind: :success)
        form.reset()
        on.close()
      }
    >
      <Field label="Task" name="title" required autofocus autocomplete="off"/>
      <label>
        "Successor"
        <select name="successor_id" required>
          <option value="">"Choose someone"</option>
          <CandidateOptions candidates={@candidates else []}/>
        </select>
      </label>
      <RepeatFields today={overview.today} last_day={overview.last_day}/>
      <label>"What they need to know" <textarea name="know_how" rows="3"></textarea></label>
      <FormButtons submit="Add task" on.cancel={on.close()}/>
    </form>
  </FormDialog>
}

pub view EditTaskDialog(id: Text, details: Details, on.close) {
  live candidates = Server.tasks.candidates()
  var draft = Draft.of(details)

  <FormDialog title="Edit this task" on.close={on.close()}>
    <form
      edits={edit @draft}
      key={id}
      on.submit={
        await Server.tasks.change(id, form)
        on.close()
      }
    >
      <Field label="Task" value={edit @draft.title} required autofocus/>
      <label>
        "Successor"
        <select value={edit @draft.successor_id}>
          if @candidates is some(listed)
              and not listed.any(person => person.id == details.successor_id) {
            <option value={details.successor_id}>"Someone who has left"</option>
          }
          <CandidateOptions candidates={@candidates else []}/>
        </select>
      </label>
      if @draft.successor_id.text() != details.successor_id {
        <p class="alert warning">
          "Progress belongs to a person, so someone who is new to this task starts by watching."
        </p>
      }
      <label>
        "What they need to know" <textarea value={edit @draft.know_how} rows="5"></textarea>
      </label>
      <FormButtons submit="Save" on.cancel={on.close()}/>
    </form>
  </FormDialog>
}

view CandidateOptions(candidates: [Candidate]) {
  for person in candidates {
    <option value={person.id}>
      "{person.name} ({person.task_count.with_noun("task", "tasks")})"
    </option>
  }
}

// A first date and how it repeats, with a count of the occasions that those would give.
pub view RepeatFields(today: Date, last_day: Date) {
  var first: Date? = none
  var repeat = Repeat.once

  <div class="pair">
    <Field label="Next date" name="first" type="date" on.input={@first = Date.parse(value)}/>
    <label>
      "Repeats"
      <select name="repeat" on.change={@repeat = Repeat.from_name(value) else :once}>
        for choice in Repeat.all { <option value={choice.name}>{choice.label}</option> }
      </select>
    </label>
  </div>
  <output class="muted">
    if @first is some(date) and date >= today {
      count = @repeat.dates(date, last_day).count(each_date => each_date <= last_day)
      "That's {count.with_noun("occasion", "occasions")} by your last day. "
    }
    "A handover takes {stage_count} occasions."
  </output>
}
