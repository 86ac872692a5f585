// The forms that add dates and rehearsals to a task, and move a date.
import locale
import time { Date }
import ../../src/dates
import ../../src/progress { Progress }
import ../../src/rehearsals
import ../../src/tasks { TaskPage }
import ./layout { Field, FormButtons, FormDialog }
import ./task_forms { RepeatFields }

pub view AddDatesDialog(page: TaskPage, on.close) {
  <FormDialog title="Add dates" on.close={on.close()}>
    <form
      key={page.progress.id}
      on.submit={
        // allow(unchecked-edit): The fields start blank, and not from what's saved.
        await Server.dates.add(page.progress.id, form)
        form.reset()
        on.close()
      }
    >
      <RepeatFields today={page.today} last_day={page.last_day}/>
      <label>
        <input type="checkbox" name="replaces"/>
        "Replace the upcoming dates, apart from rehearsals"
      </label>
      <FormButtons submit="Save dates" on.cancel={on.close()}/>
    </form>
  </FormDialog>
}

pub view RehearsalsDialog(task: Progress, on.close) {
  live suggested = Server.rehearsals.suggest(task.id)

  <FormDialog title="Rehearse: {task.title}" on.close={on.close()}>
    <p class="muted">
      "A rehearsal counts like any other occasion. These dates are only suggestions, so change them or leave some blank."
    </p>
    if @suggested is some(suggested) {
      <form
        key={task.id}
        on.submit={
          // allow(unchecked-edit): The fields start from suggestions, and not from what's saved.
          await Server.rehearsals.add(task.id, form)
          form.reset()
          on.close()
        }
      >
        if suggested.size < task.outlook.missing() {
          <p class="alert warning">"There aren't enough days left before your last day."</p>
        }
        for i in 0..max(1, suggested.size) {
          default = suggested.get(i).map(date => "{date}") else ""
          <Field label="Rehearsal {i + 1}" name="dates" type="date" value={default}/>
        }
        <FormButtons submit="Add to the plan" on.cancel={on.close()}/>
      </form>
    }
  </FormDialog>
}

pub view MoveDateDialog(task_id: Text, from: Date, on.close) {
  <FormDialog title="Move {locale.date(from)}" on.close={on.close()}>
    <form
      key={(task_id, from)}
      on.submit={
        // allow(unchecked-edit): The server refuses if `from` has been moved or recorded since.
        await Server.dates.move(task_id, from, form)
        form.reset()
        on.close()
      }
    >
      <Field label="New date" name="to" type="date" value="{from}" required autofocus/>
      <FormButtons submit="Move date" on.cancel={on.close()}/>
    </form>
  </FormDialog>
}
