// The form that adds rehearsals to every task that falls short.
import ../../src/rehearsals { Shortfall }
import ./layout { FormButtons, FormDialog }

pub view ShortfallDialog(shortfalls: [Shortfall], on.close) {
  <FormDialog title="Make up the shortfall" on.close={on.close()}>
    <p class="muted">
      "These dates are only suggestions, so change them or leave some blank. They're all added together."
    </p>
    <form
      on.submit={
        // allow(unchecked-edit): The fields start from suggestions, and not from what's saved.
        await Server.rehearsals.add_all(form)
        form.reset()
        on.close()
      }
    >
      for row, shortfall in shortfalls { <TaskDates row={row} shortfall={shortfall}/> }
      <FormButtons submit="Add to the plan" on.cancel={on.close()}/>
    </form>
  </FormDialog>
}

view TaskDates(row: Int, shortfall: Shortfall) {
  live still_missing = shortfall.missing - shortfall.dates.size

  <fieldset>
    <legend>{shortfall.title}<span class="muted">" · {shortfall.successor}"</span></legend>
    <input type="hidden" name="choices[{row}].task_id" value={shortfall.task_id}/>
    <input type="hidden" name="choices[{row}].title" value={shortfall.title}/>
    <div class="dates">
      for i, date in shortfall.dates key i {
        <input
          type="date"
          aria-label="Rehearsal {i + 1} for {shortfall.title}"
          name="choices[{row}].dates"
          value="{date}"
        />
      }
    </div>
    if @still_missing > 0 {
      <p class="alert warning">
        "{@still_missing.with_noun("occasion", "occasions")} would still be missing, since no more will fit."
      </p>
    }
  </fieldset>
}
