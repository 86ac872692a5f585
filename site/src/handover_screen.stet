// One engineer's handover.
import editing { Draft }
import locale
import time { Date }
import ../../src/handovers { Overview }
import ./layout { Field, FormButtons, FormDialog, Shell }

view HandoverScreen(engineer_id: Text) at "/handovers/{engineer_id}" in Shell {
  live overview = await Server.handovers.overview(engineer_id)
  live title = if @overview.is_mine { "My handover" } else { "{@overview.engineer}'s handover" }
  var is_moving_last_day = false

  <title>{@title}</title>
  <header>
    <hgroup>
      <h1>{@title}</h1>
      <p>{countdown(@overview)}</p>
    </hgroup>
    if @overview.is_mine {
      <button class="ghost" on.click={@is_moving_last_day = true}>"Change last day"</button>
    }
  </header>
  if @is_moving_last_day {
    <LastDayDialog last_day={@overview.last_day} on.close={@is_moving_last_day = false}/>
  }
}

fn countdown(overview: Overview) -> Text {
  days = overview.last_day.day_number() - overview.today.day_number()
  remaining = match days {
    0 => "That's today"
    _ if days < 0 => "That has passed"
    else => "{days.with_noun("day", "days")} to go"
  }

  "Last day {locale.date(overview.last_day, :full)} · {remaining}"
}

view LastDayDialog(last_day: Date, on.close) {
  var draft = Draft.of(last_day)

  <FormDialog title="Change your last day" on.close={on.close()}>
    <form
      edits={edit @draft}
      key={1}
      on.submit={
        await Server.handovers.move_last_day(form)
        on.close()
      }
    >
      <Field label="Your last day" type="date" value={edit @draft} required autofocus/>
      <FormButtons submit="Save" on.cancel={on.close()}/>
    </form>
  </FormDialog>
}
