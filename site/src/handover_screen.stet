// One engineer's handover.
import editing { Draft }
import icons { Icon }
import locale
import time { Date }
import ../../src/handovers { Overview }
import ../../src/progress { Progress }
import ../../src/rehearsals { Shortfall }
import ./date_forms { RehearsalsDialog }
import ./layout { EngineerGone, Field, FormButtons, FormDialog, Shell }
import ./shortfall_dialog { ShortfallDialog }
import ./task_forms { NewTaskDialog }
import ./timeline { Timeline }
import ./to_do { ToDo }

view HandoverScreen(
  engineer_id: Text,
  edit successor: Text = "",
) at "/handovers/{engineer_id}" in Shell {
  live overview = await Server.handovers.overview(engineer_id)
  live title = if @overview.is_mine { "My handover" } else { "{@overview.engineer}'s handover" }
  var is_moving_last_day = false
  var is_adding_task = false

  <title>{@title}</title>
  <header>
    <hgroup>
      <h1>{@title}</h1>
      <p>{countdown(@overview)}</p>
    </hgroup>
    if @overview.is_mine {
      <button class="ghost" on.click={@is_moving_last_day = true}>"Change last day"</button>
      <button class="primary" on.click={@is_adding_task = true}>
        <Icon name={icons.plus}/>"Add a task"
      </button>
    }
  </header>
  if not @overview.can_sign_off { <EngineerGone name={@overview.engineer}/> }
  if @overview.tasks.is_empty() {
    <NoTasks is_mine={@overview.is_mine}/>
  } else {
    <Totals tasks={@overview.tasks}/>
    if @overview.is_mine { <ToDo tasks={@overview.tasks} today={@overview.today}/> }
    <TimelineSection overview={@overview} successor_id={edit @successor}/>
  }
  if @is_adding_task {
    <NewTaskDialog overview={@overview} on.close={@is_adding_task = false}/>
  }
  if @is_moving_last_day {
    <LastDayDialog last_day={@overview.last_day} on.close={@is_moving_last_day = false}/>
  }
}

// The buttons for successors show how the tasks are shared out, and narrow the timeline to one's.
view TimelineSection(overview: Overview, edit successor_id: Text) {
  live successors = Map
    .of(overview.tasks, task => (task.successor_id, task.successor))
    .into_list()
    .sorted_by(((_, name)) => copy name)
  live theirs = overview.tasks.filter(task => task.successor_id == @successor_id)
  live may_rehearse = overview.is_mine and overview.today <= overview.last_day
  var rehearsing: Text? = none

  // These are fixed when the dialog opens, so no date changes while she's reading them.
  var shortfalls: List<Shortfall>? = none

  <section>
    <header>
      <h2>"Timeline"</h2>
      if @successors.size > 1 {
        <div class="segmented successors" role="group" aria-label="Successor">
          <button aria-pressed={@theirs.is_empty()} on.click={@successor_id = ""}>
            "Everyone"
          </button>
          for (id, name) in @successors key id {
            <button aria-pressed={id == @successor_id} on.click={@successor_id = id}>
              "{name} ({overview.tasks.count(task => task.successor_id == id)})"
            </button>
          }
        </div>
      }
      if @may_rehearse and overview.tasks.any(task => task.outlook is :short(_)) {
        <button on.click={@shortfalls = await Server.rehearsals.suggest_all()}>
          "Rehearse all that fall short"
        </button>
      }
    </header>
    <Timeline
      overview={overview}
      tasks={if @theirs.is_empty() { overview.tasks } else { @theirs }}
      may_rehearse={@may_rehearse}
      on.rehearse={@rehearsing = value}
    />
  </section>
  if overview.tasks.first_where(task => task.id == @rehearsing) is some(task) {
    <RehearsalsDialog task={task} on.close={@rehearsing = none}/>
  }
  if @shortfalls is some(shortfalls) {
    <ShortfallDialog shortfalls={shortfalls} on.close={@shortfalls = none}/>
  }
}

view NoTasks(is_mine: Bool) {
  <div class="empty">
    <h2>"No tasks yet"</h2>
    if is_mine {
      <p>
        "Start with the jobs that come around least often, since those are the ones that run out of time."
      </p>
      <p>
        "You can "<a href="/people">"invite your successors"</a>" first, if they aren't here yet."
      </p>
    }
  </div>
}

view Totals(tasks: [Progress]) {
  live short = tasks.count(task => task.outlook.falls_short())
  live missing = tasks.sum(task => task.outlook.missing())

  <dl class="stats">
    <div>
      <dt>"Falling short"</dt>
      <dd class.danger={@short > 0}>"{@short}"</dd>
    </div>
    <div><dt>"Occasions missing"</dt><dd class.danger={@missing > 0}>"{@missing}"</dd></div>
    <div><dt>"On track"</dt><dd>"{tasks.count(task => task.outlook is :on_track(_, _))}"</dd></div>
    <div>
      <dt>"Handed over"</dt>
      <dd>"{tasks.count(task => task.outlook is :handed_over(_))} of {tasks.size}"</dd>
    </div>
  </dl>
}

fn countdown(overview: Overview) -> Text {
  days = overview.last_day.day_number() - overview.today.day_number()
  remaining = match days {
    0 => "That's today"
    _ if days < 0 => "That has passed"
    else => "{days.with_noun("day", "days")} to go"
  }

  "Last day {locale.date(overview.last_day, :full)} ({overview.zone}) · {remaining}"
}

view LastDayDialog(last_day: Date, on.close) {
  var draft = Draft.of(last_day)

  <FormDialog title="Change your last day" on.close={on.close()}>
    <form
      edits={edit @draft}
      key={1}
      on.submit={
        await Server.handovers.move_last_day(form)
        on.close()
      }
    >
      <Field label="Your last day" type="date" value={edit @draft} required autofocus/>
      <p class="muted">
        "A repeating task has dates for a year past the last day that it was planned for. If you stay longer than that, add more on its screen."
      </p>
      <FormButtons submit="Save" on.cancel={on.close()}/>
    </form>
  </FormDialog>
}
