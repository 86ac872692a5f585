// Shows when each task will be handed over, or how far it falls short. A row has a mark for each
// date up to the last day, and beyond that an empty ring for each occasion that's missing.
import locale
import time { Date }
import ../../share/away { Stretch }
import ../../share/stages { Stage, stage_count }
import ../../src/handovers { Overview }
import ../../src/progress { Entry, Progress }
import ./outlooks
import ./scale { Scale }
import ./standings { StageIcon }

pub view Timeline(
  overview: Overview,
  tasks: [Progress],
  may_rehearse: Bool = false,
  on.rehearse: Text,
) {
  live first_dates = tasks.filter_map(task => task.entries.first()?.date)
  live scale = Scale(@first_dates + [overview.today], overview.last_day)

  <div class="timeline">
    <Axis scale={@scale} today={overview.today}/>
    <ul>
      for task in tasks {
        <TaskRow overview={overview} task={task} scale={@scale}>
          if may_rehearse and task.outlook is :short(_) {
            <button
              class="link"
              aria-label="Add rehearsals for {task.title}"
              on.click={on.rehearse(task.id)}
            >
              "Add rehearsals"
            </button>
          }
        </TaskRow>
      }
    </ul>
    <Legend/>
  </div>
}

view Axis(scale: Scale, today: Date) {
  <div class="axis" aria-hidden="true">
    <div class="track">
      for month in scale.months() key month {
        <span class="month" style.left="{scale.start_of(month)}%">
          {locale.month_name(month.month, short: true)}
          if month.month == 1 or scale.start.months_until(scale.last_day) >= 12 {
            <small>"{month.year}"</small>
          }
        </span>
      }
      if today <= scale.last_day {
        <span class="today-flag" style.left="{scale.middle_of(today)}%">"Today"</span>
      }
    </div>
    <div class="beyond">"Last day"<small>{locale.date(scale.last_day, :month_and_day)}</small></div>
  </div>
}

view TaskRow(overview: Overview, task: Progress, scale: Scale, children: view()) {
  live missing = task.outlook.missing()
  live tone = outlooks.tone(task.outlook)

  <li>
    <div class="name">
      <a class="title" href="/tasks/{task.id}">{task.title}</a>
      <small>{task.successor}</small>
    </div>
    <div class="track">
      if overview.days_away.get(task.successor_id) is some(theirs) {
        <Shading name={task.successor} stretches={theirs} scale={scale}/>
      }
      // Hers are on top, so that she's named if both are away.
      if overview.days_away.get(overview.engineer_id) is some(hers) {
        <Shading name={overview.engineer} stretches={hers} scale={scale}/>
      }
      for month in scale.months() key month {
        <span class="gridline" style.left="{scale.start_of(month)}%"></span>
      }
      if overview.today <= scale.last_day {
        <span class="today" style.left="{scale.middle_of(overview.today)}%"></span>
      }
      if bar_of(task, scale) is some((from, to)) {
        <span class="bar {@tone}" style.left="{from}%" style.width="{to - from}%"></span>
      }
      for entry in task.entries {
        <Mark entry={entry} position={scale.middle_of(entry.date)}/>
      }
    </div>
    <div class="beyond">
      for stage in Stage.all[stage_count - @missing..] key stage {
        label = "No date for: {stage.label}"
        <span class="disc missing" role="img" aria-label={label} data-tip={label}>
          <StageIcon stage={stage}/>
        </span>
      }
    </div>
    <div class="verdict">
      <strong class={@tone}>{outlooks.headline(task.outlook)}</strong>
      if outlooks.margin(task.outlook) is some(margin) { <small>{margin}</small> }
      children()
    </div>
  </li>
}

view Shading(name: Str, stretches: [Stretch], scale: Scale) {
  for stretch in stretches key (stretch.first, stretch.last) {
    (from, to) = scale.span_of(stretch) else continue
    label = "{name} is away, {locale.date(stretch.first)} to {locale.date(stretch.last)}"
    <span
      class="away"
      style.left="{from}%"
      style.width="{to - from}%"
      role="img"
      aria-label={label}
      data-tip={label}
    ></span>
  }
}

// A bar runs from the first stage to the handover, or off the end if there won't be one.
fn bar_of(task: Progress, scale: Scale) -> (F64, F64)? {
  first = try standings.entry_for(task, :watch)
  end = match task.outlook {
    :handed_over(on) | :on_track(on, _) => scale.middle_of(on)
    :short(_) | :vacant(_) => 100.0
  }

  (scale.middle_of(first.date), end)
}

view Mark(entry: Entry, position: F64) {
  live rehearsal = if entry.kind is :rehearsal { " (rehearsal)" } else { "" }
  live label = "{locale.date(entry.date)}: {standings.words(entry.standing)}{@rehearsal}"
  live passed = standings.signed_off(entry)
  live stage = if entry.standing is :planned(planned) { some(planned) } else { @passed }

  <span
    class={if @stage is none { "mark tick" } else { "mark disc" }}
    class.passed={@passed is not none}
    class.overdue={entry.standing is :overdue}
    class.rehearsal={entry.kind is :rehearsal}
    style.left="{position}%"
    role="img"
    aria-label={@label}
    data-tip={@label}
  >
    if @stage is some(stage) { <StageIcon stage={stage}/> }
  </span>
}

view Legend() {
  <div class="legend" aria-hidden="true">
    for stage in Stage.all key stage {
      <span><span class="disc"><StageIcon stage={stage}/></span>{stage.label}</span>
    }
    <span><span class="disc passed"></span>"Signed off"</span>
    <span><span class="disc rehearsal"></span>"Rehearsal"</span>
    <span><span class="disc missing"></span>"Missing"</span>
    <span><span class="tick overdue"></span>"Not recorded"</span>
    <span><span class="tick"></span>"Other date"</span>
    <span><span class="away"></span>"Away"</span>
  </div>
}
