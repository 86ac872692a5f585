// One task: its three stages, what its successor needs to know, and all of its dates.
import avatar { Avatar }
import calls
import icons { Icon }
import locale
import router
import widgets/dialog
import ../../share/stages { Stage }
import ../../src/progress { Progress }
import ../../src/tasks { TaskPage }
import ./date_forms { AddDatesDialog, RehearsalsDialog }
import ./dates_table { DatesTable }
import ./layout { EngineerGone, Shell }
import ./outlooks
import ./record_dialog { RecordDialog, Recording }
import ./standings { StageIcon }
import ./task_forms { EditTaskDialog }

view TaskScreen(id: Text) at "/tasks/{id}" in Shell {
  live page = await Server.tasks.one(id)
  live task = @page.progress
  var recording: Recording? = none
  var is_adding_dates = false
  var is_rehearsing = false

  <title>{@task.title}</title>
  <a class="back" href="/handovers/{@page.engineer_id}">
    <Icon name={icons.arrow_left}/>
    if @page.is_mine { "My handover" } else { "{@page.engineer}'s handover" }
  </a>
  <header>
    <hgroup>
      <h1>{@task.title}</h1>
      <p class="row"><Avatar name={@task.successor}/>"Going to {@task.successor}"</p>
    </hgroup>
    if @page.is_mine { <TaskButtons page={@page}/> }
  </header>
  if not @page.can_sign_off { <EngineerGone name={@page.engineer}/> }
  <div class="alert verdict {outlooks.tone(@task.outlook)}">
    <p>
      <strong>{outlooks.headline(@task.outlook)}</strong>
      <small>{outlooks.explanation(@task, @page.last_day, @page.can_sign_off)}</small>
    </p>
    if @page.is_mine and @task.outlook is :short(_) | :on_track(_, _) {
      <button class.primary={@task.outlook is :short(_)} on.click={@is_rehearsing = true}>
        "Add rehearsals"
      </button>
    }
  </div>
  <ol class="stages">
    for stage in Stage.all key stage { <StageCard task={@task} stage={stage}/> }
  </ol>
  if not @page.details.know_how.is_blank() {
    <section>
      <h2>"What to know"</h2>
      <p class="know-how">{@page.details.know_how}</p>
    </section>
  }
  <section>
    <header>
      <h2>"Dates"</h2>
      if @page.is_mine {
        <button on.click={@is_adding_dates = true}>
          <Icon name={icons.calendar_plus}/>"Add dates"
        </button>
      }
    </header>
    <DatesTable page={@page} on.record={@recording = value}/>
  </section>
  if @is_rehearsing {
    <RehearsalsDialog task={@task} on.close={@is_rehearsing = false}/>
  }
  if @is_adding_dates {
    <AddDatesDialog page={@page} on.close={@is_adding_dates = false}/>
  }
  if @recording is some(recording) {
    <RecordDialog recording={recording} on.close={@recording = none}/>
  }
}

view TaskButtons(page: TaskPage) {
  live decision = calls.deciding_on(page.removal)
  var is_editing = false

  fn remove() {
    records = page.removal.record_count.with_noun("record", "records")
    detail = "Its dates and {records} go with it, for good."
    question = "Remove “{page.details.title}”?"
    if await dialog.confirm(question, detail: detail, accept: "Remove task", is_destructive: true) {
      await Server.tasks.remove(@decision.seen)
      router.replace("/handovers/{page.engineer_id}")
    }
  }

  <button class="ghost" on.click={await remove()}><Icon name={icons.trash}/>"Remove"</button>
  <button on.click={@is_editing = true}><Icon name={icons.pencil}/>"Edit"</button>
  if @is_editing {
    <EditTaskDialog id={page.progress.id} details={page.details} on.close={@is_editing = false}/>
  }
}

view StageCard(task: Progress, stage: Stage) {
  live entry = standings.entry_for(task, stage)
  live is_passed = Int(stage) < task.stages_passed

  <li class="card" class.passed={@is_passed} class.missing={@entry is none}>
    <span class="disc"><StageIcon stage={stage}/></span>
    <div>
      <strong>
        if @is_passed { {stage.past} } else { {stage.label} }
      </strong>
      <small>
        if @entry is some(entry) {
          {locale.date(entry.date)}
          if entry.kind is :rehearsal { " · rehearsal" }
        } else {
          "No date for this"
        }
      </small>
    </div>
  </li>
}
