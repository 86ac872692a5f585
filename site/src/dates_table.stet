// A task's dates, with the engineer's buttons for each.
import calls { Seen }
import fields
import locale
import time { Date }
import extra/data_table
import widgets/dialog
import ../../src/progress { Entry }
import ../../src/records
import ../../src/undoing { AfterUndo, ShownRecord }
import ../../src/tasks { TaskPage }
import ./date_forms { MoveDateDialog }
import ./record_dialog { Recording, recording_of }
import ./standings
import ../../src/dates

data DateRow { date: Date }

DateRow is fields.Fields

pub view DatesTable(page: TaskPage, on.record: Recording) {
  var moving: Date? = none
  live columns = [
    data_table.column("date", "Date", width: 260, cell_class: "wrap"),
    data_table.column("standing", "What it's for", cell_class: "wrap", has_data: false),
    data_table.actions_column("Actions", width: 300),
  ]
  live rows = page.progress.entries.map(entry => DateRow { date: entry.date })
  live table = data_table.table(@rows, row => "{row.date}", @columns, default_sort: "date")

  <data_table.Table table={@table} label="Dates" empty="This task has no dates yet.">
    view cell(row, field) {
      entry = page.progress.entries.first_where(it => it.date == row.date) else return
      match field {
        "date" => <DateCell entry={entry} today={page.today}/>
        "standing" => <StandingCell entry={entry}/>
        else => if page.is_mine {
          <Actions
            page={page}
            entry={entry}
            on.record={on.record(value)}
            on.move={@moving = entry.date}
          />
        }
      }
    }
  </data_table.Table>
  if @table.page_count > 1 { <data_table.Footer table={@table}/> }
  if @moving is some(date) {
    <MoveDateDialog task_id={page.progress.id} from={date} on.close={@moving = none}/>
  }
}

view DateCell(entry: Entry, today: Date) {
  <span class="day">"{locale.date(entry.date, :short_weekday)}, {locale.date(entry.date)}"</span>
  if entry.date == today { " " <span class="badge primary">"Today"</span> }
  if entry.kind is :rehearsal { " " <span class="badge">"Rehearsal"</span> }
  if entry.standing is :recorded(result) and result.listed_for is some(listed) {
    <small class="muted">"Listed for {locale.date(listed)}"</small>
  }
}

view StandingCell(entry: Entry) {
  live tone: Literal = match entry.standing {
    _ if standings.signed_off(entry) is not none => "success"
    :overdue => "warning"
    :planned(_) => "primary"
    else => "muted"
  }

  <span class="status {@tone}">{standings.words(entry.standing)}</span>
  if entry.standing is :recorded(result) and not result.remark.is_blank() {
    <p class="know-how muted">{result.remark}</p>
  }
}

view Actions(page: TaskPage, entry: Entry, on.record: Recording, on.move) {
  live day = locale.date(entry.date)

  fn remove() {
    if await dialog.confirm("Remove {@day}?", accept: "Remove date", is_destructive: true) {
      await Server.dates.remove(page.progress.id, entry.date)
    }
  }

  if entry.is_due and recording_of(page.progress, entry, page.today) is some(recording) {
    <button
      class="small"
      class.primary={standings.awaits_record(entry)}
      aria-label="Record {@day}"
      on.click={on.record(recording)}
    >
      "Record"
    </button>
  }
  if page.early_dates.has(entry.date)
      and recording_of(page.progress, entry, page.today) is some(recording) {
    <button class="small" on.click={on.record(recording)}>"Record early"</button>
  }
  if entry.can_undo and entry.standing is :recorded(result) {
    <UndoButton shown={ShownRecord { task_id: page.progress.id, date: entry.date, result }}/>
  }
  if entry.standing is not :recorded(_) {
    <button class="small ghost" aria-label="Move {@day}" on.click={on.move()}>"Move"</button>
    <button class="small ghost" aria-label="Remove {@day}" on.click={await remove()}>
      "Remove"
    </button>
  }
}

view UndoButton(shown: ShownRecord) {
  live decision = calls.deciding_on(shown)

  fn undo() {
    after = await Server.records.preview_undo(shown.task_id, shown.date)
    question = "Undo the record for {locale.date(shown.date)}?"
    detail = "Its remark goes too. {where_it_goes(shown, after)} {what_follows(shown, after)}"
    if await dialog.confirm(question, detail: detail, accept: "Undo record", is_destructive: true) {
      // allow(unchecked-edit): `after` is what the question said, and no refresh changes it.
      await Server.records.undo(@decision.seen, Seen.of(after))
    }
  }

  <button class="small ghost" aria-label="Undo {locale.date(shown.date)}" on.click={await undo()}>
    "Undo"
  </button>
}

fn where_it_goes(shown: ShownRecord, after: AfterUndo) -> Text {
  verb = if after.date == shown.date { "stays on" } else { "goes back to" }
  "The occasion {verb} {locale.date(after.date)}."
}

fn what_follows(shown: ShownRecord, after: AfterUndo) -> Text {
  can = "You can then record the occasion again"
  cannot = "You can't record it for {shown.result.learner} again"
  match after.again {
    :possible => "{can}."
    :on_another_day => "{can}, but not as done on {locale.date(shown.date)}."
    :refused(:other_successor) => "{cannot}, because the task has gone to someone else."
    :refused(:successor_left) => "{cannot}, because {shown.result.learner} has left."
    :refused(:later_sign_off) => "{cannot}, because a later occasion has been signed off."
    :refused(:later_attempt) => "{cannot}, because a later attempt needs another go."
    :refused(:handed_over) => "{cannot}, because the task is handed over."
    :refused(:too_late) => "{cannot}, because that's after your last day."
    :refused(:not_next) => "{cannot} for now, because another date comes before it."
    :refused(:no_free_day) =>
      "{cannot} for now, because there's no free day on which it could count."
  }
}
