// The user's days away, and those of the people whose days they may see.
import fields
import locale
import time { Date }
import extra/data_table
import ../../share/away { DaysAway, Stretch }
import ../../src/account { Me }
import ../../src/days_away
import ../../src/people
import ./layout { Field, Shell }

view DaysAwayScreen() at "/away" in Shell {
  live me = await Server.account.me()
  live listed = await Server.days_away.list()
  live own = @listed.filter(person => person.person_id == @me.id)
  live others = @listed.filter(person => person.person_id != @me.id)

  <title>"Days away"</title>
  <hgroup>
    <h1>"Days away"</h1>
    <p>
      "No stage is planned for a day that you're away. An engineer sees the days away of anyone to whom she gives a task. Her successors see hers, and an admin sees everyone's."
    </p>
  </hgroup>
  <StretchForm me={@me}/>
  <section class="own">
    <h2>"Yours"</h2>
    <StretchTable label="Your days away" listed={@own} may_remove={true}/>
  </section>
  if not @others.is_empty() {
    <section class="others">
      <h2>"Other people's"</h2>
      <StretchTable label="Other people's days away" listed={@others} may_remove={@me.is_admin}/>
    </section>
  }
}

view StretchForm(me: Me) {
  <form
    class="card"
    on.submit={
      // allow(unchecked-edit): This adds a stretch, so it replaces nothing.
      await Server.days_away.add(form)
      form.reset()
    }
  >
    if me.is_admin {
      <PersonField/>
    } else {
      <input type="hidden" name="person_id" value={me.id}/>
    }
    <div class="pair">
      <Field label="First day" name="first" type="date" required/>
      <Field label="Last day" name="last" type="date" required/>
    </div>
    <button class="primary">"Add days away"</button>
  </form>
}

view PersonField() {
  live everyone = Server.people.list()

  <label>
    "Who"
    <select name="person_id" required>
      <option value="">"Choose someone"</option>
      for person in (@everyone else []).sorted_by(it => it.name.lower_ascii()) {
        <option value={person.id}>{person.name}</option>
      }
    </select>
  </label>
}

data StretchRow { person_id: Text, name: Text, first: Date, last: Date }

StretchRow is fields.Fields

view StretchTable(label: Str, listed: [DaysAway], may_remove: Bool) {
  live columns = [
    data_table.column("name", "Name"),
    data_table.column("first", "From", width: 240),
    data_table.column("last", "Through", width: 240),
    data_table.actions_column("Actions", width: 120),
  ]
  live rows = listed.flat_map(person => person.stretches.map(it => {
    StretchRow { person_id: person.person_id, name: person.name, first: it.first, last: it.last }
  }))

  live table = data_table.table(
    @rows,
    row => "{row.person_id} {row.first} {row.last}",
    @columns,
    default_sort: "first",
  )

  if @rows.is_empty() {
    <p class="muted">"No days away."</p>
    return
  }
  <data_table.Table table={@table} label={label}>
    view cell(row, field) {
      match field {
        "name" => "{row.name}"
        "first" => "{with_weekday(row.first)}"
        "last" => "{with_weekday(row.last)}"
        else => if may_remove { <RemoveButton row={row}/> }
      }
    }
  </data_table.Table>
  if @table.page_count > 1 { <data_table.Footer table={@table}/> }
}

fn with_weekday(date: Date) -> Text { "{locale.date(date, :short_weekday)}, {locale.date(date)}" }

view RemoveButton(row: StretchRow) {
  live stretch = Stretch { first: row.first, last: row.last }

  <button
    class="small ghost"
    aria-label="Remove {locale.date(row.first)} to {locale.date(row.last)} for {row.name}"
    on.click={await Server.days_away.remove(row.person_id, @stretch)}
  >
    "Remove"
  </button>
}
