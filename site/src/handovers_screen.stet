// The admin's list of every handover. For anyone else the query is refused.
import locale
import extra/data_table
import ../../src/handovers
import ./layout { Shell }

view HandoversScreen() at "/handovers" in Shell {
  live summaries = await Server.handovers.all()
  live columns = [
    data_table.column("engineer", "Engineer"),
    data_table.column("last_day", "Last day"),
    data_table.column("tasks", "Tasks"),
    data_table.column("handed_over", "Handed over"),
    data_table.column("short", "Falling short"),
    data_table.column("missing", "Occasions missing"),
  ]
  live table =
    data_table.table(@summaries, row => row.engineer_id, @columns, default_sort: "last_day")

  <title>"All handovers"</title>
  <h1>"All handovers"</h1>
  if @summaries.is_empty() {
    <div class="empty">
      <h2>"Nobody has started one yet"</h2>
      <p>
        <a href="/people">"Invite whoever is retiring"</a>
        " as an engineer, or "
        <a href="/start">"start your own"</a>"."
      </p>
    </div>
  } else {
    <data_table.Table table={@table} label="Handovers">
      view cell(row, field) {
        match field {
          "engineer" => {
            <a class="row-link" href="/handovers/{row.engineer_id}">{row.engineer}</a>
            if not row.can_sign_off { <div class="danger gone">"Can no longer sign off"</div> }
          }
          "last_day" => "{locale.date(row.last_day)}"
          "missing" if row.missing > 0 => <strong class="danger">"{row.missing}"</strong>
          else => "{@table.cell_text(row, field)}"
        }
      }
    </data_table.Table>
    if @table.page_count > 1 { <data_table.Footer table={@table}/> }
  }
}
