// The days that have been closed, newest first.
import fields
import extra/data_table { column }
import ../rules/calendar { duration_text }
import ../rules/week { ClosedDay, Status }
import ../rules/wording { withdrawal_text }
import ../state/store

// A row has only its place in the log, so that just the page in view is read from a long one.
data Row { index: Int }
Row is fields.Fields

fn part(field: Str, label: Str) -> data_table.Column {
  column(field, label, sortable: false, cell_class: "wrap", has_data: false)
}

pub view LogTable() {
  live count = store.week.log.size
  live rows = List.filled_by(@count, age => Row { index: @count - 1 - age })
  live columns = [
    part("date", "Date"), part("status", "Status"), part("visits", "Visits"),
    part("needs", "Still needed"),
  ]
  live table = data_table.table(@rows, row => "{row.index}", @columns)

  <div class="pile">
    <header class="title-row"><h1>"Log of closed days"</h1></header>
    <div class="panel tabular">
      <data_table.Table table={@table} label="Closed days" empty="No day has been closed yet.">
        view cell(row, field) {
          if store.week.log.get(row.index) is some(closed) { <Cell closed={closed} field={field}/> }
        }
      </data_table.Table>
      if @table.page_count > 1 { <data_table.Footer table={@table}/> }
    </div>
  </div>
}

view Cell(closed: ClosedDay, field: Str) {
  match field {
    "date" => <b class="date">{closed.day.full_date()}</b>
    "status" => <span class="standing">{status_text(closed.status)}</span>
    "visits" => <ul class="visits">
      if closed.visits.is_empty() { <li class="muted">"No visits"</li> }
      for visit in closed.visits.sorted_by(it => it.hours.from) {
        <li>
          <b>{visit.job.turbine.label}</b>
          " {visit.job.title}, {visit.team.label}, {visit.hours.span().label()}"
        </li>
      }
    </ul>
    else => <ul class="needs">
      if closed.needs.is_empty() { <li class="muted">"–"</li> }
      for need in closed.needs key need.job.id {
        <li>
          <b>{need.job.turbine.label}</b>
          " {need.job.title}: {need.minutes.map(duration_text) else "none"}"
        </li>
      }
    </ul>
  }
}

fn status_text(status: Status) -> Text {
  match status {
    :draft => "A draft, never issued."
    :issued(revision) => "Issued as revision {revision}."
    :changed(revision) => "Changed since revision {revision}, and not issued again."
    :withdrawn(revision, forecast) => withdrawal_text(revision, forecast)
  }
}
