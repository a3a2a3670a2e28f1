// A sailing sheet's two tables. Their order is part of the document, so they can't be sorted.
import extra/data_table { Column, Query }
import ../rules/calendar { time_text }
import ../rules/sheets { Movement, Passenger }
import ../rules/weather { waves_text, wind_text }

const unknown = "–"

fn fixed(field: Str, label: Str) -> Column { data_table.column(field, label, sortable: false) }

// A table that isn't paged draws only the rows in view, and a sheet needs them all.
fn one_page(rows: Int) -> Query { Query { page_size: max(1, rows) } }

pub view Movements(rows: List<Movement>) {
  live columns = [
    fixed("minute", "Time"),
    fixed("place", "Place"),
    Column { ..fixed("order", "Movement"), cell_class: "wrap" },
    fixed("aboard", "Technicians aboard"),
    fixed("waves", "Waves"),
    fixed("wind", "Wind"),
  ]
  live table = data_table.table(rows, row => "{row.minute}", @columns, one_page(rows.size))

  <data_table.Table table={@table} label="Movements" cards={false} class="ruled">
    view cell(row, field) {
      match field {
        "minute" => <b>{time_text(row.minute)}</b>
        "order" => <span>{row.order}" "<span class="muted">{row.note}</span></span>
        "waves" => "{row.waves.map(waves_text) else unknown}"
        "wind" => "{row.wind.map(wind_text) else unknown}"
        else => "{@table.cell_text(row, field)}"
      }
    }
  </data_table.Table>
}

pub view Manifest(rows: List<Passenger>) {
  live columns = [
    fixed("name", "Name"),
    fixed("team", "Team"),
    fixed("skills", "Trained in"),
    fixed("outward", "Sails on"),
    fixed("homeward", "Home on"),
  ]
  live table = data_table.table(rows, row => row.name, @columns, one_page(rows.size))

  <data_table.Table table={@table} label="Technicians carried" cards={false} class="ruled"/>
}
