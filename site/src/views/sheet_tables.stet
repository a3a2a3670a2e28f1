// A sailing sheet's two tables. Their order is part of the document, so they can't be sorted.
import extra/data_table { Column }
import ../rules/calendar { time_text }
import ../rules/sheets { Movement, Passenger }
import ../rules/weather { waves_text, wind_text }

fn fixed(field: Str, label: Str) -> Column { data_table.column(field, label, sortable: false) }

pub view Movements(rows: List<Movement>) {
  live columns = [
    fixed("minute", "Time"),
    fixed("place", "Place"),
    Column { ..fixed("order", "Movement"), cell_class: "wrap" },
    fixed("aboard", "Then aboard"),
    fixed("waves", "Waves"),
    fixed("wind", "Wind"),
  ]
  live table = data_table.table(rows, row => "{row.minute}", @columns, is_paged: false)

  <data_table.Table table={@table} label="Movements" cards={false} class="ruled">
    view cell(row, field) {
      match field {
        "minute" => <b>{time_text(row.minute)}</b>
        "order" => <span>{row.order}" "<span class="muted">{row.note}</span></span>
        "waves" => "{waves_text(row.waves)}"
        "wind" => "{wind_text(row.wind)}"
        else => "{@table.cell_text(row, field)}"
      }
    }
  </data_table.Table>
}

pub view Manifest(rows: List<Passenger>) {
  live columns = [
    fixed("name", "Name"),
    fixed("team", "Team"),
    fixed("skills", "Trained in"),
    fixed("outward", "Sails on"),
    fixed("homeward", "Home on"),
  ]
  live table = data_table.table(rows, row => row.name, @columns, is_paged: false)

  <data_table.Table table={@table} label="Technicians carried" cards={false} class="ruled"/>
}
