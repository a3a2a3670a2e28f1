// The form in which the coordinator names a forecast, and pastes its lines.
import ../rules/pasting { Refusal, example_line, most_hours_apart, read_forecast, read_readings }
import ../rules/weather { Forecast }
import ../state/store
import ./withdrawals { Withdrawals }

// These outlast the dialog, so a stray click outside doesn't throw away what has been typed.
var typed_name = ""
var typed_lines = ""

fn readings_if_good(text: Str) -> Forecast? {
  read_readings(text, store.week.plan.first_day) catch _ { return none }
}

pub view OwnForecast(on.use) {
  var refusal: Refusal? = none
  live readings = readings_if_good(@typed_lines)

  fn use_it() {
    forecast = read_forecast(@typed_name, @typed_lines, store.week.plan.first_day) catch refused {
      @refusal = refused
      return
    }

    if not store.use_forecast(forecast) { return }
    (@typed_name, @typed_lines) = ("", "")
    on.use()
  }

  <form id="own-forecast" on.submit={use_it()} on.input={@refusal = none}>
    <label>"Forecast name"<input value={edit @typed_name}/></label>
    <label for="forecast-lines">"Forecast lines"</label>
    <textarea
      id="forecast-lines"
      rows="7"
      spellcheck="false"
      placeholder={example_line}
      aria-describedby="lines-hint"
      value={edit @typed_lines}
    ></textarea>
    <small id="lines-hint" class="muted">
      "Each line has a date and hour, the waves in metres and the wind in m/s, with commas alone or tabs alone between. "
      "Lines may be up to {most_hours_apart} hours apart. They replace everything from the first hour on."
    </small>
    if @refusal is some(refused) { <p class="alert danger" role="alert">{refused.text()}</p> }
    if @readings is some(forecast) { <Withdrawals forecast={forecast}/> }
    <button>"Use this forecast"</button>
  </form>
}
