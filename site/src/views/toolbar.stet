// The buttons at the end of the masthead.
import icons { Icon }
import ../state/store
import ./closing_form { ClosingForm }
import ./forecast_dialog { ForecastDialog }
import ./help { Help }

pub view Toolbar() {
  var is_choosing_forecast = false
  var is_helping = false
  var is_closing = false
  live first_day = store.week.plan.first_day

  if @is_closing { <ClosingForm on.close={@is_closing = false}/> }
  if @is_choosing_forecast { <ForecastDialog on.close={@is_choosing_forecast = false}/> }
  if @is_helping { <Help on.close={@is_helping = false}/> }
  <div class="toolbar">
    <button
      class="ghost"
      id="close-day"
      aria-label="Close {@first_day.label()}"
      on.click={@is_closing = true}
    >
      <Icon name={icons.calendar_check}/>
      <span class="wide-only">"Close {@first_day.label()}"</span>
    </button>
    <button
      class="ghost"
      id="forecast"
      data-tip="Change the forecast"
      on.click={@is_choosing_forecast = true}
    >
      <Icon name={icons.waves}/>
      <span class="source">{store.week.forecast.label()}</span>
      <Icon name={icons.chevron_down}/>
    </button>
    <button
      class="ghost icon"
      aria-label="Undo"
      data-tip="Undo"
      disabled={not store.can_undo}
      on.click={store.undo()}
    >
      <Icon name={icons.undo_2}/>
    </button>
    <button
      class="ghost icon"
      aria-label="Redo"
      data-tip="Redo"
      disabled={not store.can_redo}
      on.click={store.redo()}
    >
      <Icon name={icons.redo_2}/>
    </button>
    <button
      class="ghost icon"
      aria-label="Help"
      data-tip="Limits and keys"
      on.click={@is_helping = true}
    >
      <Icon name={icons.info}/>
    </button>
  </div>
}
