// Choosing the forecast that the week is judged by.
import widgets/dialog
import widgets/toasts
import ../rules/bulletins { Bulletin, bulletins_on_offer }
import ../rules/calendar { days_text }
import ../rules/weather { Forecast }
import ../state/store
import ./own_forecast { OwnForecast }

pub view ForecastDialog(on.close) {
  live offered = bulletins_on_offer(store.week.plan.first_day)

  <dialog.Dialog
    aria-label="Change the forecast"
    class.two-ways={not @offered.is_empty()}
    on.close={on.close()}
  >
    <div class="stack">
      <h3>"Change the forecast"</h3>
      <p class="muted">
        "Nothing that you've placed will move. A day that the new forecast breaks loses its approval."
      </p>
      <div class="sources">
        if not @offered.is_empty() {
          <section>
            <h2>"A bulletin"</h2>
            <ul class="list">
              for bulletin in @offered { <Choice bulletin={bulletin} on.adopt={on.close()}/> }
            </ul>
          </section>
        }
        <section><h2>"Your own"</h2><OwnForecast on.adopt={on.close()}/></section>
      </div>
      <div class="row">
        <button class="ghost end" autofocus on.click={on.close()}>"Close"</button>
      </div>
    </div>
  </dialog.Dialog>
}

view Choice(bulletin: Bulletin, on.adopt) {
  live forecast = bulletin.forecast()

  <li>
    <div>
      <b>{bulletin.label}</b>
      <small>{bulletin.outlook}</small>
      <Withdrawals forecast={@forecast}/>
    </div>
    if @forecast == store.week.forecast {
      <span class="badge">"In use"</span>
    } else {
      <button
        aria-label="Use the {bulletin.label}"
        on.click={
          adopt(@forecast)
          on.adopt()
        }
      >
        "Use"
      </button>
    }
  </li>
}

// Warns of the approvals that a forecast would withdraw, since Undo doesn't give them back.
pub view Withdrawals(forecast: Forecast) {
  live days = store.week.days_withdrawn_by(forecast)

  if not @days.is_empty() {
    <small><span class="danger">"This would withdraw {days_text(@days)}."</span></small>
  }
}

// Returns false if the forecast wasn't changed.
pub fn adopt(forecast: Forecast) -> ignorable Bool {
  withdrawn = store.week.days_withdrawn_by(forecast)
  if not store.change_forecast(forecast) { return false }
  if withdrawn.is_empty() {
    toasts.show("The forecast has changed. No issued day was withdrawn.")
  } else {
    store.tell_of_withdrawals(withdrawn)
  }

  true
}
