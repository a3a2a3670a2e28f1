// Choosing the forecast that the week is judged by.
import widgets/dialog
import ../rules/bulletins { Bulletin, bulletins_on_offer }
import ../state/store
import ./own_forecast { OwnForecast }
import ./withdrawals { Withdrawals }

pub view ForecastDialog(on.close) {
  live offered = bulletins_on_offer(store.week.plan.first_day)

  <dialog.Dialog
    aria-label="Change the forecast"
    class.two-ways={not @offered.is_empty()}
    on.close={on.close()}
  >
    <div class="stack">
      <h3>"Change the forecast"</h3>
      <p class="muted">
        "Nothing that you've placed will move. A day that the new forecast breaks loses its approval."
      </p>
      <div class="sources">
        if not @offered.is_empty() {
          <section>
            <h2>"A bulletin"</h2>
            <ul class="list">
              for bulletin in @offered { <Choice bulletin={bulletin} on.use={on.close()}/> }
            </ul>
          </section>
        }
        <section><h2>"Your own"</h2><OwnForecast on.use={on.close()}/></section>
      </div>
      <div class="row">
        <button class="ghost end" autofocus on.click={on.close()}>"Close"</button>
      </div>
    </div>
  </dialog.Dialog>
}

view Choice(bulletin: Bulletin, on.use) {
  live forecast = bulletin.forecast()

  <li>
    <div>
      <b>{bulletin.label}</b>
      <small>{bulletin.outlook}</small>
      <Withdrawals forecast={@forecast}/>
    </div>
    if @forecast == store.week.forecast {
      <span class="badge">"In use"</span>
    } else {
      <button
        aria-label="Use the {bulletin.label}"
        on.click={
          store.use_forecast(@forecast)
          on.use()
        }
      >
        "Use"
      </button>
    }
  </li>
}
