// Warns of the approvals that a forecast would withdraw, since Undo doesn't give them back.
import ../rules/calendar { days_text }
import ../rules/weather { Forecast }
import ../state/store

pub view Withdrawals(forecast: Forecast) {
  live days = store.week.days_withdrawn_by(forecast)

  if not @days.is_empty() {
    <small><span class="danger">"This would withdraw {days_text(@days)}."</span></small>
  }
}
