// Trying the weather arriving early. A trial is only drawn beside the real forecast, so it never
// withdraws a day or stops one from being issued.
import ../rules/clashes { review }
import ./desk
import ./store

pub const most_hours = 12

pub var hours: Size = 0

pub live is_on = @hours > 0
pub live forecast = desk.forecast.earlier(@hours)

// The clashes that the early weather would cause on the open day.
pub live clashes = if @is_on {
  review(desk.day_plan, @forecast).clashes.filter(clash => clash.cause.is_weather())
} else {
  []
}

pub fn set_hours(early: Size) { @hours = min(early, most_hours) }

pub fn make_it_the_forecast() {
  store.use_forecast(@forecast)
  @hours = 0
}
