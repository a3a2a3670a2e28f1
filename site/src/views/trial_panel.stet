// The controls for trying the weather early, and what it would do to the open day.
import ../rules/wording { describe }
import ../state/desk
import ../state/trial
import ./verdict { Problems }
import ./withdrawals { Withdrawals }

pub view TrialSlider() {
  <div class="slider" class.warning={trial.is_on}>
    <label for="early">"Try the weather early"</label>
    <input
      id="early"
      type="range"
      min="0"
      max={trial.most_hours}
      value={trial.hours}
      on.input={trial.set_hours(value)}
    />
    <output>
      if trial.is_on { "{trial.hours} h early" } else { "on time" }
    </output>
  </div>
}

pub view TrialPanel() {
  <section class="panel trial" id="trial">
    <h2>"If the weather is {trial.hours} h early"</h2>
    if not desk.is_covered {
      <p>"{desk.day.label()} has no forecast to try."</p>
    } else if trial.clashes.is_empty() {
      <p>"{desk.day.label()} would be within every weather limit."</p>
    }
    <Problems found={trial.clashes.map(describe)}/>
    <div class="row">
      <button on.click={trial.make_it_the_forecast()}>"Make it the forecast"</button>
      <button class="ghost end" on.click={trial.set_hours(0)}>"End the trial"</button>
    </div>
    <Withdrawals forecast={trial.forecast}/>
  </section>
}
