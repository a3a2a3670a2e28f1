// When and where the generation is lost.
import ../rules/comparison { Outcome }
import ../rules/farm { Turbine }
import ../rules/generation { Losses }
import ../rules/weather { hours_per_week }
import ../state/desk

// The chart counts hours across, and hundredths of `most` down.
fn running_total(losses: Losses, most: F64) -> Text {
  var points = "0,100", so_far = 0.0
  for hour, lost in losses.by_hour {
    so_far += lost
    points.add(" {hour + 1},{depth(so_far, most).to_fixed(2)}")
  }

  points
}

fn depth(lost: F64, most: F64) -> F64 { 100.0 - 100.0 * lost / most }

// Each line is named at its end. Names that would overlap are pushed apart by this much.
const name_gap = 5.0

fn name_depths(outcomes: [Outcome], most: F64) -> List<(Outcome, F64)> {
  var placed = List<(Outcome, F64)>(), free = 0.0
  for outcome in outcomes.sorted_by(it => -it.losses.total()) {
    down = max(free, depth(outcome.losses.total(), most))
    placed.push((outcome, down))
    free = down + name_gap
  }

  placed
}

pub view RunningTotals(outcomes: [Outcome]) {
  live most = max(1.0, outcomes.map(outcome => outcome.losses.total()).max() else 0.0)

  <section class="panel">
    <h2>"Running total, in megawatt hours"</h2>
    <div class="totals">
      <svg
        viewBox="0 0 {hours_per_week} 100"
        preserveAspectRatio="none"
        role="img"
        aria-label="Each plan's running total"
      >
        for outcome in reverse outcomes key outcome.choice.label() {
          <polyline class="{outcome.choice.name}" points={running_total(outcome.losses, @most)}/>
        }
      </svg>
      for (outcome, down) in name_depths(outcomes, @most) key outcome.choice.label() {
        <span class="name {outcome.choice.name}" style.top="{down}%">
          "{outcome.choice.label()} "<b>{outcome.losses.total().to_fixed(0)}</b>
        </span>
      }
    </div>
    <div class="days">
      for day in desk.days { <span>{day.weekday().short}</span> }
    </div>
  </section>
}

pub view TurbineBars(planned: Losses, untouched: Losses) {
  live most = max(1.0, (planned.by_turbine + untouched.by_turbine).max() else 0.0)

  <section class="panel">
    <h2>"By turbine, in megawatt hours"</h2>
    for turbine in Turbine.all {
      (lost, if_left) = (planned.by_turbine[Int(turbine)], untouched.by_turbine[Int(turbine)])
      <div class="turbine">
        <b>{turbine.label}</b>
        <span class="track">
          <span class="no_work" style.width="{100.0 * if_left / @most}%"></span>
          <span class="current" style.width="{100.0 * lost / @most}%"></span>
        </span>
        <span class="figure">{lost.to_fixed(1)}</span>
      </div>
    }
    <p class="muted">"The narrow bars are this plan's. The wide ones are for no work at all."</p>
  </section>
}
