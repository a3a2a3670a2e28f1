// The main screen: the day's timeline, with its verdict beside it.
import ../state/desk
import ../state/selection
import ../state/trial
import ./backlog { Backlog }
import ./inspector { Inspector }
import ./legend { Legend }
import ./roll_call { RollCall }
import ./timeline { Timeline }
import ./trial_panel { TrialPanel, TrialSlider }
import ./verdict { Verdict }

pub view Planner() {
  <div class="with-aside">
    <section class="pile day">
      <header class="title-row">
        <h1>{desk.day.full_date()}</h1>
        <p class="hint">
          if desk.day_plan.visits.is_empty() {
            "Nothing is placed on this day yet."
          } else {
            "Drag a bar to move it, or pull its end to stretch it."
          }
        </p>
        <TrialSlider/>
      </header>
      <Timeline/>
      <Legend/>
    </section>
    <aside class="pile">
      <Verdict/>
      if trial.is_on { <TrialPanel/> }
      if selection.visit is some(visit) { <Inspector key={visit.id} visit={visit}/> }
      <RollCall/>
      <Backlog/>
    </aside>
  </div>
}
