// The main screen: the day's timeline, with its verdict beside it.
import ../state/desk
import ../state/selection
import ../state/trial
import ./backlog { Backlog }
import ./inspector { Inspector }
import ./roll_call { RollCall }
import ./timeline { Timeline }
import ./trial_panel { TrialPanel, TrialSlider }
import ./verdict { Verdict }

pub view Planner() {
  <div class="with-aside">
    <section class="pile">
      <header class="title-row">
        <h1>{desk.day.full_date()}</h1>
        <TrialSlider/>
      </header>
      <Timeline/>
    </section>
    <aside class="pile">
      <Verdict/>
      if selection.visit is some(visit) { <Inspector key={visit.id} visit={visit}/> }
      if trial.is_on { <TrialPanel/> }
      <RollCall/>
      <Backlog/>
    </aside>
  </div>
}
