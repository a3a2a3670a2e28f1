// The main screen: the day's timeline, with its verdict beside it.
import ../state/desk
import ../state/selection
import ./inspector { Inspector }
import ./timeline { Timeline }
import ./verdict { Verdict }

pub view Planner() {
  <div class="planner">
    <section class="day">
      <header class="title-row">
        <h1>{desk.day.full_date()}</h1>
        <p>"Drag a job to move it, or pull an end to stretch it."</p>
      </header>
      <Timeline/>
    </section>
    <aside>
      <Verdict/>
      if selection.visit is some(visit) { <Inspector key={visit.id} visit={visit}/> }
    </aside>
  </div>
}
