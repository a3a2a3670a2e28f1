// The main screen: the day's timeline, with its verdict beside it.
import ../state/desk
import ./timeline { Timeline }
import ./verdict { Verdict }

pub view Planner() {
  <div class="planner">
    <section class="day">
      <header class="title-row">
        <h1>{desk.day.full_date()}</h1>
      </header>
      <Timeline/>
    </section>
    <aside>
      <Verdict/>
    </aside>
  </div>
}
