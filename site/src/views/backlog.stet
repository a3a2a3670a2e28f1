// The work that still has to be placed somewhere in the week.
import icons { Icon }
import ../rules/calendar { duration_text }
import ../rules/jobs { Job }
import ../state/desk
import ../state/selection

pub view Backlog() {
  live waiting = desk.week.plan.jobs.filter(job => desk.week.plan.unplanned_minutes(job) > 0)

  <section class="panel" id="backlog">
    <h2>"Still to place"</h2>
    if @waiting.is_empty() {
      <p class="muted">"All of the week's work has been placed."</p>
    }
    for job in @waiting {
      <div class="job">
        <p>
          <b>{job.label()}</b>
          <small>
            "{duration_text(desk.week.plan.unplanned_minutes(job))} · {job.fault.label}"
          </small>
        </p>
        <PlaceButton job={job}/>
      </div>
    }
  </section>
}

view PlaceButton(job: Job) {
  // The next job's button moves under the pointer, where a double click would press it too.
  <button
    class="small"
    aria-label="Place {job.label()} on {desk.day.label()}"
    on.click={if event.click_count < 2 { selection.place(job, desk.day) }}
  >
    <Icon name={icons.plus}/>
    {desk.day.weekday().short}
  </button>
}
