// A dialog for closing the first day, which asks how much work each of its jobs still needs.
import widgets/dialog
import widgets/toasts
import ../rules/calendar { dates_text, days_text, duration_text, step }
import ../rules/jobs { Brief, Need, WorkMinutes, longest_job, shortest_visit }
import ../rules/week { Week }
import ../state/store

pub view ClosingForm(on.close) {
  // The form stays as it was opened, whatever another tab does meanwhile.
  var seen = store.week
  var needs = store.week.offered_needs()
  live day = @seen.plan.first_day

  fn close_day() {
    if store.close_day(@seen, @needs) {
      toasts.show("{@day.dated_label()} is closed, and is in the Log.")
    }

    on.close()
  }

  <dialog.AlertDialog aria-label="Close the day" on.close={on.close()}>
    <form on.submit={close_day()}>
      <h3>"Close {@day.full_date()}"</h3>
      <p id="closing-question">
        if @needs.is_empty() {
          "No job was visited on this day."
        } else if @seen.is_issued(@day) {
          "How much work does each job still need? These figures take off the day's hours."
        } else {
          "How much work does each job still need? The day doesn't stand issued, so these figures are the whole jobs."
        }
      </p>
      for i, need in @needs key i {
        <NeedField job={need.job} minutes={edit @needs[i].minutes}/>
      }
      <Changes week={@seen} needs={@needs}/>
      <p class="muted">"Closing can't be undone, and empties Undo."</p>
      <footer>
        <button type="button" class="ghost" on.click={on.close()}>"Cancel"</button>
        <button class="primary">"Close the day"</button>
      </footer>
    </form>
  </dialog.AlertDialog>
}

view NeedField(job: Brief, edit minutes: WorkMinutes?) {
  <label class="need">
    <span>{job.label()}</span>
    <select value={edit @minutes}>
      <option value="">"None"</option>
      for choice in shortest_visit..=longest_job by step {
        <option value={choice}>{duration_text(choice)}</option>
      }
    </select>
  </label>
}

view Changes(week: Week, needs: [Need]) {
  live changed = week.days_changed_by(needs)
  live lapsed = @changed.filter(day => week.is_issued(day))

  <p id="closing-changes" role="status" class.warning={not @changed.is_empty()}>
    if @changed.is_empty() {
      "No other day's visits will change."
    } else {
      "{dates_text(@changed)} will change, since a job that needs no more work loses its visits."
    }
    if not @lapsed.is_empty() { " {days_text(@lapsed)} will have to be issued again." }
  </p>
}
