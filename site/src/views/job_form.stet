// A dialog for adding a job to the week.
import unicode
import widgets/dialog
import ../rules/calendar { duration_text }
import ../rules/crew { Skill }
import ../rules/farm { Turbine }
import ../rules/jobs { Fault, Job, WorkMinutes, longest_job, shortest_visit }
import ../state/store

pub view JobForm(on.close) {
  var title = ""
  var turbine = Turbine.a1
  var skill = Skill.mechanical
  var minutes: WorkMinutes = 120
  var fault = Fault.running
  live trimmed: Text = unicode.trim(@title)

  fn add() {
    if @trimmed.is_empty() { return }
    job = Job {
      id: 0,
      title: @trimmed,
      turbine: @turbine,
      skill: @skill,
      minutes: @minutes,
      fault: @fault,
    }

    if store.change_plan(plan => plan.add_job(job)) { on.close() }
  }

  // A stray click outside mustn't throw away what has been typed.
  <dialog.AlertDialog aria-label="New job" on.close={on.close()}>
    <form on.submit={add()}>
      <h3>"New job"</h3>
      <label>"What needs doing"<input autofocus maxlength="40" value={edit @title}/></label>
      <div class="pairs">
        <label>
          "Turbine"
          <select value={edit @turbine}>
            for choice in Turbine.all { <option value={choice.name}>{choice.label}</option> }
          </select>
        </label>
        <label>
          "Its state until then"
          <select value={edit @fault}>
            for choice in Fault.all { <option value={choice.name}>{choice.label}</option> }
          </select>
        </label>
        <label>
          "Skill needed"
          <select value={edit @skill}>
            for choice in Skill.all { <option value={choice.name}>{choice.label}</option> }
          </select>
        </label>
        <label>
          "Time needed"
          <select value={edit @minutes}>
            for choice in shortest_visit..=longest_job by 30 {
              <option value={choice}>{duration_text(choice)}</option>
            }
          </select>
        </label>
      </div>
      <footer>
        <button type="button" class="ghost" on.click={on.close()}>"Cancel"</button>
        <button class="primary" disabled={@trimmed.is_empty()}>"Add the job"</button>
      </footer>
    </form>
  </dialog.AlertDialog>
}
