// Every job, and how it's spread across the week.
import fields
import icons { Icon }
import extra/data_table { Column, column }
import widgets/toasts
import ../rules/calendar { Day, duration_text }
import ../rules/jobs { Job }
import ../rules/plan { Plan }
import ../state/desk
import ../state/selection
import ../state/store
import ./job_form { JobForm }

data Row { job: Job, name: Text, left: Int }
Row is fields.Fields

fn rows(plan: Plan) -> List<Row> {
  plan.jobs.map(job => Row { job, name: job.label(), left: plan.unplanned_minutes(job) })
}

fn columns(shown: [Day]) -> List<Column> {
  about: List<Column> = [
    column("name", "Job"),
    column("job.skill", "Skill"),
    column("job.fault", "Until done"),
    column("job.minutes", "Work"),
    column("left", "To place"),
  ]

  days = shown.map(day => column("{day}", day.weekday().short, width: 100, has_data: false))
  about + days + [data_table.actions_column("Delete")]
}

pub view JobTable() {
  var is_adding = false
  live table = data_table.table(
    rows(desk.week.plan),
    row => "{row.job.id}",
    columns(desk.days),
    default_sort: "name",
  )

  <div class="pile">
    <header class="title-row">
      <h1>"The week's jobs"</h1>
      <button class="primary" on.click={@is_adding = true}>"New job"</button>
    </header>
    <div class="panel tabular">
      <data_table.Table
        table={@table}
        label="Jobs"
        empty="There are no jobs. Add one with New job."
      >
        view cell(row, field) { <Cell row={row} field={field}/> }
      </data_table.Table>
      if @table.page_count > 1 { <data_table.Footer table={@table}/> }
    </div>
    if @is_adding { <JobForm on.close={@is_adding = false}/> }
  </div>
}

view Cell(row: Row, field: Str) {
  job = row.job

  match field {
    "name" => <span class="name"><b>{job.turbine.label}</b>" {job.title}"</span>
    "job.skill" => "{job.skill.label}"
    "job.fault" => "{job.fault.label}"
    "job.minutes" => "{duration_text(job.minutes)}"
    "left" => if row.left > 0 { <b class="warning">{duration_text(row.left)}</b> } else { "–" }
    "actions" => <button
      class="ghost icon small"
      aria-label="Delete {row.name}"
      on.click={if event.click_count < 2 { delete(job) }}
    >
      <Icon name={icons.trash_2}/>
    </button>
    else => if Day.read(field) is some(day) { <DayCell row={row} day={day}/> }
  }
}

view DayCell(row: Row, day: Day) {
  live visits = desk.week.plan.visits_for(row.job).filter(visit => visit.day == day)

  for visit in @visits {
    <button
      class="plain share {visit.drop_boat.name}"
      data-tip="{visit.team.label}, {visit.hours.span().label()}"
      on.click={selection.show(visit)}
    >
      {duration_text(visit.hours.minutes())}
    </button>
  }
  if @visits.is_empty() and row.left > 0 {
    <button
      class="ghost icon small"
      aria-label="Place {row.name} on {day.label()}"
      on.click={selection.place(row.job, day)}
    >
      <Icon name={icons.plus}/>
    </button>
  }
}

fn delete(job: Job) {
  if not store.change_plan(plan => plan.remove_job(job.id)) { return }
  toasts.show("Deleted {job.label()} and its visits. Undo brings them back.")
}
