// The screen that compares lost generation.
import fields
import extra/data_table { column }
import widgets/dialog
import ../rules/calendar { dates_text, days_text }
import ../rules/comparison { Choice, Outcome, compare }
import ../rules/generation { energy_text }
import ../state/desk
import ../state/shelf
import ../state/trial
import ./loss_charts { RunningTotals, TurbineBars }
import ./trial_panel { TrialSlider }

pub view LostGeneration() {
  live outcomes = compare(desk.week.plan, shelf.plans, trial.forecast)
  live left_out = desk.days.filter(day => not desk.forecast.covers(day))

  <div class="pile">
    <header class="title-row">
      <h1>
        "Lost generation"
        if trial.is_on { ", if the weather is {trial.hours} h early" } else { " this week" }
      </h1>
      <TrialSlider/>
    </header>
    if shelf.is_unreadable {
      <p class="alert warning">"The kept plans couldn't be read, so they're left out."</p>
    }
    if not @left_out.is_empty() {
      <p class="alert warning" id="left-out">
        "This leaves out {dates_text(@left_out)}, which the forecast doesn't cover."
      </p>
    }
    <PlanTable outcomes={@outcomes}/>
    <div class="title-row">
      <p>
        "Each figure supposes that every visit goes ahead. Keep this plan, change it, and see the difference."
      </p>
      <button class="primary" disabled={shelf.has_current} on.click={shelf.keep(desk.week.plan)}>
        "Keep this plan to compare"
      </button>
    </div>
    <div class="charts">
      <RunningTotals outcomes={@outcomes}/>
      <TurbineBars planned={@outcomes[0].losses} untouched={@outcomes[@outcomes.size - 1].losses}/>
    </div>
  </div>
}

data Row { name: Text, choice: Choice, lost: F64, extra: F64, unsound: Text }
Row is fields.Fields

fn rows(outcomes: [Outcome]) -> List<Row> {
  outcomes.map(outcome => Row {
    name: outcome.choice.label(),
    choice: outcome.choice,
    lost: outcome.losses.total(),
    extra: outcome.losses.total() - outcomes[0].losses.total(),
    unsound: if outcome.unsound_days.is_empty() { "None" } else { days_text(outcome.unsound_days) },
  })
}

view PlanTable(outcomes: [Outcome]) {
  live columns = [
    column("name", "Plan"),
    column("lost", "Lost"),
    column("extra", "Against this plan"),
    column("unsound", "Days that can't be issued", sortable: false, cell_class: "wrap"),
    data_table.actions_column("Actions", width: 170),
  ]
  live table = data_table.table(rows(outcomes), row => row.name, @columns)

  <div class="panel tabular">
    <data_table.Table table={@table} label="Plans">
      view cell(row, field) {
        match field {
          "lost" => <b>{energy_text(row.lost)}</b>
          "extra" => if row.choice != :current { <Difference extra={row.extra}/> }
          "actions" => if row.choice is :kept(number) { <KeptButtons number={number}/> }
          else => "{@table.cell_text(row, field)}"
        }
      }
    </data_table.Table>
    if @table.page_count > 1 { <data_table.Footer table={@table}/> }
  </div>
}

view Difference(extra: F64) {
  if extra.abs() < 0.05 {
    "The same"
  } else if extra > 0.0 {
    "{energy_text(extra)} more"
  } else {
    <span class="success">"{energy_text(-extra)} less"</span>
  }
}

view KeptButtons(number: Int) {
  <span class="buttons">
    <button
      class="small"
      aria-label="Switch to kept plan {number}"
      on.click={shelf.switch_to(number)}
    >
      "Switch to"
    </button>
    <button
      class="ghost small"
      aria-label="Discard kept plan {number}"
      on.click={
        if await dialog.confirm(
          "Discard kept plan {number}?",
          accept: "Discard it",
          is_destructive: true,
        ) {
          shelf.discard(number)
        }
      }
    >
      "Discard"
    </button>
  </span>
}
