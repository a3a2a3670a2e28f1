// The selected visit's details, and what changing it has done to everyone else.
import icons { Icon }
import widgets/menus
import widgets/toasts
import ../rules/calendar { Day, duration_text, step, time_text }
import ../rules/crew { Team }
import ../rules/farm { Boat }
import ../rules/jobs { Visit, earliest_start, latest_finish, shortest_visit }
import ../rules/knock_on { knock_ons }
import ../rules/sailing { Sailing }
import ../state/desk
import ../state/selection { revise }
import ../state/store

pub view Inspector(visit: Visit) {
  job = desk.week.plan.job(visit.job.id) else return
  planned = desk.week.plan.planned_minutes(job)

  <section class="panel" id="inspector" aria-label="Selected visit">
    <header>
      <div>
        <h3>{job.label()}</h3>
        <p class="muted">
          "{job.skill.label}. {duration_text(planned)} placed of {duration_text(job.minutes)}."
        </p>
      </div>
      <button class="ghost icon small" aria-label="Close the visit" on.click={selection.clear()}>
        <Icon name={icons.x}/>
      </button>
    </header>
    <div class="fields">
      <WhoFields visit={visit}/>
      <WhenFields visit={visit}/>
    </div>
    <div class="row">
      <SplitMenu visit={visit}/>
      <button class="ghost end" on.click={selection.remove(visit.id)}>"Remove visit"</button>
    </div>
    if selection.sailing_then is some(before) { <KnockOns before={before}/> }
  </section>
}

view WhoFields(visit: Visit) {
  <label>
    "Team"
    <select value={visit.team} on.change={revise(Visit { ..visit, team: value })}>
      for team in Team.all { <option value={team.name}>{team.label}</option> }
    </select>
  </label>
  <label>
    "Drop-off by"
    <select value={visit.drop_boat} on.change={revise(Visit { ..visit, drop_boat: value })}>
      for boat in Boat.all { <option value={boat.name}>{boat.label}</option> }
    </select>
  </label>
  <label>
    "Pickup by"
    <select value={visit.pickup_boat} on.change={revise(Visit { ..visit, pickup_boat: value })}>
      for boat in Boat.all { <option value={boat.name}>{boat.label}</option> }
      <option value="">"No boat"</option>
    </select>
  </label>
}

view WhenFields(visit: Visit) {
  hours = visit.hours

  <label>
    "Day"
    <select
      value={visit.day.number}
      on.change={revise(Visit { ..visit, day: Day { number: value } })}
    >
      for day in desk.days { <option value={day.number}>{day.short_date()}</option> }
    </select>
  </label>
  <TimeField
    label="Starts"
    minute={hours.from}
    least={earliest_start}
    most={latest_finish - hours.minutes()}
    on.pick={revise(Visit { ..visit, hours: hours.moved_to(value) })}
  />
  <TimeField
    label="Finishes"
    minute={hours.to}
    least={hours.from + shortest_visit}
    most={latest_finish}
    on.pick={revise(Visit { ..visit, hours: hours.finishing_at(value) })}
  />
}

view TimeField(label: Str, minute: Int, least: Int, most: Int, on.pick: Int) {
  <label>
    {label}
    <select value={minute} on.change={on.pick(value)}>
      for choice in least..=most by step { <option value={choice}>{time_text(choice)}</option> }
    </select>
  </label>
}

view SplitMenu(visit: Visit) {
  fn split(day: Day) {
    moved = visit.hours.halves().1.minutes()
    if not store.change_plan(plan => plan.split(visit.id, day)) { return }
    toasts.show("Moved {duration_text(moved)} of {visit.job.label()} to {day.label()}.")
  }

  <menus.Menu disabled={not visit.hours.can_split()}>
    view label() { <Icon name={icons.scissors}/>"Split" }
    for day in desk.days {
      if day != visit.day {
        <menus.MenuItem on.click={split(day)}>"Half to {day.label()}"</menus.MenuItem>
      }
    }
  </menus.Menu>
}

view KnockOns(before: Sailing) {
  live effects = knock_ons(before, desk.review.sailing)

  <div class="knock-ons" role="status">
    <h2>"Since you picked it"</h2>
    if @effects.is_empty() { <p class="muted">"Nobody's wait has changed."</p> }
    for effect in @effects {
      <p class.warning={effect.is_worse}><b>{effect.team.label}</b>" {effect.text}."</p>
    }
  </div>
}
