// Where every technician is at the cursor's minute.
import ../rules/calendar { step, time_text }
import ../rules/whereabouts { all_places, people_at }
import ../state/cursor
import ../state/desk
import ./farm_chart { FarmChart }
import ./scale { shown_hours }

pub view RollCall() {
  <section class="panel" id="roll-call">
    <header>
      <h2>"Roll call at {time_text(cursor.minute)}"</h2>
      <input
        type="range"
        aria-label="Time of the roll call"
        aria-valuetext={time_text(cursor.minute)}
        min={shown_hours.from}
        max={shown_hours.to}
        step={step}
        value={cursor.minute}
        on.input={cursor.set(value)}
      />
    </header>
    <FarmChart/>
    <dl>
      for i, place in all_places() key i {
        people = people_at(desk.review.sailing, desk.day_plan.roster, place, cursor.minute)
        if people.is_empty() { continue }
        <dt>{place.label()}</dt>
        <dd>{people.map(person => person.first_name()).join(", ")}</dd>
      }
    </dl>
  </section>
}
