// The limits that a day is held to, the keys, and a way to start again.
import widgets/dialog
import widgets/shortcuts
import ../rules/calendar { duration_text }
import ../rules/clashes { longest_time_offshore, longest_wait, sea_limit }
import ../rules/crew { Skill, min_team_size }
import ../rules/farm { Boat, rescue_minutes, transfer_minutes }
import ../rules/jobs { wind_limit }
import ../rules/pasting { example_line, fewest_lines, most_hours_apart, most_lines }
import ../rules/weather { waves_text }
import ../state/commands
import ../state/fresh_start

pub view Help(on.close) {
  <dialog.Dialog aria-label="Limits and keys" on.close={on.close()}>
    <div class="stack">
      <h3>"Limits and keys"</h3>
      <Limits/>
      <h2>"From day to day"</h2>
      <Routine/>
      <h2>"Keys"</h2>
      <p>"On a bar, ← and → move it, Shift with them stretches it, and Delete removes it."</p>
      <shortcuts.Sheet commands={commands.available}/>
      <div class="row">
        <button
          class="ghost"
          on.click={
            on.close()
            fresh_start.offer()
          }
        >
          "Start over"
        </button>
        <button class="end" autofocus on.click={on.close()}>"Close"</button>
      </div>
    </div>
  </dialog.Dialog>
}

view Limits() {
  seas = Boat.all.map(boat => "{waves_text(boat.wave_limit)} for {boat.label}")
  winds = Skill.all.map(skill => "{skill.label.lower_ascii()} {wind_limit(skill) / 10}")

  <ul>
    <li>"A boat makes its calls in the order they're due. Each takes {transfer_minutes} min."</li>
    <li>
      "Pickups that are due together go in the order they were placed. Ending a job sooner puts its pickup first."
    </li>
    <li>"A drop-off must be on time. A pickup may be {longest_wait} min late."</li>
    <li>
      "A day with visits needs a reading for every hour, including both midnights. A day without them shows no weather, and is left out of lost generation."
    </li>
    <li>"Nobody crosses in waves above {seas.join(", or ")}."</li>
    <li>
      "No boat may be at sea in waves above {waves_text(sea_limit)}, at any minute from its sailing to its berthing."
    </li>
    <li>"The wind limits aloft, in m/s, are {winds.join(", ")}."</li>
    <li>"A team needs {min_team_size} people, and one of them must have the job's skill."</li>
    <li>
      "High-voltage and rope-access work need the turbine to themselves. During their working hours, no other team may work on another job there."
    </li>
    <li>
      "Some boat must be within {rescue_minutes} min of anyone aloft. That covers its own string of turbines and the next."
    </li>
    <li>
      "Anyone aloft must always have a way off. A boat within reach is help only while the waves are at or under its own limit."
    </li>
    <li>"A boat makes one trip a day, of at most {duration_text(longest_time_offshore)}."</li>
    <li>
      "A team may be offshore for {duration_text(longest_time_offshore)}, from when its first boat sails until the boat that last fetched it berths."
    </li>
    <li>
      "While a day is issued as revision 2 or later, a boat with no stop gets a sheet that tells it to stay in harbour."
    </li>
  </ul>
}

view Routine() {
  <ul>
    <li>
      "Close the first day when it's over, and say how much work each of its jobs still needs. A job that needs none goes, with its later visits."
    </li>
    <li>
      "The closed day goes to the Log, and the next date joins the end. Closing can't be undone, and empties Undo."
    </li>
    <li>
      "To use your own forecast, press the forecast's name, and paste {fewest_lines} to {most_lines} lines such as "
      <code>{example_line}</code>
      ". They give whole hours, 1 to {most_hours_apart} apart, with waves in metres and wind in m/s, which are rounded up."
    </li>
    <li>
      "Any forecast replaces everything from its first hour on, so hours after its last have no reading. The bulletins are offered until Sunday 18 April is closed."
    </li>
    <li>
      "Using a forecast is one step of Undo, in its turn among your edits. Undo brings back the forecast from just before, and Redo uses the newer one again."
    </li>
    <li>
      "A forecast that's brought back withdraws any day that it breaks. Undo never gives an approval back once it's withdrawn, so issue that day again."
    </li>
    <li>
      "Starting over brings back the example, but keeps the dates, the Log and the revision numbers."
    </li>
  </ul>
}
