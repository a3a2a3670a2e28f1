// What a change to the plan does to each team's day.
import ./calendar { duration_text, time_text }
import ./crew { Team }
import ./sailing { Sailing }
import ./whereabouts { Waiting, waiting }

pub data KnockOn { key team: Team, text: Text, waits_longer: Bool }

// Leaves out the teams for which nothing has changed.
pub fn knock_ons(before: Sailing, after: Sailing) -> List<KnockOn> {
  Team.all.filter_map(team => knock_on(team, waiting(before, team), waiting(after, team)))
}

fn knock_on(team: Team, before: Waiting, after: Waiting) -> KnockOn? {
  (on_turbine, aboard) = (after.on_turbine - before.on_turbine, after.aboard - before.aboard)
  var changes = List<Text>()
  if on_turbine != 0 {
    changes.push("waits {more_or_less(on_turbine)} for its pickup")
  }

  if aboard != 0 and after.ashore_at is not none {
    changes.push("waits {more_or_less(aboard)} aboard")
  }

  if after.ashore_at != before.ashore_at {
    changes.push(homecoming(before.ashore_at, after.ashore_at))
  }

  if changes.is_empty() { return none }
  KnockOn { team, text: changes.join(", and "), waits_longer: on_turbine > 0 or aboard > 0 }
}

fn more_or_less(minutes: Int) -> Text {
  duration_text(minutes.abs()) + if minutes > 0 { " longer" } else { " less" }
}

fn homecoming(before: Int?, after: Int?) -> Text {
  now = after else return "is no longer on a boat home"
  was = before else return "is ashore at {time_text(now)}"
  "is ashore at {time_text(now)}, not {time_text(was)}"
}
