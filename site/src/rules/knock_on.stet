// What a change to the plan does to each team's day.
import ./calendar { duration_text, time_text }
import ./crew { Team }
import ./sailing { Sailing }
import ./whereabouts { Ending, Waiting, waiting }

pub data KnockOn { key team: Team, text: Text, is_worse: Bool }

// Leaves out the teams for which nothing has changed.
pub fn knock_ons(before: Sailing, after: Sailing) -> List<KnockOn> {
  Team.all.filter_map(team => knock_on(team, waiting(before, team), waiting(after, team)))
}

fn knock_on(team: Team, before: Waiting, after: Waiting) -> KnockOn? {
  home = match after.ending {
    :ashore_at(minute) => minute
    _ if after.ending == before.ending => return none
    :never_sails => return KnockOn { team, text: "now stays ashore", is_worse: false }
    :stranded_on(turbine) => return KnockOn {
      team,
      text: "is stranded on {turbine.label}",
      is_worse: true,
    }
  }

  (on_turbine, aboard) = (after.on_turbine - before.on_turbine, after.aboard - before.aboard)
  var changes = List<Text>()
  if on_turbine != 0 {
    changes.push("waits {more_or_less(on_turbine)} for its pickup")
  }

  if aboard != 0 { changes.push("waits {more_or_less(aboard)} aboard") }
  if after.ending != before.ending { changes.push(homecoming(before.ending, home)) }
  if changes.is_empty() { return none }
  KnockOn { team, text: changes.join(", and "), is_worse: on_turbine > 0 or aboard > 0 }
}

fn more_or_less(minutes: Int) -> Text {
  duration_text(minutes.abs()) + if minutes > 0 { " longer" } else { " less" }
}

fn homecoming(before: Ending, now: Int) -> Text {
  :ashore_at(was) = before else return "is ashore at {time_text(now)}"
  "is ashore at {time_text(now)}, not {time_text(was)}"
}
