// Compares what a change is said to do with a roll call through the day.
import ./calendar { Span }
import ./helpers { Sketch, monday }
import ./whereabouts { Stay, stays }

fn sail(sketches: [Sketch]) -> Sailing { Sailing(monday(sketches.map(it => it.visit())).visits) }

fn last_stay(sailing: Sailing, team: Team) -> Stay {
  stays(sailing, team, Span { from: 0, to: 1440 }).last() else panic("the day has no minutes")
}

test "a team whose day now ends differently is told of as it really ends" (
  kept: [Sketch; 2],
  was: Sketch,
  now: Sketch,
) {
  (before, after) = (sail(kept + [was]), sail(kept + [now]))
  for team in Team.all {
    (earlier, ending) = (last_stay(before, team), last_stay(after, team))
    if ending.place == earlier.place and (ending.place != :ashore or ending == earlier) { continue }
    told = knock_ons(before, after).first_where(it => it.team == team) else panic("it's left out")
    match ending.place {
      :on_turbine(turbine) => expect told.text == "is stranded on {turbine.label}" and told.is_worse
      _ if ending.span.from == 0 => expect told.text == "now stays ashore" and not told.is_worse
      _ => expect told.text.contains("is ashore at {time_text(ending.span.from)}")
    }
  }
}
