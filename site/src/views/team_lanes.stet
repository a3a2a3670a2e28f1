// A lane for each team, which shows where it is at every moment of the day.
import ../rules/calendar { Span }
import ../rules/crew { Team }
import ../rules/whereabouts { Stay, stays, stranding }
import ../state/desk
import ./band { Band }
import ./scale { Strip, shown_hours }

pub view TeamLanes() {
  <Band id="teams">
    view labels() {
      for team in Team.all {
        members = desk.day_plan.roster.members(team)
        <div class="label" data-tip={members.map(person => person.label).join(", ")}>
          <b>{team.label}</b>
          <small class="wide-only">{members.size.with_noun("person", "people")}</small>
        </div>
      }
    }
    for team in Team.all { <Lane team={team}/> }
  </Band>
}

view Lane(team: Team) {
  live diary = stays(desk.review.sailing, team, shown_hours)
  live is_stranded = stranding(desk.review.sailing, team) is not none

  <div class="lane" data-team={team.name}>
    for i, stay in @diary key i {
      <StayStrip stay={stay} is_stranded={@is_stranded and i == @diary.size - 1}/>
    }
    for i, stop in desk.review.sailing.stops_of_team(team) key i {
      if stop.call.transfer == :pickup and stop.minutes_late() > 0 {
        <Strip class="waiting" span={Span { from: stop.call.due(), to: stop.at }}/>
      }
    }
  </div>
}

view StayStrip(stay: Stay, is_stranded: Bool) {
  tip = "{stay.place.label()} {stay.span.label()}"

  match stay.place {
    :ashore => <Strip class="stay ashore" span={stay.span}><span>"Ashore"</span></Strip>
    :aboard(boat) => <Strip class="stay aboard {boat.name}" span={stay.span} data-tip={tip}>
      <span>{boat.label}</span>
    </Strip>
    :on_turbine(turbine) => <Strip
      class="stay aloft"
      class.left-behind={is_stranded}
      span={stay.span}
      data-tip={tip}
    >
      {turbine.label}
    </Strip>
  }
}
