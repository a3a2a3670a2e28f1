// A visit on its turbine's row: the drop-off, the work, any wait, and the pickup.
import icons { Icon }
import ../rules/calendar { Span, duration_text, time_text }
import ../rules/jobs { Visit }
import ../rules/sailing { Stop }
import ../state/desk
import ./scale { Strip, row_top, shown_hours }
import ../rules/clashes

pub view VisitBar(visit: Visit) {
  live drop_off = desk.review.sailing.stop_for(visit, :drop_off)
  live pickup = desk.review.sailing.stop_for(visit, :pickup)

  <div class="visit" data-visit={visit.id} style.top="{row_top(visit.job.turbine)}px">
    if @drop_off is some(stop) { <TransferMark stop={stop}/> }
    if @pickup is some(stop) {
      <Wait pickup={stop}/>
      <TransferMark stop={stop}/>
    } else if @drop_off is not none {
      <Strip class="stranded" span={Span { from: visit.hours.to, to: shown_hours.to }}>
        "Stranded: no pickup"
      </Strip>
    }
    <Work visit={visit} is_missed={@drop_off is none}/>
    for i, clash in desk.review.clashes key i {
      if clash.visit.id == visit.id { <ClashMark clash={clash}/> }
    }
  </div>
}

view Work(visit: Visit, is_missed: Bool) {
  <Strip class="work" span={visit.hours.span()}>
    <button
      class="plain bar"
      class.clashing={desk.review.clashes.any(clash => clash.visit.id == visit.id)}
      class.missed={is_missed}
      aria-label="{visit.job.label()}, {visit.team.label}, {visit.hours.span().label()}"
    >
      <span class="words"><b>{visit.team.label}</b>" {visit.job.title}"</span>
      <span class="hours">{visit.hours.span().label()}</span>
    </button>
  </Strip>
}

view TransferMark(stop: Stop) {
  call = stop.call

  <Strip
    class="transfer {call.boat.name}"
    span={stop.span()}
    data-tip="{call.transfer.label} by {call.boat.label} at {time_text(stop.at)}"
  >
    <Icon name={if call.transfer == :drop_off { icons.chevron_up } else { icons.chevron_down }}/>
  </Strip>
}

view Wait(pickup: Stop) {
  if pickup.minutes_late() == 0 { return }
  <Strip class="wait" span={Span { from: pickup.call.due(), to: pickup.at }}/>
  <Strip class="wait-note" span={Span { from: pickup.end(), to: shown_hours.to }}>
    "waits {duration_text(pickup.minutes_late())}"
  </Strip>
}

// A clash that's about the whole visit needs no mark of its own, since the bar turns red.
view ClashMark(clash: clashes.Clash) {
  match clash.cause {
    :out_of_reach => <Strip class="unreached" span={clash.span}/>
    :boat_in_two_places(_) | :long_trip(_, _) => <Strip class="ring" span={clash.span}/>
    :rough_water(stop, _) => {
      if stop.call.transfer == :pickup {
        <Strip class="stranded" span={Span { from: stop.end(), to: shown_hours.to }}>
          "Could be stranded"
        </Strip>
      }
      <Strip class="ring" span={clash.span}/>
    }
    :team_in_two_places | :high_wind(_) | :missing_skill | :short_handed => {}
  }
}
