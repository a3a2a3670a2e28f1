// A visit on its turbine's row: the drop-off, the work, any wait, and the pickup.
import icons { Icon }
import ../rules/calendar { Span, duration_text, step, time_text }
import ../rules/clashes { Clash }
import ../rules/farm { transfer_minutes }
import ../rules/jobs { Visit }
import ../rules/sailing { Stop }
import ../state/desk
import ../state/drag { Grip }
import ../state/selection
import ../state/store
import ../state/trial
import ./scale { Strip, minutes_per_pixel, shown_hours }

// The drag is followed here and not by the part that's held, since a drop-off or a pickup vanishes
// when it's dragged to where it can't be made.
pub view VisitBar(visit: Visit, top: Int) {
  var grip = Grip.middle
  live drop_off = desk.review.sailing.stop_for(visit, :drop_off)
  live pickup = desk.review.sailing.stop_for(visit, :pickup)

  <div
    class="visit"
    data-visit={visit.id}
    style.top="{top}px"
    on.pointerdown={grab(visit, @grip, event)}
    on.pointermove={drag.move(event.id, event.client_x)}
    on.pointerup={drag.release(event.id)}
    on.pointercancel={drag.cancel()}
  >
    if @drop_off is some(stop) { <TransferMark stop={stop} on.press={@grip = :start}/> }
    if @pickup is some(stop) {
      <Wait pickup={stop}/>
      <TransferMark stop={stop} on.press={@grip = :finish}/>
    } else if @drop_off is not none {
      <Strip class="stranded" span={Span { from: visit.hours.to, to: shown_hours.to }}>
        <span>"Stranded: no pickup"</span>
      </Strip>
    }
    <Work visit={visit} is_missed={@drop_off is none} on.press={@grip = value}/>
    for i, clash in desk.review.clashes key i {
      if clash.visit.id == visit.id { <ClashMark clash={clash}/> }
    }
    for i, clash in trial.clashes key i {
      if clash.visit.id == visit.id { <Strip class="ring early" span={clash.span}/> }
    }
  </div>
}

fn grab(visit: Visit, grip: Grip, pointer: PointerEvent) {
  if pointer.button != 0 { return }
  selection.select(visit.id)
  drag.grab(visit, grip, pointer.id, pointer.client_x, minutes_per_pixel(pointer))
}

// A press this many pixels from either end of a bar stretches it.
const edge_width = 8.0

fn grip_at(pointer: PointerEvent) -> Grip {
  if pointer.x < edge_width { return :start }
  if pointer.x > pointer.width - edge_width { :finish } else { :middle }
}

fn press_key(visit: Visit, press: KeyEvent) {
  if press.alt or press.ctrl or press.meta or drag.is_active { return }
  minutes = match press.key {
    "ArrowLeft" => -step
    "ArrowRight" => step
    "Delete" | "Backspace" => return selection.remove(visit.id)
    else => return
  }

  press.prevent_default()
  hours = drag.shifted(visit.hours, if press.shift { :finish } else { :middle }, minutes)
  selection.select(visit.id)
  selection.revise(Visit { ..visit, hours })
}

// A bar that's shorter than this has no room for its words, so it gets a tooltip.
const roomy_minutes = 180

view Work(visit: Visit, is_missed: Bool, on.press: Grip) {
  summary = "{visit.job.label()}, {visit.team.label}, {visit.hours.span().label()}"

  <Strip class="work" span={visit.hours.span()}>
    <button
      class="plain bar"
      id="bar-{visit.id}"
      class.clashing={desk.review.clashes.any(clash => clash.involves(visit))}
      class.missed={is_missed}
      aria-label={summary}
      data-tip={if visit.hours.minutes() < roomy_minutes { summary } else { none }}
      aria-pressed={selection.visit?.id == visit.id}
      on.pointerdown={on.press(grip_at(event))}
      on.click={selection.select(visit.id)}
      on.keydown={press_key(visit, event)}
    >
      <span class="words"><b>{visit.team.label}</b>" {visit.job.title}"</span>
      <span class="hours">{visit.hours.span().label()}</span>
    </button>
  </Strip>
}

view TransferMark(stop: Stop, on.press) {
  call = stop.call

  <Strip
    class="transfer {call.boat.name}"
    span={stop.span()}
    data-tip="{call.transfer.label} by {call.boat.label} at {time_text(stop.at)}"
    on.pointerdown={on.press()}
  >
    <Icon name={if call.transfer == :drop_off { icons.chevron_up } else { icons.chevron_down }}/>
  </Strip>
}

view Wait(pickup: Stop) {
  if pickup.minutes_late() == 0 { return }
  <Strip class="wait" span={Span { from: pickup.call.due(), to: pickup.at }}/>
  <Strip class="wait-note" span={Span { from: pickup.end(), to: shown_hours.to }}>
    "waits {duration_text(pickup.minutes_late())}"
  </Strip>
}

// A clash that's about the whole visit needs no mark of its own, since the bar turns red.
view ClashMark(clash: Clash) {
  match clash.cause {
    :out_of_reach => <Strip class="unreached" span={clash.span}/>
    :no_way_off => <Strip class="cut-off" span={clash.span}/>
    :boat_in_two_places(stop) => {
      due = stop.call.due()
      <Strip class="ring unmet" span={Span { from: due, to: due + transfer_minutes }}>"!"</Strip>
    }
    :heavy_sea(_) | :long_trip(_, _) | :long_offshore(_) => <Strip class="ring" span={clash.span}/>
    :rough_water(stop, _) => {
      if stop.call.transfer == :pickup {
        <Strip class="stranded" span={Span { from: stop.end(), to: shown_hours.to }}>
          <span>"Could be stranded"</span>
        </Strip>
      }
      <Strip class="ring" span={clash.span}/>
    }
    :team_in_two_places
      | :high_wind(_)
      | :missing_skill
      | :short_handed
      | :shared_turbine(_)
      | :no_forecast(_) => {}
  }
}
