// One band of the timeline, with its labels on the left and its hours on the right.
import ../rules/calendar { step }
import ../state/cursor
import ./scale { minute_under, percent_across, shown_hours }

pub view Band(labels: view(), children: view(), ...div) {
  <div class="band">
    <div class="labels">labels()</div>
    <div class="plot" on.pointermove={follow(event)} ...>
      <div class="cursor screen-only" style.left="{percent_across(cursor.minute)}%"></div>
      children()
    </div>
  </div>
}

fn follow(pointer: PointerEvent) {
  minute = minute_under(pointer).clamp(shown_hours.from, shown_hours.to)
  cursor.set(minute / step * step)
}
