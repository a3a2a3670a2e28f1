// The timeline's geometry. Its drawings count minutes across and pixels down.
import ../rules/calendar { Span, time_of }

pub const shown_hours = Span { from: time_of(5, 0), to: time_of(21, 0) }

pub fn percent_across(minute: Int) -> F64 {
  F64(minute - shown_hours.from) * 100.0 / F64(shown_hours.minutes())
}

// These two are for an event on an element that's as wide as the hours shown.
pub fn minutes_per_pixel(pointer: PointerEvent) -> F64 {
  F64(shown_hours.minutes()) / max(pointer.width, 1.0)
}

pub fn minute_under(pointer: PointerEvent) -> Int {
  width = shown_hours.minutes()
  shown_hours.from
    + (pointer.x * minutes_per_pixel(pointer)).round().to_int_clamped(-width, 2 * width)
}

// A box that covers a span of time.
pub view Strip(span: Span, children: view(), ...div) {
  left = percent_across(span.from)
  width = percent_across(span.to) - left
  <div style.position="absolute" style.left="{left}%" style.width="{width}%" ...>children()</div>
}

// A drawing that's stretched over all the hours shown.
pub view Drawing(height: Int, children: view(), ...svg) {
  <svg
    viewBox="{shown_hours.from} 0 {shown_hours.minutes()} {height}"
    preserveAspectRatio="none"
    style.display="block"
    style.width="100%"
    style.height="{height}px"
    role="img"
    ...
  >
    children()
  </svg>
}
