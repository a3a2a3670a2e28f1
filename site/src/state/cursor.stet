// The minute at which the chart and the roll call are shown.
import ../rules/calendar { time_of }

pub var minute = time_of(11, 0)

pub fn set(chosen: Int) { @minute = chosen }
