// Reads the page back. The timeline is worked and read by times and places.
import json
import test_tabs { BrowserTab, css, wait }
import ./rules/helpers { at }
import ./rules/week { Week }

fn clock(minute: Int) -> Text { "{(minute / 60).zero_pad(2)}:{(minute % 60).zero_pad(2)}" }

fn percent(style: Str, property: Str) -> F64 {
  (_, some(rest)) = style.cut_text("{property}:") else panic("the style has no such property")
  rest.cut('%').0.trim().to_float() else panic("that isn't a percentage")
}

// The timeline runs from 05:00 to 21:00.
fn clock_at(across: F64) -> Text {
  clock((300.0 + across * 9.6).round().to_int_clamped(0, 2000))
}

// The hours that a box on the timeline covers.
pub fn hours_of(tab: BrowserTab, selector: Str) -> Text {
  style = tab.attribute(css(selector), "style") else panic("the box has no style")
  left = percent(style, "left")
  "{clock_at(left)}–{clock_at(left + percent(style, "width"))}"
}

const row_names = ["port", "A1", "A2", "A3", "A4", "B1", "B2", "B3", "B4", "C1", "C2", "C3", "C4"]

// The corners of a boat's line, such as "07:00 port, 07:45 A1".
pub fn line_of(tab: BrowserTab, selector: Str) -> Text {
  points = tab.attribute(css(selector), "points") else panic("the line has no points")
  var corners = List<Text>()
  for point in points.words() {
    (x, some(y)) = point.cut(',') else panic("a point needs a comma")
    (minute, down) = (x.to_int() else panic("bad x"), y.to_int() else panic("bad y"))
    corners.push("{clock(minute)} {row_names[down / 33]}")
  }

  corners.join(", ")
}

// Puts the pointer on a row of the timeline, at a time of day.
pub fn point_at(tab: BrowserTab, row: Str, time: Str) {
  width = tab.bounding_box(css("#rows")).width
  down = (row_names.find(row) else panic("there's no such row")) * 33 + 14
  tab.point_at(css("#rows"), F64(at(time) - 300) * width / 960.0, F64(down))
}

// Presses on a row and moves along it, without letting go.
pub fn pull(tab: BrowserTab, row: Str, from: Str, to: Str) {
  tab.resize(1440, 900)
  point_at(tab, row, from)
  tab.pointer_down()
  point_at(tab, row, to)
}

// The messages that an action adds, newest first.
pub fn messages_of(tab: BrowserTab, act: fn()) -> List<Text> {
  wait(10s)
  act()
  tab.texts(css("[data-kind]")).map(text => text.replace(" ×", ""))
}

pub fn saved_week(tab: BrowserTab) -> Week {
  json.decode<Week>(tab.stored(:local, "week") else panic("nothing has been saved"))
}

pub fn all_saved(tab: BrowserTab) -> List<Text?> {
  ["week", "kept-plans"].map(name => tab.stored(:local, name))
}
