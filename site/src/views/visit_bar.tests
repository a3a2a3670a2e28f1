import random
import test_tabs { css, open_blank_tab, open_tab }
import ../reading { hours_of, line_of, point_at, pull }
import ../rules/helpers { at }

with test_tabs

const gearbox = "[data-visit='5'] .work"

test "stretching a bar bends its boat's line, as one step to undo" {
  tab = open_tab("/")
  pull(tab, "B3", "12:26", "13:00")
  point_at(tab, "B3", "13:26")
  expect line_of(tab, ".route.kittiwake").ends_with("13:45 B3, 13:55 A3, 14:10 A3, 14:55 port")
  expect tab.texts(css("[data-visit='4'] .wait-note")) == ["waits 20 min"]
  expect hours_of(tab, "[data-team=charlie] .waiting") == "13:35–13:55"
  tab.pointer_up()
  expect hours_of(tab, gearbox) == "08:30–13:30"
  tab.click("Undo")
  expect hours_of(tab, gearbox) == "08:30–12:30" and tab.is_disabled("Undo")
  tab.click("Redo")
  tab.reload()
  expect hours_of(tab, gearbox) == "08:30–13:30"
}

test "a bar moves by its middle, and stretches by its drop-off or its pickup" {
  tab = open_tab("/")
  for (from, to, hours) in [
    ("10:00", "10:30", "09:00–13:00"), ("08:52", "09:52", "10:00–13:00"),
    ("13:07", "06:00", "10:00–10:30"),
  ] {
    pull(tab, "B3", from, to)
    tab.pointer_up()
    expect hours_of(tab, gearbox) == hours
  }
}

test "Escape cancels a drag, and a press that goes nowhere is no step" {
  tab = open_tab("/")
  pull(tab, "B3", "10:00", "12:00")
  tab.press("escape")
  point_at(tab, "B3", "13:00")
  tab.pointer_up()
  pull(tab, "B3", "10:00", "10:01")
  tab.pointer_up()
  expect hours_of(tab, gearbox) == "08:30–12:30" and tab.is_disabled("Undo")
}

// Where the gearbox inspection can be held, and how far each end follows the pointer from there.
table Handle | time: Str | start_follows: Int | finish_follows: Int {
  drop_off   | "08:22"   | 1                  | 0
  left_end   | "08:33"   | 1                  | 0
  middle     | "10:30"   | 1                  | 1
  right_end  | "12:27"   | 0                  | 1
  pickup     | "12:38"   | 0                  | 1
}

const window_widths = [700, 1024, 1280, 1425, 1440, 1905, 1920]

// The window changes size during each press, which shifts and stretches the timeline.
test "a bar follows the pointer's own travel of 4 px or more along the hours, and nothing else" {
  set_time_limit(300s)
  handle = each(Handle.all)
  var rng = random.new(Int(handle))
  tab = open_tab("/")
  for right in [0, -3, 3, rng.below(7) - 3, -4, 4, 5 + rng.below(45), -5 - rng.below(45)] {
    tab.resize(window_widths[rng.below(window_widths.size)], 950)
    rows = tab.bounding_box(css("#rows"))
    x = (rows.x + F64(at(handle.time) - 300) * rows.width / 960.0).round()
    y = tab.bounding_box(css(gearbox)).y + 11.0
    tab.point_at(css("html"), x, y)
    tab.pointer_down()
    tab.resize(window_widths[rng.below(window_widths.size)], 950)
    tab.point_at(css("html"), x + F64(right), y + F64(rng.below(401) - 200))
    tab.pointer_up()

    minutes = if right.abs() < 4 { 0.0 } else { F64(right) * 960.0 / rows.width }
    shift = 5 * (minutes.round() / 5.0).round().to_int_clamped(-99, 99)
    (from, to) =
      (at("08:30") + shift * handle.start_follows, at("12:30") + shift * handle.finish_follows)
    expect tab.name_of(css(".bar[aria-pressed=true]"))
      == "B3 Gearbox inspection, Alpha, {time_text(from)}–{time_text(to)}"
    expect tab.is_enabled("Undo") == (shift != 0)
    for press in ["ctrl+z", "escape"] { tab.press(press) }
  }
}

test "a press that has become a drag stays one, however near it comes back" {
  tab = open_tab("/")
  pull(tab, "B3", "10:00", "11:00")
  point_at(tab, "B3", "10:03")
  expect hours_of(tab, gearbox) == "08:35–12:35"
  point_at(tab, "B3", "10:00")
  tab.pointer_up()
  expect hours_of(tab, gearbox) == "08:30–12:30" and tab.is_disabled("Undo")
}

test "a drag goes on when the drop-off that's held vanishes" {
  tab = open_tab("/")
  pull(tab, "C3", "13:07", "11:07")
  expect tab.is_visible("Team needed in two places")
  point_at(tab, "C3", "14:07")
  tab.pointer_up()
  tab.reload()
  expect hours_of(tab, "[data-visit='8'] .work") == "14:15–17:45"
}

test "the arrow keys move a bar, and stretch it with Shift" {
  tab = open_tab("/")
  for press in ["right", "right", "shift+left"] { tab.press_in(css("#bar-5"), press) }
  expect tab.name_of(css("#bar-5")) == "B3 Gearbox inspection, Alpha, 08:40–12:35"
  tab.press("ctrl+z")
  expect tab.name_of(css("#bar-5")) == "B3 Gearbox inspection, Alpha, 08:40–12:40"
}

test "a touch that the browser takes over leaves the bar where it was" {
  tab = open_blank_tab()
  tab.add_touch_screen()
  tab.resize(1440, 900)
  tab.visit("/")
  tab.finger_down(css("#rows"), 300.0, 245.0)
  tab.finger_move(css("#rows"), 400.0, 245.0)
  expect hours_of(tab, gearbox) != "08:30–12:30"
  tab.cancel_touch()
  expect hours_of(tab, gearbox) == "08:30–12:30" and tab.is_disabled("Undo")
}

test "Ctrl+Z undoes nothing while a bar is held" {
  tab = open_tab("/")
  tab.press_in(css("#bar-6"), "left")
  pull(tab, "B3", "10:00", "11:00")
  tab.press("ctrl+z")
  tab.pointer_up()
  expect tab.name_of(css("#bar-6")) == "C1 Transformer test, Bravo, 08:25–11:55"
  expect tab.name_of(css("#bar-5")) == "B3 Gearbox inspection, Alpha, 09:30–13:30"
}

test "Ctrl with an arrow doesn't move a bar, and Backspace removes it" {
  tab = open_tab("/")
  tab.press_in(css("#bar-5"), "ctrl+right")
  expect hours_of(tab, gearbox) == "08:30–12:30" and tab.is_disabled("Undo")
  tab.press_in(css("#bar-5"), "backspace")
  expect tab.count(css("#bar-5")) == 0 and tab.count(css(".bar")) == 4
}
