import test_tabs { becomes_true, css, open_tab, role }
import ../reading { hours_of, line_of }

with test_tabs

test "Tuesday's bars and lines are drawn at their times" {
  tab = open_tab("/")
  expect tab.count(css(".bar")) == 5
  expect hours_of(tab, "[data-visit='5'] .work") == "08:30–12:30"
  expect tab.attribute(css("[data-visit='5']"), "style")?.contains("{7 * 33}px") == true
  expect line_of(tab, ".route.kittiwake")
    == "06:45 port, 07:30 A3, 07:45 A3, 08:05 A3, 08:15 B3, 08:30 B3, "
      + "12:30 B3, 12:30 B3, 12:45 B3, 13:25 B3, 13:35 A3, 13:50 A3, 14:35 port"
}

// The gale peaks at 05:00 on Wednesday and reaches 24 hours, so at 17:00 it's at half strength.
// That adds 1 m and 6.5 m/s to a quiet 0.69 m and 5.0 m/s.
test "the weather above is the day's own, and is marked where it passes each boat's limit" {
  tab = open_tab("/")
  expect tab.texts(css("#waves .reading"))[11] == "1.7"
  expect tab.texts(css("#wind .reading"))[11] == "11.5"
  expect tab.attribute(css("#waves .forecast"), "points")?.contains("1020,37.75") == true
  expect hours_of(tab, ".rough.kittiwake") == "15:33–21:00"
  expect hours_of(tab, ".rough.fulmar") == "17:39–21:00"
  expect tab.is_visible("Hydraulics 12 m/s")
}

test "a team's lane follows it from the shore to each job and back" {
  tab = open_tab("/")
  expect tab.texts(css("[data-team=delta] .aloft")) == ["C4", "C3"]
  expect List.filled_by(7, i => hours_of(tab, "[data-team=delta] .stay:nth-child({i + 1})")) == [
    "05:00–07:15", "07:15–09:00", "09:00–12:45", "12:45–13:15", "13:15–18:00", "18:00–19:05",
    "19:05–21:00",
  ]
}

test "a turbine's row says what's still wrong with it that morning" {
  tab = open_tab("/")
  expect tab.texts(css(".label:has(.fault) b")) == ["B2", "B3", "C2", "C3", "C4"]
  tab.click(css("#day-wednesday"))
  expect tab.texts(css(".fault")) == ["stopped", "half power", "half power"]
  expect tab.is_visible("Nothing is placed on this day yet.")
}

test "the limits are drawn on the same scales as the weather" {
  tab = open_tab("/")
  expect tab.attribute(css("#waves .limit.kittiwake"), "style") == "top: 42.5px;"
  expect tab.attribute(css("#wind .limit"), "style") == "top: 27.04px;"
}

test "a day's card shows its own sea, and each boat's trip at its wave limit" {
  tab = open_tab("/")
  tab.click(css("#day-monday"))
  expect tab.attribute(css("#day-tuesday polygon"), "points")?.contains(" 1020,{300 - 169} ")
    == true
  trip = ["x1", "x2", "y1"].filter_map(name => tab.attribute(css("#day-tuesday line.fulmar"), name))
  expect trip == ["{7 * 60 + 15}", "{19 * 60 + 5}", "{300 - 175}"]
}

test "the keyboard can scroll a narrow timeline" {
  tab = open_tab("/")
  tab.resize(500, 900)
  left = tab.bounding_box(css("#rows")).x
  tab.press_in("Try the weather early", "tab")
  tab.press("right")
  expect becomes_true(5s, () => tab.bounding_box(css("#rows")).x < left)
  expect tab.is_disabled("Undo")
}

test "the keyboard can learn just when the sea is too rough" {
  tab = open_tab("/")
  tab.press_in("Try the weather early", "tab")
  tab.press("tab")
  expect becomes_true(
    5s,
    () => tab.texts(role(:tooltip)) == ["Too rough for Kittiwake 15:33–21:00"],
  )
}
