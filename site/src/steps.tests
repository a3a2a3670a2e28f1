// What the coordinator does, where that takes several clicks.
import test_tabs { BrowserTab, css }

// Takes a bulletin from the forecast's dialog, which is already open.
pub fn pick_bulletin(tab: BrowserTab, time: Str) { tab.click("Use the Sunday {time} bulletin") }

pub fn use_bulletin(tab: BrowserTab, time: Str) {
  tab.click(css("#forecast"))
  pick_bulletin(tab, time)
}

// For a random step, which may ask for the bulletin that's in use, and so isn't offered.
pub fn be_under_bulletin(tab: BrowserTab, time: Str) {
  if tab.texts(css("#forecast")) != ["Sunday {time} bulletin"] { use_bulletin(tab, time) }
}

// Fills in the form for her own forecast, and leaves it open.
pub fn paste_forecast(tab: BrowserTab, name: Str, lines: [Text]) {
  tab.click(css("#forecast"))
  tab.type("Forecast name", name)
  tab.type("Forecast lines", lines.join("\n"))
}

pub fn use_own_forecast(tab: BrowserTab, name: Str, lines: [Text]) {
  paste_forecast(tab, name, lines)
  tab.click("Use this forecast")
}

// Two lines that were pasted by mistake, and end the forecast early on Tuesday.
pub const slip: List<Text> = ["2027-04-13 00:00, 1, 8", "2027-04-13 06:00, 1, 8"]

// Ends the cooling pump swap before the sea gets up, which clears the example's Tuesday.
pub fn issue_tuesday(tab: BrowserTab, pump_finishes: Str = "16:45") {
  tab.click("Planner")
  tab.click(css("#day-tuesday"))
  tab.click(css("#bar-8"))
  tab.type("Finishes", pump_finishes)
  tab.click("Issue Tuesday")
}

pub fn issue_thursday(tab: BrowserTab) {
  tab.click(css("#day-thursday"))
  tab.click("Issue Thursday")
}

pub fn close_as_offered(tab: BrowserTab) {
  tab.click(css("#close-day"))
  tab.click("Close the day")
}

pub fn start_over(tab: BrowserTab) {
  for button in ["Help", "Start over", "Replace my week"] { tab.click(button) }
}
