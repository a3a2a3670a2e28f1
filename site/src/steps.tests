// What the coordinator does, where that takes several clicks.
import test_tabs { BrowserTab, css }

// Takes a bulletin from the forecast's dialog, which is already open.
pub fn pick_bulletin(tab: BrowserTab, time: Str) { tab.click("Use the Sunday {time} bulletin") }

pub fn use_bulletin(tab: BrowserTab, time: Str) {
  tab.click(css("#forecast"))
  pick_bulletin(tab, time)
}

// For a random step, which may ask for the bulletin that's in use, and so isn't offered.
pub fn be_under_bulletin(tab: BrowserTab, time: Str) {
  if tab.texts(css("#forecast")) != ["Sunday {time} bulletin"] { use_bulletin(tab, time) }
}

// Fills in the form for her own forecast, and leaves it open.
pub fn paste_forecast(tab: BrowserTab, name: Str, lines: [Text]) {
  tab.click(css("#forecast"))
  tab.type("Forecast name", name)
  tab.type("Forecast lines", lines.join("\n"))
}

pub fn use_own_forecast(tab: BrowserTab, name: Str, lines: [Text]) {
  paste_forecast(tab, name, lines)
  tab.click("Use this forecast")
}

// Two lines that were pasted by mistake, and end the forecast early on Tuesday.
pub const slip: List<Text> = ["2027-04-13 00:00, 1, 8", "2027-04-13 06:00, 1, 8"]

// A storm that gets up after Monday's last pickups, while its boats are still out.
pub const rising_sea: List<Text> = [
  "2027-04-12 00:00, 1, 8",
  "2027-04-12 06:00, 1, 8",
  "2027-04-12 12:00, 1, 8",
  "2027-04-12 14:00, 1, 8",
  "2027-04-12 15:00, 3.9, 8",
  "2027-04-12 18:00, 5, 8",
  "2027-04-13 00:00, 5, 8",
]

// Ends the cooling pump swap before the sea gets up, which clears the example's Tuesday.
pub fn issue_tuesday(tab: BrowserTab, pump_finishes: Str = "16:45") {
  tab.click("Planner")
  tab.click(css("#day-tuesday"))
  tab.click(css("#bar-8"))
  tab.type("Finishes", pump_finishes)
  tab.click("Issue Tuesday")
}

pub fn issue_thursday(tab: BrowserTab) {
  tab.click(css("#day-thursday"))
  tab.click("Issue Thursday")
}

pub fn close_as_offered(tab: BrowserTab) {
  tab.click(css("#close-day"))
  tab.click("Close the day")
}

pub fn start_over(tab: BrowserTab) {
  for button in ["Help", "Start over", "Replace my week"] { tab.click(button) }
}

// Presses "Start over", and returns what the question says after the part that never changes.
pub fn ask_to_start_over(tab: BrowserTab) -> Text {
  for button in ["Help", "Start over"] { tab.click(button) }
  tab.texts(css("dialog p")).join(" ").cut_text("has to be issued again. ").1
    else panic("it didn't ask")
}

pub fn keep_plan(tab: BrowserTab) {
  tab.click("Lost generation")
  if tab.is_enabled("Keep this plan to compare") { tab.click("Keep this plan to compare") }
}

// It's on A1.
pub fn add_job(tab: BrowserTab, title: Str) {
  for button in ["Jobs", "New job"] { tab.click(button) }
  tab.type("What needs doing", title)
  tab.click("Add the job")
}

pub type Step = issue | nudge | undo | use_squall | use_calm | reload | start_over

// Takes the step on Monday, if the page offers it.
pub fn take_step(tab: BrowserTab, step: Step) {
  match step {
    :issue => if tab.is_visible("Issue Monday") and tab.is_enabled("Issue Monday") {
      tab.click("Issue Monday")
    }
    :nudge => tab.press_in(css("#bar-3"), "right")
    :undo => tab.press("ctrl+z")
    :use_squall => be_under_bulletin(tab, "18:00")
    :use_calm => be_under_bulletin(tab, "06:00")
    :reload => tab.reload()
    :start_over => start_over(tab)
  }

  tab.click(css("#day-monday"))
}
