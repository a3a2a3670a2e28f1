// Undo and Redo, as they take back forecasts.
import test_tabs { BrowserTab, css, open_tab, wait }
import ../staging { slip, use_own_forecast }

with test_tabs

const morning = "Sunday 06:00 bulletin"

fn use_bulletin(tab: BrowserTab, time: Str) {
  tab.click(css("#forecast"))
  tab.click("Use the Sunday {time} bulletin")
}

// The forecast's name and the lost generation. It leaves the page on the Planner.
fn standing(tab: BrowserTab) -> (Text, Text) {
  tab.click("Lost generation")
  lost = tab.texts(css("td b"))[0]
  tab.click("Planner")
  (tab.texts(css("#forecast"))[0], lost)
}

fn uncovered(tab: BrowserTab) -> Text { tab.texts(css(".day:has(.no-swell) b")).join(", ") }

fn on_offer(tab: BrowserTab) -> List<Text> {
  ["Undo", "Redo"].filter(button => tab.is_enabled(button)).map(button => "{button}")
}

// The messages that an action adds, newest first.
fn messages_of(tab: BrowserTab, act: fn()) -> List<Text> {
  wait(10s)
  act()
  tab.texts(css("[data-kind]")).map(text => text.replace(" ×", ""))
}

test "Undo takes back a slip, and the result is saved" {
  tab = open_tab("/")
  use_own_forecast(tab, "Slip", slip)
  expect uncovered(tab) == "Tue 13, Wed 14, Thu 15, Fri 16, Sat 17, Sun 18"
  expect standing(tab) == ("Slip", "207.8 MWh")

  expect messages_of(tab, () => tab.click("Undo")) == ["The forecast is now “{morning}”."]
  expect uncovered(tab) == "" and standing(tab) == (morning, "1107.4 MWh")
  expect tab.texts(css(".problem b")) == ["Pickup in rough water"]
  expect tab.has_text(css(".problem"), "in 1.80 m waves") and on_offer(tab) == ["Redo"]
  tab.click(css("#forecast"))
  expect tab.texts(css("dialog li:has(.badge) :is(b, .badge)")) == [morning, "In use"]
  tab.click("Close")

  expect messages_of(tab, () => tab.click("Redo")) == ["The forecast is now “Slip”."]
  expect standing(tab) == ("Slip", "207.8 MWh")
  tab.click("Undo")
  tab.reload()
  expect standing(tab) == (morning, "1107.4 MWh") and on_offer(tab) == []
}

fn step(tab: BrowserTab, button: Str, by_keys: Bool) {
  if not by_keys { return tab.click(button) }
  tab.press(if button == "Undo" { "ctrl+z" } else { "ctrl+shift+z" })
}

test "a forecast takes its turn among the edits, by the buttons or the keys" {
  set_time_limit(120s)
  by_keys = each(false, true)
  afternoon = "Sunday 15:00 bulletin"
  tab = open_tab("/")
  tab.click(css("#bar-8"))
  tab.type("Finishes", "16:45")
  expect standing(tab) == (morning, "1291.6 MWh")
  use_bulletin(tab, "15:00")
  tab.click(css("#day-thursday"))
  expect standing(tab) == (afternoon, "1434.7 MWh") and tab.count(css(".problem")) == 3
  tab.press_in(css(".bar", showing: "Blade repair"), "delete")
  expect standing(tab) == (afternoon, "1418.9 MWh") and tab.count(css(".problem")) == 1

  expect messages_of(tab, () => step(tab, "Undo", by_keys)) == []
  expect standing(tab) == (afternoon, "1434.7 MWh") and tab.count(css(".bar")) == 2
  tab.click(css("#day-tuesday"))
  for (lost, finish) in [("1291.6 MWh", "16:45"), ("1107.4 MWh", "17:45")] {
    step(tab, "Undo", by_keys)
    expect standing(tab) == (morning, lost)
    expect tab.name_of(css("#bar-8")) == "C3 Cooling pump swap, Delta, 13:15–{finish}"
  }

  expect on_offer(tab) == ["Redo"]
  for (name, lost) in [(morning, "1291.6"), (afternoon, "1434.7"), (afternoon, "1418.9")] {
    step(tab, "Redo", by_keys)
    expect standing(tab) == (name, "{lost} MWh")
  }

  expect on_offer(tab) == ["Undo"]
}

test "Undo withdraws a day that the older forecast breaks, and says so" {
  tab = open_tab("/")
  use_bulletin(tab, "15:00")
  tab.click("Issue Tuesday")
  expect messages_of(tab, () => tab.click("Undo"))
    == ["Approval is withdrawn from Tuesday.", "The forecast is now “{morning}”."]
  expect tab.texts(css(".approval")) == ["Revision 1 was withdrawn by the {morning}."]
  expect messages_of(tab, () => tab.click("Redo"))
    == ["The forecast is now “Sunday 15:00 bulletin”."]
  expect tab.texts(css(".week .status"))[..2] == ["Issued", "Issue again"]
}

test "Undo doesn't give back an approval that the forecast withdrew" {
  tab = open_tab("/")
  tab.click(css("#day-thursday"))
  tab.click("Issue Thursday")
  use_own_forecast(tab, "Slip", slip)
  expect messages_of(tab, () => tab.click("Undo")) == ["The forecast is now “{morning}”."]
  expect tab.texts(css("#day-thursday .status, .approval"))
    == ["Issue again", "Revision 1 was withdrawn by the Slip."]
  tab.click("Issue Thursday")
  expect tab.is_visible("Issued as revision 2.")
}
