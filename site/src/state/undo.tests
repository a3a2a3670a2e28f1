// Undo and Redo, of edits and of forecasts.
import random { Rng }
import test_tabs { BrowserTab, css, open_tab }
import ../reading { messages_of, saved_week }
import ../rules/plan { Plan }
import ../rules/weather { Weather }
import ../steps {
  be_under_bulletin, close_as_offered, issue_thursday, slip, start_over, use_bulletin,
  use_own_forecast,
}
import ./desk { Screen }

with test_tabs

const morning = "Sunday 06:00 bulletin"

// The forecast's name and the lost generation. It leaves the page on the Planner.
fn standing(tab: BrowserTab) -> (Text, Text) {
  tab.click("Lost generation")
  lost = tab.texts(css("td b"))[0]
  tab.click("Planner")
  (tab.texts(css("#forecast"))[0], lost)
}

fn uncovered(tab: BrowserTab) -> Text { tab.texts(css(".day:has(.no-swell) b")).join(", ") }

fn on_offer(tab: BrowserTab) -> List<Text> {
  ["Undo", "Redo"].filter(button => tab.is_enabled(button)).map(button => "{button}")
}

test "Undo takes back a slip, and the result is saved" {
  tab = open_tab("/")
  use_own_forecast(tab, "Slip", slip)
  expect uncovered(tab) == "Tue 13, Wed 14, Thu 15, Fri 16, Sat 17, Sun 18"
  expect standing(tab) == ("Slip", "207.8 MWh")

  expect messages_of(tab, () => tab.click("Undo")) == ["The forecast is now “{morning}”."]
  expect uncovered(tab) == "" and standing(tab) == (morning, "1107.4 MWh")
  expect tab.texts(css(".problem b")) == ["Pickup in rough water"]
  expect tab.has_text(css(".problem"), "in 1.80 m waves") and on_offer(tab) == ["Redo"]
  tab.click(css("#forecast"))
  expect tab.texts(css("dialog li:has(.badge) :is(b, .badge)")) == [morning, "In use"]
  tab.click("Close")

  expect messages_of(tab, () => tab.click("Redo")) == ["The forecast is now “Slip”."]
  expect standing(tab) == ("Slip", "207.8 MWh")
  tab.click("Undo")
  tab.reload()
  expect standing(tab) == (morning, "1107.4 MWh") and on_offer(tab) == []
}

fn step(tab: BrowserTab, button: Str, by_keys: Bool) {
  if not by_keys { return tab.click(button) }
  tab.press(if button == "Undo" { "ctrl+z" } else { "ctrl+shift+z" })
}

test "a forecast takes its turn among the edits, by the buttons or the keys" {
  set_time_limit(120s)
  by_keys = each(false, true)
  afternoon = "Sunday 15:00 bulletin"
  tab = open_tab("/")
  tab.click(css("#bar-8"))
  tab.type("Finishes", "16:45")
  expect standing(tab) == (morning, "1291.6 MWh")
  use_bulletin(tab, "15:00")
  tab.click(css("#day-thursday"))
  expect standing(tab) == (afternoon, "1434.7 MWh") and tab.count(css(".problem")) == 3
  tab.press_in(css(".bar", showing: "Blade repair"), "delete")
  expect standing(tab) == (afternoon, "1418.9 MWh") and tab.count(css(".problem")) == 1

  expect messages_of(tab, () => step(tab, "Undo", by_keys)) == []
  expect standing(tab) == (afternoon, "1434.7 MWh") and tab.count(css(".bar")) == 2
  tab.click(css("#day-tuesday"))
  for (lost, finish) in [("1291.6 MWh", "16:45"), ("1107.4 MWh", "17:45")] {
    step(tab, "Undo", by_keys)
    expect standing(tab) == (morning, lost)
    expect tab.name_of(css("#bar-8")) == "C3 Cooling pump swap, Delta, 13:15–{finish}"
  }

  expect on_offer(tab) == ["Redo"]
  for (name, lost) in [(morning, "1291.6"), (afternoon, "1434.7"), (afternoon, "1418.9")] {
    step(tab, "Redo", by_keys)
    expect standing(tab) == (name, "{lost} MWh")
  }

  expect on_offer(tab) == ["Undo"]
}

test "Undo withdraws a day that the older forecast breaks, and says so" {
  tab = open_tab("/")
  use_bulletin(tab, "15:00")
  tab.click("Issue Tuesday")
  expect messages_of(tab, () => tab.click("Undo"))
    == ["Approval is withdrawn from Tuesday.", "The forecast is now “{morning}”."]
  expect tab.texts(css(".approval")) == ["Revision 1 was withdrawn by the {morning}."]
  expect messages_of(tab, () => tab.click("Redo"))
    == ["The forecast is now “Sunday 15:00 bulletin”."]
  expect tab.texts(css(".week .status"))[..2] == ["Issued", "Issue again"]
}

test "Undo doesn't give back an approval that the forecast withdrew" {
  tab = open_tab("/")
  issue_thursday(tab)
  use_own_forecast(tab, "Slip", slip)
  expect messages_of(tab, () => tab.click("Undo")) == ["The forecast is now “{morning}”."]
  expect tab.texts(css("#day-thursday .status, .approval"))
    == ["Issue again", "Revision 1 was withdrawn by the Slip."]
  tab.click("Issue Thursday")
  expect tab.is_visible("Issued as revision 2.")
}

// Lines for every six hours of April, from one day and hour.
fn six_hourly(day: Int, hour: Int, count: Size, readings: Str) -> List<Text> {
  List.filled_by(count, i => {
    hours = hour + 6 * i
    "2027-04-{day + hours / 24} {(hours % 24).zero_pad(2)}:00, {readings}"
  })
}

test "Undo gives back each hour's reading, and each hour's lack of one" {
  set_time_limit(120s)
  tab = open_tab("/")
  close_as_offered(tab)
  expect (standing(tab), uncovered(tab)) == ((morning, "900.0 MWh"), "Mon 19")
  use_own_forecast(tab, "First", six_hourly(19, 0, 5, "1, 8"))
  expect (standing(tab), uncovered(tab)) == (("First", "1013.4 MWh"), "")
  use_own_forecast(tab, "Second", six_hourly(13, 12, 7, "1.2, 10"))
  expect standing(tab) == ("Second", "440.3 MWh")
  expect uncovered(tab) == "Thu 15, Fri 16, Sat 17, Sun 18, Mon 19"
  tab.click("Undo")
  expect (standing(tab), uncovered(tab)) == (("First", "1013.4 MWh"), "")
  tab.click("Undo")
  expect (standing(tab), uncovered(tab)) == ((morning, "900.0 MWh"), "Mon 19")
  expect on_offer(tab) == ["Redo"]
}

test "a trial is a step only once it's made the forecast" {
  tab = open_tab("/")
  tab.type("Try the weather early", "3")
  expect on_offer(tab) == []
  tab.click("Make it the forecast")
  expect standing(tab) == ("{morning}, 3 h early", "1167.6 MWh")
  tab.type("Try the weather early", "2")
  tab.click("Make it the forecast")
  expect standing(tab) == ("{morning}, 5 h early", "1223.2 MWh")
  tab.click("Undo")
  expect standing(tab) == ("{morning}, 3 h early", "1167.6 MWh")
  tab.click("Undo")
  expect standing(tab) == (morning, "1107.4 MWh")
  tab.type("Try the weather early", "1")
  expect on_offer(tab) == ["Redo"]
}

test "a new forecast empties Redo, but one that's refused or changes nothing is no step" {
  tab = open_tab("/")
  use_bulletin(tab, "12:00")
  expect standing(tab) == ("Sunday 12:00 bulletin", "1175.8 MWh")
  tab.click("Undo")
  use_own_forecast(tab, "Slip", slip[..1])
  expect tab.is_visible("A forecast needs at least 2 lines.")
  tab.click("Close")
  expect on_offer(tab) == ["Redo"]
  for _ in 0..2 {
    use_own_forecast(tab, "Slip", slip)
    expect on_offer(tab) == ["Undo"]
  }

  tab.click("Undo")
  expect standing(tab) == (morning, "1107.4 MWh") and on_offer(tab) == ["Redo"]
}

// Using it again drops Monday's hours from what's saved, which she can't see.
test "the same forecast changes nothing after a closing either, and leaves Redo alone" {
  tab = open_tab("/")
  use_own_forecast(tab, "Slip", slip)
  close_as_offered(tab)
  tab.press_in(css("#bar-5"), "right")
  tab.click("Undo")
  use_own_forecast(tab, "Slip", slip)
  expect on_offer(tab) == ["Redo"]
  expect messages_of(tab, () => tab.click("Redo")) == [] and on_offer(tab) == ["Undo"]
}

test "closing a day and starting over each empty Undo of its forecasts" {
  tab = open_tab("/")
  use_bulletin(tab, "15:00")
  close_as_offered(tab)
  expect on_offer(tab) == [] and tab.texts(css("#forecast")) == ["Sunday 15:00 bulletin"]
  use_bulletin(tab, "12:00")
  expect on_offer(tab) == ["Undo"]
  start_over(tab)
  expect on_offer(tab) == [] and tab.texts(css("#forecast")) == [morning]
}

// A button that has just been greyed out still has the focus, and mustn't swallow the keys.
test "the buttons and the keys work on every screen, and after each other" {
  set_time_limit(120s)
  tab = open_tab("/")
  tab.resize(1440, 900)
  for screen in Screen.all {
    tab.click(screen.label)
    use_own_forecast(tab, "Slip", slip)
    for by_keys in [true, false, true] {
      step(tab, "Undo", by_keys)
      expect tab.texts(css("#forecast")) == [morning]
      step(tab, "Redo", by_keys)
      expect tab.texts(css("#forecast")) == ["Slip"]
    }

    tab.click("Undo")
  }
}

test "the keys work straight after a trial is made the forecast, and from the slider" {
  tab = open_tab("/")
  tab.type("Try the weather early", "3")
  tab.click("Make it the forecast")
  tab.press("ctrl+z")
  expect tab.texts(css("#forecast")) == [morning]
  tab.press_in("Try the weather early", "ctrl+shift+z")
  expect tab.texts(css("#forecast")) == ["{morning}, 3 h early"]
}

test "the message for a long name fits a phone" {
  set_time_limit(120s)
  tab = open_tab("/")
  tab.resize(390, 800)
  use_own_forecast(tab, "W".repeat(120), slip)
  tab.click("Undo")
  expect messages_of(tab, () => tab.click("Redo")).size == 1
  box = tab.bounding_box(css("[data-kind]"))
  expect 0.0 <= box.x and box.x + box.width <= 390.0
  expect not tab.overflows_horizontally(css("[data-kind]"))
}

test "Undo reaches back exactly 200 changes" {
  set_time_limit(300s)
  tab = open_tab("/")
  tab.press_in(css("#bar-5"), "right")
  tab.focus(css("#bar-6"))
  for _ in 0..100 {
    for press in ["left", "right"] { tab.press(press) }
  }

  for _ in 0..199 { tab.press("ctrl+z") }
  expect tab.name_of(css("#bar-6")) == "C1 Transformer test, Bravo, 08:25–11:55"
  tab.click("Undo")
  expect tab.is_disabled("Undo")
  expect tab.name_of(css("#bar-6")) == "C1 Transformer test, Bravo, 08:30–12:00"
  expect tab.name_of(css("#bar-5")) == "B3 Gearbox inspection, Alpha, 08:35–12:35"
}

// All that Undo is to give back: the plan, the forecast's name, and a fortnight of its hours.
data Sight { plan: Plan, name: Text, readings: List<Weather?> }

fn saved_sight(tab: BrowserTab) -> Sight {
  saved = saved_week(tab)
  from = saved.plan.first_day.first_hour()
  readings = List.filled_by(14 * 24, hour => saved.forecast.reading(from + hour))
  Sight { plan: saved.plan, name: saved.forecast.label(), readings }
}

// There are few enough forecasts that one is often used twice running.
fn make_some_change(tab: BrowserTab, edit rng: Rng) {
  match rng.below(8) {
    0..=1 => tab.press_in(css("#bar-9"), if rng.chance(0.5) { "left" } else { "right" })
    2 => be_under_bulletin(tab, if rng.chance(0.5) { "06:00" } else { "15:00" })
    3..=5 => {
      day = if rng.chance(0.7) { 16 } else { 18 }
      use_own_forecast(tab, "Site", ["2027-04-{day} 00:00, 1, 8", "2027-04-{day} 06:00, 2, 9"])
    }
    6 => {
      tab.type("Try the weather early", "1")
      tab.click("Make it the forecast")
    }
    else => if tab.is_visible("Issue Thursday") and tab.is_enabled("Issue Thursday") {
      tab.click("Issue Thursday")
    }
  }
}

test "Undo and Redo walk a plain list of all that she has seen, one change at a time" {
  set_time_limit(300s)
  var rng = random.new(each(0..3))
  tab = open_tab("/")
  issue_thursday(tab)
  var seen: List<Sight> = [saved_sight(tab)], at = 0
  for turn in 0..40 {
    if turn == 15 {
      close_as_offered(tab)
      tab.click(css("#day-thursday"))
      (seen, at) = ([saved_sight(tab)], 0)
    }

    match rng.below(10) {
      0..=2 => {
        tab.press("ctrl+z")
        at = max(0, at - 1)
      }
      3..=4 => {
        tab.press("ctrl+shift+z")
        at = min(seen.size - 1, at + 1)
      }
      else => {
        make_some_change(tab, edit rng)
        if saved_sight(tab) != seen[at] {
          at += 1
          seen = seen[..at] + [saved_sight(tab)]
        }
      }
    }

    expect saved_sight(tab) == seen[at] and tab.texts(css("#forecast")) == [seen[at].name]
    expect (tab.is_enabled("Undo"), tab.is_enabled("Redo")) == (at > 0, at < seen.size - 1)
  }

  for earlier in reverse seen[..at] {
    tab.click("Undo")
    expect saved_sight(tab) == earlier
  }
}
