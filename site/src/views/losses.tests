// The figures here were worked out separately, from the bulletin's formula and the example's times.
import test_tabs { BrowserTab, css, open_tab }
import ../rules/helpers { lacking, steady }
import ../staging { open_under }
import ../steps { close_as_offered, issue_tuesday }

with test_tabs

fn cells(tab: BrowserTab, row: Int) -> List<Text> { tab.texts(css("td"))[row * 5..row * 5 + 4] }

test "the example's losses are shown in all, by turbine, and against doing nothing" {
  tab = open_tab("/")
  tab.click("Lost generation")
  expect cells(tab, 0) == ["This plan", "1107.4 MWh", "", "Tuesday"]
  expect cells(tab, 1) == ["No work at all", "2311.8 MWh", "1204.4 MWh more", "None"]
  expect tab.texts(css(".figure")).join(" ")
    == "0.0 18.1 20.4 1.3 16.8 462.4 234.0 0.0 4.7 232.7 54.9 62.1"
  expect tab.attribute(css("polyline.current"), "points")?.ends_with(" 168,52.10") == true
}

test "a kept plan is compared with a changed one, and can be brought back" {
  tab = open_tab("/")
  tab.click(css("#bar-5"))
  tab.click("Lost generation")
  tab.click("Keep this plan to compare")
  expect tab.is_disabled("Keep this plan to compare") and cells(tab, 1)[2] == "The same"
  tab.click("Planner")
  tab.type("Finishes", "13:30")
  tab.reload()
  tab.click("Lost generation")
  expect cells(tab, 0)[1] == "909.5 MWh"
  expect cells(tab, 1) == ["Kept plan 1", "1107.4 MWh", "197.9 MWh more", "Tuesday"]
  tab.click("Keep this plan to compare")
  tab.click("Switch to kept plan 1")
  tab.click("Discard kept plan 1")
  tab.click("Discard it")
  expect cells(tab, 1) == ["Kept plan 2", "909.5 MWh", "197.9 MWh less", "Tuesday"]
}

test "a kept plan neither counts nor revives a job that has been deleted" {
  tab = open_tab("/")
  tab.click("Lost generation")
  tab.click("Keep this plan to compare")
  tab.click("Jobs")
  tab.click("Delete C3 Cooling pump swap")
  tab.click("Lost generation")
  expect cells(tab, 1) == ["Kept plan 1", "1052.5 MWh", "The same", "None"]
  tab.click("Switch to kept plan 1")
  expect tab.texts(css("#day-tuesday small")) == ["4 visits"]
}

test "the bars are to scale, and the figures follow a trial of the weather" {
  tab = open_tab("/")
  tab.click("Lost generation")

  // B2 is stopped all week, and B1 would lose half as much if it were left.
  narrow = tab.bounding_boxes(css(".turbine:nth-of-type(n+5) .current"))
  wide = tab.bounding_boxes(css(".turbine:nth-of-type(n+5) .no_work"))
  expect (wide[0].width / wide[1].width).to_fixed(2) == "0.50"
  expect (narrow[0].width / wide[1].width).to_fixed(3) == (16.8 / 462.4).to_fixed(3)
  tab.type("Try the weather early", "6")
  expect tab.texts(css("h1")) == ["Lost generation, if the weather is 6 h early"]
  expect cells(tab, 0)[1] == "1250.9 MWh"
}

test "kept plans that can't be read are owned up to" {
  tab = open_tab("/")
  tab.click("Lost generation")
  notice = "The kept plans couldn't be read, so they're left out."
  expect not tab.is_visible(notice)
  tab.store(:local, "kept-plans", "not a shelf")
  expect tab.is_visible(notice)
}

test "switching to a kept plan doesn't lose the one that was being worked on" {
  tab = open_tab("/")
  for button in ["Lost generation", "Keep this plan to compare", "Planner"] { tab.click(button) }
  tab.click(css("#bar-5"))
  tab.type("Finishes", "13:30")
  for button in ["Lost generation", "Switch to kept plan 1"] { tab.click(button) }
  tab.reload()
  tab.click("Lost generation")
  expect cells(tab, 2)[..2] == ["Kept plan 2", "909.5 MWh"]
}

test "any switch can be switched back after a reload, and a plan is only ever kept once" {
  tab = open_tab("/")
  for button in ["Lost generation", "Keep this plan to compare", "Planner"] { tab.click(button) }
  match each("move", "remove", "place", "new job") {
    "move" => tab.press_in(css("#bar-5"), "right")
    "remove" => tab.press_in(css("#bar-5"), "delete")
    "place" => tab.click("Place A1 Bolt torque check on Tuesday")
    else => {
      for button in ["Jobs", "New job"] { tab.click(button) }
      tab.type("What needs doing", "Paint")
      for button in ["Add the job", "Place A1 Paint on Friday"] { tab.click(button) }
    }
  }

  worked_on = tab.stored(:local, "week")
  for number in [1, 2, 1, 2] {
    tab.reload()
    for button in ["Lost generation", "Switch to kept plan {number}"] { tab.click(button) }
    expect (tab.stored(:local, "week") == worked_on) == (number == 2)
    expect tab.count(css("td"), showing: "Kept plan") == 2
  }
}

test "the days that aren't covered are left out, and named" {
  tab = open_under(lacking([24, 150], steady(wind: 120)))
  tab.click("Lost generation")
  expect tab.texts(css("#left-out"))
    == ["This leaves out Monday 12, Tuesday 13 and Sunday 18, which the forecast doesn't cover."]

  // Left alone, three turbines are stopped and four are at half power, for four days at 8 MW.
  expect cells(tab, 1)[1] == "{5 * 8 * 96}.0 MWh"
  whole = open_under(steady())
  whole.click("Lost generation")
  expect whole.count(css("#left-out")) == 0
}

test "a kept plan loses the closed day, and keeps its other visits on their dates" {
  tab = open_tab("/")
  for button in ["Lost generation", "Keep this plan to compare"] { tab.click(button) }
  issue_tuesday(tab)
  close_as_offered(tab)
  tab.reload()
  for button in ["Lost generation", "Switch to kept plan 1", "Planner"] { tab.click(button) }
  tab.click(css("#day-tuesday"))
  expect tab.name_of(css("#bar-8")) == "C3 Cooling pump swap, Delta, 13:15–17:45"
  expect tab.texts(css(".week small")).map(text => "{text.cut(' ').0}").join(" ") == "5 0 2 0 0 0 0"
  tab.click(css("#bar-4"))
  expect tab.is_visible("Mechanical. 5 h 50 min placed of 5 h 50 min.")
}
