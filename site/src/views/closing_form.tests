import test_tabs { BrowserTab, css, open_tab }
import ../steps { close_as_offered, issue_tuesday, use_bulletin, use_own_forecast }

with test_tabs

const mondays_jobs: List<Text> = ["A2 Converter fault", "A3 Annual service", "B1 Pitch ram leak"]

const from_tuesday: List<Text> = [
  "Tue 13", "Wed 14", "Thu 15", "Fri 16", "Sat 17", "Sun 18", "Mon 19",
]

// In minutes, where "" is none.
fn offers(tab: BrowserTab) -> List<Text> {
  tab.click("Close Monday")
  expect tab.texts(css(".need span")) == mondays_jobs
  offered = mondays_jobs.map(job => tab.value(job))
  tab.click("Cancel")
  offered
}

fn card(tab: BrowserTab, weekday: Str) -> List<Text> {
  tab.texts(css("#day-{weekday} :is(b, small, .status)"))
}

fn lost(tab: BrowserTab) -> Text {
  tab.click("Lost generation")
  tab.texts(css("td b"))[0]
}

test "closing Monday as it's offered rolls the days on, and leaves Tuesday issued" {
  tab = open_tab("/")
  issue_tuesday(tab)
  expect offers(tab) == ["", "350", ""] and tab.is_enabled("Undo")
  close_as_offered(tab)
  for _ in 0..2 {
    expect tab.texts(css(".week b")) == from_tuesday and tab.is_disabled("Undo")
    tab.click(css("#day-tuesday"))
    expect tab.is_visible("Issued as revision 1.") and tab.count(css(".bar")) == 5
    expect card(tab, "monday") == ["Mon 19", "0 visits", "No sailing"]
    tab.click("Jobs")
    expect tab.count(css("td .name")) == 10
    expect tab.texts(css("th"))[5..12] == ["Tue", "Wed", "Thu", "Fri", "Sat", "Sun", "Mon"]
    expect tab.texts(css("td"))[13..19]
      == ["A3 Annual service", "Mechanical", "Running", "5 h 50 min", "–", "5 h 50 min"]
    expect lost(tab) == "1084.2 MWh" and tab.has_text(css("#left-out"), "leaves out Monday 19,")
    tab.reload()
  }
}

fn report_overrun(tab: BrowserTab) {
  tab.click("Close Monday")
  expect tab.texts(css("#closing-changes")) == ["No other day's visits will change."]
  tab.type("A2 Converter fault", "1 h 30 min")
  tab.type("A3 Annual service", "None")
  expect tab.texts(css("#closing-changes")) == [
    "Tuesday 13 will change, since a job that needs no more work loses its visits. Tuesday will have to be issued again.",
  ]
}

test "an overrun stays on the list, and a job that's done early takes its later visit with it" {
  tab = open_tab("/")
  issue_tuesday(tab)
  saved = tab.stored(:local, "week")
  report_overrun(tab)
  tab.click("Cancel")
  expect tab.stored(:local, "week") == saved and tab.is_enabled("Undo")

  report_overrun(tab)
  tab.click("Close the day")
  expect tab.texts(css(".label:has(.fault) > *"))[..2] == ["A2", "stopped"]
  expect tab.texts(css("#backlog :is(b, small)"))[2..4]
    == ["A2 Converter fault", "1 h 30 min · Stopped"]
  expect card(tab, "tuesday") == ["Tue 13", "4 visits", "Issue again"]
  tab.click("Issue Tuesday")
  expect tab.is_visible("Issued as revision 2.") and lost(tab) == "1491.6 MWh"
}

test "the form takes off the day's hours only while it stands issued" {
  tab = open_tab("/")
  tab.click(css("#day-monday"))
  tab.click(css("#bar-1"))
  tab.type("Finishes", "11:45")
  expect offers(tab) == ["240", "660", "300"]
  tab.click("Issue Monday")
  expect offers(tab) == ["30", "350", ""]
  use_bulletin(tab, "18:00")
  expect offers(tab) == ["240", "660", "300"]
  close_as_offered(tab)
  expect tab.texts(css("h1")) == ["Tuesday 13 April 2027"]
}

test "a job can need none, or from half an hour to a day in steps of five minutes" {
  tab = open_tab("/")
  tab.click("Close Monday")
  choices = tab.texts(css(".need:first-of-type option"))
  expect choices[..3] == ["None", "30 min", "35 min"] and choices.last() == "24 h"
  expect choices.size == 284
}

const site_forecast: List<Text> = [
  "2027-04-19 00:00, 0.8, 6",
  "2027-04-19 06:00, 1.1, 7",
  "2027-04-19 12:00, 1.501, 9.5",
  "2027-04-19 18:00, 2, 12",
  "2027-04-20 00:00, 1, 8",
  "2027-04-20 06:00, 1, 8",
  "2027-04-20 12:00, 1, 8",
  "2027-04-20 18:00, 1, 8",
  "2027-04-21 00:00, 1, 8",
]

test "next Monday can be issued once she has a forecast for it, whose later hours wait" {
  set_time_limit(120s)
  tab = open_tab("/")
  issue_tuesday(tab)
  close_as_offered(tab)
  tab.click(css("#day-monday"))
  tab.click("Place A1 Bolt torque check on Monday")
  expect tab.name_of(css(".bar")) == "A1 Bolt torque check, Alpha, 08:00–11:00"
  expect ["Drop-off by", "Pickup by"].map(field => tab.value(field)) == ["kittiwake", "kittiwake"]
  expect tab.texts(css(".problem b")) == ["No forecast"]

  use_own_forecast(tab, "Monday 15:00 site forecast", site_forecast)
  expect card(tab, "tuesday") == ["Tue 13", "5 visits", "Issued"]
  tab.click("Issue Monday")
  tab.click("Sailing sheets")
  expect tab.texts(css(".paper header p")) == ["Monday 19 April 2027", "Issued Revision 1"]
  expect tab.texts(css(".paper dd")).last() == "Monday 15:00 site forecast"
  cells = tab.texts(css(".movements td"))
  expect cells[10..12] == ["1.23 m", "7.8 m/s"] and cells[16..18] == ["1.45 m", "9.1 m/s"]
  expect lost(tab) == "1303.5 MWh" and tab.count(css("#left-out")) == 0

  tab.click("Planner")
  tab.type("Try the weather early", "1")
  expect tab.texts(css("#trial .problem span"))
    == ["Alpha would cross at A1 at 11:00 in 1.53 m waves. Kittiwake's limit is 1.50 m."]
  tab.click("End the trial")
  close_as_offered(tab)
  expect card(tab, "tuesday") == ["Tue 20", "0 visits", "No sailing"]
  expect tab.count(css(".no-swell")) == 0 and card(tab, "monday") == ["Mon 19", "1 visit", "Issued"]
}

test "on a laptop, the button that closes a day shares a row with the tabs" {
  tab = open_tab("/")
  tab.resize(each(1200, 1366), 800)
  tabs = tab.bounding_box(css("[role=tablist]"))
  expect tab.bounding_box("Close Monday").y < tabs.y + tabs.height / 2.0
}
