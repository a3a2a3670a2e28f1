import json
import test_tabs { BrowserTab, css, open_tab }
import ../rules/example { example_week }
import ../rules/helpers { mon }
import ../rules/pasting { read_forecast }
import ../rules/week { SavedWeek }
import ../steps { close_as_offered, rising_sea, start_over, use_bulletin, use_own_forecast }

with test_tabs

fn newest(tab: BrowserTab) -> List<Text> {
  tab.click("Log")
  tab.texts(css("tbody tr:first-child :is(.date, .standing, li)"))
}

const mondays_visits: List<Text> = [
  "A2 Converter fault, Bravo, 08:00–12:00",
  "A3 Annual service, Charlie, 08:30–13:40",
  "B1 Pitch ram leak, Delta, 09:00–14:00",
]

test "the Log is empty until a day is closed, and then has its status, visits and needs" {
  tab = open_tab("/")
  tab.click("Log")
  expect tab.is_visible("No day has been closed yet.")
  close_as_offered(tab)
  tab.reload()
  found = newest(tab)
  expect found[..2] == ["Monday 12 April 2027", "Issued as revision 1."]
    and found[2..5] == mondays_visits
  expect found[5..]
    == ["A2 Converter fault: none", "A3 Annual service: 5 h 50 min", "B1 Pitch ram leak: none"]
}

test "a record outlasts its job, a new forecast and starting over" {
  tab = open_tab("/")
  tab.click("Close Monday")
  tab.type("A2 Converter fault", "1 h 30 min")
  tab.click("Close the day")
  record = newest(tab)
  expect record.has(mondays_visits[0]) and record.has("A2 Converter fault: 1 h 30 min")
  for button in ["Jobs", "Delete A2 Converter fault"] { tab.click(button) }
  expect newest(tab) == record
  use_bulletin(tab, "18:00")
  expect newest(tab) == record
  start_over(tab)
  expect newest(tab) == record
}

test "a day that had lapsed, or been withdrawn, is logged so" {
  is_withdrawn = each(true, false)
  tab = open_tab("/")
  tab.click(css("#day-monday"))
  tab.click(css("#bar-1"))
  tab.type("Finishes", "11:45")
  if is_withdrawn {
    tab.click("Issue Monday")
    use_bulletin(tab, "18:00")
  }

  close_as_offered(tab)
  expect newest(tab)[1]
    == if is_withdrawn {
      "Revision 2 was withdrawn by the Sunday 18:00 bulletin."
    } else {
      "Changed since revision 1, and not issued again."
    }
}

test "the Log tells a forecast named “current rules” from the rules themselves" {
  is_saved_as_issued = each(false, true)
  tab = open_tab("/")
  if is_saved_as_issued {
    forecast = read_forecast("current rules", rising_sea.join("\n"), mon)
    tab.store(:local, "week", json.encode(SavedWeek { ..example_week().stand_in(), forecast }))
  } else {
    use_own_forecast(tab, "current rules", rising_sea)
  }

  tab.reload()
  close_as_offered(tab)
  tab.reload()
  tab.click("Log")
  expect tab.texts(css("td .standing")) == [
    if is_saved_as_issued {
      "Revision 1 was withdrawn, since today's rules don't allow it."
    } else {
      "Revision 1 was withdrawn by the current rules."
    },
  ]
}

test "nineteen days on it's May, with no bulletins, and starting over doesn't go back" {
  set_time_limit(300s)
  tab = open_tab("/")
  tab.click("Log")
  for _ in 0..19 { close_as_offered(tab) }
  tab.click(css("#forecast"))
  expect tab.count(css("dialog li")) == 0 and tab.is_visible("Use this forecast")
  tab.click("Close")
  for is_afresh in [false, true] {
    if is_afresh { start_over(tab) }
    expect newest(tab) == ["Friday 30 April 2027", "A draft, never issued.", "No visits", "–"]
    expect tab.count(css(".date")) == 19
      and tab.texts(css(".date")).last() == "Monday 12 April 2027"
    expect tab.texts(css(".week b")).join(", ") == "Sat 1, Sun 2, Mon 3, Tue 4, Wed 5, Thu 6, Fri 7"
    tab.click("Planner")
    expect tab.texts(css("h1")) == ["Saturday 1 May 2027"]
  }

  tab.click("Jobs")
  expect tab.count(css("td .name")) == 12 and tab.count(css(".share")) == 0
}

test "a long Log is in pages, which reach back to the first day" {
  var week = example_week()
  for _ in 0..30 {
    expect week.close(copy week.plan.first_day, week.offered_needs())
  }

  tab = open_tab("/")
  tab.store(:local, "week", json.encode(week))
  expect newest(tab)[0] == "Tuesday 11 May 2027"
  tab.click("Next page")
  expect tab.texts(css(".date")).last() == "Monday 12 April 2027"
}

test "no record is cut off, at any width" {
  tab = open_tab("/")
  for _ in 0..2 { close_as_offered(tab) }
  tab.click("Log")
  for width in [1440, 800, 390] {
    tab.resize(width, 900)
    expect not tab.overflows_horizontally(css("html, td"))
    expect tab.bounding_boxes(css(".visits")).all(box => box.width > 200.0)
  }
}
