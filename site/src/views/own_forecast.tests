import test_tabs { BrowserTab, css, open_tab }
import ../reading { line_of, messages_of, saved_week }
import ../rules/weather { Weather }
import ../steps { issue_thursday, paste_forecast, pick_bulletin, rising_sea, use_own_forecast }

with test_tabs

const times: List<Text> = [
  "12 12:00", "12 18:00", "13 00:00", "13 06:00", "13 12:00", "13 18:00", "14 00:00",
]

const seven_lines: List<Text> = times.map(time => "2027-04-{time}\t1\t8")

fn open_with_thursday_issued() -> BrowserTab {
  tab = open_tab("/")
  issue_thursday(tab)
  tab
}

test "a short forecast keeps the hours before it, and withdraws the day that it warned of" {
  tab = open_with_thursday_issued()
  drawn = (tab.texts(css(".bar")), line_of(tab, ".route.kittiwake"))
  paste_forecast(tab, "site forecast", seven_lines)
  expect tab.texts(css("#own-forecast .danger")) == ["This would withdraw Thursday."]
  tab.click("Use this forecast")
  expect tab.is_visible("Approval is withdrawn from Thursday.") and tab.count(css("dialog")) == 0
  expect tab.is_visible("Revision 1 was withdrawn by the site forecast.")
  expect (tab.texts(css(".bar")), line_of(tab, ".route.kittiwake")) == drawn
  expect tab.texts(css(".problem b")) == ["No forecast"]

  tab.reload()
  expect tab.texts(css("#forecast, .week .status"))[..5]
    == ["site forecast", "Issued", "Ready to issue", "No sailing", "Withdrawn"]
  tab.click(css("#day-monday"))
  tab.click("Sailing sheets")
  cells = tab.texts(css(".paper.kittiwake .movements td"))
  expect [cells[6], cells[10], cells[18], cells[22]] == ["07:45", "0.83 m", "12:00", "1.00 m"]
  tab.click("Lost generation")
  expect tab.texts(css("td b"))[0] == "407.6 MWh"
  expect tab.has_text(
    css("#left-out"),
    "leaves out Wednesday 14, Thursday 15, Friday 16, Saturday 17 and Sunday 18,",
  )

  tab.click(css("#forecast"))
  expect (tab.value("Forecast name"), tab.value("Forecast lines")) == ("", "")
  pick_bulletin(tab, "06:00")
  tab.click("Planner")
  tab.click(css("#day-thursday"))
  expect tab.texts(css("#day-thursday .status, .checks li"))[..2] == ["Issue again", "No clashes"]
  tab.click("Issue Thursday")
  expect tab.is_visible("Issued as revision 2.")
}

test "one warning and one message name all the days that a forecast withdraws" {
  tab = open_with_thursday_issued()
  paste_forecast(tab, "current rules", rising_sea)
  expect tab.texts(css("#own-forecast .danger")) == ["This would withdraw Monday and Thursday."]
  expect messages_of(tab, () => tab.click("Use this forecast"))
    == ["Approval is withdrawn from Monday and Thursday."]
}

fn expect_refusal(tab: BrowserTab, name: Str, lines: [Text], saying: Str) {
  saved = tab.stored(:local, "week")
  use_own_forecast(tab, name, lines)
  expect tab.texts(css("#own-forecast [role=alert]")).map(text => text.starts_with(saying))
    == [true]
  expect (tab.value("Forecast name"), tab.value("Forecast lines")) == (name, lines.join("\n"))
  expect tab.stored(:local, "week") == saved
  tab.click("Close")
}

test "a bad line refuses everything, gives its number, and keeps her text" {
  set_time_limit(120s)
  tab = open_with_thursday_issued()
  for third in [
    "2027-04-13 00:30\t1\t8",
    "2027-04-12 18:00\t1\t8",
    "2027-04-13 01:00\t1\t8",
    "2027-04-31 00:00\t1\t8",
    "2027-04-13 00:00\t-1\t8",
    "2027-04-13 00:00\t20.01\t8",
    "2027-04-13 00:00\t1",
  ] {
    var lines = seven_lines
    lines[2] = third
    expect_refusal(tab, "Site", lines, "Line 3: ")
    lines.insert(0, "")
    expect_refusal(tab, "Site", lines, "Line 4: ")
  }
}

const tabbed_second_line = "2027-04-12 06:00\t1.5\t8"

test "a line that has both commas and tabs is refused, so a decimal comma isn't misread" {
  first = each("2027-04-12 00:00\t1,5", "2027-04-12 00:00\t1,5\t", "2027-04-12 00:00, 1.5\t8")
  expect_refusal(open_with_thursday_issued(), "Site", [first, tabbed_second_line], "Line 1: ")
}

test "lines may differ in their separators, and a tab at either end is only space" {
  first = each("2027-04-12 00:00\t1.5\t8", "\t2027-04-12 00:00, 1.5, 8\t")
  tab = open_tab("/")
  use_own_forecast(tab, "Site", [first, tabbed_second_line])
  expect saved_week(tab).forecast.readings == List.filled(7, some(Weather { waves: 150, wind: 80 }))
}

test "one line, a blank name and last year's dates are refused too" {
  tab = open_with_thursday_issued()
  expect_refusal(tab, "Site", seven_lines[..1], "A forecast needs at least 2 lines.")
  expect_refusal(tab, "   ", seven_lines, "Give the forecast a name.")
  expect_refusal(
    tab,
    "Site",
    seven_lines.map(line => line.replace("2027", "2026")),
    "None of its hours is on the days shown.",
  )
}

test "her text outlasts the dialog, and a refusal goes once she starts to mend it" {
  tab = open_tab("/")
  paste_forecast(tab, "", seven_lines)
  tab.press("escape")
  tab.click(css("#forecast"))
  expect tab.value("Forecast lines") == seven_lines.join("\n")
  tab.click("Use this forecast")
  expect tab.is_visible("Give the forecast a name.")
  tab.type("Forecast name", "Site")
  expect not tab.is_visible("Give the forecast a name.")
}

test "no name makes her forecast pass for a bulletin, or for the rules" {
  name = each("Sunday 06:00 bulletin", "current rules")
  tab = open_with_thursday_issued()
  use_own_forecast(tab, name, seven_lines)
  tab.reload()
  tab.click(css("#day-thursday"))
  expect tab.is_visible("Revision 1 was withdrawn by the {name}.")
  tab.click(css("#forecast"))
  expect not tab.is_visible("In use")
  pick_bulletin(tab, "06:00")
  tab.click(css("#forecast"))
  expect tab.is_visible("In use")
}

test "a long name pushes nothing off a phone" {
  tab = open_with_thursday_issued()
  tab.resize(390, 800)
  paste_forecast(tab, "W".repeat(120), seven_lines)
  expect not tab.overflows_horizontally(css("dialog"))
  tab.click("Use this forecast")
  expect not tab.overflows_horizontally(css("html"))
  tab.click(css("#day-monday"))
  tab.click("Sailing sheets")
  expect not tab.overflows_horizontally(css("html"))
}
