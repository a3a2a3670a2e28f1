import test_tabs { BrowserTab, css, open_tab }
import ../reading { line_of }

with test_tabs

fn open_gearbox() -> BrowserTab {
  tab = open_tab("/")
  tab.click(css("#bar-5"))
  tab
}

test "stretching the gearbox inspection says who now waits, and leaves the old line dotted" {
  tab = open_gearbox()
  expect tab.is_visible("Gearbox. 4 h placed of 5 h.")
  expect tab.is_visible("Nobody's wait has changed.")
  tab.type("Finishes", "13:30")
  expect tab.texts(css(".knock-ons p")) == [
    "Alpha waits 40 min less aboard, and is ashore at 14:55, not 14:35.",
    "Charlie waits 20 min longer for its pickup, and is ashore at 14:55, not 14:35.",
  ]
  tab.type("Finishes", "15:00")
  expect tab.texts(css(".knock-ons .warning"))
    == ["Charlie waits 1 h 35 min longer aboard, and is ashore at 16:10, not 14:35."]
  expect line_of(tab, ".earlier.kittiwake").ends_with("14:35 port")
}

test "a team with no pickup is stranded, which stops a day that has no clashes" {
  tab = open_tab("/")
  tab.click(css("#day-monday"))
  tab.click(css("#bar-1"))
  tab.type("Pickup by", "No boat")
  expect tab.texts(css(".checks li")) == ["No clashes", "Not everyone ends ashore"]
  expect tab.is_visible("Bravo ends the day on A2, since no boat picks it up.")
  expect tab.is_visible("Stranded: no pickup") and tab.texts(css(".left-behind")) == ["A2"]
  expect tab.is_visible("Changed since revision 1, so it's no longer approved.")
  expect tab.is_disabled("Issue Monday")
  tab.type("Pickup by", "Fulmar")
  tab.click("Issue Monday")
  expect tab.is_visible("Issued as revision 2.")
}

test "the wrong team lacks the skill, and a new start keeps the length" {
  tab = open_gearbox()
  tab.type("Team", "Bravo")
  expect tab.is_visible("Nobody in Bravo is trained for the gearbox work on B3.")
  tab.type("Starts", "14:00")
  expect tab.name_of(css("#bar-5")) == "B3 Gearbox inspection, Bravo, 14:00–18:00"
  expect tab.value("Finishes") == "{18 * 60}"
}

test "splitting the late job clears Tuesday, and puts the rest on Friday" {
  tab = open_tab("/")
  tab.click(css(".problem"))
  tab.click("Split")
  tab.click("Half to Friday")
  expect tab.is_visible("Moved 2 h 15 min of C3 Cooling pump swap to Friday.")
  expect tab.is_visible("Mechanical. 4 h 30 min placed of 4 h 30 min.")
  expect tab.is_enabled("Issue Tuesday")
  tab.click(css("#day-friday"))
  expect tab.name_of(css(".bar")) == "C3 Cooling pump swap, Delta, 13:15–15:30"
}

test "the page follows a visit to another day, where it can be removed" {
  tab = open_gearbox()
  tab.type("Day", "Sun 18")
  expect tab.texts(css("h1")) == ["Sunday 18 April 2027"] and tab.count(css(".bar")) == 1
  tab.click("Remove visit")
  expect tab.count(css(".bar")) == 0 and tab.count(css("#inspector")) == 0
}

test "Escape closes a visit, and Delete removes one" {
  tab = open_gearbox()
  tab.press("escape")
  expect tab.count(css("#inspector")) == 0
  tab.press_in(css("#bar-5"), "delete")
  expect tab.count(css(".bar")) == 4
}

test "a team that's given the day off isn't confused with one that's stranded" {
  tab = open_gearbox()
  tab.type("Pickup by", "No boat")
  expect tab.texts(css(".knock-ons .warning")) == ["Alpha is stranded on B3."]
  tab.type("Team", "Delta")
  expect tab.texts(css(".knock-ons p"))[0] == "Alpha now stays ashore."
}

test "starting the gearbox inspection earlier says who has to sail early and sit aboard" {
  tab = open_gearbox()
  tab.type("Starts", "07:00")
  tab.type("Finishes", "12:30")

  // Kittiwake sails at 05:50 and not 06:45, and Charlie's drop-off is still at 07:30.
  expect tab.texts(css(".knock-ons .warning")) == ["Charlie waits 55 min longer aboard."]
}
