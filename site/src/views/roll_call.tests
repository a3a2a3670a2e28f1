import test_tabs { css, open_tab }
import ../reading { hours_of, point_at }
import ../rules/helpers { at, mon }
import ../staging { booked, open_day }
import ../steps { use_own_forecast }

with test_tabs

test "the roll call and the chart follow the pointer along the timeline" {
  tab = open_tab("/")
  tab.resize(1440, 900)
  point_at(tab, "A1", "12:22")
  expect tab.texts(css("#roll-call dt")) == ["On A3", "On B3", "On C4", "Aboard Fulmar"]
  expect tab.texts(css("#roll-call dd"))
    == ["Sanne, Mateo, Owen", "Ingrid, Callum, Femi", "Hana, Lars, Yusuf", "Priya, Tomasz, Erin"]
  expect tab.count(css(".manned")) == 3 and tab.count(css(".alone")) == 0

  // At 12:20 Fulmar is just leaving C1, which is 23.6 km out.
  expect tab.attribute(css(".reach.fulmar"), "cx") == "472"
  tab.type("Time of the roll call", "1200")
  expect tab.texts(css("#roll-call dt")) == ["Ashore"] and tab.count(css(".hull")) == 0
}

test "a team that the boats have left behind is marked on its bar and on the chart" {
  tab = open_tab("/")
  tab.click(css("#day-thursday"))
  tab.click(css("#bar-9"))
  tab.type("Pickup by", "Fulmar")
  tab.type("Time of the roll call", "600")
  expect tab.texts(css(".alone text")) == ["A4"]

  // Kittiwake is 6 km off 16 minutes after it leaves. Fulmar sets out from C2, 7.3 km away, at
  // 11:40, and is within 6 km 4 minutes later.
  expect tab.is_visible("Alpha is on A4 with no boat within 15 min, 09:16–11:44.")
  expect hours_of(tab, "[data-visit='9'] .unreached") == "09:16–11:44"

  // Fetching Alpha leaves Charlie in the same way, until Fulmar starts back at 14:10.
  expect hours_of(tab, "[data-visit='10'] .unreached") == "11:57–14:14"
}

test "a turbine is red for just as long as its team has no way off" {
  tab = open_day(mon, [booked(:charlie, :a3, "08:30", "16:30", :kittiwake)], bulletin: :evening)
  expect hours_of(tab, ".visit .cut-off") == "12:25–15:47"
  for (time, red) in [("12:20", ""), ("12:25", "A3"), ("15:45", "A3"), ("15:50", "")] {
    tab.type("Time of the roll call", "{at(time)}")
    expect tab.texts(css(".alone text")).join(" ") == red
  }
}

test "a turbine is red through a rough pickup, though that's its team's only clash" {
  tab = open_tab("/")
  expect tab.texts(css(".problem b")) == ["Pickup in rough water"]
  for (time, red) in [("17:35", ""), ("17:40", "C3"), ("17:55", "C3"), ("18:00", "")] {
    tab.type("Time of the roll call", "{at(time)}")
    expect tab.texts(css(".alone text")).join(" ") == red
    expect tab.texts(css(".manned text")).join(" ") == if time == "18:00" { "" } else { "C3" }
  }
}

// Kittiwake is over 6 km from A1 only between 08:41 and 11:45, and the sea is too high for it all
// day.
test "on a day that isn't covered, a turbine is red only while no boat is near" {
  tab = open_day(mon, [
    booked(:alpha, :a1, "08:00", "12:00", :kittiwake),
    booked(:bravo, :c1, "09:00", "11:00", :kittiwake),
  ])
  use_own_forecast(tab, "Short", ["2027-04-12 06:00, 2, 8", "2027-04-12 12:00, 2, 8"])
  for (time, red) in [("08:40", ""), ("10:00", "A1"), ("11:45", "")] {
    tab.type("Time of the roll call", "{at(time)}")
    expect tab.texts(css(".alone text")).join(" ") == red
  }
}
