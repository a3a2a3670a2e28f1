import random
import test_tabs { BrowserTab, css, open_tab }
import ../reading { hours_of }
import ../rules/crew { Team }
import ../rules/farm { Boat, Turbine }
import ../rules/helpers { at, fri }
import ../rules/jobs { Visit }
import ../rules/route { routes_of }
import ../rules/sailing { Sailing }
import ../staging { booked, open_day }

with test_tabs

// Each label is whole, inside the harbour's row, and clear of the others.
fn expect_readable_labels(tab: BrowserTab) {
  for width in [1440, 1280, 390] {
    tab.resize(width, 900)
    (row, boxes) = (tab.bounding_box(css(".harbour")), tab.bounding_boxes(css(".quay")))
    expect not tab.overflows_horizontally(css(".quay"))
    for i, box in boxes {
      expect row.x <= box.x and box.x + box.width <= row.x + row.width
      expect row.y <= box.y and box.y + box.height <= row.y + row.height
      expect boxes[..i].filter(other => other.overlaps(box)) == []
    }
  }
}

test "a trip that has room has a label at each of its ticks" {
  tab = open_tab("/")
  expect hours_of(tab, ".kittiwake .ticks") == "06:45–14:35"
  ticks = tab.bounding_box(css(".kittiwake .ticks"))
  [sails, home] = tab.bounding_boxes(css(".quay.kittiwake")) else panic("a trip has two labels")
  expect (sails.x - ticks.x).round() == 1.0
  expect (ticks.x + ticks.width - home.x - home.width).round() == 1.0
}

test "a short trip's times can be read, early or late, and beside another boat's" {
  set_time_limit(120s)
  (visit, labels): (Visit, List<Text>) = each(
    (booked(:alpha, :a1, "08:00", "08:30", :kittiwake), ["Kittiwake sails 07:00", "home 09:30"]),
    (
      Visit { ..booked(:alpha, :a1, "08:00", "11:00", :kittiwake), pickup_boat: :fulmar },
      ["Kittiwake sails 07:00", "home 08:45", "Fulmar sails 10:15", "home 12:00"],
    ),
    (booked(:charlie, :c2, "07:00", "07:30", :kittiwake), ["Kittiwake sails 05:45", "home 08:45"]),
    (booked(:charlie, :c2, "18:30", "19:00", :kittiwake), ["Kittiwake sails 17:15", "home 20:15"]),
  )
  tab = open_day(fri, [visit])
  expect tab.texts(css(".quay")) == labels
  expect_readable_labels(tab)
}

// The visits are all at once, so that with several the boats' calls queue up, even past 21:00.
test "any trips have their boats' names and both times whole, with none over another" {
  set_time_limit(300s)
  (from, to) = each(("07:00", "07:30"), ("07:00", "19:00"), ("12:00", "13:00"), ("18:30", "19:00"))
  count = each(1, 2, 4)
  var rng = random.new(count + at(from) + at(to)), visits = List<Visit>()
  for team in Team.all[..count] {
    (turbine, boat) = (Turbine.all[rng.below(12)], Boat.all[rng.below(2)])
    pickup_boat = Boat.all.get(rng.below(3))
    visits.push(Visit { ..booked(team, turbine, from, to, boat), pickup_boat })
  }

  tab = open_day(fri, visits)
  expect tab.texts(css(".quay")) == routes_of(Sailing(visits)).flat_map(labels_of)
  expect_readable_labels(tab)
}

fn labels_of(route: Route) -> List<Text> {
  trip = route.trip() else return []
  ["{route.boat.label} sails {time_text(trip.from)}", "home {time_text(trip.to)}"]
}

// Kittiwake's drop-offs queue up, so Fulmar's one pickup is hours late.
test "a trip that begins after the timeline ends has its labels too" {
  set_time_limit(120s)
  var visits = List<Visit>()
  for i in 0..8 {
    turbine = if i % 2 == 0 { Turbine.a1 } else { Turbine.c4 }
    (from, to) = if i < 4 { ("17:00", "17:30") } else { ("18:30", "19:00") }
    visits.push(booked(Team.all[i % 4], turbine, from, to, :kittiwake))
  }

  visits[7].pickup_boat = :fulmar
  tab = open_day(fri, visits)
  expect tab.texts(css(".quay"))[2] > "Fulmar sails 21:00"
  expect_readable_labels(tab)
}
