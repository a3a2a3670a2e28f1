import test_tabs { BrowserTab, css }
import ../rules/helpers { fri }
import ../rules/jobs { Visit }
import ../staging { booked, open_day }

with test_tabs

// Each label is whole, inside the harbour's row, and clear of the others.
fn expect_readable_labels(tab: BrowserTab) {
  for width in [1440, 1280, 390] {
    tab.resize(width, 900)
    (row, boxes) = (tab.bounding_box(css(".harbour")), tab.bounding_boxes(css(".quay")))
    expect not tab.overflows_horizontally(css(".quay"))
    for i, box in boxes {
      expect row.x <= box.x and box.x + box.width <= row.x + row.width
      expect row.y <= box.y and box.y + box.height <= row.y + row.height
      expect boxes[..i].filter(other => other.overlaps(box)) == []
    }
  }
}

test "a short trip's times can be read, early or late, and beside another boat's" {
  set_time_limit(120s)
  (visit, labels): (Visit, List<Text>) = each(
    (booked(:alpha, :a1, "08:00", "08:30", :kittiwake), ["Kittiwake sails 07:00", "home 09:30"]),
    (
      Visit { ..booked(:alpha, :a1, "08:00", "11:00", :kittiwake), pickup_boat: :fulmar },
      ["Kittiwake sails 07:00", "home 08:45", "Fulmar sails 10:15", "home 12:00"],
    ),
    (booked(:charlie, :c2, "07:00", "07:30", :kittiwake), ["Kittiwake sails 05:45", "home 08:45"]),
    (booked(:charlie, :c2, "18:30", "19:00", :kittiwake), ["Kittiwake sails 17:15", "home 20:15"]),
  )
  tab = open_day(fri, [visit])
  expect tab.texts(css(".quay")) == labels
  expect_readable_labels(tab)
}
