import test_tabs { BoundingBox, BrowserTab, css }
import ../staging { open_day }

with test_tabs

fn expect_legible_labels(tab: BrowserTab, count: Int) {
  target = css("#waves :not(:has(*))", showing: "Too rough for")
  (band, labels) = (tab.bounding_box(css("#waves")), tab.bounding_boxes(target))
  edges = tab.bounding_boxes(css(".rough")).map(box => BoundingBox { ..box, width: 1.0 })
  lines = edges + tab.bounding_boxes(css("#waves .limit"))
  expect labels.size == count and not tab.overflows_horizontally(target)
  for i, label in labels {
    expect band.x <= label.x and label.x + label.width <= band.x + band.width
    expect not lines.any(line => line.overlaps(label))
    expect not labels[..i].any(other => other.overlaps(label))
  }
}

test "both of the squall's labels are whole, with no line through them" {
  tab = open_day(:monday, [], bulletin: :evening)
  tab.resize(1440, 900)
  expect_legible_labels(tab, 2)
}
