import json
import test_tabs { BoundingBox, BrowserTab, css, open_tab }
import ../rules/helpers { lacking, mon, steady }
import ../rules/plan { Plan }
import ../rules/weather { Weather }
import ../rules/week { Week }
import ../staging { open_day, open_under }
import ../steps { slip, use_own_forecast }

with test_tabs

fn expect_legible_labels(tab: BrowserTab, count: Int) {
  target = css("#waves :not(:has(*))", showing: "Too rough for")
  (band, labels) = (tab.bounding_box(css("#waves")), tab.bounding_boxes(target))
  edges = tab.bounding_boxes(css(".rough")).map(box => BoundingBox { ..box, width: 1.0 })
  lines = edges + tab.bounding_boxes(css("#waves .limit"))
  expect labels.size == count and not tab.overflows_horizontally(target)
  for i, label in labels {
    expect band.x <= label.x and label.x + label.width <= band.x + band.width
    expect not lines.any(line => line.overlaps(label))
    expect not labels[..i].any(other => other.overlaps(label))
  }
}

test "both of the squall's labels are whole, with no line through them" {
  tab = open_day(mon, [], bulletin: :evening)
  tab.resize(1440, 900)
  expect_legible_labels(tab, 2)
}

test "a spell's label can be read however short it is, and whenever it comes" {
  set_time_limit(120s)
  tab = open_day(mon, [])
  tab.resize(each(1440, 390), 900)
  peak = u16(each(176, 300))
  for hour in 5..=21 {
    var forecast = steady()
    forecast.readings[hour] = Weather { waves: peak, wind: 60 }
    tab.store(:local, "week", json.encode(Week(Plan([]), forecast)))
    expect_legible_labels(tab, tab.count(css(".rough")))
  }
}

test "a day that isn't covered draws no weather, even in a trial, and says so" {
  tab = open_under(lacking([27], steady(waves: 300)))
  tab.type("Try the weather early", "3")
  weather =
    css(".reading, .rough, polyline.forecast, polyline.early, .ring.early, .stranded, .alone")
  expect tab.count(weather) == 0 and tab.count(css("#day-tuesday svg")) == 0
  expect tab.has_text(css("#no-weather"), "No forecast covers this day.")
  expect tab.texts(css(".day:has(.no-swell) b, .no-swell")) == ["Tue 13", "No forecast"]
  expect tab.texts(css("#trial p")) == ["Tuesday has no forecast to try."]
  expect tab.texts(css(".problem > *")) == [
    "No forecast",
    "The forecast doesn't cover all of Tuesday, so its weather can't be checked. "
      + "The first hour with no reading is Tuesday 13 April 03:00.",
  ]
  expect tab.count(css(".bar.clashing")) == 5 and tab.is_disabled("Issue Tuesday")
  tab.click(css("#day-monday"))
  expect tab.count(weather) > 30 and tab.count(css("#no-weather")) == 0
}

test "the clash and the empty band name the day's first hour that has no reading" {
  tab = open_tab("/")
  all_tuesday = List.filled_by(24, hour => "2027-04-13 {hour.zero_pad(2)}:00, 1, 8")
  for (lines, day, missing) in [
    (all_tuesday, "tuesday", "Wednesday 14 April 00:00"),
    (all_tuesday, "thursday", "Thursday 15 April 00:00"),
    (slip, "tuesday", "Tuesday 13 April 07:00"),
  ] {
    use_own_forecast(tab, "Site", lines)
    tab.click(css("#day-{day}"))
    expect tab.texts(css(".problem b")) == ["No forecast"]
    for place in [".problem", "#no-weather"] {
      expect tab.has_text(css(place), "The first hour with no reading is {missing}.")
    }
  }
}

test "a phone shows all that the empty band says, without scrolling" {
  set_time_limit(120s)
  tab = open_under(lacking([48], steady()))
  tab.resize(390, 800)
  (words, band) = (tab.bounding_box(css(".unknown")), tab.bounding_box(css("#no-weather")))
  window = tab.bounding_box(css(".scroller"))
  expect words.x + words.width <= window.x + window.width and words.height <= band.height
}
