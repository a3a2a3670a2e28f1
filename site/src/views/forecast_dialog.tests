import test_tabs { css, open_tab }
import ../reading { line_of, messages_of }
import ../steps { issue_thursday, pick_bulletin, use_bulletin }

with test_tabs

test "a new forecast moves nothing, and withdraws the day that it warned of" {
  tab = open_tab("/")
  issue_thursday(tab)
  tab.click(css("#day-monday"))
  drawn = (tab.texts(css(".bar")), line_of(tab, ".route.kittiwake"))
  tab.click(css("#forecast"))
  expect tab.texts(css("dialog .danger"))
    == ["This would withdraw Thursday.", "This would withdraw Monday."]
  pick_bulletin(tab, "18:00")
  expect tab.is_visible("Approval is withdrawn from Monday.")
  expect tab.is_visible("Revision 1 was withdrawn by the Sunday 18:00 bulletin.")
  expect (tab.texts(css(".bar")), line_of(tab, ".route.kittiwake")) == drawn
  expect tab.texts(css(".week .status"))[..4]
    == ["Withdrawn", "Ready to issue", "No sailing", "Issued"]
  expect tab.is_disabled("Issue Monday") and tab.is_enabled("Undo")
}

test "going back to the old forecast doesn't give an approval back" {
  tab = open_tab("/")
  for time in ["18:00", "06:00"] { use_bulletin(tab, time) }
  tab.reload()
  expect tab.texts(css("#day-monday .status")) == ["Issue again"]
  tab.click("Issue Monday")
  expect tab.is_visible("Issued as revision 2.")
}

test "a day that has been edited since its sheets went out is still warned of" {
  tab = open_tab("/")
  tab.click(css("#day-monday"))
  tab.press_in(css("#bar-3"), "right")
  tab.click(css("#forecast"))
  expect tab.texts(css("dialog .danger")) == ["This would withdraw Monday."]
  pick_bulletin(tab, "18:00")
  expect tab.is_visible("Revision 1 was withdrawn by the Sunday 18:00 bulletin.")
  expect tab.is_visible("Approval is withdrawn from Monday.")
}

test "a forecast that withdraws nothing says only that" {
  tab = open_tab("/")
  expect messages_of(tab, () => use_bulletin(tab, "12:00"))
    == ["The forecast has changed. No issued day was withdrawn."]
}

test "a day is named when it's withdrawn, even if that can't be saved, and never again" {
  tab = open_tab("/")
  tab.set_storage_full(each(false, true))
  expect messages_of(tab, () => use_bulletin(tab, "18:00"))
    .has("Approval is withdrawn from Monday.")
  expect messages_of(tab, () => use_bulletin(tab, "12:00"))
    .has("The forecast has changed. No issued day was withdrawn.")
}
