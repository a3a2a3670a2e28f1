import test_tabs { BrowserTab, css, open_tab }
import ../reading { hours_of }
import ../rules/helpers { gale_after, mon }
import ../staging { booked, open_day, open_under }
import ../steps { issue_tuesday }

with test_tabs

// Tuesday's last pickups end at 13:50 for Kittiwake and 15:15 for Fulmar. The sea passes their
// limits at 15:33 and 17:39.
fn open_with_tuesday_issued() -> BrowserTab {
  tab = open_tab("/")
  issue_tuesday(tab, pump_finishes: "15:00")
  tab
}

test "a trial shows which pickups would be caught, and withdraws nothing" {
  tab = open_with_tuesday_issued()
  tab.type("Try the weather early", "1")
  expect tab.is_visible("Tuesday would be within every weather limit.")
  expect not tab.is_visible("Breaks if early")
  tab.type("Try the weather early", "2")
  expect tab.texts(css("#trial .problem span"))
    == ["Charlie would cross at A3 at 13:35 in 1.54 m waves. Kittiwake's limit is 1.50 m."]
  expect tab.attribute(css("#waves .early"), "points")?.contains("900,37.75") == true
  tab.type("Try the weather early", "3")
  expect tab.texts(css("#trial .problem span")).map(text => "{text.cut(' ').0}")
    == ["Alpha", "Charlie", "Delta"]
  expect tab.count(css(".ring.early")) == 3
  expect tab.texts(css("#day-tuesday .standing span")) == ["Issued", "Breaks if early"]
  tab.click("End the trial")
  expect tab.count(css(".early")) == 0 and tab.is_visible("Issued as revision 1.")
}

test "a trial that's made the forecast withdraws the day, and isn't applied twice" {
  tab = open_with_tuesday_issued()
  tab.type("Try the weather early", "2")
  expect tab.is_visible("This would withdraw Tuesday.")
  tab.click("Make it the forecast")
  expect tab.is_visible("Revision 1 was withdrawn by the Sunday 06:00 bulletin, 2 h early.")
  expect tab.is_visible("on time") and tab.texts(css(".checks li"))[0] == "1 clash"
}

test "a trial shows a squall that would leave a team with no way off" {
  tab = open_day(mon, [booked(:charlie, :a3, "07:00", "12:00", :kittiwake)], bulletin: :evening)
  tab.type("Try the weather early", "4")
  expect tab.texts(css("#trial .problem b")) == ["No way off in rough water"]
  expect hours_of(tab, ".ring.early") == "08:25–11:47"
  expect tab.texts(css("#day-monday .standing span")) == ["Ready to issue", "Breaks if early"]
}

test "a trial shows a sea that would catch a boat on its way home" {
  tab = open_under(gale_after(15))
  tab.click(css("#day-monday"))
  tab.type("Try the weather early", "1")
  expect tab.texts(css("#trial .problem span"))
    == ["Fulmar is at sea in waves over the 2.50 m limit, from 14:41."]
  expect hours_of(tab, ".ring.early") == "14:41–15:06"
  expect tab.texts(css("#day-monday .standing span")) == ["Ready to issue", "Breaks if early"]
}
