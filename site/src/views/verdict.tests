import test_tabs { css, open_tab }
import ../reading { hours_of }

with test_tabs

test "a day with a clash says what it is and where, and can't be issued" {
  tab = open_tab("/")
  expect tab.texts(css(".checks li")) == ["1 clash", "Everyone ends ashore"]
  expect tab.texts(css(".problem span"))
    == ["Delta would cross at C3 at 17:45 in 1.80 m waves. Fulmar's limit is 1.75 m."]
  expect tab.is_disabled("Issue Tuesday")
  expect hours_of(tab, "[data-visit='8'] .ring") == "17:45–18:00"
  expect tab.is_visible("Could be stranded") and tab.count(css(".bar.clashing")) == 1
}

test "a sound day is issued, and stays so after a reload" {
  tab = open_tab("/")
  expect tab.texts(css(".week .status"))[..4]
    == ["Issued", "1 clash", "No sailing", "Ready to issue"]
  tab.click(css("#day-thursday"))
  tab.click("Issue Thursday")
  expect tab.is_visible("Issued as revision 1.") and not tab.is_visible("Issue Thursday")
  tab.click("See its sailing sheets")
  expect tab.texts(css("h1")) == ["Sailing sheets for Thursday"]
  tab.reload()
  expect tab.texts(css(".week .status"))[..4] == ["Issued", "1 clash", "No sailing", "Issued"]
}
