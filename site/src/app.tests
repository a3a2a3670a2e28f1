import test_tabs { css, open_tab }
import ./reading { hours_of, line_of }

with test_tabs

test "Tuesday's bars and lines are drawn at their times" {
  tab = open_tab("/")
  expect tab.count(css(".bar")) == 5
  expect hours_of(tab, "[data-visit='5'] .work") == "08:30–12:30"
  expect tab.attribute(css("[data-visit='5']"), "style")?.contains("{7 * 33}px") == true
  expect line_of(tab, ".route.kittiwake")
    == "06:45 port, 07:30 A3, 07:45 A3, 08:05 A3, 08:15 B3, 08:30 B3, "
      + "12:30 B3, 12:30 B3, 12:45 B3, 13:25 B3, 13:35 A3, 13:50 A3, 14:35 port"
}
