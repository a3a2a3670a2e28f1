import test_tabs { css, open_tab }

with test_tabs

test "the work that's left is listed, and placed on the open day without a clash" {
  tab = open_tab("/")
  expect tab.texts(css("#backlog small"))
    == ["3 h · Running", "3 h · Stopped", "1 h · Half power", "3 h · Running", "3 h · Half power"]
  tab.click(css("#day-sunday"))
  for job in tab.texts(css("#backlog b")) {
    tab.click("Place {job} on Sunday")
    expect tab.texts(css("#inspector h3")) == [job]
  }

  expect tab.is_visible("All of the week's work has been placed.")
  expect tab.count(css(".bar")) == 5 and tab.is_enabled("Issue Sunday")
}

test "a double click places one visit" {
  tab = open_tab("/")
  tab.resize(1440, 900)
  tab.click(css("#day-friday"))
  tab.double_click("Place A1 Bolt torque check on Friday")
  expect tab.texts(css("#day-friday small")) == ["1 visit"]
}
