import test_tabs { css, open_tab }
import ../reading { messages_of }
import ../rules/helpers { opening_week }

with test_tabs

test "a job's row has its share of each day, which leads to that visit" {
  tab = open_tab("/")
  tab.click("Jobs")
  expect tab.texts(css("td"))[2 * 13..2 * 13 + 8]
    == ["A3 Annual service", "Mechanical", "Running", "11 h", "–", "5 h 10 min", "5 h 50 min", ""]
  tab.click("5 h 10 min")
  expect tab.texts(css("h1, #inspector h3")) == ["Monday 12 April 2027", "A3 Annual service"]
}

test "a new job is spread over two days, and takes its visits with it when deleted" {
  tab = open_tab("/")
  tab.click("Jobs")
  tab.click("New job")
  tab.type("What needs doing", "  ")
  expect tab.is_disabled("Add the job")
  tab.type("What needs doing", " Anode survey ")
  tab.type("Skill needed", "Rope access")
  tab.type("Its state until then", "Stopped")
  tab.type("Time needed", "8 h")
  tab.click("Add the job")
  tab.click("Place A1 Anode survey on Friday")
  expect tab.texts(css("td"))[..5] == ["A1 Anode survey", "Rope access", "Stopped", "8 h", "2 h"]
  tab.click("Place A1 Anode survey on Sunday")
  expect tab.texts(css("td"))[9..12] == ["6 h", "", "2 h"]
  tab.click("Delete A1 Anode survey")
  expect tab.texts(css("#day-friday small")) == ["0 visits"]
  tab.click("Undo")
  expect tab.texts(css("#day-friday small")) == ["1 visit"]
}

test "a form that's cancelled half filled adds nothing, and starts afresh" {
  tab = open_tab("/")
  tab.click("Jobs")
  tab.click("New job")
  tab.type("What needs doing", "Paint")
  tab.click("Cancel")
  expect tab.count(css("td .name")) == 12
  tab.click("New job")
  expect tab.value("What needs doing") == ""
}

test "Monday's column has room for its hours, and is as wide as the rest" {
  tab = open_tab("/")
  tab.resize(1440, 900)
  tab.click("Jobs")
  expect not tab.overflows_horizontally(css("td, .share", text: "5 h 10 min"))
  lefts = opening_week.map(day => tab.bounding_box("Place A1 Bolt torque check on {day.label()}").x)
  expect List
    .filled_by(6, i => (lefts[i + 1] - lefts[i]).round())
    .all(gap => gap == (lefts[6] - lefts[5]).round())
}

test "on a phone, a job's hours leave room for the day's name" {
  tab = open_tab("/")
  tab.resize(each(390, 768), 900)
  tab.click("Jobs")
  expect tab.bounding_boxes(css(".share")).all(box => box.x > 100.0)
}

test "a double click deletes one job, though the next takes its row" {
  tab = open_tab("/")
  tab.resize(1440, 900)
  tab.click(css("#day-friday"))
  tab.click("Place A1 Bolt torque check on Friday")
  tab.click("Jobs")
  names = tab.texts(css("td .name"))
  expect messages_of(tab, () => tab.double_click("Delete A1 Bolt torque check"))
    == ["Deleted A1 Bolt torque check and its visits. Undo brings them back."]
  expect names.size == 12 and tab.texts(css("td .name")) == names[1..]
  expect tab.texts(css("#day-friday small")) == ["0 visits"]
}
