// Two tabs on one week, whether or not each hears of the other's changes.
import test_tabs { BrowserTab, becomes_true, css, open_tab }
import ../reading { all_saved, messages_of, pull }
import ../steps {
  Step, add_job, ask_to_start_over, close_as_offered, issue_thursday, keep_plan, start_over,
  take_step, use_bulletin, use_own_forecast,
}

with test_tabs

const refusal =
  "Another tab has changed the week, so that wasn't done. Look it over, and try again."

test "two tabs keep each other's changes, and neither can undo the other's" {
  (first, second) = (open_tab("/"), open_tab("/"))
  first.press_in(css("#bar-5"), "right")
  second.press_in(css("#bar-6"), "left")
  for tab in [first, second] {
    expect tab.name_of(css("#bar-5")).ends_with("08:35–12:35")
    expect tab.name_of(css("#bar-6")).ends_with("08:25–11:55")
  }

  expect first.is_disabled("Undo") and second.is_enabled("Undo")
}

// The tab isn't told of what's done in the other, as if it had been frozen meanwhile.
fn behind_its_back(tab: BrowserTab, work: fn(BrowserTab)) {
  other = open_tab("/", browser: "elsewhere")
  work(other)
  tab.store(:local, "week", other.stored(:local, "week"), is_heard: false)
}

test "a tab that missed an edit doesn't issue a day that it never showed" {
  tab = open_tab("/")
  tab.click(css("#day-thursday"))
  behind_its_back(tab, other => {
    other.click(css("#day-thursday"))
    other.press_in(css("#bar-9"), "delete")
  })

  tab.click("Issue Thursday")
  expect tab.texts(css("#day-thursday small, #day-thursday .status"))
    == ["1 visit", "Ready to issue"]
}

test "a tab that missed a change of boat doesn't put the old one back" {
  tab = open_tab("/")
  behind_its_back(tab, other => {
    other.click(css("#bar-5"))
    other.type("Pickup by", "Fulmar")
  })

  tab.press_in(css("#bar-5"), "right")
  expect tab.value("Pickup by") == "fulmar"
}

type Action =
  | nudge
  | remove
  | move_day
  | split
  | place
  | delete_job
  | undo
  | issue
  | use_bulletin
  | use_trial
  | start_over
  | use_own_forecast
  | close_day

fn act(tab: BrowserTab, action: Action) {
  match action {
    :nudge => tab.press_in(css("#bar-9"), "right")
    :remove => tab.click("Remove visit")
    :move_day => tab.type("Day", "Sun 18")
    :split => for button in ["Split", "Half to Friday"] { tab.click(button) }
    :place => tab.click("Place A1 Bolt torque check on Thursday")
    :delete_job => for button in ["Jobs", "Delete A4 Gear oil change"] { tab.click(button) }
    :undo => tab.click("Undo")
    :issue => tab.click("Issue Thursday")
    :use_bulletin => use_bulletin(tab, "15:00")
    :use_trial => tab.click("Make it the forecast")
    :use_own_forecast =>
      use_own_forecast(tab, "Site", ["2027-04-15 00:00, 1, 8", "2027-04-15 06:00, 1, 8"])
    :close_day => close_as_offered(tab)
    :start_over => start_over(tab)
  }
}

test "a tab that's out of date saves nothing, says only that, and catches up" {
  set_time_limit(300s)
  tab = open_tab("/")
  tab.click(css("#day-thursday"))
  tab.press_in(css("#bar-9"), "right")
  tab.type("Try the weather early", "1")
  missed = each(Step.nudge, Step.use_squall)
  behind_its_back(tab, other => {
    other.click(css("#day-monday"))
    take_step(other, missed)
  })

  saved = tab.stored(:local, "week")
  act(tab, each(Action.all))
  expect tab.texts(css("[data-kind]")) == ["{refusal} ×"]
  expect tab.stored(:local, "week") == saved
  expect tab.texts(css("#day-monday .status"))
    == [if missed == :nudge { "Issue again" } else { "Withdrawn" }]
  expect tab.attribute(css("#day-thursday"), "aria-pressed") == "true"
}

test "a tab that missed a closing can't bring the day back by an undo, an edit or starting over" {
  set_time_limit(120s)
  tab = open_tab("/")
  tab.click(css("#day-monday"))
  tab.press_in(css("#bar-3"), "right")
  behind_its_back(tab, close_as_offered)
  saved = tab.stored(:local, "week")
  take_step(tab, each(Step.undo, Step.nudge, Step.issue, Step.start_over))
  expect tab.stored(:local, "week") == saved and tab.is_disabled("Undo") and tab.is_disabled("Redo")
  expect tab.texts(css("h1")) == ["Monday 19 April 2027"]
}

test "a tab that missed a withdrawal can't undo it by editing, or by issuing the day" {
  tab = open_tab("/")
  tab.click(css("#day-thursday"))
  other = open_tab("/", browser: "elsewhere")
  issue_thursday(other)
  use_bulletin(other, "15:00")
  tab.store(:local, "week", other.stored(:local, "week"), is_heard: false)
  expect tab.is_enabled("Issue Thursday")

  if each(true, false) {
    tab.click("Issue Thursday")
    expect tab.is_visible(refusal)
  } else {
    // The first press only brings the tab up to date.
    for _ in 0..2 { tab.press_in(css("#bar-9"), "right") }
    tab.click("Undo")
  }

  tab.reload()
  tab.click(css("#day-thursday"))
  expect tab.is_visible("Revision 1 was withdrawn by the Sunday 15:00 bulletin.")
}

test "a tab can't undo its forecast over another tab's change, whether or not it heard of that" {
  is_heard = each(true, false)
  tab = open_tab("/")
  use_bulletin(tab, "12:00")
  other = open_tab("/", browser: "elsewhere")
  use_bulletin(other, "15:00")
  saved = other.stored(:local, "week")
  tab.store(:local, "week", saved, is_heard: is_heard)
  expect messages_of(tab, () => tab.press("ctrl+z")) == if is_heard { [] } else { [refusal] }
  expect tab.stored(:local, "week") == saved and tab.is_disabled("Undo") and tab.is_disabled("Redo")
  expect tab.texts(css("#forecast")) == ["Sunday 15:00 bulletin"]
}

test "a form that's confirmed in two tabs closes one day, whether or not the second has heard" {
  is_heard = each(true, false)
  (first, second) =
    (open_tab("/"), open_tab("/", browser: if is_heard { "tab" } else { "elsewhere" }))
  for tab in [first, second] { tab.click("Close Monday") }
  first.click("Close the day")
  saved = first.stored(:local, "week")
  if not is_heard { second.store(:local, "week", saved, is_heard: false) }

  second.click("Close the day")
  expect second.stored(:local, "week") == saved
  expect second.texts(css(".week b"))
    == ["Tue 13", "Wed 14", "Thu 15", "Fri 16", "Sat 17", "Sun 18", "Mon 19"]
  expect second.count(css("dialog")) == 0
  expect second.texts(css("[data-kind]")).map(text => text.contains("Look it over")) == [true]
  second.click("Log")
  expect second.texts(css(".date")) == ["Monday 12 April 2027"]
}

test "a form that another tab's forecast has made out of date closes nothing" {
  (first, second) = (open_tab("/"), open_tab("/"))
  first.click("Close Monday")
  use_bulletin(second, "18:00")
  first.click("Close the day")
  expect first.texts(css("#day-monday :is(b, small, .status)"))
    == ["Mon 12", "3 visits", "Withdrawn"]
}

test "every screen goes on when another tab closes the day that's open" {
  (first, second) = (open_tab("/"), open_tab("/"))
  second.click(css("#day-monday"))
  second.press_in(css("#bar-1"), "right")
  second.click(each("Planner", "Jobs", "Crews", "Lost generation", "Sailing sheets", "Log"))
  close_as_offered(first)
  expect second.attribute(css("#day-tuesday"), "aria-pressed") == "true"
  expect second.is_disabled("Undo") and second.count(css("h1")) == 1
}

test "a plan that another tab keeps is never taken from without her being told" {
  set_time_limit(120s)
  (is_heard, is_while_asking) = (each(true, false), each(true, false))
  tab = open_tab("/")
  add_job(tab, "Lift repair")
  tab.click("Place A1 Lift repair on Thursday")
  other = open_tab("/", browser: "elsewhere")
  other.store(:local, "week", tab.stored(:local, "week"))
  keep_plan(other)

  if is_while_asking {
    expect ask_to_start_over(tab).ends_with("The dates, the Log and kept plans stay.")
  }

  tab.store(:local, "kept-plans", other.stored(:local, "kept-plans"), is_heard: is_heard)
  if is_while_asking {
    tab.click("Replace my week")
    expect all_saved(tab) == all_saved(other) and tab.is_enabled("Undo")
    expect tab.has_text(css("[data-kind]"), "so nothing was done")
  }

  expect ask_to_start_over(tab).contains("Kept plan 1 loses 1 visit.")
}

test "the keys still work after another tab removes a bar that's held" {
  (first, second) = (open_tab("/"), open_tab("/"))
  pull(first, "B3", "10:00", "11:00")
  second.press_in(css("#bar-5"), "delete")
  expect becomes_true(5s, () => first.count(css(".bar")) == 4)
  first.pointer_up()
  first.press_in(css("#bar-6"), "left")
  expect first.name_of(css("#bar-6")).ends_with("08:25–11:55")
}
