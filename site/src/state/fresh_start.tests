import random { Rng }
import test_tabs { BrowserTab, css, open_tab }
import ../reading { all_saved, saved_week }
import ../rules/jobs { Visit }
import ../steps {
  add_job, ask_to_start_over, close_as_offered, issue_thursday, issue_tuesday, keep_plan,
  start_over, use_bulletin,
}

with test_tabs

const all_stay = "The dates, the Log and kept plans stay."

test "starting over asks first, and then brings the example back" {
  tab = open_tab("/")
  tab.press_in(css("#bar-5"), "delete")
  for (answer, bars) in [("Cancel", 4), ("Replace my week", 5)] {
    tab.click("Help")
    tab.click("Start over")
    tab.click(answer)
    expect tab.count(css(".bar")) == bars
  }

  expect tab.is_disabled("Undo")
}

test "starting over doesn't make a withdrawn sheet valid again" {
  tab = open_tab("/")
  use_bulletin(tab, "18:00")
  start_over(tab)
  expect tab.texts(css("#forecast, #day-monday .status"))
    == ["Sunday 06:00 bulletin", "Issue again"]
  tab.click("Issue Monday")
  expect tab.is_visible("Issued as revision 2.")
}

test "starting over keeps the dates and revisions, and brings back the visits that are still ahead" {
  tab = open_tab("/")
  issue_tuesday(tab)
  issue_thursday(tab)
  close_as_offered(tab)
  start_over(tab)
  expect tab.texts(css("h1, .approval"))
    == ["Tuesday 13 April 2027", "Changed since revision 1, so it's no longer approved."]
  expect tab.texts(css(".week small")).map(text => "{text.cut(' ').0}").join(" ") == "5 0 2 0 0 0 0"
  expect tab.texts(css("#day-thursday .status, #day-monday b")) == ["Issued", "Mon 19"]
  tab.click("Jobs")
  expect tab.count(css("td .name")) == 12
  expect tab.texts(css("td"))[2 * 13 + 3..2 * 13 + 5] == ["11 h", "5 h 10 min"]
}

// The open day, the selected visit if there is one, and the trial.
fn desk_of(tab: BrowserTab) -> List<Text> { tab.texts(css("h1, #inspector h3, .slider output")) }

test "starting over clears the open day, the selection and the trial, and cancelling leaves them" {
  tab = open_tab("/")
  tab.click(css("#day-thursday"))
  tab.click(css("#bar-9"))
  tab.type("Try the weather early", "3")
  expect ask_to_start_over(tab) == all_stay
  tab.click("Cancel")
  expect desk_of(tab) == ["Thursday 15 April 2027", "3 h early", "A4 Gear oil change"]

  start_over(tab)
  expect desk_of(tab) == ["Tuesday 13 April 2027", "on time"]
  tab.click(css("#day-thursday"))
  expect desk_of(tab) == ["Thursday 15 April 2027", "on time"]
}

test "starting over says that her job goes, and which kept plan loses its visit" {
  set_time_limit(120s)
  tab = open_tab("/")
  keep_plan(tab)
  expect ask_to_start_over(tab) == all_stay
  tab.click("Cancel")
  add_job(tab, "Lift repair")
  tab.click("Place A1 Lift repair on Thursday")
  keep_plan(tab)

  saved = all_saved(tab)
  expect ask_to_start_over(tab)
    == "The job that you added goes. Kept plan 2 loses 1 visit. The dates and the Log stay."
  tab.click("Cancel")
  expect all_saved(tab) == saved and tab.is_enabled("Undo")
  start_over(tab)
  cells = tab.texts(css("td"))
  expect cells[5..8] + cells[10..13]
    == ["Kept plan 1", "1107.4 MWh", "The same", "Kept plan 2", "1107.4 MWh", "The same"]
}

// The visits that she'd get by switching to each kept plan, in a copy of her browser.
fn kept_visits(tab: BrowserTab) -> List<List<Visit>> {
  other = open_tab("/", browser: "elsewhere")
  other.click("Lost generation")
  tab.click("Lost generation")
  List.filled_by(tab.count(css("td"), showing: "Kept plan"), i => {
    for name in ["week", "kept-plans"] { other.store(:local, name, tab.stored(:local, name)) }
    other.click("Switch to kept plan {i + 1}")
    saved_week(other).plan.visits
  })
}

// A deleted job's id may go to the next that's added, and may be one of the example's.
fn take_turn(tab: BrowserTab, turn: Int, edit rng: Rng) {
  plan = saved_week(tab).plan
  job = plan.jobs[plan.jobs.size - 1 - rng.below(3)]
  match rng.below(8) {
    0..=1 => {
      add_job(tab, "Mine {turn}")
      tab.click("Place A1 Mine {turn} on {plan.days()[rng.below(7)].label()}")
    }
    2 => for button in ["Jobs", "Delete {job.label()}"] { tab.click(button) }
    3 => close_as_offered(tab)
    else => keep_plan(tab)
  }
}

test "whatever she has done, starting over takes just the jobs and kept visits that it says" {
  set_time_limit(300s)
  var rng = random.new(each(0..6))
  tab = open_tab("/")
  for button in ["Jobs", "Delete C4 Yaw brake leak"] { tab.click(button) }
  for turn in 0..10 { take_turn(tab, turn, edit rng) }
  (jobs, before) = (saved_week(tab).plan.jobs, kept_visits(tab))
  question = ask_to_start_over(tab)
  tab.click("Replace my week")
  (jobs_left, after) = (saved_week(tab).plan.jobs, kept_visits(tab))

  expect question.contains("that you added")
    == jobs.any(job => jobs_left.all(left => left.title != job.title))
  lost = List.filled_by(before.size, i => before[i].count(visit => not after[i].has(visit)))
  for i, count in lost {
    expect question.contains("Kept plan {i + 1} ") == (count > 0)
    expect count == 0 or question.contains("Kept plan {i + 1} loses {count} visit")
  }

  expect question.contains("kept plans stay") == lost.all(count => count == 0)
}

test "a kept plan that couldn't be saved is still named, and asking doesn't lose it" {
  tab = open_tab("/")
  add_job(tab, "Lift repair")
  tab.click("Place A1 Lift repair on Thursday")
  tab.set_storage_full(true)
  keep_plan(tab)
  expect ask_to_start_over(tab).contains("Kept plan 1 loses 1 visit.")
  tab.click("Cancel")
  expect tab.count(css("td"), showing: "Kept plan") == 1
}
