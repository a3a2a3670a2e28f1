import random { Rng }
import test_tabs { BrowserTab, css, open_tab }
import ../reading { saved_week }
import ../rules/jobs { Visit }
import ../steps { close_as_offered, start_over }

with test_tabs

const rules: List<Text> = [
  "Pickups that are due together go in the order they were placed.",
  "Ending a job sooner puts its pickup first.",
  "A boat within reach is help only while the waves are at or under its own limit.",
  "No boat may be at sea in waves above 2.50 m, at any minute from its sailing to its berthing.",
  "A team may be offshore for 12 h, from when its first boat sails",
  "High-voltage and rope-access work need the turbine to themselves.",
  "a boat with no stop gets a sheet that tells it to stay in harbour.",
  "A day with visits needs a reading for every hour, including both midnights.",
  "A job that needs none goes, with its later visits.",
  "Closing can't be undone, and empties Undo.",
  "paste 2 to 400 lines such as 2027-04-19 06:00, 1.1, 7. They give whole hours, 1 to 6 apart",
  "Any forecast replaces everything from its first hour on",
  "Using a forecast is one step of Undo, in its turn among your edits.",
  "Undo never gives an approval back once it's withdrawn",
  "keeps the dates, the Log and the revision numbers.",
]

test "Help gives the rules that the timeline doesn't show" {
  tab = open_tab("/")
  tab.click("Help")
  expect rules.filter(rule => not tab.has_text(css("dialog"), rule)) == []
}

test "Help opens at its top, even if it's taller than the window" {
  tab = open_tab("/")
  tab.resize(each(1440, 390), 650)
  tab.click("Help")
  expect tab.bounding_box(css("dialog h3")).y > 0.0 and tab.is_focused("Close")
}

fn keep_plan(tab: BrowserTab) {
  tab.click("Lost generation")
  if tab.is_enabled("Keep this plan to compare") { tab.click("Keep this plan to compare") }
}

// It's on A1.
fn add_job(tab: BrowserTab, title: Str) {
  for button in ["Jobs", "New job"] { tab.click(button) }
  tab.type("What needs doing", title)
  tab.click("Add the job")
}

// Presses "Start over", and returns what the question says after the part that never changes.
fn ask_to_start_over(tab: BrowserTab) -> Text {
  for button in ["Help", "Start over"] { tab.click(button) }
  tab.texts(css("dialog p")).join(" ").cut_text("has to be issued again. ").1
    else panic("it didn't ask")
}

fn all_saved(tab: BrowserTab) -> List<Text?> {
  ["week", "kept-plans"].map(name => tab.stored(:local, name))
}

const all_stay = "The dates, the Log and kept plans stay."

test "starting over says that her job goes, and which kept plan loses its visit" {
  set_time_limit(120s)
  tab = open_tab("/")
  keep_plan(tab)
  expect ask_to_start_over(tab) == all_stay
  tab.click("Cancel")
  add_job(tab, "Lift repair")
  tab.click("Place A1 Lift repair on Thursday")
  keep_plan(tab)

  saved = all_saved(tab)
  expect ask_to_start_over(tab)
    == "The job that you added goes. Kept plan 2 loses 1 visit. The dates and the Log stay."
  tab.click("Cancel")
  expect all_saved(tab) == saved and tab.is_enabled("Undo")
  start_over(tab)
  cells = tab.texts(css("td"))
  expect cells[5..8] + cells[10..13]
    == ["Kept plan 1", "1107.4 MWh", "The same", "Kept plan 2", "1107.4 MWh", "The same"]
}

// The visits that she'd get by switching to each kept plan, in a copy of her browser.
fn kept_visits(tab: BrowserTab) -> List<List<Visit>> {
  other = open_tab("/", browser: "elsewhere")
  other.click("Lost generation")
  tab.click("Lost generation")
  List.filled_by(tab.count(css("td"), showing: "Kept plan"), i => {
    for name in ["week", "kept-plans"] { other.store(:local, name, tab.stored(:local, name)) }
    other.click("Switch to kept plan {i + 1}")
    saved_week(other).plan.visits
  })
}

// A deleted job's id may go to the next that's added, and may be one of the example's.
fn take_turn(tab: BrowserTab, turn: Int, edit rng: Rng) {
  plan = saved_week(tab).plan
  job = plan.jobs[plan.jobs.size - 1 - rng.below(3)]
  match rng.below(8) {
    0..=1 => {
      add_job(tab, "Mine {turn}")
      tab.click("Place A1 Mine {turn} on {plan.days()[rng.below(7)].label()}")
    }
    2 => for button in ["Jobs", "Delete {job.label()}"] { tab.click(button) }
    3 => close_as_offered(tab)
    else => keep_plan(tab)
  }
}

test "whatever she has done, starting over takes just the jobs and kept visits that it says" {
  set_time_limit(300s)
  var rng = random.new(each(0..6))
  tab = open_tab("/")
  for button in ["Jobs", "Delete C4 Yaw brake leak"] { tab.click(button) }
  for turn in 0..10 { take_turn(tab, turn, edit rng) }
  (jobs, before) = (saved_week(tab).plan.jobs, kept_visits(tab))
  question = ask_to_start_over(tab)
  tab.click("Replace my week")
  (jobs_left, after) = (saved_week(tab).plan.jobs, kept_visits(tab))

  expect question.contains("that you added")
    == jobs.any(job => jobs_left.all(left => left.title != job.title))
  lost = List.filled_by(before.size, i => before[i].count(visit => not after[i].has(visit)))
  for i, count in lost {
    expect question.contains("Kept plan {i + 1} ") == (count > 0)
    expect count == 0 or question.contains("Kept plan {i + 1} loses {count} visit")
  }

  expect question.contains("kept plans stay") == lost.all(count => count == 0)
}

test "a plan that another tab keeps is never taken from without her being told" {
  set_time_limit(120s)
  (is_heard, is_while_asking) = (each(true, false), each(true, false))
  tab = open_tab("/")
  add_job(tab, "Lift repair")
  tab.click("Place A1 Lift repair on Thursday")
  other = open_tab("/", browser: "elsewhere")
  other.store(:local, "week", tab.stored(:local, "week"))
  keep_plan(other)

  if is_while_asking { expect ask_to_start_over(tab).ends_with(all_stay) }
  tab.store(:local, "kept-plans", other.stored(:local, "kept-plans"), is_heard: is_heard)
  if is_while_asking {
    tab.click("Replace my week")
    expect all_saved(tab) == all_saved(other) and tab.is_enabled("Undo")
    expect tab.has_text(css("[data-kind]"), "so nothing was done")
  }

  expect ask_to_start_over(tab).contains("Kept plan 1 loses 1 visit.")
}

test "a kept plan that couldn't be saved is still named, and asking doesn't lose it" {
  tab = open_tab("/")
  add_job(tab, "Lift repair")
  tab.click("Place A1 Lift repair on Thursday")
  tab.set_storage_full(true)
  keep_plan(tab)
  expect ask_to_start_over(tab).contains("Kept plan 1 loses 1 visit.")
  tab.click("Cancel")
  expect tab.count(css("td"), showing: "Kept plan") == 1
}

// The open day, the selected visit if there is one, and the trial.
fn desk_of(tab: BrowserTab) -> List<Text> { tab.texts(css("h1, #inspector h3, .slider output")) }

test "starting over clears the open day, the selection and the trial, and cancelling leaves them" {
  tab = open_tab("/")
  tab.click(css("#day-thursday"))
  tab.click(css("#bar-9"))
  tab.type("Try the weather early", "3")
  expect ask_to_start_over(tab) == all_stay
  tab.click("Cancel")
  expect desk_of(tab) == ["Thursday 15 April 2027", "3 h early", "A4 Gear oil change"]

  start_over(tab)
  expect desk_of(tab) == ["Tuesday 13 April 2027", "on time"]
  tab.click(css("#day-thursday"))
  expect desk_of(tab) == ["Thursday 15 April 2027", "on time"]
}
