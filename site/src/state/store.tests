import random { Rng }
import test_tabs { BrowserTab, css, open_tab }
import ../reading { saved_week }
import ../rules/weather { Weather }
import ../steps {
  Step, be_under_bulletin, close_as_offered, issue_thursday, take_step, use_own_forecast,
}

with test_tabs

// Week's methods are proved to keep this. It's tested here in case the page goes around them.
test "a revision stands for one plan, and never comes back once it's withdrawn or replaced" {
  set_time_limit(300s)
  var rng = random.new(each(0..4))
  tab = open_tab("/")
  tab.click(css("#day-monday"))
  var revision = 1, issued = tab.name_of(css("#bar-3")), is_withdrawn = false
  for _ in 0..25 {
    step = Step.all[rng.below(Step.all.size)]
    take_step(tab, step)
    shown = tab.name_of(css("#bar-3"))
    if step == :issue and tab.is_visible("Issued as revision {revision + 1}.") {
      (revision, issued, is_withdrawn) = (revision + 1, shown, false)
    }

    if step == :use_squall { is_withdrawn = true }
    standing = if is_withdrawn {
      "Revision {revision} was withdrawn by the Sunday 18:00 bulletin."
    } else if shown == issued {
      "Issued as revision {revision}."
    } else {
      "Changed since revision {revision}, so it's no longer approved."
    }

    expect tab.texts(css(".approval")) == [standing]
  }
}

// All that Undo is to give back: the plan, the forecast's name, and a fortnight of its hours.
data Sight { plan: Plan, name: Text, readings: List<Weather?> }

fn saved_sight(tab: BrowserTab) -> Sight {
  saved = saved_week(tab)
  from = saved.plan.first_day.first_hour()
  readings = List.filled_by(14 * 24, hour => saved.forecast.reading(from + hour))
  Sight { plan: saved.plan, name: saved.forecast.label(), readings }
}

// There are few enough forecasts that one is often used twice running.
fn make_some_change(tab: BrowserTab, edit rng: Rng) {
  match rng.below(8) {
    0..=1 => tab.press_in(css("#bar-9"), if rng.chance(0.5) { "left" } else { "right" })
    2 => be_under_bulletin(tab, if rng.chance(0.5) { "06:00" } else { "15:00" })
    3..=5 => {
      day = if rng.chance(0.7) { 16 } else { 18 }
      use_own_forecast(tab, "Site", ["2027-04-{day} 00:00, 1, 8", "2027-04-{day} 06:00, 2, 9"])
    }
    6 => {
      tab.type("Try the weather early", "1")
      tab.click("Make it the forecast")
    }
    else => if tab.is_visible("Issue Thursday") and tab.is_enabled("Issue Thursday") {
      tab.click("Issue Thursday")
    }
  }
}

test "Undo and Redo walk a plain list of all that she has seen, one change at a time" {
  set_time_limit(300s)
  var rng = random.new(each(0..3))
  tab = open_tab("/")
  issue_thursday(tab)
  var seen: List<Sight> = [saved_sight(tab)], at = 0
  for turn in 0..40 {
    if turn == 15 {
      close_as_offered(tab)
      tab.click(css("#day-thursday"))
      (seen, at) = ([saved_sight(tab)], 0)
    }

    match rng.below(10) {
      0..=2 => {
        tab.press("ctrl+z")
        at = max(0, at - 1)
      }
      3..=4 => {
        tab.press("ctrl+shift+z")
        at = min(seen.size - 1, at + 1)
      }
      else => {
        make_some_change(tab, edit rng)
        if saved_sight(tab) != seen[at] {
          at += 1
          seen = seen[..at] + [saved_sight(tab)]
        }
      }
    }

    expect saved_sight(tab) == seen[at] and tab.texts(css("#forecast")) == [seen[at].name]
    expect (tab.is_enabled("Undo"), tab.is_enabled("Redo")) == (at > 0, at < seen.size - 1)
  }

  for earlier in reverse seen[..at] {
    tab.click("Undo")
    expect saved_sight(tab) == earlier
  }
}

test "a save that fails isn't taken for another tab's change" {
  tab = open_tab("/")
  tab.press_in(css("#bar-5"), "right")
  for is_full in [true, true, false] {
    tab.set_storage_full(is_full)
    for button in ["Split", "Half to Friday"] { tab.click(button) }
    if is_full {
      expect tab.is_visible("Your changes couldn't be saved on this device.")
    }
  }

  tab.reload()
  expect tab.texts(css("#day-friday small")) == ["3 visits"]
}

// An older page saved these. It had issued Monday, and a Thursday with ropes and high voltage on
// C2.
const old_week: Str = embed "old_save/week.json"
const old_kept_plans: Str = embed "old_save/kept-plans.json"

test "an older page's week opens as it was, but for the approval that today's rules don't allow" {
  tab = open_tab("/")
  tab.store(:local, "week", old_week)
  tab.store(:local, "kept-plans", old_kept_plans)
  withdrawal = "Revision 1 was withdrawn, since today's rules don't allow it."
  for _ in 0..2 {
    tab.reload()
    tab.click(css("#day-monday"))
    expect tab.texts(css(".approval")) == ["Issued as revision 1."]
    tab.click(css("#day-thursday"))
    expect tab.texts(css("#day-thursday .status, .approval")) == ["Withdrawn", withdrawal]
    expect tab.texts(css(".week small"))[..4] == ["3 visits", "5 visits", "0 visits", "2 visits"]
    expect tab.name_of(css("#bar-10")) == "C2 Blade repair, Charlie, 08:30–14:30"
    expect tab.name_of(css("#bar-11")) == "C2 Cable test, Bravo, 12:00–15:00"
  }

  tab.click(css("#bar-11"))
  tab.type("Starts", "14:30")
  tab.reload()
  tab.click(css("#day-thursday"))
  expect tab.texts(css(".approval")) == [withdrawal]
  tab.click("Issue Thursday")
  expect tab.is_visible("Issued as revision 2.")
  tab.click("Lost generation")
  expect tab.has_text(css("main"), "Kept plan 1")
}

// The page saved these while it knew only one week, and named each day by its weekday.
const undated_week: Str = embed "undated_save/week.json"
const undated_kept_plans: Str = embed "undated_save/kept-plans.json"

test "a week that was saved before days could be closed opens as 12 to 18 April, unchanged" {
  tab = open_tab("/")
  tab.store(:local, "week", undated_week)
  tab.store(:local, "kept-plans", undated_kept_plans)
  tab.reload()
  expect tab.texts(css(".week b"))
    == ["Mon 12", "Tue 13", "Wed 14", "Thu 15", "Fri 16", "Sat 17", "Sun 18"]
  expect tab.texts(css(".week small"))[..4] == ["3 visits", "5 visits", "0 visits", "2 visits"]
  expect tab.texts(css("#forecast, .week .status"))[..5]
    == ["Sunday 12:00 bulletin", "Issued", "3 clashes", "No sailing", "Ready to issue"]
  tab.click(css("#day-monday"))
  expect tab.texts(css("h1, .approval")) == ["Monday 12 April 2027", "Issued as revision 2."]
  expect tab.name_of(css("#bar-1")) == "A2 Converter fault, Bravo, 08:00–11:45"
  tab.click("Lost generation")
  expect tab.texts(css("td b")) == ["1621.7 MWh", "1175.8 MWh", "2319.9 MWh"]
  tab.click("Log")
  expect tab.is_visible("No day has been closed yet.")
}
