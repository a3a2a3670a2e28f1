import random
import test_tabs { css, open_tab }
import ../steps { Step, take_step }
import ./desk { Screen }

with test_tabs

// Week's methods are proved to keep this. It's tested here in case the page goes around them.
test "a revision stands for one plan, and never comes back once it's withdrawn or replaced" {
  set_time_limit(300s)
  var rng = random.new(each(0..4))
  tab = open_tab("/")
  tab.click(css("#day-monday"))
  var revision = 1, issued = tab.name_of(css("#bar-3")), is_withdrawn = false
  for _ in 0..25 {
    step = Step.all[rng.below(Step.all.size)]
    take_step(tab, step)
    shown = tab.name_of(css("#bar-3"))
    if step == :issue and tab.is_visible("Issued as revision {revision + 1}.") {
      (revision, issued, is_withdrawn) = (revision + 1, shown, false)
    }

    if step == :use_squall { is_withdrawn = true }
    standing = if is_withdrawn {
      "Revision {revision} was withdrawn by the Sunday 18:00 bulletin."
    } else if shown == issued {
      "Issued as revision {revision}."
    } else {
      "Changed since revision {revision}, so it's no longer approved."
    }

    expect tab.texts(css(".approval")) == [standing]
  }
}

test "a saved week that can't be read is owned up to" {
  tab = open_tab("/")
  notice = "The saved week couldn't be read, so this is the example."
  expect not tab.is_visible(notice)
  tab.store(:local, "week", "not a week")
  tab.reload()
  expect tab.is_visible(notice)
}

test "whatever the page saves, some screen says so if it's damaged" {
  tab = open_tab("/")
  tab.press_in(css("#bar-5"), "right")
  for button in ["Lost generation", "Keep this plan to compare"] { tab.click(button) }
  keys = tab.stored_keys(:local)
  expect keys.size >= 2
  for name in keys {
    saved = tab.stored(:local, name)
    tab.store(:local, name, saved?.first_bytes(100))
    expect Screen.all.any(screen => {
      tab.click(screen.label)
      tab.count(css(".alert"), showing: "couldn't be read") == 1
    })

    tab.store(:local, name, saved)
  }
}

test "a save that fails isn't taken for another tab's change" {
  tab = open_tab("/")
  tab.press_in(css("#bar-5"), "right")
  for is_full in [true, true, false] {
    tab.set_storage_full(is_full)
    for button in ["Split", "Half to Friday"] { tab.click(button) }
    if is_full {
      expect tab.is_visible("Your changes couldn't be saved on this device.")
    }
  }

  tab.reload()
  expect tab.texts(css("#day-friday small")) == ["3 visits"]
}

// Older pages saved the weeks in old_saves. They knew only one week, and named each day by its
// weekday. This one has Monday issued, and a Thursday with ropes and high voltage on C2.
const shared_turbine_week: Str = embed "old_saves/shared_turbine/week.json"
const shared_turbine_plans: Str = embed "old_saves/shared_turbine/kept-plans.json"

test "an older page's week opens as it was, but for the approval that today's rules don't allow" {
  tab = open_tab("/")
  tab.store(:local, "week", shared_turbine_week)
  tab.store(:local, "kept-plans", shared_turbine_plans)
  withdrawal = "Revision 1 was withdrawn, since today's rules don't allow it."
  for _ in 0..2 {
    tab.reload()
    tab.click(css("#day-monday"))
    expect tab.texts(css(".approval")) == ["Issued as revision 1."]
    tab.click(css("#day-thursday"))
    expect tab.texts(css("#day-thursday .status, .approval")) == ["Withdrawn", withdrawal]
    expect tab.texts(css(".week small"))[..4] == ["3 visits", "5 visits", "0 visits", "2 visits"]
    expect tab.name_of(css("#bar-10")) == "C2 Blade repair, Charlie, 08:30–14:30"
    expect tab.name_of(css("#bar-11")) == "C2 Cable test, Bravo, 12:00–15:00"
  }

  tab.click(css("#bar-11"))
  tab.type("Starts", "14:30")
  tab.reload()
  tab.click(css("#day-thursday"))
  expect tab.texts(css(".approval")) == [withdrawal]
  tab.click("Issue Thursday")
  expect tab.is_visible("Issued as revision 2.")
  tab.click("Lost generation")
  expect tab.has_text(css("main"), "Kept plan 1")
}

// This one has Monday issued as revision 2, under the 12:00 bulletin.
const reissued_monday_week: Str = embed "old_saves/reissued_monday/week.json"
const reissued_monday_plans: Str = embed "old_saves/reissued_monday/kept-plans.json"

test "a week that was saved before days could be closed opens as 12 to 18 April, unchanged" {
  tab = open_tab("/")
  tab.store(:local, "week", reissued_monday_week)
  tab.store(:local, "kept-plans", reissued_monday_plans)
  tab.reload()
  expect tab.texts(css(".week b"))
    == ["Mon 12", "Tue 13", "Wed 14", "Thu 15", "Fri 16", "Sat 17", "Sun 18"]
  expect tab.texts(css(".week small"))[..4] == ["3 visits", "5 visits", "0 visits", "2 visits"]
  expect tab.texts(css("#forecast, .week .status"))[..5]
    == ["Sunday 12:00 bulletin", "Issued", "3 clashes", "No sailing", "Ready to issue"]
  tab.click(css("#day-monday"))
  expect tab.texts(css("h1, .approval")) == ["Monday 12 April 2027", "Issued as revision 2."]
  expect tab.name_of(css("#bar-1")) == "A2 Converter fault, Bravo, 08:00–11:45"
  tab.click("Lost generation")
  expect tab.texts(css("td b")) == ["1621.7 MWh", "1175.8 MWh", "2319.9 MWh"]
  tab.click("Log")
  expect tab.is_visible("No day has been closed yet.")
}
