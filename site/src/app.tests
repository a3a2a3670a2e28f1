import test_tabs { css, open_tab }
import ./rules/helpers { opening_week }
import ./staging { booked, open_day }

with test_tabs

test "every screen copes with a week that has no jobs" {
  tab = open_tab("/")
  tab.click("Jobs")
  for name in tab.texts(css("td .name")) { tab.click("Delete {name}") }
  expect tab.is_visible("There are no jobs. Add one with New job.")
  tab.click("Lost generation")
  expect tab.texts(css("td b")) == ["0.0 MWh", "0.0 MWh"]
  tab.click("Planner")
  expect tab.texts(css("#roll-call dt")) == ["Ashore"] and tab.is_enabled("Issue Tuesday")
}

test "every screen fits a phone" {
  tab = open_tab("/")
  tab.resize(390, 800)
  expect not tab.overflows_horizontally(css("[role=tablist]"))
  for screen in Screen.all {
    tab.click(screen.label)
    expect not tab.overflows_horizontally(css("html"))
  }
}

// On a phone, a Delete button hangs out of its cell into the margin, where all of it shows.
test "no table cuts off a cell, with the longest of visits on any day" {
  set_time_limit(120s)
  tab = open_day(each(opening_week), [booked(:charlie, :a3, "07:00", "17:55", :kittiwake)])
  for screen in [Screen.jobs, Screen.generation, Screen.sheets] {
    tab.click(screen.label)
    for width in [1440, 1024, 390] {
      tab.resize(width, 900)
      expect not tab.overflows_horizontally(css("td:not(:has([aria-label^=Delete])), .share"))
    }
  }
}

test "random use never breaks the page" {
  set_time_limit(300s)
  tab = open_tab("/")
  for screen in Screen.all {
    tab.reload()
    tab.click(screen.label)
    tab.run_random_steps(25)
  }
}

// A transfer's time is on the sheets, a stay is in the roll call, and Crews has each team's people.
const told_elsewhere = ".transfer, .stay, .labels .label"

test "the keyboard can reach every tooltip whose words are nowhere else" {
  tab = open_tab("/")
  for screen in Screen.all {
    tab.click(screen.label)
    expect tab.texts(css("[data-tip]:not(button, [tabindex='0'], {told_elsewhere})")) == []
  }
}

// README.md's example takes these steps.
test "Tuesday goes from a clash to an issued day and its sheets" {
  tab = open_tab("/")
  tab.click(css("#bar-8"))
  tab.type("Finishes", "17:25")
  expect tab.texts(css(".problem span"))
    == ["Delta would cross at C3 at 17:25 in 1.76 m waves. Fulmar's limit is 1.75 m."]
  tab.type("Finishes", "17:20")
  expect tab.texts(css(".checks li, .problem")) == ["No clashes", "Everyone ends ashore"]
  tab.click("Issue Tuesday")
  expect tab.is_visible("Issued as revision 1.")

  tab.click("See its sailing sheets")
  expect tab.texts(css(".paper h3, .stamp"))
    == ["Kittiwake", "Issued Revision 1", "Fulmar", "Issued Revision 1"]
  expect tab.texts(css(".paper.fulmar :is(dt, dd)"))[4..8] == ["Sails", "07:15", "Home", "18:40"]
  expect tab.texts(css(".paper.fulmar .movements tr:nth-last-child(2) td"))[..5]
    == ["17:20", "C3", "Pick up Delta", "6", "1.75 m"]
  expect tab.is_enabled("Print the sheets")
}
