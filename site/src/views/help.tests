import test_tabs { css, open_tab }

with test_tabs

const rules: List<Text> = [
  "Pickups that are due together go in the order they were placed.",
  "Ending a job sooner puts its pickup first.",
  "A boat within reach is help only while the waves are at or under its own limit.",
  "No boat may be at sea in waves above 2.50 m, at any minute from its sailing to its berthing.",
  "A team may be offshore for 12 h, from when its first boat sails",
  "High-voltage and rope-access work need the turbine to themselves.",
  "a boat with no stop gets a sheet that tells it to stay in harbour.",
  "A day with visits needs a reading for every hour, including both midnights.",
  "A job that needs none goes, with its later visits.",
  "Closing can't be undone, and empties Undo.",
  "paste 2 to 400 lines such as 2027-04-19 06:00, 1.1, 7. They give whole hours, 1 to 6 apart",
  "Any forecast replaces everything from its first hour on",
  "Using a forecast is one step of Undo, in its turn among your edits.",
  "Undo never gives an approval back once it's withdrawn",
  "keeps the dates, the Log and the revision numbers.",
]

test "Help gives the rules that the timeline doesn't show" {
  tab = open_tab("/")
  tab.click("Help")
  expect rules.filter(rule => not tab.has_text(css("dialog"), rule)) == []
}

test "Help opens at its top, even if it's taller than the window" {
  tab = open_tab("/")
  tab.resize(each(1440, 390), 650)
  tab.click("Help")
  expect tab.bounding_box(css("dialog h3")).y > 0.0 and tab.is_focused("Close")
}
