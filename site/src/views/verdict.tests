import json
import test_tabs { BrowserTab, css, open_tab }
import ../reading { hours_of, line_of }
import ../rules/crew { Skill }
import ../rules/example { example_week }
import ../rules/helpers { mon, sat, thu }
import ../rules/jobs { Brief, Visit }
import ../rules/pasting { read_forecast }
import ../rules/week { SavedWeek }
import ../staging { booked, open_day }
import ../steps { issue_thursday, paste_forecast, pick_bulletin, rising_sea, use_own_forecast }

with test_tabs

test "a day with a clash says what it is and where, and can't be issued" {
  tab = open_tab("/")
  expect tab.texts(css(".checks li")) == ["1 clash", "Everyone ends ashore"]
  expect tab.texts(css(".problem span"))
    == ["Delta would cross at C3 at 17:45 in 1.80 m waves. Fulmar's limit is 1.75 m."]
  expect tab.is_disabled("Issue Tuesday")
  expect hours_of(tab, "[data-visit='8'] .ring") == "17:45–18:00"
  expect tab.is_visible("Could be stranded") and tab.count(css(".bar.clashing")) == 1
}

test "a sound day is issued, and stays so after a reload" {
  tab = open_tab("/")
  expect tab.texts(css(".week .status"))[..4]
    == ["Issued", "1 clash", "No sailing", "Ready to issue"]
  issue_thursday(tab)
  expect tab.is_visible("Issued as revision 1.") and not tab.is_visible("Issue Thursday")
  tab.click("See its sailing sheets")
  expect tab.texts(css("h1")) == ["Sailing sheets for Thursday"]
  tab.reload()
  expect tab.texts(css(".week .status"))[..4] == ["Issued", "1 clash", "No sailing", "Issued"]
}

const long_service = booked(:charlie, :a3, "08:30", "16:30", :kittiwake)

test "a squall between the drop-off and the pickup withdraws the day" {
  tab = open_day(mon, [long_service])
  tab.click("Issue Monday")
  drawn = (tab.name_of(css(".bar")), line_of(tab, ".route.kittiwake"))
  tab.click(css("#forecast"))
  expect tab.texts(css("dialog .danger")) == ["This would withdraw Monday."]
  pick_bulletin(tab, "18:00")
  expect tab.is_visible("Revision 1 was withdrawn by the Sunday 18:00 bulletin.")
  expect (tab.name_of(css(".bar")), line_of(tab, ".route.kittiwake")) == drawn
  expect tab.texts(css(".problem > *")) == [
    "No way off in rough water",
    "Charlie is on A3 in waves too high for any boat within reach, 12:25–15:47.",
  ]
  expect hours_of(tab, ".visit .cut-off") == "12:25–15:47" and tab.is_disabled("Issue Monday")
}

test "a second boat is a way off until the waves pass its own limit" {
  converter = booked(:bravo, :a2, "08:00", "16:00", :fulmar)
  tab = open_day(mon, [long_service, converter], bulletin: :evening)
  expect tab.texts(css(".problem span")) == [
    "Charlie is on A3 in waves too high for any boat within reach, 13:19–14:56.",
    "Bravo is on A2 in waves too high for any boat within reach, 13:19–14:56.",
  ]
}

test "a boat that could take the sea is a way off only if it's within reach" {
  near = open_day(sat, [long_service, booked(:bravo, :a2, "08:30", "16:30", :fulmar)])
  expect near.is_enabled("Issue Saturday")
  far = open_day(sat, [long_service, booked(:bravo, :c1, "08:30", "16:30", :fulmar)])
  expect far.texts(css(".problem span"))
    == ["Charlie is on A3 in waves too high for any boat within reach, 11:24–15:01."]
}

// Alpha sails at 05:40 on Kittiwake, and comes home on Fulmar.
fn change_of_boats(alpha_ends: Str, charlie_ends: Str) -> List<Visit> {
  [
    Visit { ..booked(:alpha, :c3, "07:00", alpha_ends, :kittiwake), pickup_boat: :fulmar },
    booked(:bravo, :c1, "07:30", "13:00", :kittiwake),
    booked(:charlie, :c2, "12:00", charlie_ends, :fulmar),
  ]
}

test "a team that changes boats may be out for twelve hours" {
  expect open_day(thu, change_of_boats("16:20", "15:00")).is_enabled("Issue Thursday")
}

test "a team may be out no longer, whether its own job or another's keeps it" {
  (alpha_ends, charlie_ends, time) =
    each(("16:25", "15:00", "12 h 5 min"), ("15:00", "17:00", "12 h 35 min"))
  tab = open_day(thu, change_of_boats(alpha_ends, charlie_ends))
  expect tab.texts(css(".problem > *"))
    == ["Team too long offshore", "Alpha is offshore for {time}. The limit is 12 h."]
  expect tab.texts(css(".bar.clashing b")) == ["Alpha"] and tab.is_disabled("Issue Thursday")
}

// The same visit, for a new job on that turbine.
fn for_new_job(skill: Skill, like: Visit) -> Visit {
  Visit { ..like, job: Brief { ..like.job, id: 13, title: "New job", skill } }
}

const blade_repair = booked(:charlie, :c2, "08:30", "14:30", :fulmar)

test "a team on ropes and one on high voltage can't share a turbine" {
  cable_test = for_new_job(:high_voltage, booked(:bravo, :c2, "12:00", "15:00", :kittiwake))
  tab = open_day(thu, [blade_repair, cable_test])
  expect tab.texts(css(".problem > *")) == [
    "Unsafe to share a turbine",
    "Charlie and Bravo both work on C2, 12:00–14:30. High-voltage and rope-access work need the turbine to themselves.",
  ]
  expect tab.texts(css(".bar.clashing b")) == ["Charlie", "Bravo"]
  expect tab.is_disabled("Issue Thursday")
}

test "one of them may start as the other ends" {
  cable_test = for_new_job(:high_voltage, booked(:bravo, :c2, "14:30", "17:30", :kittiwake))
  expect open_day(thu, [blade_repair, cable_test]).is_enabled("Issue Thursday")
}

test "other kinds of work may share a turbine" {
  service = booked(:charlie, :a3, "08:30", "14:30", :fulmar)
  leak = for_new_job(:hydraulics, booked(:delta, :a3, "12:00", "15:00", :kittiwake))
  expect open_day(thu, [service, leak]).is_enabled("Issue Thursday")
}

// Monday's lines, from each hour's waves. Kittiwake is out 07:00–14:40, and Fulmar 07:55–15:05.
fn monday_lines(waves: [(Int, Str)]) -> List<Text> {
  waves.map(
    ((hour, metres)) => "2027-04-{12 + hour / 24} {(hour % 24).zero_pad(2)}:00, {metres}, 8"
  )
}

const calm_until_two = monday_lines([(0, "1"), (6, "1"), (12, "1"), (14, "1")])

// How Monday stands, and then its clashes.
fn monday_verdict(tab: BrowserTab) -> List<Text> {
  tab.click(css("#day-monday"))
  tab.texts(css(".approval, #verdict .problem > *"))
}

fn too_rough(boat: Str, time: Str) -> List<Text> {
  ["Too rough to be at sea", "{boat} is at sea in waves over the 2.50 m limit, from {time}."]
}

const still_issued: List<Text> = ["Issued as revision 1."]
const withdrawn_by_sea: List<Text> = ["Revision 1 was withdrawn by the Sea."]

test "a sea that gets up after the last pickups withdraws the day, with a clash for each boat" {
  tab = open_tab("/")
  paste_forecast(tab, "Sea", rising_sea)
  expect tab.texts(css("#own-forecast .danger")) == ["This would withdraw Monday."]
  tab.click("Use this forecast")
  expect monday_verdict(tab)
    == withdrawn_by_sea + too_rough("Kittiwake", "14:32") + too_rough("Fulmar", "14:32")
  expect tab.is_disabled("Issue Monday")
}

test "a day that isn't covered has no clash for its sea" {
  tab = open_tab("/")
  use_own_forecast(tab, "Sea", rising_sea[..rising_sea.size - 1])
  tab.click(css("#day-monday"))
  expect tab.texts(css(".problem b")) == ["No forecast"]
}

test "a boat may berth in 2.50 m, and no more" {
  (at_four, verdict) =
    each(("2.61", still_issued), ("2.62", withdrawn_by_sea + too_rough("Fulmar", "15:05")))
  tab = open_tab("/")
  rising = monday_lines([(15, "2.5"), (16, at_four), (18, "5"), (24, "5")])
  use_own_forecast(tab, "Sea", calm_until_two + rising)
  expect monday_verdict(tab) == verdict
}

test "a boat may sail in 2.50 m, and no more" {
  (at_seven, verdict) =
    each(("2.5", still_issued), ("2.51", withdrawn_by_sea + too_rough("Kittiwake", "07:00")))
  tab = open_tab("/")
  falling =
    monday_lines([(0, "4"), (6, "4"), (7, at_seven), (8, "1"), (12, "1"), (18, "1"), (24, "1")])
  use_own_forecast(tab, "Sea", falling)
  expect monday_verdict(tab) == verdict
}

test "an approval that an older page kept in such a sea is put down to today's rules" {
  saved = SavedWeek {
    ..example_week().stand_in(),
    forecast: read_forecast("Sea", rising_sea.join("\n"), mon),
  }

  tab = open_tab("/")
  tab.click(css("#day-monday"))
  drawn = tab.texts(css(".week small, .bar"))
  tab.store(:local, "week", json.encode(saved))
  tab.reload()
  expect monday_verdict(tab)[0] == "Revision 1 was withdrawn, since today's rules don't allow it."
  expect tab.texts(css(".week small, .bar")) == drawn
}
