import test_tabs { BrowserTab, css, open_tab }
import ../rules/helpers { lacking, steady }
import ../staging { open_under }
import ../steps { use_bulletin }

with test_tabs

fn column(tab: BrowserTab, within: Str, number: Int) -> Text {
  tab.texts(css("{within} td:nth-child({number})")).join(" | ")
}

test "a sheet has each movement, with the count aboard and the weather" {
  tab = open_tab("/")
  tab.click("Sailing sheets")
  movements = ".paper.kittiwake .movements"
  expect column(tab, movements, 1) == "06:45 | 07:30 | 08:15 | 12:30 | 13:35 | 14:35"
  expect column(tab, movements, 2) == "Saltby | A3 | B3 | B3 | A3 | Saltby"
  expect column(tab, movements, 3)
    .contains("Drop off Alpha Gearbox inspection, 08:30–12:30 | Pick up Alpha |")
  expect column(tab, movements, 4) == "6 | 3 | 0 | 3 | 6 | 0"
  expect column(tab, movements, 5) == "0.76 m | 0.76 m | 0.78 m | 1.14 m | 1.27 m | 1.38 m"
  expect column(tab, movements, 6) == "6.0 m/s | 6.3 m/s | 6.4 m/s | 7.7 m/s | 8.8 m/s | 9.5 m/s"
  expect column(tab, ".paper.fulmar .manifest", 1)
    == "Priya Nair | Tomasz Wrona | Erin Doyle | Hana Sato | Lars Bech | Yusuf Kaya"
}

test "a team that changes boats is on both sheets" {
  tab = open_tab("/")
  tab.click(css("#day-monday"))
  tab.click(css("#bar-1"))
  tab.type("Pickup by", "Fulmar")
  tab.click("Sailing sheets")
  expect column(tab, ".paper.kittiwake .movements", 4) == "6 | 3 | 0 | 3 | 0"
  expect column(tab, ".paper.fulmar .movements", 4) == "3 | 0 | 3 | 6 | 0"
  for boat in ["kittiwake", "fulmar"] {
    expect tab.texts(css(".paper.{boat} .manifest td"))[..5]
      == ["Priya Nair", "Bravo", "High voltage", "Kittiwake", "Fulmar"]
  }
}

test "a sheet is stamped for sailing only while its day is issued" {
  tab = open_tab("/")
  tab.click("Sailing sheets")
  tab.click(css("#day-thursday"))
  expect tab.texts(css(".stamp")) == ["Draft Not for sailing", "Draft Not for sailing"]
  tab.click("Issue Thursday")
  expect tab.texts(css(".stamp"))[0] == "Issued Revision 1" and tab.is_enabled("Print the sheets")
  use_bulletin(tab, "15:00")
  expect tab.texts(css(".stamp"))[0] == "Withdrawn Not for sailing"
  tab.click(css("#day-wednesday"))
  expect tab.is_visible("No boat sails on Wednesday, so there are no sheets.")
}

const stay = "Stay in harbour. This replaces every earlier sheet for this day."

fn remove_visits(tab: BrowserTab, ids: [Int]) {
  tab.click("Planner")
  for id in ids { tab.press_in(css("#bar-{id}"), "delete") }
  tab.click("Sailing sheets")
}

test "a boat that a new revision leaves in harbour is told to stay there" {
  tab = open_tab("/")
  tab.click(css("#day-monday"))
  remove_visits(tab, [3])
  expect tab.texts(css(".paper h3, .stamp")) == ["Kittiwake", "Draft Not for sailing"]
  tab.click("Issue Monday")
  expect tab.texts(css(".paper h3, .stamp"))
    == ["Kittiwake", "Issued Revision 2", "Fulmar", "Issued Revision 2"]
  expect tab.texts(css(".paper.fulmar :is(h2, p, dd, table, footer span)")) == [
    "Marram Bank Marine Coordination · Sailing sheet",
    "Monday 12 April 2027",
    "Issued Revision 2",
    "Anders Holm",
    "MFL7",
    "Sunday 06:00 bulletin",
    stay,
    "Marine coordinator",
    "Master",
    "Date and time",
  ]
  expect tab.count(css(".paper"), showing: stay) == 1

  remove_visits(tab, [1, 2])
  expect tab.is_visible("No boat sails on Monday, so there are no sheets.")
  tab.click("Issue Monday")
  expect tab.texts(css(".stamp")) == ["Issued Revision 3", "Issued Revision 3"]
  expect tab.count(css(".paper"), showing: stay) == 2 and tab.is_enabled("Print the sheets")
  expect tab.count(css(".empty")) == 0
}

test "an idle boat has no sheet for a first revision, or for one that's withdrawn" {
  tab = open_tab("/")
  tab.click("Sailing sheets")
  tab.click(css("#day-wednesday"))
  tab.click("Issue Wednesday")
  expect tab.count(css(".paper")) == 0
  tab.click(css("#day-monday"))
  remove_visits(tab, [3])
  tab.click("Issue Monday")
  use_bulletin(tab, "18:00")
  expect tab.texts(css(".paper h3, .stamp")) == ["Kittiwake", "Withdrawn Not for sailing"]
}

test "a late pickup is on the sheet at its real time, with the real forecast during a trial" {
  tab = open_tab("/")
  tab.click(css("#bar-5"))
  tab.type("Finishes", "13:30")
  tab.type("Try the weather early", "8")
  tab.click("Sailing sheets")
  row = tab.texts(css(".paper.kittiwake .movements td"))[24..27]
  expect row == ["13:55", "A3", "Pick up Charlie After a wait of 20 min"]
  expect column(tab, ".paper.kittiwake .movements", 5).starts_with("0.76 m")
  expect tab.texts(css(".paper.kittiwake dd"))
    == ["Moira Flett", "MKW4", "06:45", "14:55", "Sunday 06:00 bulletin"]
  expect tab.has_text(css(".paper.fulmar .orders"), "waves above 1.75 m")
}

test "a long job title pushes no column off the paper" {
  tab = open_tab("/")
  tab.press_in(css("#bar-5"), "left")
  title = each("Gearbox borescope inspection, oil sample and filter change", "W".repeat(60))
  tab.store(:local, "week", tab.stored(:local, "week")?.replace("Gearbox inspection", title))
  tab.click("Sailing sheets")

  // That's the width of A4, less its margins.
  tab.resize(672, 1000)
  tab.set_printing(true)
  expect tab.has_text(css(".paper.kittiwake .movements"), title)
  expect tab.bounding_boxes(css(".paper td")).all(box => box.x + box.width <= 672.0)
}

test "a sheet for a day that isn't covered has no weather, and says so" {
  tab = open_under(lacking([48], steady()))
  tab.click("Sailing sheets")
  for number in [5, 6] {
    expect column(tab, ".paper.kittiwake .movements", number) == "– | – | – | – | – | –"
  }

  expect tab.texts(css(".paper.kittiwake dd")).last() == "No forecast covers this day"
}
