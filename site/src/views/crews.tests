import test_tabs { css, open_tab }

with test_tabs

test "a team loses a skill when its technician stays ashore, for that day alone" {
  tab = open_tab("/")
  tab.resize(1440, 900)
  tab.click("Crews")
  expect tab.texts(css("[data-team=delta] .duties small"))
    == ["09:00–12:30 · Hydraulics", "13:15–17:45 · Mechanical"]
  tab.drag(css("b", text: "Ingrid Moe"), css("[data-team=ashore] ul"))
  expect tab.texts(css("[data-team=ashore] .person b")) == ["Ingrid Moe"]
  expect tab.texts(css("[data-team=alpha] .problem span"))
    == ["Nobody in Alpha is trained for the gearbox work on B3."]
  tab.drag(css("b", text: "Lars Bech"), css("b", text: "Callum Reid"))
  expect tab.texts(css("[data-team=alpha] .person b"))
    == ["Callum Reid", "Femi Adeyemi", "Lars Bech"]
  expect tab.count(css(".problem")) == 0
  tab.click(css("#day-thursday"))
  expect tab.texts(css("[data-team=alpha] .person b"))
    == ["Ingrid Moe", "Callum Reid", "Femi Adeyemi"]
}
