test "a skill goes with the technician who has it" {
  var roster = Roster.usual()
  expect roster.has_skill(:alpha, :gearbox) and not roster.has_skill(:bravo, :gearbox)
  roster.assign(:ingrid, :bravo)
  expect roster.has_skill(:bravo, :gearbox) and not roster.has_skill(:alpha, :gearbox)
  expect roster.members(:alpha) == [:callum, :femi]
}

test "someone who stays ashore is in no team" {
  var roster = Roster.usual()
  roster.assign(:lars, none)
  expect roster.members(none) == [:lars]
  expect roster.members(:delta) == [:hana, :yusuf]
}
