const morning = Hours { from: time_of(8, 0), to: time_of(10, 15) }

test "hours snap to five minutes, and stay within the working day" {
  expect morning.moved_to(time_of(9, 3)).span().label() == "09:05–11:20"
  expect morning.moved_to(time_of(9, 2)).span().label() == "09:00–11:15"
  expect morning.moved_to(-500).span().label() == "07:00–09:15"
  expect morning.moved_to(time_of(23, 0)).span().label() == "16:45–19:00"
}

test "one end can't be taken past the other" {
  expect morning.starting_at(time_of(12, 0)).span().label() == "09:45–10:15"
  expect morning.finishing_at(time_of(6, 0)).span().label() == "08:00–08:30"
}

test "the first half gets an odd five minutes" {
  (first, second) = morning.halves()
  expect (first.minutes(), second.minutes()) == (70, 65)
}
