test "a passage is rounded up to five minutes" {
  expect passage_minutes(harbour, harbour) == 0
  expect passage_minutes(harbour, Point { east: 2000, south: 0 }) == 5
  expect passage_minutes(harbour, Point { east: 2001, south: 0 }) == 10
  expect passage_minutes(harbour, Turbine.a1.point()) == 45
  expect passage_minutes(harbour, Turbine.c4.point()) == 65
  expect passage_minutes(Turbine.a1.point(), Turbine.c4.point()) == 25
}

test "a boat can help its own string and the next, but not the far one" (a: Turbine, b: Turbine) {
  strings_apart = (Int(a) / 4 - Int(b) / 4).abs()
  expect is_within(a.point(), b.point(), rescue_metres) == (strings_apart < 2)
}
