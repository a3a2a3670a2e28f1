import ./helpers { at, monday, visit }

fn kittiwake() -> Route {
  day = monday([visit(:alpha, :a1, "08:00", "12:00"), visit(:bravo, :b1, "09:00", "13:00")])
  Route(Sailing(day.visits), :kittiwake)
}

test "a boat sails just in time for its first call, and goes straight home from its last" {
  expect kittiwake().trip()?.label() == "07:00–14:05"
  expect kittiwake().position(at("06:59")) == harbour
  expect kittiwake().position(at("14:05")) == harbour
}

test "a boat stands by until it has to leave" {
  expect kittiwake().position(at("08:35")) == Turbine.a1.point()
  expect kittiwake().position(at("08:40")) == Point { east: 17_900, south: -1650 }
  expect kittiwake().position(at("11:50")) == Turbine.b1.point()
}

expect Route(Sailing([]), :fulmar).trip() is none
