// Marram Bank, an invented wind farm: three strings of four turbines, a harbour and two boats.
import ./calendar { step }

pub const farm_name = "Marram Bank"
pub const harbour_name = "Saltby"

// Both boats make about 13 knots.
pub const metres_per_minute = 400

// How long a boat is held against a turbine's ladder to drop off or pick up one team.
pub const transfer_minutes = 15

// Anyone on a turbine must have a boat within this many minutes of them.
pub const rescue_minutes = 15
pub const rescue_metres = rescue_minutes * metres_per_minute

// In metres from the harbour. The range is far wider than the farm, and rules out overflow.
pub type Offset = Int where -1_000_000 <= it <= 1_000_000
pub data Point { east: Offset, south: Offset }

pub const harbour = Point { east: 0, south: 0 }

pub table Turbine | label: Str | east: Int | south: Int {
  a1              | "A1"       | 16_000    | -1650
  a2              | "A2"       | 16_300    | -550
  a3              | "A3"       | 16_600    | 550
  a4              | "A4"       | 16_900    | 1650
  b1              | "B1"       | 19_800    | -1650
  b2              | "B2"       | 20_100    | -550
  b3              | "B3"       | 20_400    | 550
  b4              | "B4"       | 20_700    | 1650
  c1              | "C1"       | 23_600    | -1650
  c2              | "C2"       | 23_900    | -550
  c3              | "C3"       | 24_200    | 550
  c4              | "C4"       | 24_500    | 1650
}

// `wave_limit` is the highest sea, in centimetres, in which people may step on or off.
pub table Boat | label: Str  | master: Str   | call_sign: Str | wave_limit: Int {
  kittiwake    | "Kittiwake" | "Moira Flett" | "MKW4"         | 150
  fulmar       | "Fulmar"    | "Anders Holm" | "MFL7"         | 175
}

pub fn Turbine.point(self) -> Point { Point { east: @east, south: @south } }

fn squared_distance(a: Point, b: Point) -> Int {
  (east, south) = (a.east - b.east, a.south - b.south)
  east * east + south * south
}

pub spec fn are_near(a: Point, b: Point, metres: Int) -> Bool {
  (a.east - b.east) * (a.east - b.east) + (a.south - b.south) * (a.south - b.south)
    <= metres * metres
}

pub fn is_within(a: Point, b: Point, metres: Int) -> Bool {
  claim result == are_near(a, b, metres)

  squared_distance(a, b) <= metres * metres
}

// Rounds up to a whole step, so a boat is never promised sooner than it can come.
pub fn passage_minutes(from: Point, to: Point) -> Size {
  claim result % 5 == 0 and are_near(from, to, result * 400)
  claim result == 0 or not are_near(from, to, (result - 5) * 400)
  claim never panics
  claim terminates

  var minutes = 0
  while not is_within(from, to, minutes * metres_per_minute) {
    // No two points are further apart than this.
    decreases 10_000 - minutes

    minutes += step
  }

  minutes
}
