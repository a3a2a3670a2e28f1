// The proofs say that a sound day is safe. This model checks the other direction too, so that no
// safe day is refused. It plays the day through, and shares no logic with the real code.
import ./clashes { review }
import ./crew { Team }
import ./farm { Boat, Point }
import ./helpers { Sketch, gale_after, monday }

type Log {
  fixes: Map<Boat, List<(Int, Point)>> = Map(),
  aboard: Map<Team, Boat> = Map(),
  aloft: Set<Team> = Set(),
  watches: List<(Point, Int, Int)> = [],
}

fn metres(a: Point, b: Point) -> F64 {
  F64((a.east - b.east).pow(2) + (a.south - b.south).pow(2)).sqrt()
}

fn run_time(a: Point, b: Point) -> Int { (metres(a, b) / 2000.0).ceil().to_int_clamped(0, 99) * 5 }

const quay = Point { east: 0, south: 0 }

// Sends the boat to a transfer, and returns when that begins.
fn Log.send(edit self, boat: Boat, to: Point, due: Int) -> Int {
  edit fixes = @fixes.get_or_insert(boat, [])
  (free_at, from) = copy (fixes.last() else (0, quay))
  begins = max(due, free_at + run_time(from, to))
  fixes.extend([(begins - run_time(from, to), from), (begins, to), (begins + 15, to)])
  begins
}

fn Log.drop_off(edit self, visit: Visit, forecast: Forecast) -> Bool {
  boat = visit.drop_boat
  if @aloft.has(visit.team) or (@aboard.get(visit.team) else boat) != boat { return false }
  @aloft.add(visit.team)
  begins = @send(boat, visit.job.turbine.point(), visit.hours.from - 15)
  begins + 15 == visit.hours.from and forecast.waves(:monday, begins + 15) <= boat.wave_limit
}

fn Log.pick_up(edit self, visit: Visit, forecast: Forecast) -> Bool {
  boat = visit.pickup_boat else return false
  begins = @send(boat, visit.job.turbine.point(), visit.hours.to)
  @aloft.swap_remove(visit.team)
  @aboard[visit.team] = boat
  @watches.push((visit.job.turbine.point(), visit.hours.from - 15, begins + 15))
  begins - visit.hours.to <= 45 and forecast.waves(:monday, begins + 15) <= boat.wave_limit
}

fn Log.has_boat_near(self, point: Point, minute: Int) -> Bool {
  for _, fixes in @fixes {
    for i in 1..fixes.size {
      ((left, a), (came, b)) = (fixes[i - 1], fixes[i])
      if not (left <= minute < came) { continue }
      east = a.east + (b.east - a.east) * (minute - left) / (came - left)
      south = a.south + (b.south - a.south) * (minute - left) / (came - left)
      if metres(Point { east, south }, point) <= 6000.0 { return true }
    }
  }

  false
}

// It's only for weather that never eases, and for work that any usual team can do in it.
fn goes_well(visits: [Visit], forecast: Forecast) -> Bool {
  var log = Log {}
  for minute in 0..1440 by 15 {
    for visit in visits {
      if visit.hours.to == minute and not log.pick_up(visit, forecast) { return false }
    }

    for visit in visits {
      if visit.hours.from - 15 == minute and not log.drop_off(visit, forecast) { return false }
    }
  }

  for boat in log.fixes.keys() {
    home = log.send(boat, quay, 0)
    if home - log.fixes[boat][0].0 > 720 { return false }
  }

  for (point, from, to) in log.watches {
    for minute in from..to {
      if not log.has_boat_near(point, minute) { return false }
    }
  }

  true
}

// Visits that spoil the day are left out again, so that busy sound days are reached as well.
test "a day is sound exactly when it goes well" (sketches: List<Sketch>, calm_hours: u8) {
  forecast = gale_after(20 - Int(calm_hours % 10))
  var kept = List<Visit>()
  for sketch in sketches {
    day = monday(kept + [sketch.visit()])
    is_sound = review(day, forecast).is_sound()
    expect is_sound == goes_well(day.visits, forecast)
    if is_sound { kept.push(sketch.visit()) }
  }
}
