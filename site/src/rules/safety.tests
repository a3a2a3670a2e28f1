// A second opinion on which days are safe. It plays the day through with its own limits, and shares
// no logic with the real code or with its claims.
import random
import ./clashes { review }
import ./crew { Skill }
import ./farm { Point }
import ./helpers { Sketch, gale_after, lacking, monday, opening_week, steady }
import ./inventing { invent_forecast, invent_roster, invent_visit, staffed_plan }
import ./weather { Weather }
import ./week { Week }

type Ending =
  | safe
  | team_elsewhere
  | late_drop_off
  | late_pickup
  | stranded
  | waves
  | wind
  | skill
  | hands
  | reach
  | no_way_off
  | heavy_sea
  | trip
  | long_day
  | shared_turbine
  | no_forecast

type Log {
  plan: DayPlan,
  forecast: Forecast,
  fixes: Map<Boat, List<(Int, Point)>> = Map(),
  sailed_on: Map<Team, Boat> = Map(),
  aboard: Map<Team, Boat> = Map(),
  aloft: Set<Team> = Set(),
  watches: List<(Point, Int, Int)> = [],
}

fn metres(a: Point, b: Point) -> F64 {
  F64((a.east - b.east).pow(2) + (a.south - b.south).pow(2)).sqrt()
}

fn run_time(a: Point, b: Point) -> Int { (metres(a, b) / 2000.0).ceil().to_int_clamped(0, 99) * 5 }

const quay = Point { east: 0, south: 0 }

// Sends the boat to a transfer, and returns when that begins.
fn Log.send(edit self, boat: Boat, to: Point, due: Int) -> Int {
  edit fixes = @fixes.get_or_insert(boat, [])
  (free_at, from) = copy (fixes.last() else (0, quay))
  begins = max(due, free_at + run_time(from, to))
  fixes.extend([(begins - run_time(from, to), from), (begins, to), (begins + 15, to)])
  begins
}

// The highest level from one minute of the day to another, counting both.
fn Log.worst(self, from: Int, to: Int, level: fn(Weather) -> Int) -> Int {
  var worst = 0
  for minute in from..=to {
    hour = @plan.day.number * 24 + minute / 60
    (some(before), some(after)) =
      (@forecast.readings[hour], @forecast.readings[hour + 1]) else continue
    (was, next) = (level(before), level(after))
    worst = max(worst, was + ((next - was) * (minute % 60)).floor_div(60))
  }

  worst
}

fn highest_sea(boat: Boat) -> Int {
  if boat == :fulmar { 175 } else { 150 }
}

fn Log.is_too_rough(self, boat: Boat, begins: Int) -> Bool {
  @worst(begins, begins + 15, it => Int(it.waves)) > highest_sea(boat)
}

table strongest_wind(skill: Skill) -> Int {
  :mechanical   => 150
  :gearbox      => 150
  :hydraulics   => 120
  :high_voltage => 180
  :rope_access  => 100
}

fn Log.drop_off(edit self, visit: Visit) {
  boat = visit.drop_boat
  if @aloft.has(visit.team) or (@aboard.get(visit.team) else boat) != boat {
    fail Ending.team_elsewhere
  }

  if not @sailed_on.has(visit.team) { @sailed_on[visit.team] = boat }
  @aloft.add(visit.team)
  begins = @send(boat, visit.job.turbine.point(), visit.hours.from - 15)
  if begins + 15 != visit.hours.from { fail Ending.late_drop_off }
  if @is_too_rough(boat, begins) { fail Ending.waves }

  people = Technician.all.filter(person => @plan.roster.teams[Int(person)] == visit.team)
  if not people.any(person => person.skills.has(visit.job.skill)) { fail Ending.skill }
  if people.size < 2 { fail Ending.hands }
}

fn Log.pick_up(edit self, visit: Visit) {
  boat = visit.pickup_boat else fail Ending.stranded
  begins = @send(boat, visit.job.turbine.point(), visit.hours.to)
  (from, to) = (visit.hours.from - 15, begins + 15)
  @aloft.swap_remove(visit.team)
  @aboard[visit.team] = boat
  @watches.push((visit.job.turbine.point(), from, to))
  if begins - visit.hours.to > 45 { fail Ending.late_pickup }
  if @is_too_rough(boat, begins) { fail Ending.waves }
  if @worst(from, to, it => Int(it.wind)) > strongest_wind(visit.job.skill) { fail Ending.wind }
}

fn Log.boats_near(self, point: Point, minute: Int) -> List<Boat> {
  var near = List<Boat>()
  for boat, fixes in @fixes {
    for i in 1..fixes.size {
      ((left, a), (came, b)) = (fixes[i - 1], fixes[i])
      if not (left <= minute < came) { continue }
      east = a.east + (b.east - a.east) * (minute - left) / (came - left)
      south = a.south + (b.south - a.south) * (minute - left) / (came - left)
      if metres(Point { east, south }, point) <= 6000.0 { near.push(boat) }
    }
  }

  near
}

fn Log.is_anyone_in_the_way(self, minute: Int) -> Bool {
  at_work = @plan.visits.filter(visit => visit.hours.from <= minute < visit.hours.to)
  for visit in at_work.filter(it => it.job.skill is :high_voltage | :rope_access) {
    company = at_work.filter(it => it.job.turbine == visit.job.turbine and it.team != visit.team)
    if company.any(it => it.job != visit.job) { return true }
  }

  false
}

// Fails with the first thing that goes wrong.
fn Log.play(edit self) {
  visits = copy @plan.visits
  midnight = @plan.day.number * 24
  if not visits.is_empty() and @forecast.readings[midnight..midnight + 25].has(none) {
    fail Ending.no_forecast
  }

  for minute in 0..1440 by 5 {
    for visit in visits {
      if visit.hours.to == minute { @pick_up(visit) }
    }

    for visit in visits {
      if visit.hours.from - 15 == minute { @drop_off(visit) }
    }
  }

  var home = Map<Boat, Int>()
  for boat in @fixes.keys() {
    home[boat] = @send(boat, quay, 0)
    if home[boat] - @fixes[boat][0].0 > 720 { fail Ending.trip }
    if @worst(@fixes[boat][0].0, home[boat], it => Int(it.waves)) > 250 { fail Ending.heavy_sea }
  }

  for (point, from, to) in @watches {
    for minute in from..to {
      near = @boats_near(point, minute)
      sea = @worst(minute, minute, it => Int(it.waves))
      if near.is_empty() { fail Ending.reach }
      if near.all(boat => sea > highest_sea(boat)) { fail Ending.no_way_off }
    }
  }

  for team, boat in @sailed_on {
    if home[@aboard[team]] - @fixes[boat][0].0 > 720 { fail Ending.long_day }
  }

  for minute in 0..1440 by 5 {
    if @is_anyone_in_the_way(minute) { fail Ending.shared_turbine }
  }
}

fn ending_of(plan: DayPlan, forecast: Forecast) -> Ending {
  var log = Log { plan, forecast }
  log.play() catch ending { return ending }
  :safe
}

// Visits that spoil the day are left out again, so that busy sound days are reached as well.
test "a day is sound exactly when it goes well" (sketches: List<Sketch>, calm_hours: u8) {
  forecast = gale_after(20 - Int(calm_hours % 10))
  var kept = List<Visit>()
  for sketch in sketches {
    day = monday(kept + [sketch.visit()])
    is_sound = review(day, forecast).is_sound()
    expect is_sound == (ending_of(day, forecast) == :safe)
    if is_sound { kept.push(sketch.visit()) }
  }
}

type Trial { plan: DayPlan, ending: Ending, was_issued: Bool, needs_other_boat: Bool }

// Builds up a day in the same way, but on any weekday, with any teams, work and weather.
fn trials(seed: Int) -> List<Trial> {
  var rng = random.new(seed), kept = List<Visit>(), found = List<Trial>()
  day = opening_week[rng.below(7)]
  (roster, whole) = (invent_roster(edit rng), invent_forecast(edit rng))
  forecast = lacking(if seed % 4 == 0 { [(seed / 4).floor_mod(169)] } else { [] }, whole)
  for _ in 0..30 {
    visit = invent_visit(edit rng, day, kept)
    var week = Week(staffed_plan(kept + [visit], day, roster), forecast)
    log = Log { plan: DayPlan { day, visits: kept + [visit], roster }, forecast }
    ending = ending_of(log.plan, forecast)
    needs_other_boat = log.worst(visit.hours.from, visit.hours.to, it => Int(it.waves))
      > highest_sea(visit.drop_boat)
    found.push(Trial { plan: log.plan, ending, was_issued: week.issue(day), needs_other_boat })
    if ending == :safe { kept.push(visit) }
  }

  found
}

test "any day is issued exactly when it goes well" (seed: Int) {
  for trial in trials(seed) { expect trial.was_issued == (trial.ending == :safe) }
}

test "the invented days meet every limit, and many are busy or count on the other boat" {
  all = List.filled_by(500, trials).flat_map(it => it)
  safe = all.filter(trial => trial.ending == :safe)
  expect all.all(trial => trial.was_issued == (trial.ending == :safe))
  expect Ending.all.filter(ending => all.count(trial => trial.ending == ending) < 3) == []
  expect opening_week.all(day => safe.any(trial => trial.plan.day == day))
  expect Skill.all.all(skill => safe.any(trial => trial.plan.visits[0].job.skill == skill))
  expect safe.count(trial => trial.plan.visits.size >= 4) >= 50
  expect safe.count(trial => trial.needs_other_boat) >= 10
}

// Invented days too seldom sit exactly on each of these.
test "each kind of work may be done at its wind limit, and not above it" {
  (skill, excess) = (each(Skill.all), each(0, 1))
  trained = Technician.all.first_where(person => person.skills.has(skill)) else panic("nobody is")
  day = monday([helpers.visit(trained.usual_team, :a1, "08:00", "12:00", skill: skill)])
  expect review(day, steady(wind: u16(strongest_wind(skill) + excess))).is_sound() == (excess == 0)
}
