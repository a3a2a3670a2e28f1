// What goes on one boat's sailing sheet.
import fields
import ./calendar { Span, duration_text }
import ./course
import ./crew { Team }
import ./farm { Boat, harbour_name }
import ./plan { DayPlan }
import ./route { Route }
import ./sailing { Sailing, Stop }
import ./weather { Forecast }
import ./week { Status }
import ./whereabouts { people_at, stranding }

// `aboard` counts the technicians once the movement is over, and the weather is the worst in it.
// A day that the forecast doesn't cover has none.
pub data Movement {
  minute: Int,
  place: Text,
  order: Text,
  note: Text,
  aboard: Int,
  waves: Int?,
  wind: Int?,
}

pub Movement is fields.Fields

pub data Passenger { name: Text, team: Text, skills: Text, outward: Text, homeward: Text }
pub Passenger is fields.Fields

// A sheet with no trip tells its boat to stay in the harbour.
pub data Sheet {
  key boat: Boat,
  trip: Span?,
  movements: List<Movement>,
  passengers: List<Passenger>,
}

// Between sailing and berthing there's a line for each stop, with its time and its turbine.
spec fn lists_each_stop(sheet: Sheet, stops: [Stop]) -> Bool {
  lines = sheet.movements
  trip =
    sheet.trip else return stops.is_empty() and lines.is_empty() and sheet.passengers.is_empty()
  not stops.is_empty()
    and lines.size == stops.size + 2
    and lines[0].minute == trip.from == course.leaves_at(stops, 0)
    and lines[stops.size + 1].minute == trip.to == course.home_at(stops)
    and every i, stop in stops {
      lines[i + 1].minute == stop.at and lines[i + 1].place == stop.call.visit.job.turbine.label
    }
}

// A boat with no stop has a sheet only while its day stands issued as revision 2 or later.
pub fn sheets_for(plan: DayPlan, forecast: Forecast, status: Status) -> List<Sheet> {
  spec sailing = Sailing(plan.visits)
  claim every sheet in result { lists_each_stop(sheet, course.stops_of(sailing, sheet.boat)) }
  claim every boat: Boat {
    course.stops_of(sailing, boat).is_empty() or any sheet in result { sheet.boat == boat }
  }

  claim if any sheet in result { sheet.trip is none } {
    status is :issued(revision) and revision > 1
  }

  // No master is left holding an earlier revision, with nothing to replace it.
  claim if status is :issued(revision) and revision > 1 {
    every boat: Boat {
      any sheet in result { sheet.boat == boat }
    }
  }

  writer = Writer { plan, forecast, sailing: Sailing(plan.visits) }
  if status is :issued(revision) and revision >= 2 {
    return Boat.all.map(boat => writer.sheet(boat) else stand_down(boat))
  }

  Boat.all.filter_map(boat => writer.sheet(boat))
}

fn stand_down(boat: Boat) -> Sheet { Sheet { boat, trip: none, movements: [], passengers: [] } }

type Writer { plan: DayPlan, forecast: Forecast, sailing: Sailing }

fn Writer.sheet(self, boat: Boat) -> Sheet? {
  claim match result {
    some(sheet) => sheet.boat == boat and lists_each_stop(sheet, course.stops_of(@sailing, boat))
    none => course.stops_of(@sailing, boat).is_empty()
  }

  trip = try Route(@sailing, boat).trip()
  stops = @sailing.stops_of_boat(boat)
  var movements = stops.map(stop => @transfer(stop))
  movements.insert(
    0,
    @movement(boat, Span { from: trip.from, to: trip.from }, harbour_name, "Sail"),
  )
  movements.push(
    @movement(boat, Span { from: trip.to, to: trip.to }, harbour_name, "Berth, and land all aboard")
  )

  teams = Team.all.filter(team => stops.any(stop => stop.call.team() == team))
  Sheet { boat, trip, movements, passengers: teams.flat_map(team => @passengers(team)) }
}

fn Writer.transfer(self, stop: Stop) -> Movement {
  call = stop.call
  (order, note) = match call.transfer {
    :drop_off =>
      ("Drop off {call.team().label}", "{call.visit.job.title}, {call.visit.hours.span().label()}")
    :pickup => ("Pick up {call.team().label}", wait_note(stop.minutes_late()))
  }

  @movement(call.boat, stop.span(), call.turbine().label, order, note: note)
}

fn wait_note(minutes: Int) -> Text {
  if minutes > 0 { "After a wait of {duration_text(minutes)}" } else { "" }
}

fn Writer.movement(
  self,
  boat: Boat,
  span: Span,
  place: Str,
  order: Str,
  note: Str = "",
) -> Movement {
  is_covered = @forecast.covers(@plan.day)
  Movement {
    minute: span.from,
    place,
    order,
    note,
    aboard: people_at(@sailing, @plan.roster, :aboard(boat), span.to).size,
    waves: if is_covered { @forecast.peak_waves(@plan.day, span) } else { none },
    wind: if is_covered { @forecast.peak_wind(@plan.day, span) } else { none },
  }
}

fn Writer.passengers(self, team: Team) -> List<Passenger> {
  boats = @sailing.stops_of_team(team).map(stop => stop.call.boat)
  homeward = if stranding(@sailing, team) is none { boats[boats.size - 1].label } else { "No boat" }
  @plan.roster.members(team).map(person => Passenger {
    name: person.label,
    team: team.label,
    skills: person.skills_text(),
    outward: boats[0].label,
    homeward,
  })
}
