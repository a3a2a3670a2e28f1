// Works out when each boat calls at each turbine. A boat makes its calls in the order that they're
// due, and makes one late if it can't be there sooner. The weather plays no part in this, so a new
// forecast never changes a route.
import ./calendar { Span }
import ./crew { Team }
import ./farm { Boat, Turbine, passage_minutes, transfer_minutes }
import ./jobs { Visit }

// If two calls are due together, the pickup goes first.
pub table Transfer | label: Str {
  pickup           | "Pickup"
  drop_off         | "Drop-off"
}

pub data Call { visit: Visit, transfer: Transfer, boat: Boat }

pub fn Call.team(self) -> Team { @visit.team }

pub fn Call.turbine(self) -> Turbine { @visit.job.turbine }

pub fn Call.due(self) -> Int {
  match @transfer {
    :drop_off => @visit.hours.from - transfer_minutes
    :pickup => @visit.hours.to
  }
}

// A call that's made, and the minute at which its transfer begins.
pub data Stop { call: Call, at: Int }

pub fn Stop.end(self) -> Int { @at + transfer_minutes }

pub fn Stop.span(self) -> Span { Span { from: @at, to: @end() } }

pub fn Stop.minutes_late(self) -> Int { @at - @call.due() }

// The stops of both boats. However tangled the plan is, these could really be made.
pub type Sailing { pub readonly stops: List<Stop> }
  // Each transfer is made by the boat that the coordinator chose for it.
  claim every stop in @stops { is_by_chosen_boat(stop.call) }
  // Nobody is taken off a job before it ends.
  claim every stop in @stops { stop.at >= stop.call.due() }
  // A team begins each transfer where its last one left it.
  claim every i in 0..@stops.size { is_team_there(@stops[..i], @stops[i].call) }
  // No team or boat is in two transfers at once, and a boat has time to steam between them.
  claim every later in 0..@stops.size {
    every earlier in 0..later {
      leaves_time(@stops[earlier], @stops[later].call, @stops[later].at)
    }
  }

spec fn is_by_chosen_boat(call: Call) -> Bool {
  match call.transfer {
    :drop_off => call.visit.drop_boat == call.boat
    :pickup => call.visit.pickup_boat == call.boat
  }
}

spec fn leaves_time(earlier: Stop, call: Call, at: Int) -> Bool {
  end = earlier.at + transfer_minutes
  if earlier.call.boat == call.boat {
    end + passage_minutes(earlier.call.turbine().point(), call.turbine().point()) <= at
  } else {
    earlier.call.team() != call.team() or end <= at
  }
}

spec fn is_prompt(made: [Stop], call: Call, at: Int) -> Bool {
  opaque
  at == call.due() or any stop in made { not leaves_time(stop, call, at - 1) }
}

// A call is left out if its team is somewhere else.
pub fn Sailing.new(visits: [Visit]) -> Sailing {
  claim every stop in result.stops { visits.has(stop.call.visit) }

  // Calls are made in the order that they're due, and none is later than it has to be.
  claim every later in 0..result.stops.size {
    every earlier in 0..later {
      result.stops[earlier].call.due() <= result.stops[later].call.due()
    }
  }

  claim every i, stop in result.stops { is_prompt(result.stops[..i], stop.call, stop.at) }

  var sailing = Sailing { stops: [] }
  spec calls = calls_in_order(visits)
  spec var tried = 0
  for call in calls_in_order(visits) {
    invariant every stop in sailing.stops {
      tried > 0 and stop.call.due() <= calls[tried - 1].due()
    }

    sailing.try_call(call)
    spec tried += 1
  }

  sailing
}

fn Sailing.try_call(edit self, call: Call) {
  proved require is_by_chosen_boat(call)

  if is_team_there(@stops, call) { @stops.push(Stop { call, at: soonest(@stops, call) }) }
}

fn calls_in_order(visits: [Visit]) -> List<Call> {
  claim every call in result { visits.has(call.visit) and is_by_chosen_boat(call) }
  claim every i, later in result {
    every earlier in result[..i] { earlier.due() <= later.due() }
  }

  var calls = List<Call>()
  for visit in visits {
    calls.push(Call { visit, transfer: :drop_off, boat: visit.drop_boat })
    if visit.pickup_boat is some(boat) { calls.push(Call { visit, transfer: :pickup, boat }) }
  }

  calls.sorted_by(call => (call.due(), Int(call.transfer)))
}

// A team sails from the harbour on the boat that first drops it off, and can only change boats by
// way of a turbine.
fn is_team_there(made: [Stop], call: Call) -> Bool {
  last = last_stop(made, call.team()) else return call.transfer == :drop_off
  match call.transfer {
    :drop_off => last.call.transfer == :pickup and last.call.boat == call.boat
    :pickup => last.call.transfer == :drop_off and last.call.visit == call.visit
  }
}

pub fn last_stop(stops: [Stop], team: Team) -> Stop? {
  stops.last_where(stop => stop.call.team() == team)
}

fn soonest(made: [Stop], call: Call) -> Int {
  claim result >= call.due() and every stop in made { leaves_time(stop, call, result) }
  claim is_prompt(made, call, result)

  var at = call.due()
  for i, stop in made {
    invariant at >= call.due() and every done in made[..i] { leaves_time(done, call, at) }

    if stop.call.boat == call.boat {
      at = max(
        at,
        stop.end() + passage_minutes(stop.call.turbine().point(), call.turbine().point()),
      )
    } else if stop.call.team() == call.team() {
      at = max(at, stop.end())
    }
  }

  at
}

pub fn Sailing.stop_for(self, visit: Visit, transfer: Transfer) -> Stop? {
  @stops.first_where(stop => stop.call.transfer == transfer and stop.call.visit == visit)
}

pub fn Sailing.stops_of_boat(self, boat: Boat) -> List<Stop> {
  @stops.filter(stop => stop.call.boat == boat)
}

pub fn Sailing.stops_of_team(self, team: Team) -> List<Stop> {
  @stops.filter(stop => stop.call.team() == team)
}
