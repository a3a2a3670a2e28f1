// The week that a first visit shows. Monday is issued, Tuesday has a clash to solve, and some work
// hasn't been placed yet.
import ./bulletins { Bulletin }
import ./calendar { Weekday, time_of }
import ./crew { Skill, Team }
import ./farm { Boat, Turbine }
import ./jobs { Fault, Hours, Job, Visit }
import ./plan { Plan }
import ./week { Week }

table Order   | title: Str           | turbine: Turbine | skill: Skill  | minutes: Int | fault: Fault {
  bolts       | "Bolt torque check"  | :a1              | :mechanical   | 180          | :running
  converter   | "Converter fault"    | :a2              | :high_voltage | 240          | :stopped
  service     | "Annual service"     | :a3              | :mechanical   | 660          | :running
  oil         | "Gear oil change"    | :a4              | :gearbox      | 180          | :running
  pitch       | "Pitch ram leak"     | :b1              | :hydraulics   | 300          | :derated
  switchgear  | "Switchgear trip"    | :b2              | :high_voltage | 180          | :stopped
  gearbox     | "Gearbox inspection" | :b3              | :gearbox      | 300          | :derated
  lightning   | "Lightning check"    | :b4              | :rope_access  | 180          | :running
  transformer | "Transformer test"   | :c1              | :high_voltage | 210          | :running
  blade       | "Blade repair"       | :c2              | :rope_access  | 540          | :derated
  pump        | "Cooling pump swap"  | :c3              | :mechanical   | 270          | :derated
  yaw         | "Yaw brake leak"     | :c4              | :hydraulics   | 210          | :stopped
}

fn Order.job(self) -> Job {
  Job {
    id: Int(self) + 1,
    title: @title,
    turbine: @turbine,
    skill: @skill,
    minutes: @minutes,
    fault: @fault,
  }
}

// Times are written as on a sailing sheet, so 830 is half past eight.
fn booking(weekday: Weekday, order: Order, team: Team, boat: Boat, from: Int, to: Int) -> Visit {
  day = weekday.in_opening_week()
  hours = Hours { from: time_of(from / 100, from % 100), to: time_of(to / 100, to % 100) }
  Visit { id: 0, job: order.job().brief(), day, hours, team, drop_boat: boat, pickup_boat: boat }
}

const bookings: List<Visit> = [
  booking(:monday, :converter, :bravo, :kittiwake, 800, 1200),
  booking(:monday, :service, :charlie, :kittiwake, 830, 1340),
  booking(:monday, :pitch, :delta, :fulmar, 900, 1400),
  booking(:tuesday, :service, :charlie, :kittiwake, 745, 1335),
  booking(:tuesday, :gearbox, :alpha, :kittiwake, 830, 1230),
  booking(:tuesday, :transformer, :bravo, :fulmar, 830, 1200),
  booking(:tuesday, :yaw, :delta, :fulmar, 900, 1230),
  booking(:tuesday, :pump, :delta, :fulmar, 1315, 1745),
  booking(:thursday, :oil, :alpha, :kittiwake, 900, 1200),
  booking(:thursday, :blade, :charlie, :fulmar, 830, 1430),
]

pub fn example_week() -> Week {
  var plan = Plan(Order.all.map(order => order.job()))
  for visit in bookings { _ = plan.add_visit(visit) }

  var week = Week(plan, Bulletin.morning.forecast())
  if not week.issue(plan.first_day) { panic("the example's Monday has a clash") }
  week
}
