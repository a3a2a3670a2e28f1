// The invented forecasts. Each is a quiet sea with a few weather systems passing over it.
import ./calendar { Day, Weekday }
import ./weather { Forecast, Weather, hours_per_week }

pub table Bulletin | label: Str              | outlook: Str {
  morning          | "Sunday 06:00 bulletin" | "A gale late on Tuesday, then a calm Thursday."
  noon             | "Sunday 12:00 bulletin" | "The gale is quicker, and is here by Tuesday lunchtime."
  afternoon        | "Sunday 15:00 bulletin" | "The gale is slower, and its swell runs into Thursday."
  evening          | "Sunday 18:00 bulletin" | "The gale passes to the north, but a squall crosses on Monday."
}

// They're for the opening week, and are offered until its last day is closed.
pub fn bulletins_on_offer(first_day: Day) -> List<Bulletin> {
  if first_day.first_hour() < hours_per_week { Bulletin.all } else { [] }
}

// A system adds `metres` of sea and `speed` of wind at its peak, and fades to nothing `reach` hours
// to either side.
data System { day: Weekday, hour: Int, reach: F64, metres: F64, speed: F64 }

const weekend: List<System> = [
  System { day: :friday, hour: 14, reach: 14.0, metres: 0.5, speed: 7.0 },
  System { day: :saturday, hour: 13, reach: 11.0, metres: 0.95, speed: 4.0 },
  System { day: :sunday, hour: 22, reach: 14.0, metres: 0.4, speed: 3.5 },
]

fn Bulletin.systems(self) -> List<System> {
  breeze = System { day: :monday, hour: 16, reach: 22.0, metres: 0.3, speed: 3.5 }
  gale = System { day: :wednesday, hour: 5, reach: 24.0, metres: 2.0, speed: 13.0 }
  squall = System { day: :monday, hour: 14, reach: 4.0, metres: 0.9, speed: 6.0 }
  midweek: List<System> = match self {
    :morning => [breeze, gale]
    :noon => [breeze, System { ..gale, hour: 1 }]
    :afternoon => [breeze, System { ..gale, hour: 19, reach: 30.0 }]
    :evening => [breeze, squall, System { ..gale, metres: 0.7, speed: 5.0 }]
  }

  midweek + weekend
}

// From 0 when the system is far off, to 1 at its peak.
fn System.strength(self, hour: Int) -> F64 {
  offset = F64(hour - Int(@day) * 24 - @hour).abs() / @reach
  nearness = max(0.0, 1.0 - offset)
  nearness * nearness * (3.0 - 2.0 * nearness)
}

fn reading(systems: [System], hour: Int) -> Weather {
  var metres = 0.65 + 0.04 * (F64(hour) * 0.51).sin()
  var speed = 4.8 + 0.4 * (F64(hour) * 0.83).sin()
  for system in systems {
    metres += system.metres * system.strength(hour)
    speed += system.speed * system.strength(hour)
  }

  Weather { waves: whole(metres * 100.0), wind: whole(speed * 10.0) }
}

fn whole(amount: F64) -> u16 {
  u16(amount.round().to_int() else panic("a reading isn't a number"))
}

pub fn Bulletin.forecast(self) -> Forecast {
  systems = @systems()
  Forecast {
    source: @label,
    readings: List.filled_by(hours_per_week + 1, hour => some(reading(systems, hour))),
  }
}
