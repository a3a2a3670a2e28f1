import ./calendar { time_of }
import ./helpers { fri, lacking, mon, opening_week, spell, sun, tue }

// The sea rises by 6 cm an hour all week, and the wind peaks at noon on Monday.
fn rising() -> Forecast {
  readings = List.filled_by(169, hour => Weather {
    waves: u16(hour * 6),
    wind: if hour == 12 { 120 } else { 60 },
  })

  Forecast { source: "Test", readings: readings.map(reading => some(reading)) }
}

test "the weather is blended between readings" {
  expect rising().waves(mon, time_of(10, 30)) == 63
  expect rising().waves(tue, 0) == 144
  expect rising().wind(mon, time_of(12, 15)) == 105
}

test "a peak may be in the middle of a span, or at its very end" {
  span = Span { from: time_of(10, 0), to: time_of(14, 0) }
  expect rising().peak_wind(mon, span) == 120
  expect rising().peak_waves(mon, span) == 84
}

test "early weather is the same weather sooner, and the last reading holds" {
  early = rising().earlier(3)
  expect early.waves(mon, time_of(23, 0)) == rising().waves(tue, time_of(2, 0))
  expect early.waves(sun, time_of(23, 0)) == 168 * 6
  expect early.earlier(2).label() == "Test, 5 h early"
}

test "a day is covered only if it has every hour, and both midnights" {
  expect opening_week.all(day => rising().covers(day)) and not rising().covers(sun.plus(1))
  expect opening_week.filter(day => not lacking([24, 100], rising()).covers(day)) == [mon, tue, fri]
  late = Forecast { ..rising(), first_hour: 1 }
  expect not late.covers(mon) and late.waves(tue, 0) == 23 * 6
}

test "a day's first missing hour may be either midnight" {
  gappy = lacking([48, 100, 103], rising())
  expect opening_week.map(day => gappy.first_missing_hour(day))
    == [none, 48, 48, none, 100, none, none]
}

test "early weather has the same hours, and takes the last reading before one that's missing" {
  early = lacking([12, 13], rising()).earlier(2)
  expect [9, 10, 11, 12, 13, 14, 167, 169].map(hour => early.reading(hour)?.waves)
    == [66, 66, 66, none, none, 96, 1008, none]
}

test "a newer forecast replaces everything from its first hour on, and can leave a gap" {
  short = rising().replaced_by(spell(10, 20, waves: 7), mon)
  expect [0, 9, 10, 20, 21].map(hour => short.reading(hour)?.waves) == [0, 54, 7, 7, none]
  later = short.replaced_by(spell(30, 400, waves: 8), mon)
  expect [9, 20, 21, 29, 30, 400, 401].map(hour => later.reading(hour)?.waves)
    == [54, 7, none, none, 8, 8, none]
  expect later.label() == "Spell" and later.replaced_by(rising(), tue) == rising()
}

test "the hours of days that have gone don't pile up" {
  expect rising().replaced_by(spell(160, 170), sun).readings.size == 27
}

test "two forecasts read the same unless the name differs, or an hour from the first day on" {
  usual = spell(0, 200)
  for other in [spell(24, 200), lacking([23], usual)] {
    expect usual.reads_as(other, tue) and not usual.reads_as(other, mon)
  }

  for other in [
    spell(25, 200),
    spell(0, 199),
    spell(0, 201),
    spell(0, 200, waves: 51),
    lacking([100], usual),
    usual.earlier(1),
    Forecast { ..usual, source: "Other" },
  ] {
    expect not usual.reads_as(other, tue) and not other.reads_as(usual, tue)
  }
}

expect waves_text(151) == "1.51 m" and wind_text(120) == "12.0 m/s"
