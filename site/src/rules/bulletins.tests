import ./calendar { Span, time_of }

// The days on which the sea is over 1.5 m at some time from 08:00 to 15:00.
fn rough_days(bulletin: Bulletin) -> List<Day> {
  hours = Span { from: time_of(8, 0), to: time_of(15, 0) }
  Day.all.filter(day => bulletin.forecast().peak_waves(day, hours) > 150)
}

test "each bulletin's weather is what its outlook says" {
  expect rough_days(:morning) == [:wednesday, :saturday]
  expect rough_days(:noon) == [:tuesday, :wednesday, :saturday]
  expect rough_days(:afternoon) == [:wednesday, :thursday, :saturday]
  expect rough_days(:evening) == [:monday, :saturday]
}
