import ./calendar { Day, Span, time_of }
import ./helpers { mon, opening_week, sat, sun, thu, tue, wed }

// The days on which the sea is over 1.5 m at some time from 08:00 to 15:00.
fn rough_days(bulletin: Bulletin) -> List<Day> {
  hours = Span { from: time_of(8, 0), to: time_of(15, 0) }
  opening_week.filter(day => bulletin.forecast().peak_waves(day, hours) > 150)
}

test "each bulletin's weather is what its outlook says" {
  expect rough_days(:morning) == [wed, sat]
  expect rough_days(:noon) == [tue, wed, sat]
  expect rough_days(:afternoon) == [wed, thu, sat]
  expect rough_days(:evening) == [mon, sat]
}

expect bulletins_on_offer(sun).size == 4 and bulletins_on_offer(sun.plus(1)) == []
