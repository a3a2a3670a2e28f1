expect time_text(time_of(7, 5)) == "07:05"
expect [45, 60, 135].map(duration_text) == ["45 min", "1 h", "2 h 15 min"]
expect Day.wednesday.minute_of_week(30) == 2910
expect days_text([:monday, :friday, :sunday]) == "Monday, Friday and Sunday"

test "runs are split at gaps, and cut off at the span's ends" {
  runs = Span { from: 0, to: 10 }.runs_where(minute => minute < 2 or minute == 4 or minute > 7)
  expect runs.map(run => (run.from, run.to)) == [(0, 2), (4, 5), (8, 10)]
}
