import ../rules/helpers { monday, visit }

test "overlapping visits to a turbine are stacked, and push the rows below them down" {
  day = monday([
    visit(:alpha, :a1, "08:00", "12:00"),
    visit(:bravo, :a1, "09:00", "11:00"),
    visit(:charlie, :a1, "12:30", "14:00"),
    visit(:delta, :a2, "08:00", "12:00"),
  ])

  layout = RowLayout(day.visits)
  expect day.visits.map(placed => layout.top_of(placed)) == [33, 59, 33, 92]
  expect layout.total_height() == 13 * 33 + 26
}
