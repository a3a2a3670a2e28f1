import ./clashes { review }

test "the example's only trouble is a late pickup on Tuesday" {
  week = example_week()
  expect Day.all.filter(day => not week.can_issue(day)) == [:tuesday]
  found = review(week.plan.day(:tuesday), week.forecast)
  expect found.clashes.size == 1 and found.clashes[0].cause is :rough_water(_, _)
}
