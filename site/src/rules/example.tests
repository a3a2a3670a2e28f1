import ./clashes { review }
import ./helpers { opening_week, tue }
import ./wording { describe }

test "the example's only trouble is a late pickup on Tuesday" {
  week = example_week()
  expect opening_week.filter(day => not week.can_issue(day)) == [tue]
  found = review(week.plan.day(tue), week.forecast)
  expect found.clashes.size == 1 and found.clashes[0].cause is :rough_water(_, _)
}

fn clashes_under(bulletin: Bulletin) -> List<Text> {
  plan = example_week().plan
  opening_week
    .flat_map(day => review(plan.day(day), bulletin.forecast()).clashes)
    .map(
      it => "{it.visit.day.weekday().short} {it.visit.job.turbine.label} {it.span.label()} {describe(it).headline}"
    )
}

test "the example's clashes under each bulletin" {
  expect clashes_under(:morning) == ["Tue C3 17:45–18:00 Pickup in rough water"]
  expect clashes_under(:noon) == [
    "Tue B3 12:30–12:45 Pickup in rough water",
    "Tue A3 13:35–13:50 Pickup in rough water",
    "Tue C3 17:45–18:00 Pickup in rough water",
  ]
  expect clashes_under(:afternoon) == [
    "Thu C2 08:15–14:45 Too windy to work",
    "Thu C2 08:15–08:30 Drop-off in rough water",
    "Thu A4 08:45–09:00 Drop-off in rough water",
  ]
  expect clashes_under(:evening) == [
    "Mon B1 08:45–14:15 Too windy to work",
    "Mon A3 13:40–13:55 Pickup in rough water",
    "Mon B1 14:00–14:15 Pickup in rough water",
  ]
}
