import random
import ./helpers { mon, monday, steady, visit }
import ./inventing { invent_forecast, invent_visit }

const blade = visit(:charlie, :a2, "08:00", "09:00", skill: :rope_access).job

fn summary(found: Visit) -> Text {
  "{found.team.label} {found.drop_boat.label} {found.hours.span().label()}"
}

test "a suggestion has the skill, a boat that can take the sea, and at most six hours" {
  expect summary(suggest(monday([]), steady(), blade, 600)) == "Charlie Kittiwake 08:00–14:00"
  expect summary(suggest(monday([]), steady(waves: 160), blade, 5)) == "Charlie Fulmar 08:00–08:30"
}

test "a suggestion waits for a busy team, even in a gale" {
  busy = monday([visit(:charlie, :a1, "08:00", "12:00")])
  for forecast in [steady(), steady(waves: 300, wind: 200)] {
    expect summary(suggest(busy, forecast, blade, 120)) == "Charlie Kittiwake 13:00–15:00"
  }
}

test "a suggestion for ropes waits until the turbine is free" {
  busy = monday([visit(:alpha, :a2, "07:00", "12:00")])
  expect summary(suggest(busy, steady(), blade, 120)) == "Charlie Kittiwake 12:00–14:00"
}

// Either boat would bring Alpha within reach, but Kittiwake is busy dropping it off at 07:45.
test "a suggestion doesn't swap one clash for another" {
  alone = monday([Visit { ..visit(:alpha, :a1, "08:00", "12:00"), pickup_boat: :fulmar }])
  expect summary(suggest(alone, steady(), blade, 240)) == "Charlie Fulmar 08:00–12:00"
}

test "a suggestion brings no new clash, if any of the choices brings none" (seed: Int) {
  var rng = random.new(seed), visits = List<Visit>()
  for _ in 0..=rng.below(4) { visits.push(invent_visit(edit rng, mon, visits)) }
  (forecast, job) = (invent_forecast(edit rng), invent_visit(edit rng, mon, []).job)
  already = review(monday(visits), forecast).clashes
  has_harmless = candidates(monday(visits), job, 120).any(
    option => review(monday(visits + [option]), forecast).clashes.all(clash => already.has(clash))
  )
  if not has_harmless { return }

  chosen = suggest(monday(visits), forecast, job, 120)
  for clash in review(monday(visits + [chosen]), forecast).clashes {
    expect already.any(was => was.visit == clash.visit and was.cause.name == clash.cause.name)
  }
}
