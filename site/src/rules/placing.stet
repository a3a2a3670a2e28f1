// Suggests a team, a boat and a time for work that hasn't been placed.
import ./calendar { time_of }
import ./clashes { Clash, review }
import ./crew { Team }
import ./farm { Boat }
import ./jobs { Brief, Hours, Visit, earliest_start, latest_finish, shortest_visit }
import ./plan { DayPlan }
import ./weather { Forecast }

// The rest of a longer job is left for another day.
const longest_suggestion = 6 * 60

const usual_start = time_of(8, 0)

// Returns the first visit that adds no clash, or else the one that leaves the fewest.
pub fn suggest(plan: DayPlan, forecast: Forecast, job: Brief, minutes_left: Int) -> Visit {
  options = candidates(plan, job, minutes_left.clamp(shortest_visit, longest_suggestion))
  already = review(plan, forecast).clashes
  var best = options[0], least = Int.max_value()
  var tried = copy plan
  for option in options {
    tried.visits.push(option)
    found = review(tried, forecast).clashes
    tried.visits.pop()
    if found.all(clash => count_like(clash, found) <= count_like(clash, already)) { return option }
    count = trouble(found)
    if count < least { (best, least) = (option, count) }
  }

  best
}

// A clash that has only moved in time isn't a new one.
fn count_like(clash: Clash, among: [Clash]) -> Int {
  among.count(other => other.visit == clash.visit and other.cause.name == clash.cause.name)
}

// A visit that can't be made has just one clash, and hides any others that it would have had. So it
// counts for more, or it would look like the best choice on a stormy day.
fn trouble(found: [Clash]) -> Int {
  found.sum(clash => if clash.cause == :team_in_two_places { 10 } else { 1 })
}

fn candidates(plan: DayPlan, job: Brief, minutes: Int) -> List<Visit> {
  var teams = Team.all.filter(team => plan.roster.has_skill(team, job.skill))
  if teams.is_empty() { teams = Team.all }

  var options = List<Visit>()
  for from in earliest_start..=latest_finish - minutes by 30 {
    hours = Hours { from, to: from + minutes }
    for team in teams {
      for boat in Boat.all {
        options.push(Visit {
          id: 0,
          job,
          day: plan.day,
          hours,
          team,
          drop_boat: boat,
          pickup_boat: boat,
        })
      }
    }
  }

  options.sorted_by(option => (option.hours.from - usual_start).abs())
}
