// Everything that the coordinator has placed. A plan may have any number of clashes, since finding
// them is the point.
import json { Json }
import ./calendar { Day, days_shown, opening_day }
import ./crew { Roster, Team, Technician }
import ./farm { Turbine }
import ./jobs { Fault, Job, Need, Visit, WorkMinutes, shortest_visit }

// There's a roster for each of the days shown, in order.
pub type Plan {
  pub readonly first_day: Day = opening_day,
  pub readonly jobs: List<Job>,
  pub readonly visits: List<Visit>,
  pub readonly rosters: List<Roster>,
} where rosters.size == days_shown
  // No visit is left on a day that has been closed, where she couldn't see it.
  claim every visit in @visits { 0 <= visit.day.number - @first_day.number < days_shown }
  // Every edit finds its visit by id, so it would reach the wrong one if two shared an id.
  // allow(slow-guard): four teams make some dozens of visits in a week.
  claim every later in 0..@visits.size {
    every earlier in 0..later { @visits[earlier].id != @visits[later].id }
  }
  // No edit moves the dates.
  claim every method { @first_day == (old self).first_day }

pub Plan is Json

// All that decides how one day goes, apart from the weather.
pub data DayPlan { day: Day, visits: List<Visit>, roster: Roster }

pub fn Plan.new(take jobs: List<Job>, first_day: Day = opening_day) -> Plan {
  Plan { first_day, jobs, visits: [], rosters: List.filled(days_shown, Roster.usual()) }
}

pub fn Plan.days(self) -> List<Day> { @first_day.week() }

// How many days this one comes after the first that's shown.
pub fn Plan.position_of(self, day: Day) -> Int { day.number - @first_day.number }

pub fn Plan.shows(self, day: Day) -> Bool { 0 <= @position_of(day) < days_shown }

// A day that isn't shown has no visits, and the usual crews.
pub fn Plan.roster(self, day: Day) -> Roster {
  if @shows(day) { @rosters[@position_of(day)] } else { Roster.usual() }
}

pub fn Plan.day(self, day: Day) -> DayPlan {
  claim result.day == day and result.roster == @roster(day)
  claim every visit: Visit {
    result.visits.has(visit) == (@visits.has(visit) and visit.day == day)
  }

  DayPlan { day, visits: @visits.filter(visit => visit.day == day), roster: @roster(day) }
}

pub fn Plan.visit(self, id: Int) -> Visit? { @visits.first_where(visit => visit.id == id) }

pub fn Plan.job(self, id: Int) -> Job? { @jobs.first_where(job => job.id == id) }

pub fn Plan.visits_for(self, job: Job) -> List<Visit> {
  @visits.filter(visit => visit.job.id == job.id)
}

spec fn placed_minutes(visits: [Visit], job: Job) -> Int {
  visits.sum(visit => if visit.job.id == job.id { visit.hours.to - visit.hours.from } else { 0 })
}

pub fn Plan.planned_minutes(self, job: Job) -> Int {
  claim result == placed_minutes(@visits, job)

  @visits_for(job).sum(visit => visit.hours.minutes())
}

pub fn Plan.unplanned_minutes(self, job: Job) -> Int { max(0, job.minutes - @planned_minutes(job)) }

// The worst fault that the earlier days' work has left on a turbine.
pub fn Plan.fault_at_dawn(self, turbine: Turbine, day: Day) -> Fault {
  open = @jobs.filter(job => job.turbine == turbine and @minutes_before(job, day) < job.minutes)
  open.max_by(job => job.fault.percent_lost)?.fault else :running
}

fn Plan.minutes_before(self, job: Job, day: Day) -> Int {
  @visits_for(job)
    .filter(visit => visit.day.number < day.number)
    .sum(visit => visit.hours.minutes())
}

// Gives the visit an id of its own, and returns that.
pub fn Plan.add_visit(edit self, visit: Visit) -> Int {
  require @shows(visit.day)
  claim every other in old @visits { other.id != result }
  claim @visits == old @visits + [Visit { ..visit, id: result }]
  claim @jobs == old @jobs and @rosters == old @rosters

  id = (@visits.map(other => other.id).max() else 0) + 1
  @visits.push(Visit { ..visit, id })
  id
}

// Replaces the visit that has this one's id, unless it has been removed.
pub fn Plan.revise(edit self, revised: Visit) {
  require @shows(revised.day)
  claim @jobs == old @jobs and @rosters == old @rosters and @visits.size == old @visits.size
  claim every i, was in old @visits {
    @visits[i] == if was.id == revised.id { revised } else { was }
  }

  if edit @visits.first_where(visit => visit.id == revised.id) is some(visit) { visit = revised }
}

pub fn Plan.remove_visit(edit self, id: Int) {
  claim @jobs == old @jobs and @rosters == old @rosters
  claim every visit: Visit {
    @visits.has(visit) == (old @visits.has(visit) and visit.id != id)
  }

  @visits.retain(visit => visit.id != id)
}

// Moves half of a visit's work to another day, unless the visit is too short to split.
pub fn Plan.split(edit self, id: Int, day: Day) {
  require @shows(day)

  // No job gains or loses a minute, and nothing else changes.
  claim every job: Job {
    placed_minutes(@visits, job) == placed_minutes(old @visits, job)
  }

  claim every i, other in old @visits { other.id == id or @visits.get(i) == other }
  claim @jobs == old @jobs and @rosters == old @rosters
  claim if (old self).visit(id) is some(whole)
      and whole.day != day
      and whole.hours.minutes() >= 60 {
    @visits.size == old @visits.size + 1
      and @visit(id) is some(kept)
      and is_half_of(whole, kept, whole.day)
      and is_half_of(whole, @visits[@visits.size - 1], day)
  } else {
    identical(self, old self)
  }

  visit = @visit(id) else return
  if day == visit.day or not visit.hours.can_split() { return }
  (kept, moved) = visit.hours.halves()
  @revise(Visit { ..visit, hours: kept })
  _ = @add_visit(Visit { ..visit, day, hours: moved })
}

// Give or take an odd five minutes. It has the same job, team, boats and start.
spec fn is_half_of(whole: Visit, half: Visit, day: Day) -> Bool {
  half == Visit { ..whole, id: half.id, day, hours: half.hours }
    and half.hours.from == whole.hours.from
    and -5 <= 2 * half.hours.minutes() - whole.hours.minutes() <= 5
}

// Gives the job an id of its own.
pub fn Plan.add_job(edit self, job: Job) {
  claim @visits == old @visits and @rosters == old @rosters
  claim @jobs.last() is some(added)
    and @jobs == old @jobs + [Job { ..job, id: added.id }]
    and every other in old @jobs { other.id != added.id }

  @jobs.push(Job { ..job, id: (@jobs.map(other => other.id).max() else 0) + 1 })
}

pub fn Plan.remove_job(edit self, id: Int) {
  claim @rosters == old @rosters
  claim every job: Job { @jobs.has(job) == (old @jobs.has(job) and job.id != id) }
  claim every visit: Visit {
    @visits.has(visit) == (old @visits.has(visit) and visit.job.id != id)
  }

  @jobs.retain(job => job.id != id)
  @visits.retain(visit => visit.job.id != id)
}

// The same arrangements for another list of jobs, without the visits for any that aren't on it.
pub fn Plan.with_jobs(self, jobs: [Job]) -> Plan {
  briefs = jobs.map(job => job.brief())
  Plan { ..self, jobs, visits: @visits.filter(visit => briefs.has(visit.job)) }
}

// The same arrangements for the seven days from this one, each on the date that it had.
pub fn Plan.starting_on(self, first_day: Day) -> Plan {
  claim result.first_day == first_day and result.jobs == @jobs
  claim every visit: Visit {
    result.visits.has(visit) == (@visits.has(visit) and result.shows(visit.day))
  }

  claim every day: Day {
    if result.shows(day) { result.roster(day) == @roster(day) }
  }

  Plan {
    first_day,
    jobs: @jobs,
    visits: @visits.filter(visit => 0 <= visit.day.number - first_day.number < days_shown),
    rosters: first_day.week().map(day => @roster(day)),
  }
}

// A guess at what each job that's visited on the first day will still need after it.
pub fn Plan.likely_needs(self, is_issued: Bool) -> List<Need> {
  visits = @day(@first_day).visits
  @jobs.filter(job => visits.any(visit => visit.job == job.brief())).map(job => {
    done = if is_issued {
      visits.filter(visit => visit.job == job.brief()).sum(visit => visit.hours.minutes())
    } else {
      0
    }

    Need { job: job.brief(), minutes: work_left(job.minutes, done) }
  })
}

fn work_left(whole: WorkMinutes, done: Int) -> WorkMinutes? {
  if done >= whole { none } else { max(shortest_visit, whole - done) }
}

// The first day leaves and the next date joins. Each job takes the work that it still needs, or
// goes with its visits.
pub fn Plan.after_closing(self, needs: [Need]) -> Plan {
  claim result.first_day.number == @first_day.number + 1
  claim every day: Day {
    if day != @first_day {
      result.roster(day) == @roster(day)
        and result.day(day).visits
          == @day(day).visits.filter(visit => not visit.job.is_finished_by(needs))
    }
  }

  // No job joins the list, and one leaves it only if it needs no more work.
  claim every job in result.jobs {
    not job.brief().is_finished_by(needs) and any was in @jobs { was.brief() == job.brief() }
  }

  claim every was in @jobs {
    match was.brief().need_among(needs) {
      some(need) => if need.minutes is some(minutes) { result.jobs.has(Job { ..was, minutes }) }
      none => result.jobs.has(was)
    }
  }

  open = @jobs.filter(job => not job.brief().is_finished_by(needs))
  visits = @visits.filter(visit => visit.day != @first_day and not visit.job.is_finished_by(needs))
  prove every day: Day {
    if day != @first_day {
      visits.filter(visit => visit.day == day) == @visits
        .filter(visit => visit.day == day)
        .filter(visit => not visit.job.is_finished_by(needs))
    }
  } by {
    later_day_keeps_its_order(@visits, @first_day, day, needs)
  }

  Plan {
    first_day: @first_day.plus(1),
    jobs: open.map(job => Job {
      ..job,
      minutes: job.brief().need_among(needs)?.minutes else job.minutes,
    }),
    visits,
    rosters: @rosters[1..] + [Roster.usual()],
  }
}

// The order matters, since pickups that are due together go in the order they were placed.
proof fn later_day_keeps_its_order(visits: [Visit], closed: Day, day: Day, needs: [Need]) {
  claim if day != closed {
    visits
        .filter(visit => visit.day != closed and not visit.job.is_finished_by(needs))
        .filter(visit => visit.day == day)
      == visits
        .filter(visit => visit.day == day)
        .filter(visit => not visit.job.is_finished_by(needs))
  }

  if not visits.is_empty() {
    later_day_keeps_its_order(visits[..visits.size - 1], closed, day, needs)
  }
}

pub fn Plan.assign(edit self, day: Day, person: Technician, team: Team?) {
  require @shows(day)
  claim @jobs == old @jobs and @visits == old @visits
  claim every on: Day {
    every who: Technician {
      @roster(on).team_of(who)
        == if on == day and who == person { team } else { (old self).roster(on).team_of(who) }
    }
  }

  @rosters[@position_of(day)].assign(person, team)
}
