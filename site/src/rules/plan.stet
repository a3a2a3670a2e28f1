// Everything that the coordinator has placed. A plan may have any number of clashes, since finding
// them is the point.
import ./calendar { Day }
import ./crew { Roster, Team, Technician }
import ./farm { Turbine }
import ./jobs { Fault, Job, Visit }

pub data Plan { jobs: List<Job>, visits: List<Visit>, rosters: List<Roster> }
  where rosters.size == Day.all.size

// All that decides how one day goes, apart from the weather.
pub data DayPlan { day: Day, visits: List<Visit>, roster: Roster }

pub fn Plan.new(take jobs: List<Job>) -> Plan {
  Plan { jobs, visits: [], rosters: List.filled(Day.all.size, Roster.usual()) }
}

pub fn Plan.day(self, day: Day) -> DayPlan {
  DayPlan { day, visits: @visits.filter(visit => visit.day == day), roster: @rosters[Int(day)] }
}

pub fn Plan.visit(self, id: Int) -> Visit? { @visits.first_where(visit => visit.id == id) }

pub fn Plan.visits_for(self, job: Job) -> List<Visit> {
  @visits.filter(visit => visit.job.id == job.id)
}

pub fn Plan.planned_minutes(self, job: Job) -> Int {
  @visits_for(job).sum(visit => visit.hours.minutes())
}

pub fn Plan.unplanned_minutes(self, job: Job) -> Int { max(0, job.minutes - @planned_minutes(job)) }

// The worst fault that the earlier days' work has left on a turbine.
pub fn Plan.fault_at_dawn(self, turbine: Turbine, day: Day) -> Fault {
  open = @jobs.filter(job => job.turbine == turbine and @minutes_before(job, day) < job.minutes)
  open.max_by(job => job.fault.percent_lost)?.fault else :running
}

fn Plan.minutes_before(self, job: Job, day: Day) -> Int {
  @visits_for(job).filter(visit => Int(visit.day) < Int(day)).sum(visit => visit.hours.minutes())
}

// Gives the visit an id of its own, and returns that.
pub fn Plan.add_visit(edit self, visit: Visit) -> Int {
  claim every other in old @visits { other.id != result }

  id = (@visits.map(other => other.id).max() else 0) + 1
  @visits.push(Visit { ..visit, id })
  id
}

// Replaces the visit that has this one's id, unless it has been removed.
pub fn Plan.revise(edit self, revised: Visit) {
  if edit @visits.first_where(visit => visit.id == revised.id) is some(visit) { visit = revised }
}

pub fn Plan.remove_visit(edit self, id: Int) { @visits.retain(visit => visit.id != id) }

// Moves half of a visit's work to another day, unless the visit is too short to split.
pub fn Plan.split(edit self, id: Int, day: Day) {
  visit = @visit(id) else return
  if day == visit.day or not visit.hours.can_split() { return }
  (kept, moved) = visit.hours.halves()
  @revise(Visit { ..visit, hours: kept })
  _ = @add_visit(Visit { ..visit, day, hours: moved })
}

// Gives the job an id of its own.
pub fn Plan.add_job(edit self, job: Job) {
  @jobs.push(Job { ..job, id: (@jobs.map(other => other.id).max() else 0) + 1 })
}

pub fn Plan.remove_job(edit self, id: Int) {
  @jobs.retain(job => job.id != id)
  @visits.retain(visit => visit.job.id != id)
}

// The same arrangements for another list of jobs, without the visits for any that aren't on it.
pub fn Plan.with_jobs(self, jobs: [Job]) -> Plan {
  Plan { jobs, visits: @visits.filter(visit => jobs.has(visit.job)), rosters: @rosters }
}

pub fn Plan.assign(edit self, day: Day, person: Technician, team: Team?) {
  @rosters[Int(day)].assign(person, team)
}
