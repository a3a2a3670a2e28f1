// A plan, its forecast, which of its days have been issued, and the log of those that are closed.
import json { Json }
import ./approval { Approval, may_follow, rechecked, reloaded }
import ./calendar { Day, days_shown, opening_day }
import ./clashes { review }
import ./jobs { Need, Visit }
import ./plan { Plan }
import ./weather { Forecast }

// The latest approval of each day that's shown, if it has ever had one.
pub type Approvals = List<Approval?> where it.size == days_shown

// A withdrawal has no forecast if it's today's rules that don't allow the day.
pub type Status =
  | draft
  | issued(revision: Int)
  | changed(revision: Int)
  | withdrawn(revision: Int, forecast: Text?)

// A day as it stood when it was closed, and what each job that it visited still needed.
pub data ClosedDay { day: Day, status: Status, visits: List<Visit>, needs: List<Need> }

// The log has each date before the first that's shown, once and in order.
fn leads_up_to(log: [ClosedDay], first_day: Day) -> Bool {
  claim result
    == (log.size == first_day.number and every i, closed in log { closed.day.number == i })

  for i, closed in log {
    if closed.day.number != i { return false }
  }

  log.size == first_day.number
}

pub type Week {
  pub readonly plan: Plan,
  pub readonly forecast: Forecast,
  approvals: Approvals,
  pub readonly log: List<ClosedDay>,
}
  claim leads_up_to(@log, @plan.first_day)
  claim every given in @approvals {
    if given is some(approval) { approval.holds_in(@forecast) }
  }
  claim every method { keeps_its_word(old self, self) }

// A revision number never goes back, or comes to stand for another plan. Once it's withdrawn, it
// stays so. All that holds until its day is closed, and the log is only ever added to.
spec fn keeps_its_word(earlier: Week, later: Week) -> Bool {
  earlier.log.size <= later.log.size
    and (every i, closed in earlier.log { later.log[i] == closed })
    and every day: Day {
      day.number < later.log.size or may_follow(earlier.approval(day), later.approval(day))
    }
}

// What holds of each change holds of any run of them.
pub proof fn word_is_kept_throughout(first: Week, second: Week, third: Week) {
  require keeps_its_word(first, second) and keeps_its_word(second, third)
  claim keeps_its_word(first, third)
}

// A master who was told to tear up a sheet never finds that it, or an older one, is valid again.
pub proof fn withdrawn_never_returns(earlier: Week, later: Week, day: Day) {
  require keeps_its_word(earlier, later)
  claim if earlier.status(day) is :withdrawn(torn_up, _) and later.status(day) is :issued(valid) {
    valid > torn_up
  }
}

// Two sheets for a day that bear the same revision have the same visits and teams.
pub proof fn revision_names_one_plan(earlier: Week, later: Week, day: Day) {
  require keeps_its_word(earlier, later)
  claim if earlier.is_issued(day) and later.status(day) == earlier.status(day) {
    later.plan.day(day) == earlier.plan.day(day)
  }
}

// A closed day keeps its one record, and can never be shown, visited or issued again.
pub proof fn closed_day_never_returns(earlier: Week, later: Week, index: Size) {
  require keeps_its_word(earlier, later) and index < earlier.log.size

  spec closed = earlier.log[index]
  claim every i, other in later.log { (other.day == closed.day) == (i == index) }
  claim later.log[index] == closed
  claim not later.plan.shows(closed.day)
    and not later.can_issue(closed.day)
    and not later.is_issued(closed.day)
  claim every visit in later.plan.visits { visit.day != closed.day }
}

pub fn Week.new(take plan: Plan, take forecast: Forecast) -> Week {
  require plan.first_day == opening_day
  claim every day: Day { result.status(day) == :draft }

  Week { plan, forecast, approvals: List.filled(days_shown, none), log: [] }
}

fn Week.approval(self, day: Day) -> Approval? {
  if @plan.shows(day) { @approvals[@plan.position_of(day)] } else { none }
}

pub fn Week.can_issue(self, day: Day) -> Bool {
  @plan.shows(day) and review(@plan.day(day), @forecast).is_sound()
}

pub fn Week.status(self, day: Day) -> Status {
  // Whatever has happened since, a day that shows as issued could be issued now.
  claim if result is :issued(_) { @can_issue(day) }
  claim if result is :issued(_) and (any visit in @plan.visits { visit.day == day }) {
    @forecast.covers(day)
  }

  approval = @approval(day) else return :draft
  if approval.is_withdrawn() {
    return :withdrawn(approval.revision, approval.blamed_forecast())
  }

  if approval.plan == @plan.day(day) {
    :issued(approval.revision)
  } else {
    :changed(approval.revision)
  }
}

pub fn Week.is_issued(self, day: Day) -> Bool { @status(day) is :issued(_) }

// The first day that has work and hasn't been issued, or else the first of all.
pub fn Week.next_to_issue(self) -> Day {
  @plan.days().first_where(day => not @is_issued(day) and not @plan.day(day).visits.is_empty())
    else @plan.first_day
}

spec fn revision_to_issue(status: Status) -> Int {
  match status {
    :draft => 1
    :issued(revision) => revision
    :changed(revision) | :withdrawn(revision, _) => revision + 1
  }
}

// Returns false if the day is refused. Issuing it twice doesn't make a new revision.
pub fn Week.issue(edit self, day: Day) -> Bool {
  spec found = review(old @plan.day(day), old @forecast)
  claim result == (@plan.shows(day) and found.clashes.is_empty() and found.stranded.is_empty())
  claim if result { @is_issued(day) } else { identical(self, old self) }
  claim @plan == old @plan and @forecast == old @forecast
  claim if result {
    @status(day) is :issued(revision) and revision == revision_to_issue((old self).status(day))
  }

  claim every other: Day {
    if other != day { @approval(other) == (old self).approval(other) }
  }

  if not @can_issue(day) { return false }
  if not @is_issued(day) {
    revision = (@approval(day)?.revision else 0) + 1
    @approvals[@plan.position_of(day)] = Approval(@plan.day(day), revision)
  }

  true
}

pub fn Week.change_plan(edit self, take plan: Plan) {
  require plan.first_day == @plan.first_day
  claim @plan == plan and @forecast == old @forecast and @approvals == old @approvals

  @plan = plan
}

pub fn Week.is_withdrawn(self, day: Day) -> Bool { @status(day) is :withdrawn(_, _) }

// The masters hold a day as it was issued, whatever has been done to it on the screen since.
spec fn breaks_sheets(week: Week, day: Day, forecast: Forecast) -> Bool {
  week.approval(day) is some(approval)
    and not approval.is_withdrawn()
    and not review(approval.plan, forecast).is_sound()
}

// The hours before the newer one's first are kept.
pub fn Week.replace_rest_of_forecast(edit self, newer: Forecast) {
  claim identical(@plan, old @plan)
  claim @forecast == (old @forecast).replaced_by(newer, @plan.first_day)
  claim every day: Day {
    @is_issued(day) == ((old self).is_issued(day) and @can_issue(day))
  }

  claim every day: Day {
    @is_withdrawn(day) == ((old self).is_withdrawn(day) or breaks_sheets(old self, day, @forecast))
  }

  claim every day: Day {
    @approval(day)?.revision == (old self).approval(day)?.revision
  }

  @replace_whole_forecast(@forecast.replaced_by(newer, @plan.first_day))
}

// This keeps no hour of the one in use, so it can bring an old one back.
pub fn Week.replace_whole_forecast(edit self, take forecast: Forecast) {
  claim identical(@plan, old @plan) and @forecast == forecast
  claim every day: Day {
    @is_issued(day) == ((old self).is_issued(day) and @can_issue(day))
  }

  claim every day: Day {
    @is_withdrawn(day) == ((old self).is_withdrawn(day) or breaks_sheets(old self, day, forecast))
  }

  claim every day: Day {
    @approval(day)?.revision == (old self).approval(day)?.revision
  }

  @approvals = @approvals.map(approval => rechecked(approval, forecast))
  @forecast = forecast
}

pub fn Week.days_withdrawn_by(self, newer: Forecast) -> List<Day> {
  spec forecast = @forecast.replaced_by(newer, @plan.first_day)
  claim every day: Day { result.has(day) == breaks_sheets(self, day, forecast) }

  var after = copy self
  after.replace_rest_of_forecast(newer)
  after.days_withdrawn_since(self)
}

pub fn Week.days_withdrawn_since(self, earlier: Week) -> List<Day> {
  claim every day: Day {
    result.has(day) == (@is_withdrawn(day) and not earlier.is_withdrawn(day))
  }

  @plan.days().filter(day => @is_withdrawn(day) and not earlier.is_withdrawn(day))
}

// What the form for closing the first day offers.
pub fn Week.offered_needs(self) -> List<Need> { @plan.likely_needs(@is_issued(@plan.first_day)) }

// The later days that would lose a visit, if the first were closed with these needs.
pub fn Week.days_changed_by(self, needs: [Need]) -> List<Day> {
  claim every day: Day {
    result.has(day)
      == (day != @plan.first_day
        and any visit in @plan.visits { visit.day == day and visit.job.is_finished_by(needs) })
  }

  @plan.days().filter(
    day => day != @plan.first_day
      and @plan.visits.any(visit => visit.day == day and visit.job.is_finished_by(needs))
  )
}

// Returns false unless it's the first day, and `needs` has just the jobs that the form asks about.
pub fn Week.close(edit self, day: Day, needs: [Need]) -> Bool {
  spec was = old self
  claim result
    == (day == was.plan.first_day
      and needs.map(need => need.job) == was.offered_needs().map(need => need.job))
  claim if not result { identical(self, was) }
  claim if result {
    @plan == was.plan.after_closing(needs)
      and @forecast == was.forecast
      and @log.size == was.log.size + 1
      and @log[was.log.size]
        == ClosedDay { day, status: was.status(day), visits: was.plan.day(day).visits, needs }
  }

  claim every other: Day {
    if other != day { @approval(other) == was.approval(other) }
  }

  // A day that has no finished job's visit is just as it was, whatever work the jobs now need.
  claim every other: Day {
    if other != day
        and every visit in was.plan.day(other).visits { not visit.job.is_finished_by(needs) } {
      @plan.day(other) == was.plan.day(other) and @status(other) == was.status(other)
    }
  }

  if day != @plan.first_day { return false }
  if needs.map(need => need.job) != @offered_needs().map(need => need.job) { return false }

  closed = ClosedDay { day, status: @status(day), visits: @plan.day(day).visits, needs }
  @plan = @plan.after_closing(needs)
  @approvals = @approvals[1..] + [none]
  @log.push(closed)
  true
}

pub data SavedWeek {
  plan: Plan,
  forecast: Forecast,
  approvals: Approvals,
  log: List<ClosedDay> = [],
}

pub SavedWeek is Json

// A saved approval is checked again as it's loaded, since it may have been edited by hand, or given
// under limits that have been tightened since.
pub Week is StandIn {
  fn stand_in(self) -> SavedWeek {
    SavedWeek { plan: @plan, forecast: @forecast, approvals: @approvals, log: @log }
  }

  fn from_stand_in(take saved: SavedWeek) -> Week? {
    claim (result is not none) == leads_up_to(saved.log, saved.plan.first_day)
    claim if result is some(week) {
      week.plan == saved.plan
        and week.log == saved.log
        and every i in 0..days_shown { may_follow(saved.approvals[i], week.approvals[i]) }
    }

    // Every revision keeps its number, and an approval that's still safe is left as it was.
    claim if result is some(week) {
      every i in 0..days_shown {
        week.approvals[i]?.revision == saved.approvals[i]?.revision
          and if saved.approvals[i] is some(approval) and approval.holds_in(saved.forecast) {
            week.approvals[i] == approval
          }
      }
    }

    if not leads_up_to(saved.log, saved.plan.first_day) { return none }
    approvals = saved.approvals.map(approval => reloaded(approval, saved.forecast))
    Week { plan: saved.plan, forecast: saved.forecast, approvals, log: saved.log }
  }
}

pub proof fn loads_as_it_was_saved(week: Week) { claim Week.from_stand_in(week.stand_in()) == week }
