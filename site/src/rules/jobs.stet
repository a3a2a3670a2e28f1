// The work that the farm needs, and the visits in which it's done.
import json { Json }
import ./calendar { Day, Span, step, time_of }
import ./crew { Skill, Team }
import ./farm { Boat, Turbine }

pub const earliest_start = time_of(7, 0)
pub const latest_finish = time_of(19, 0)
pub const shortest_visit = 30

// What a turbine loses for as long as a job on it is unfinished.
pub table Fault | label: Str   | percent_lost: Int {
  stopped       | "Stopped"    | 100
  derated       | "Half power" | 50
  running       | "Running"    | 0
}

// The strongest wind for each kind of work, in tenths of a metre per second.
pub table wind_limit(skill: Skill) -> Int {
  :rope_access            => 100
  :hydraulics             => 120
  :mechanical or :gearbox => 150
  :high_voltage           => 180
}

pub type WorkMinutes = Size where it >= shortest_visit and it % step == 0

// This is the most that a form lets her ask for.
pub const longest_job = 24 * 60

pub data Job {
  key id: Int,
  title: Text,
  turbine: Turbine,
  skill: Skill,
  minutes: WorkMinutes,
  fault: Fault,
}

// All of a job but how much work it needs, which is the only part that ever changes.
pub data Brief { id: Int, title: Text, turbine: Turbine, skill: Skill, fault: Fault }

// An older page saved a copy of the whole job in each visit.
pub Brief is Json { removed = ["minutes"] }

pub fn Job.brief(self) -> Brief {
  Brief { id: @id, title: @title, turbine: @turbine, skill: @skill, fault: @fault }
}

pub fn Job.label(self) -> Text { @brief().label() }

pub fn Brief.label(self) -> Text { "{@turbine.label} {@title}" }

pub fn Brief.needs_turbine_to_itself(self) -> Bool { @skill is :high_voltage | :rope_access }

// The work that a job still needs once a day is over, which is none if it's finished.
pub data Need { job: Brief, minutes: WorkMinutes? }

pub fn Brief.need_among(self, needs: [Need]) -> Need? {
  claim match result {
    some(found) => needs.has(found) and found.job == self
    none => every need in needs { need.job != self }
  }

  needs.first_where(need => need.job == self)
}

pub fn Brief.is_finished_by(self, needs: [Need]) -> Bool {
  // No job is taken for finished unless she said so.
  claim if result { needs.has(Need { job: self, minutes: none }) }

  @need_among(needs) is some(need) and need.minutes is none
}

// When a team is at work. Its drop-off comes just before, and its pickup is due just after.
pub data Hours { from: Int, to: Int }
  where earliest_start <= from < to <= latest_finish
    and to - from >= shortest_visit
    and from % step == 0
    and to % step == 0

pub fn Hours.minutes(self) -> Int { @to - @from }

pub fn Hours.span(self) -> Span { Span { from: @from, to: @to } }

// The nearest step to `minute` that's from `least` to `most`.
fn snap(minute: Int, least: Int, most: Int) -> Int {
  (minute.clamp(least, most) + step / 2) / step * step
}

// These three stop at the ends of the working day, and at the shortest visit.
pub fn Hours.moved_to(self, start: Int) -> Hours {
  claim result.minutes() == @minutes()

  from = snap(start, earliest_start, latest_finish - @minutes())
  Hours { from, to: from + @minutes() }
}

pub fn Hours.starting_at(self, start: Int) -> Hours {
  Hours { from: snap(start, earliest_start, @to - shortest_visit), to: @to }
}

pub fn Hours.finishing_at(self, finish: Int) -> Hours {
  Hours { from: @from, to: snap(finish, @from + shortest_visit, latest_finish) }
}

pub fn Hours.can_split(self) -> Bool { @minutes() >= 2 * shortest_visit }

// Both halves start when the whole did, since they're for different days.
pub fn Hours.halves(self) -> (Hours, Hours) {
  require @can_split()
  claim result.0.minutes() + result.1.minutes() == @minutes()

  shorter = @minutes() / 2 / step * step
  (Hours { from: @from, to: @to - shorter }, Hours { from: @from, to: @from + shorter })
}

// One bar on the timeline. It holds its job's brief, so it can be understood without the rest of
// the plan, and stays the same when the job's work changes. If no boat is to pick the team up, it's
// stranded.
pub data Visit {
  key id: Int,
  job: Brief,
  day: Day,
  hours: Hours,
  team: Team,
  drop_boat: Boat,
  pickup_boat: Boat?,
}
