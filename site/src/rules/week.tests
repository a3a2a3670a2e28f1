import json
import random { Rng }
import ./crew { Roster }
import ./helpers {
  gale_after, lacking, mon, opening_week, plan_of, spell, steady, sun, tue, visit, wed,
}
import ./jobs { Visit }
import ./weather { Weather }

// Monday and Tuesday each have a morning's work, and have been issued.
fn issued_week() -> Week {
  morning = visit(:alpha, :a1, "08:00", "12:00")
  var week = Week(plan_of([morning, Visit { ..morning, day: tue }]), steady())
  if not (week.issue(mon) and week.issue(tue)) { panic("the days should be sound") }
  week
}

test "a forecast withdraws just the days that it breaks, until they're issued again" {
  var week = issued_week()
  week.replace_rest_of_forecast(gale_after(20))
  expect week.status(mon) == :issued(1)
  expect week.status(tue) == :withdrawn(1, "Gale")
  expect not week.issue(tue)
  week.replace_rest_of_forecast(steady())
  expect week.status(tue) == :withdrawn(1, "Gale")
  expect week.issue(tue) and week.issue(tue)
  expect week.status(tue) == :issued(2)
}

test "a forecast that starts late leaves the earlier days, and one that ends early withdraws the later" {
  var week = issued_week()
  expect week.days_withdrawn_by(spell(30, 48)) == []
  expect week.days_withdrawn_by(spell(30, 47)) == [tue]
  week.replace_rest_of_forecast(spell(30, 47))
  expect (week.status(mon), week.status(tue)) == (:issued(1), :withdrawn(1, "Spell"))
}

test "a forecast that's put back keeps no hour of the other, and gives no approval back" {
  var week = issued_week()
  week.replace_whole_forecast(spell(24, 48))
  expect week.forecast == spell(24, 48)
  expect (week.status(mon), week.status(tue)) == (:withdrawn(1, "Spell"), :issued(1))
  week.replace_whole_forecast(steady())
  expect (week.status(mon), week.status(tue)) == (:withdrawn(1, "Spell"), :issued(1))
}

test "a change to an issued day's crew lapses its approval, until it's put back" {
  var week = issued_week(), changed = week.plan
  changed.assign(mon, :callum, none)
  week.change_plan(changed)
  expect week.status(mon) == :changed(1) and week.is_issued(tue)
  week.change_plan(issued_week().plan)
  expect week.status(mon) == :issued(1)
}

test "putting a day back doesn't revive an approval that the weather has broken meanwhile" {
  var week = issued_week()
  week.change_plan(plan_of([]))
  week.replace_rest_of_forecast(gale_after(20))
  week.change_plan(issued_week().plan)
  expect week.is_issued(mon) and not week.is_issued(tue)
}

test "a saved week reads back, but loses an approval that its forecast doesn't allow" {
  saved = json.encode(issued_week())
  expect json.try_decode<Week>(saved) == issued_week()
  doctored = json.decode<Week>(saved.replace(`"waves":50`, `"waves":250`))
  expect doctored.status(mon) == :withdrawn(1, "Steady")
  expect doctored.plan == issued_week().plan
}

test "a saved approval that the rules don't allow is withdrawn for good, and no forecast is blamed" {
  var week = json.decode<Week>(json.encode(issued_week()).replace("mechanical", "high_voltage"))
  expect week.status(mon) == :withdrawn(1, none)
  week.replace_rest_of_forecast(gale_after(0))
  week.replace_rest_of_forecast(steady())
  week.change_plan(issued_week().plan)
  week = json.decode<Week>(json.encode(week))
  expect week.status(mon) == :withdrawn(1, none)
  expect week.issue(mon) and week.status(mon) == :issued(2)
}

// An older page let a team sit out a squall, so it's not the forecast that has changed.
test "a saved approval with no way off is put down to the rules, and calm doesn't bring it back" {
  var saved = issued_week().stand_in()
  saved.forecast.readings[10] = Weather { waves: 160, wind: 60 }
  var week = json.decode<Week>(json.encode(saved))
  expect week.status(mon) == :withdrawn(1, none) and week.status(tue) == :issued(1)
  expect week.days_withdrawn_by(gale_after(0)) == [tue]
  week.replace_rest_of_forecast(steady())
  expect json.decode<Week>(json.encode(week)).status(mon) == :withdrawn(1, none)
}

test "a saved approval with visits is withdrawn if its day isn't covered, and one with none isn't" {
  var week = issued_week()
  expect week.issue(wed)
  saved = SavedWeek { ..week.stand_in(), forecast: lacking([48], steady()) }
  week = json.decode<Week>(json.encode(saved))
  expect [mon, tue, wed].map(day => week.status(day))
    == [:issued(1), :withdrawn(1, "Steady"), :issued(1)]
  expect not week.issue(tue)
}

test "the form offers what an issued day leaves of a job, and at least half an hour" {
  (until, left): (Text, Int?) =
    each(("11:00", 60), ("11:30", 30), ("11:55", 30), ("12:00", none), ("13:00", none))
  (half, rest) =
    (visit(:alpha, :a1, "08:00", "10:00"), visit(:bravo, :a1, "10:00", until, boat: :fulmar))
  later = Visit { ..visit(:alpha, :a2, "08:00", "12:00"), day: tue }
  var week = Week(plan_of([half, rest, later, Visit { ..half, day: wed }]), steady())
  expect week.offered_needs() == [Need { job: half.job, minutes: 240 }]
  expect week.issue(mon)
  [offer] = week.offered_needs() else panic("one job is visited")
  expect (offer.minutes else 0) == (left else 0)
}

test "only the first day can be closed, once, and with an answer for each job that it visited" {
  var week = issued_week()
  needs = week.offered_needs()
  expect not week.close(tue, needs)
    and not week.close(mon, [])
    and not week.close(mon, needs + needs)
  expect week == issued_week()
  expect week.close(mon, needs) and not week.close(mon, []) and not week.issue(mon)
  expect week.log.map(closed => (closed.day, closed.status)) == [(mon, Status.issued(1))]
}

test "a job's new work changes no later day, but finishing it lapses one that it was to visit" {
  var week = issued_week(), finished = issued_week()
  job = week.plan.jobs[0].brief()
  expect week.days_changed_by([Need { job, minutes: 35 }]) == []
  expect week.close(mon, [Need { job, minutes: 35 }]) and week.plan.jobs[0].minutes == 35
  expect week.status(tue) == :issued(1) and week.plan.day(tue) == issued_week().plan.day(tue)

  expect finished.days_changed_by([Need { job, minutes: none }]) == [tue]
  expect finished.close(mon, [Need { job, minutes: none }])
  expect finished.status(tue) == :changed(1)
    and finished.plan.jobs == []
    and finished.plan.visits == []
}

test "crews stay with their dates, and next Monday has none of this Monday's" {
  var week = issued_week(), plan = week.plan
  plan.assign(mon, :callum, none)
  plan.assign(sun, :erin, :alpha)
  week.change_plan(plan)
  expect week.close(mon, week.offered_needs())
  expect week.plan.days().filter(day => week.plan.roster(day) != Roster.usual()) == [sun]
  expect week.status(sun.plus(1)) == :draft and week.plan.day(sun.plus(1)).visits == []
}

test "a saved week keeps its log, and is refused if that doesn't lead up to its first day" {
  var week = issued_week()
  week.replace_rest_of_forecast(gale_after(20))
  for day in [mon, tue] { expect week.close(day, week.offered_needs()) }
  expect json.try_decode<Week>(json.encode(week)) == week
  for log in [week.log[..1].map(it => it), week.log.reversed()] {
    expect json.try_decode<Week>(json.encode(SavedWeek { ..week.stand_in(), log })) is none
  }
}

// Each of three days has one visit, which finishes at noon or at four. A gale that starts at 14:00
// on a day breaks that day's long visit, and any visit on a later day.
type Busy = Size where it < 3
type Step = issue(Busy) | stretch_or_shrink(Busy) | gale_from(Busy) | calm | reload

type Ledger {
  is_long: Bool = false,
  revision: Int = 0,
  was_long: Bool = false,
  is_void: Bool = false,
}

fn Ledger.status(self) -> Status {
  if @revision == 0 { return :draft }
  if @is_void { return :withdrawn(@revision, "Gale") }
  if @is_long == @was_long { :issued(@revision) } else { :changed(@revision) }
}

fn plan_for(ledgers: [Ledger]) -> Plan {
  plan_of(List.filled_by(ledgers.size, day => Visit {
    ..visit(:alpha, :a1, "08:00", if ledgers[day].is_long { "16:00" } else { "12:00" }),
    day: opening_week[day],
  }))
}

fn is_broken(day: Int, is_long: Bool, gale_day: Int) -> Bool {
  day > gale_day or (day == gale_day and is_long)
}

test "approvals agree with a plain ledger, through edits, forecasts and reloads" (
  steps: List<Step>,
) {
  var ledgers = List.filled(3, Ledger {}), gale_day = 7
  var week = Week(plan_for(ledgers), steady())
  for step in steps {
    match step {
      :issue(day) => {
        was = copy ledgers[day]
        is_safe = not is_broken(day, was.is_long, gale_day)
        expect week.issue(opening_week[day]) == is_safe
        if is_safe and was.status() is not :issued(_) {
          ledgers[day] = Ledger {
            is_long: was.is_long,
            revision: was.revision + 1,
            was_long: was.is_long,
          }
        }
      }
      :stretch_or_shrink(day) => {
        ledgers[day].is_long = not ledgers[day].is_long
        week.change_plan(plan_for(ledgers))
      }
      :gale_from(first) => {
        gale_day = first
        week.replace_rest_of_forecast(gale_after(first * 24 + 14))
        for day in 0..3 {
          if is_broken(day, ledgers[day].was_long, gale_day) { ledgers[day].is_void = true }
        }
      }
      :calm => {
        gale_day = 7
        week.replace_rest_of_forecast(steady())
      }
      :reload => week = json.decode<Week>(json.encode(week))
    }

    expect opening_week[..3].map(day => week.status(day)) == ledgers.map(ledger => ledger.status())
  }
}

// A plain diary by date, which nothing ever leaves. Each job has its own turbine and team, and is
// visited at most once a day, so only the weather can stop a day from being issued.
type Diary {
  today: Int = 0,
  work: Map<Int, Int> = Map(),
  visited: Set<(Int, Int)> = Set(),
  waves: Map<Int, Int> = Map(),
  issued: Map<Int, (Int, List<Int>)> = Map(),
  torn_up: Set<Int> = Set(),
  log: List<(Status, List<Int>)> = [],
}

const chores: List<Visit> = [
  visit(:alpha, :a1, "08:00", "10:00"),
  visit(:bravo, :a2, "09:00", "12:55"),
  visit(:charlie, :a3, "10:00", "15:00"),
]

fn Diary.jobs_on(self, date: Int) -> List<Int> {
  [0, 1, 2].filter(job => @visited.has((date, job)))
}

fn Diary.allows(self, date: Int, jobs: [Int]) -> Bool {
  hours = List.filled_by(25, hour => @waves.get(date * 24 + hour) else -1)
  jobs.is_empty() or (not hours.has(-1) and hours[12] <= 150)
}

fn Diary.status(self, date: Int) -> Status {
  (revision, jobs) = @issued.get(date) else return :draft
  if @torn_up.has(date) { return :withdrawn(revision, "Spell") }
  if jobs == @jobs_on(date) { :issued(revision) } else { :changed(revision) }
}

fn Diary.issue(edit self, date: Int) -> Bool {
  if not @allows(date, @jobs_on(date)) { return false }
  if @status(date) is not :issued(_) {
    @issued[date] = ((@issued.get(date)?.0 else 0) + 1, @jobs_on(date))
    @torn_up.swap_remove(date)
  }

  true
}

fn Diary.hear(edit self, from: Int, to: Int, waves: Int) {
  @waves.retain((hour, _) => hour < from)
  for hour in from..=to { @waves[hour] = waves }
  for date, (_, jobs) in copy @issued {
    if not @allows(date, jobs) { @torn_up.add(date) }
  }
}

// No work is 0 minutes here.
fn Diary.offer(self, job: Int) -> Int {
  left = @work[job] - chores[job].hours.minutes()
  if @status(@today) is not :issued(_) { @work[job] } else if left <= 0 { 0 } else { max(left, 30) }
}

fn Diary.close(edit self, needs: [Need]) {
  @log.push((@status(@today), @jobs_on(@today)))
  @today += 1
  for need in needs {
    @work[need.job.id] = need.minutes else 0
    if need.minutes is not none { continue }
    for date in @today..@today + 7 { @visited.swap_remove((date, need.job.id)) }
  }
}

fn ids_of(visits: [Visit]) -> List<Int> { visits.map(it => it.job.id) }

fn take_turn(edit week: Week, edit diary: Diary, edit rng: Rng) {
  day = Day { number: diary.today + if rng.chance(0.3) { 0 } else { rng.below(7) } }
  match rng.below(10) {
    0..=2 => {
      job = rng.below(3)
      if diary.work[job] == 0 or diary.visited.has((day.number, job)) { return }
      diary.visited.add((day.number, job))
      var plan = copy week.plan
      _ = plan.add_visit(Visit { ..chores[job], day })
      week.change_plan(plan)
    }
    3..=5 => expect week.issue(day) == diary.issue(day.number)
    6 => {
      from = day.number * 24 + rng.below(2)
      (to, waves) =
        (from + 22 + 24 * rng.below(12) + rng.below(3), if rng.chance(0.2) { 200 } else { 50 })
      week.replace_rest_of_forecast(spell(from, to, waves: u16(waves)))
      diary.hear(from, to, waves)
    }
    7 => week = json.decode<Week>(json.encode(week))
    else => {
      var needs = week.offered_needs()
      expect needs.map(need => (need.job.id, Int(need.minutes else 0)))
        == diary.jobs_on(diary.today).map(job => (job, diary.offer(job)))
      for edit need in needs {
        if rng.chance(0.7) { need.minutes = 30 + 5 * rng.below(283) }
      }

      expect week.close(Day { number: diary.today }, needs)
      diary.close(needs)
    }
  }
}

test "the days roll on as a plain diary says, through edits, forecasts, closings and reloads" (
  seed: Int,
) {
  var rng = random.new(seed), diary = Diary { work: Map.of([0, 1, 2], job => (job, 240)) }
  var week = Week(Plan(plan_of(chores).jobs), spell(0, 168))
  diary.hear(0, 168, 50)
  for _ in 0..80 {
    take_turn(edit week, edit diary, edit rng)
    expect week.plan.days()
        .map(day => (week.status(day), ids_of(week.plan.day(day).visits).sorted()))
      == List.filled_by(7, i => (diary.status(diary.today + i), diary.jobs_on(diary.today + i)))
    expect week.log.map(closed => (closed.status, ids_of(closed.visits).sorted())) == diary.log
    expect [0, 1, 2].all(job => (week.plan.job(job)?.minutes else 0) == diary.work[job])
  }
}
