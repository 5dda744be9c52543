import random { Rng }
import time { Date }
import ./calendar { Calendar, Week }
import ./days { Day }
import ./delays { Comparison, Delay }
import ./links { Edge, End, Lag, Link, TaskId }
import ./plan { Plan }
import ./tasks { FixedDate, Promise }

// A day in March 2027, which begins on a Monday. Larger numbers run on into April.
pub fn march(day: Int) -> Day { Date { year: 2027, month: 3, day: 1 }.day_number() + day - 1 }

pub fn link(
  leader: TaskId,
  follower: TaskId,
  lag: Lag = 0,
  from: Edge = :finish,
  to: Edge = :start,
) -> Link {
  Link { from: End { id: leader, edge: from }, to: End { id: follower, edge: to }, lag }
}

// Counts them one by one, from `start` up to but not including `end`.
pub fn working_days(plan: Plan, start: Int, end: Int) -> Int {
  List.filled_by(end - start, i => start + i).count(day => plan.calendar.is_working(day))
}

pub const design = 1
pub const build = 2
pub const manual = 3
pub const ship = 4

//           1 March         8               15
//   Design  # # #
//   Build         # # . .   # # #
//   Manual        # # . .   - - -
//   Ship                          # #
pub fn small_plan() -> Plan {
  var plan = Plan(march(1))
  plan.add("Design", 3)
  plan.add("Build", 5)
  plan.add("Manual", 2)
  plan.add("Ship", 2)
  for (leader, follower) in [(design, build), (design, manual), (build, ship), (manual, ship)] {
    plan.link(link(leader, follower))
  }

  plan
}

// As of Friday 5 March, Design has 2 days left, and Build didn't wait for it.
pub fn plan_under_way() -> Plan {
  var plan = small_plan()
  plan.set_status_date(march(5))
  plan.set_progress(design, march(1), 2)
  plan.set_progress(build, march(4), 4)
  plan
}

// These are small, so that generated steps often meet on the same tasks and days.
pub type FewIds = Int where 1 <= it <= 7
pub type FewDays = Int where 0 <= it <= 20
pub type SmallLag = Int where -3 <= it <= 17
pub type SmallMove = Int where -5 <= it <= 15

// An edit to a plan. A date is a day of March, and every other number is the one that the edit is
// given. `unlink` and `relink` act on the first link into a task.
pub type Step =
  | add(length: FewDays)
  | join(FewIds, Edge, FewIds, Edge, lag: SmallLag)
  | unlink(FewIds)
  | relink(FewIds, Edge, Edge, lag: SmallLag)
  | shift(FewIds, days: SmallMove)
  | release(FewIds)
  | stretch(FewIds, FewDays)
  | days_to_do(FewIds, FewDays)
  | fix(FewIds, Promise, FewDays)
  | unfix(FewIds)
  | finish_as_scheduled(FewIds)
  | reopen(FewIds)
  | remove(FewIds)
  | holiday(FewDays)
  | drop_holiday
  | week(Week)
  | start(FewDays)
  | status(FewDays?)
  | progress(FewIds, start: FewDays, days_left: FewDays)
  | clear_progress(FewIds)
  | finish_as_reported(FewIds, FewDays, FewDays)

pub fn generated_plan(steps: [Step]) -> Plan { edited(small_plan(), steps) }

pub fn edited(take plan: Plan, steps: [Step]) -> Plan {
  // A step that's refused is skipped, as it is on the page.
  for step in steps {
    take_step(edit plan, step) catch _ {}
  }

  plan
}

fn take_step(edit plan: Plan, step: Step) {
  match step {
    :add(length) => plan.add("Added", length)
    :join(leader, from, follower, to, lag) => plan.link(link(leader, follower, lag, from, to))
    :unlink(id) => plan.unlink(plan.links.into(id).first() else return)
    :relink(id, from, to, lag) => {
      was = plan.links.into(id).first() else return
      plan.unlink(was)
      plan.link(link(was.from.id, id, lag, from, to))
    }
    :shift(id, days) => plan.shift(id, days)
    :release(id) => plan.release(id)
    :stretch(id, length) => plan.stretch(id, length)
    :days_to_do(id, length) => plan.set_days_to_do(id, length)
    :fix(id, promise, day) => plan.fix_overriding_hold(id, FixedDate { promise, day: march(day) })
    :unfix(id) => plan.fix_overriding_hold(id, none)
    :finish_as_scheduled(id) => plan.finish_as_scheduled(id)
    :reopen(id) => plan.reopen(id)
    :remove(id) => plan.remove(id)
    :holiday(day) => plan.set_calendar(plan.calendar.with_holiday(march(day), "Holiday"))
    :drop_holiday => {
      day = plan.calendar.holidays.keys().first() else return
      plan.set_calendar(plan.calendar.without_holiday(day))
    }
    :week(week) => plan.set_calendar(Calendar { ..plan.calendar, week })
    :start(day) => plan.set_start(march(day))
    :status(day) => plan.set_status_date(day.map(it => march(it)))
    :progress(id, start, days_left) => plan.set_progress(id, march(start), days_left)
    :clear_progress(id) => plan.clear_progress(id)
    :finish_as_reported(id, one, other) =>
      plan.finish_as_reported(id, march(min(one, other)), march(max(one, other)))
  }
}

pub data History { first: List<Step>, then: List<Step>, seed: u64 }

// An original, and the plan that it became. A test that calls this runs with three such pairs.
pub fn History.plans(self) -> (Plan, Plan) {
  seed = @seed +% u64(@first.size * 1000 + @then.size)
  match each("steps", "tangled", "reported") {
    "tangled" => tangled_plans(seed)
    "reported" => reported_plans(seed)
    else => (generated_plan(@first), generated_plan(@first + @then))
  }
}

// For the rules that hold only without a status date.
pub fn without_status(take plan: Plan) -> Plan {
  for id in plan.tasks.keys() {
    if plan.tasks[id].is_under_way() { plan.clear_progress(id) }
  }

  plan.set_status_date(none)
  plan
}

// The seeds below this reach every kind of line, as a test in panel/causes.tests makes sure.
pub const enough_seeds = 3000

// Generated steps seldom put several unusual links on one route, so these plans begin with many.
// Most of a plan's edits then keep to one theme, so that they meet one another.
pub fn tangled_plans(seed: u64) -> (Plan, Plan) {
  var rng = random.new(seed), plan = small_plan()
  theme = Theme.all[rng.below(Theme.all.size)]
  plan.set_start(march(rng.below(9)))
  for _ in 0..rng.below(3) { plan.add("Added", rng.below(7)) }
  for id in rng.sample([build, manual, ship], rng.below(4)) {
    (from, to) = (Edge.all[rng.below(2)], Edge.all[rng.below(2)])
    plan = edited(plan, [:relink(id, from, to, rng.below(9))])
  }

  for _ in 0..rng.below(10) { edit_at_random(edit plan, :links, edit rng) }
  for _ in 0..rng.below(8) { edit_at_random(edit plan, theme, edit rng) }
  original = copy plan
  if rng.chance(0.5) { plan = edited(plan, [:shift(design, 10)]) }  // This makes most tasks late.
  if rng.chance(0.25) { plan = edited(plan, [:holiday(rng.below(21))]) }
  for _ in 0..=rng.below(12) { edit_at_random(edit plan, theme, edit rng) }
  (original, plan)
}

// Tangled plans on which progress has been reported. Some have had it saved in their original.
pub fn reported_plans(seed: u64) -> (Plan, Plan) {
  var (original, plan) = tangled_plans(seed)
  var rng = random.new(~seed)
  if rng.chance(0.5) { plan = copy original }
  report_at_random(edit plan, edit rng)
  if rng.chance(0.4) {
    original = copy plan
    report_at_random(edit plan, edit rng)
  }

  (original, plan)
}

fn report_at_random(edit plan: Plan, edit rng: Rng) {
  today = rng.below(21)
  plan = edited(plan, [:status(today)])
  for _ in 0..rng.below(12) {
    (id, day) = (1 + rng.below(5), rng.below(today + 1))
    steps: List<Step> = [
      :finish_as_reported(id, day, rng.below(today + 1)),
      :progress(id, day, 1 + rng.below(9)),
      :progress(id, day, 1 + rng.below(3)),
      :clear_progress(id),
    ]
    if rng.chance(0.7) {
      plan = edited(plan, [steps[rng.below(steps.size)]])
    } else {
      edit_at_random(edit plan, Theme.all[rng.below(Theme.all.size)], edit rng)
    }
  }
}

type Theme = links | tasks | lengths | starts | ticks

fn edit_at_random(edit plan: Plan, theme: Theme, edit rng: Rng) {
  id = rng.choice(plan.tasks.keys().filter(it => it <= 7)) else 1
  (other, length, day, lag) = (1 + rng.below(7), rng.below(9), rng.below(21), rng.below(8) - 3)
  (long_lag, move) = (day - 3, day - 5)
  (from, to) = (Edge.all[rng.below(2)], Edge.all[rng.below(2)])
  week = Calendar {}.with_weekday_toggled(rng.below(7))?.week else panic("four days are left")
  steps: List<Step> = match if rng.chance(0.6) {
    theme
  } else {
    Theme.all[rng.below(Theme.all.size)]
  } {
    :links => [
      :join(id, from, other, to, lag),
      :join(other, from, id, to, lag),
      :relink(id, from, to, lag),
      :unlink(id),
    ]
    :tasks => [:add(length), :remove(id), :days_to_do(id, day)]
    :lengths => [
      :days_to_do(id, length),
      :days_to_do(id, day),
      :stretch(id, length),
      :relink(id, from, to, long_lag),
    ]
    :starts => [
      :shift(id, move),
      :release(id),
      :fix(id, Promise.all[rng.below(2)], day),
      :unfix(id),
      :start(length),
    ]
    :ticks => [
      :finish_as_scheduled(id),
      :finish_as_scheduled(other),
      :reopen(id),
      :holiday(day),
      :drop_holiday,
      :week(week),
    ]
  }

  step = steps[rng.below(steps.size)]
  take_step(edit plan, step) catch _ {}
  if step is :add(_) { link_newest_task(edit plan, edit rng) }
}

fn link_newest_task(edit plan: Plan, edit rng: Rng) {
  id = plan.tasks.keys().max() else panic("a task was just added")
  for (leader, follower) in [(rng.below(id), id), (id, rng.below(id))] {
    (from, to) = (Edge.all[rng.below(2)], Edge.all[rng.below(2)])
    plan.link(link(leader, follower, rng.below(8) - 3, from, to)) catch _ {}
  }
}

// The causes of each late task, and then of the finish.
pub fn all_delays(comparison: Comparison) -> List<Delay> {
  delays = comparison.now.rows.map((id, _) => comparison.delay(id)) + [comparison.finish_delay()]
  delays.filter_map(delay => delay)
}
