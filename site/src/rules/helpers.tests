import time { Date }
import ./calendar { Calendar, Week }
import ./days { Day }
import ./delays { Comparison, Delay }
import ./links { Edge, End, Lag, Link, TaskId }
import ./plan { Plan }
import ./tasks { FixedDate, Promise }

// A day in March 2027, which begins on a Monday. Larger numbers run on into April.
pub fn march(day: Int) -> Day { Date { year: 2027, month: 3, day: 1 }.day_number() + day - 1 }

pub fn link(
  leader: TaskId,
  follower: TaskId,
  lag: Lag = 0,
  from: Edge = :finish,
  to: Edge = :start,
) -> Link {
  Link { from: End { id: leader, edge: from }, to: End { id: follower, edge: to }, lag }
}

// Counts them one by one, from `start` up to but not including `end`.
pub fn working_days(plan: Plan, start: Int, end: Int) -> Int {
  List.filled_by(end - start, i => start + i).count(day => plan.calendar.is_working(day))
}

pub const design = 1
pub const build = 2
pub const manual = 3
pub const ship = 4

//           1 March         8               15
//   Design  # # #
//   Build         # # . .   # # #
//   Manual        # # . .   - - -
//   Ship                          # #
pub fn small_plan() -> Plan {
  var plan = Plan(march(1))
  plan.add("Design", 3)
  plan.add("Build", 5)
  plan.add("Manual", 2)
  plan.add("Ship", 2)
  for (leader, follower) in [(design, build), (design, manual), (build, ship), (manual, ship)] {
    plan.link(link(leader, follower))
  }

  plan
}

// These are small, so that generated steps often meet on the same tasks and days.
pub type FewIds = Int where 1 <= it <= 7
pub type FewDays = Int where 0 <= it <= 20

pub type Step =
  | add(length: FewDays)
  | join(FewIds, Edge, FewIds, Edge, lag: FewDays)
  | unlink(FewIds)
  | relink(FewIds, Edge, Edge, lag: FewDays)
  | shift(FewIds, FewDays)
  | stretch(FewIds, FewDays)
  | fix(FewIds, Promise, FewDays)
  | finish(FewIds)
  | reopen(FewIds)
  | remove(FewIds)
  | holiday(FewDays)
  | week(Week)
  | start(FewDays)

pub fn generated_plan(steps: [Step]) -> Plan { edited(small_plan(), steps) }

pub fn edited(take plan: Plan, steps: [Step]) -> Plan {
  // A step that's refused is skipped, as it is on the page.
  for step in steps {
    take_step(edit plan, step) catch _ {}
  }

  plan
}

fn take_step(edit plan: Plan, step: Step) {
  match step {
    :add(length) => plan.add("Added", length)
    :join(leader, from, follower, to, lag) => plan.link(link(leader, follower, lag - 3, from, to))
    :unlink(id) => plan.unlink(plan.links.into(id).first() else return)
    :relink(id, from, to, lag) => {
      was = plan.links.into(id).first() else return
      plan.unlink(was)
      plan.link(link(was.from.id, id, lag - 3, from, to))
    }
    :shift(id, days) => plan.shift(id, days - 5)
    :stretch(id, length) => plan.stretch(id, length)
    :fix(id, promise, day) => plan.set_fixed_date(id, FixedDate { promise, day: march(day) })
    :finish(id) => plan.finish(id)
    :reopen(id) => plan.reopen(id)
    :remove(id) => plan.remove(id)
    :holiday(day) => plan.set_calendar(plan.calendar.with_holiday(march(day), "Holiday"))
    :week(week) => plan.set_calendar(Calendar { ..plan.calendar, week })
    :start(day) => plan.set_start(march(day))
  }
}

// The causes of each late task, and then of the finish.
pub fn all_delays(comparison: Comparison) -> List<Delay> {
  delays = comparison.now.rows.map((id, _) => comparison.delay(id)) + [comparison.finish_delay()]
  delays.filter_map(delay => delay)
}
