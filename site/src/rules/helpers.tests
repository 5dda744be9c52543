import time { Date }
import ./days { Day }
import ./links { Edge, End, Lag, Link, TaskId }
import ./plan { Plan }

// A day in March 2027, which begins on a Monday. Larger numbers run on into April.
pub fn march(day: Int) -> Day { Date { year: 2027, month: 3, day: 1 }.day_number() + day - 1 }

pub fn link(
  leader: TaskId,
  follower: TaskId,
  lag: Lag = 0,
  from: Edge = :finish,
  to: Edge = :start,
) -> Link {
  Link { from: End { id: leader, edge: from }, to: End { id: follower, edge: to }, lag }
}

pub const design = 1
pub const build = 2
pub const manual = 3
pub const ship = 4

//           1 March         8               15
//   Design  # # #
//   Build         # # . .   # # #
//   Manual        # # . .   - - -
//   Ship                          # #
pub fn small_plan() -> Plan {
  var plan = Plan(march(1))
  plan.add("Design", 3)
  plan.add("Build", 5)
  plan.add("Manual", 2)
  plan.add("Ship", 2)
  for (leader, follower) in [(design, build), (design, manual), (build, ship), (manual, ship)] {
    plan.link(link(leader, follower))
  }

  plan
}
