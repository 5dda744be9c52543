import time { Date }
import ./days { Day }
import ./links { Edge, End, Lag, Link, TaskId }

// A day in March 2027, which begins on a Monday. Larger numbers run on into April.
pub fn march(day: Int) -> Day { Date { year: 2027, month: 3, day: 1 }.day_number() + day - 1 }

pub fn link(
  leader: TaskId,
  follower: TaskId,
  lag: Lag = 0,
  from: Edge = :finish,
  to: Edge = :start,
) -> Link {
  Link { from: End { id: leader, edge: from }, to: End { id: follower, edge: to }, lag }
}
