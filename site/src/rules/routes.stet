// The routes that ran through the original plan, and where later edits have cut them.
import ./calendar { number_of }
import ./links { End, Link, TaskId }
import ./plan { Plan }
import ./schedule { Schedule, ends_are_numbered, finish_is_numbered }

// `to_do` is where a task's days left begin, or its start if it isn't under way.
pub type Point = project_start | end(End) | to_do(TaskId) | project_finish

pub fn Point.task(self) -> TaskId? {
  match self {
    :end(end) => end.id
    :to_do(id) => id
    else => none
  }
}

pub spec fn place_of(schedule: Schedule, point: Point) -> Int {
  match point {
    :project_start => number_of(schedule.plan.calendar, schedule.plan.start)
    :end(end) => {
      start = schedule.timing.starts.get(end.id) else 0
      length = schedule.timing.network.nodes.get(end.id)?.length else 0
      started = schedule.timing.network.nodes.get(end.id)?.started
      if end.edge == :finish { start + length } else { started else start }
    }
    :to_do(id) => schedule.timing.starts.get(id) else 0
    :project_finish => schedule.timing.finish
  }
}

// The day at whose beginning a point is.
pub fn Point.day_in(self, schedule: Schedule) -> Int {
  claim number_of(schedule.plan.calendar, result) == place_of(schedule, self)

  match self {
    :project_start => schedule.plan.start
    :end(end) => {
      day = schedule.rows[end.id].day_at(end.edge)
      proof ends_are_numbered(schedule, end.id)
      day
    }
    :to_do(id) => {
      day = schedule.rows[id].to_do.start
      proof ends_are_numbered(schedule, id)
      day
    }
    :project_finish => {
      last = schedule.finish_day() else panic("an empty plan has no finish")
      proof finish_is_numbered(schedule, last)
      last + 1
    }
  }
}

// The working day at which a point falls.
pub fn Point.position_in(self, schedule: Schedule) -> Int {
  claim result == place_of(schedule, self)

  match self {
    :project_start => schedule.plan.calendar.workday(schedule.plan.start)
    :end(end) => schedule.position(end)
    :to_do(id) => schedule.timing.starts[id]
    :project_finish => schedule.timing.finish
  }
}

pub fn days_between(schedule: Schedule, from: Point, to: Point) -> Int {
  to.position_in(schedule) - from.position_in(schedule)
}

// A link of the original, or the way from the project's start to a first task, or from a last task
// to the project's finish. It's lost if its link has changed, or the task that it leads to is gone.
//
// Its play and its slack differ only if it leads to the start of a task that's under way. Play is
// then measured to the bar's start, and slack to the days left, which are all that can be pushed.
data Hop {
  from: Point,
  to: Point,
  play: Int,   // The working days by which `to` came later than the hop asked.
  slack: Int,  // The working days by which `from` could have slipped without pushing anything.
  is_lost: Bool = false,
  is_pinned: Bool = false,  // It leaves from an actual start, which no delay could move.
}

pub type Route { hops: List<Hop> }

// The working days that the original had to spare along a route.
pub fn Route.slack(self) -> Int { @hops.sum(hop => hop.slack) }

// A part of a route that's gone, between two points that are still there.
pub data Cut {
  from: Point,
  to: Point,
  deleted: List<TaskId> = [],  // If there are none, it's one link that was removed or changed.
  play: Int = 0,               // That of all its hops.
}

pub fn Route.cuts(self, now: Plan) -> List<Cut> {
  var cuts = List<Cut>()
  for hop in @hops {
    if deleted_task(hop.from, now) is some(id) {
      edit cut = cuts[cuts.size - 1]
      cut.deleted.push(id)
      (cut.to, cut.play) = (hop.to, cut.play + hop.play)
    } else if hop.is_lost {
      cuts.push(Cut { from: hop.from, to: hop.to, play: hop.play })
    }
  }

  cuts
}

fn deleted_task(point: Point, now: Plan) -> TaskId? {
  id = try point.task()
  if now.tasks.has(id) { none } else { id }
}

// As with links, every hop into a task is listed before every hop out of it.
pub type Routes { hops: List<Hop> }

pub fn Routes.new(original: Schedule, now: Plan) -> Routes {
  links = original.plan.links.all
  kept = Set.of(now.links.all)
  led = Set.of(links.map(link => link.to.id))
  awaited = Set.of(links.filter(link => link.from.edge == :finish).map(link => link.from.id))
  var hops = List<Hop>()
  for id, _ in original.rows {
    play = original.bar_start(id) - original.first_start(id)
    if play > 0 and led.has(id) { continue }
    to = Point.end(End { id, edge: :start })
    hops.push(Hop { from: :project_start, to, play, slack: play, is_lost: not now.tasks.has(id) })
  }

  for link in links {
    hops.push(Hop {
      from: :end(link.from),
      to: :end(link.to),
      play: original.play_in(link),
      slack: original.play_before_to_do(link),
      is_lost: not kept.has(link),
      is_pinned: original.leaves_actual_start(link),
    })
  }

  for id, _ in original.rows {
    from = Point.end(End { id, edge: :finish })
    play = days_between(original, from, :project_finish)
    if play > 0 and awaited.has(id) { continue }
    hops.push(Hop { from, to: :project_finish, play, slack: play })
  }

  Routes { hops }
}

// The route that had least slack. It may use either end of the tasks that the points are on.
pub fn Routes.tightest(self, from: Point, to: Point) -> Route? { tightest_among(@hops, from, to) }

// The tightest of the routes that have lost all their links.
pub fn Routes.tightest_lost(self, from: Point, to: Point) -> Route? {
  lost = @hops.filter(hop => hop.is_lost or hop.from is :project_start or hop.to is :project_finish)
  if from.task() is not none or to.task() is not none { return tightest_among(lost, from, to) }

  // A task that's still there isn't such a route all by itself, so a lost hop has to lead to it.
  reached = Set.of(lost.filter(hop => hop.is_lost).map(hop => hop.to.task()))
  lasts = lost.filter(hop => hop.to is :project_finish and reached.has(hop.from.task()))
  routes = lasts.filter_map(last => tightest_among(leading_to(last, lost) + [last], from, to))
  routes.min_by(route => route.slack())
}

fn leading_to(last: Hop, hops: [Hop]) -> List<Hop> {
  hops.filter(
    hop => hop.is_lost or (hop.from is :project_start and hop.to.task() != last.from.task())
  )
}

// The last hop of the best route so far to some task, and the slack on all of that route.
data Arrival { index: Int, slack: Int }

fn tightest_among(hops: [Hop], from: Point, to: Point) -> Route? {
  var best = Map<TaskId?, Arrival>()  // The project's finish is under none.
  for index, hop in hops {
    if hop.from is :end(end) and end.id == to.task() { break }  // No later hop leads into it.
    if hop.is_pinned and from != :project_start and from != hop.from { continue }
    var slack = hop.slack
    if hop.from.task() != from.task() {
      if hop.from is :project_start { continue }
      slack += best.get(hop.from.task())?.slack else continue
    }

    if best.get(hop.to.task()) is some(other) and other.slack <= slack { continue }
    best[hop.to.task()] = Arrival { index, slack }
  }

  var route: List<Hop> = [hops[(try best.get(to.task())).index]]
  while route.last() is some(hop) and hop.from.task() != from.task() {
    route.push(hops[best[hop.from.task()].index])
  }

  Route { hops: route.reversed() }
}
