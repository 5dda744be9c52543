// For the slow model of causes: every route that ran through the original, found by trying them
// all.
import ./delays { Comparison, Reason }
import ./links { End, Link, TaskId }
import ./routes { Point }
import ./schedule { Schedule }

// The day at whose beginning a point is, going by the bars.
pub fn date(schedule: Schedule, point: Point) -> Int {
  match point {
    :project_start => schedule.plan.start
    :end(End { id, edge: :start }) => schedule.rows[id].span.start
    :end(End { id, edge: :finish }) => schedule.rows[id].span.end
    :to_do(id) => first_day_left(schedule, id)
    :project_finish => (schedule.finish_day() else panic("the plan is empty")) + 1
  }
}

// Counts back from the bar's end.
fn first_day_left(schedule: Schedule, id: TaskId) -> Int {
  (row, calendar) = (schedule.rows[id], schedule.plan.calendar)
  begun = row.task.under_way else return row.span.start
  calendar.day_of(calendar.workday(row.span.end) - begun.days_left)
}

pub fn distance(schedule: Schedule, from: Point, to: Point) -> Int {
  calendar = schedule.plan.calendar
  calendar.workday(date(schedule, to)) - calendar.workday(date(schedule, from))
}

pub fn start_of(id: TaskId) -> Point { :end(End { id, edge: :start }) }

pub fn finish_of(id: TaskId) -> Point { :end(End { id, edge: :finish }) }

pub fn play(schedule: Schedule, link: Link) -> Int {
  distance(schedule, :end(link.from), :end(link.to)) - link.lag
}

// How much later a task is than the project's start alone would put it.
pub fn play_at_start(schedule: Schedule, id: TaskId) -> Int {
  evening = if schedule.plan.tasks[id].length == 0 { 1 } else { 0 }
  distance(schedule, :project_start, start_of(id)) - evening
}

// A part of a route between two points that are still there.
pub data Leg {
  from: Point,
  to: Point,
  play: Int,
  done: Int = 0,  // The days that a link's follower had spent under way, which it could spare too.
  is_link: Bool = false,
  lost: Reason? = none,
}

pub type Way = List<Leg>

pub fn play_along(way: Way) -> Int { way.sum(leg => leg.play + leg.done) }

pub fn tightest(ways: [Way]) -> List<Way> {
  least = ways.map(way => play_along(way)).min()
  ways.filter(way => play_along(way) == least)
}

pub fn ways_between(comparison: Comparison, from: Point, to: Point) -> List<Way> {
  legs = legs_of(comparison).filter(
    leg => from == :project_start
      or from == leg.from
      or not is_actual_start(comparison.original, leg.from)
  )
  extended(legs, from, to).map(way => without_deleted(comparison, way))
}

fn is_actual_start(schedule: Schedule, point: Point) -> Bool {
  point is :end(End { id, edge: :start }) and schedule.rows[id].task.under_way is not none
}

pub fn is_same_task(one: Point, other: Point) -> Bool {
  if other is :to_do(id) { return is_same_task(one, start_of(id)) }
  if (one, other) is (:end(a), :end(b)) { a.id == b.id } else { one == other }
}

fn extended(legs: [Leg], from: Point, to: Point) -> List<Way> {
  var ways = List<Way>()
  for leg in legs.filter(it => is_same_task(it.from, from)) {
    if is_same_task(leg.to, to) { ways.push([leg]) }
    for rest in extended(legs, leg.to, to) { ways.push([leg] + rest) }
  }

  ways
}

fn legs_of(comparison: Comparison) -> List<Leg> {
  (original, links) = (comparison.original, comparison.original.plan.links.all)
  var legs = links.map(link => Leg {
    from: :end(link.from),
    to: :end(link.to),
    play: play(original, link),
    done: if link.to.edge == :start {
      distance(original, :end(link.to), :to_do(link.to.id))
    } else {
      0
    },
    is_link: true,
    lost: loss_of(link, comparison.now.plan.links.all),
  })

  // Routes begin at the tasks that nothing leads, and end at those whose finish nothing awaits. A
  // task that's right at the project's start or finish counts too.
  for id, _ in original.rows {
    before = play_at_start(original, id)
    if before <= 0 or not links.any(link => link.to.id == id) {
      legs.push(Leg { from: :project_start, to: start_of(id), play: before })
    }

    after = distance(original, finish_of(id), :project_finish)
    if after == 0 or not links.any(link => Point.end(link.from) == finish_of(id)) {
      legs.push(Leg { from: finish_of(id), to: :project_finish, play: after })
    }
  }

  legs
}

fn loss_of(link: Link, links: [Link]) -> Reason? {
  if links.has(link) { return none }
  (leader, follower) = (link.from.id, link.to.id)
  is_linked = links.any(other => other.from.id == leader and other.to.id == follower)
  if is_linked { :changed_link(leader, follower) } else { :removed_link(leader, follower) }
}

// Joins the legs on either side of each deleted task.
fn without_deleted(comparison: Comparison, way: Way) -> Way {
  var joined = Way(), deleted = List<TaskId>()
  for at, leg in way {
    if leg.to is :end(end) and not comparison.now.rows.has(end.id) {
      deleted.push(end.id)
    } else if deleted.is_empty() {
      joined.push(leg)
    } else {
      legs = way[at - deleted.size..=at]
      lost = Reason.deleted(replace(edit deleted, []))
      (gaps, done) = (legs.sum(it => it.play), legs.sum(it => it.done))
      joined.push(Leg { from: legs[0].from, to: leg.to, play: gaps, done, lost })
    }
  }

  joined
}
