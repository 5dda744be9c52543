// A slow model of "How a delay is traced" in README.md. It works out each figure from the two
// plans' bars, and calls none of the real trace. Where routes tie, it lists the bill for each.
import ./delays { Comparison, Delay, Reason }
import ./helpers { History, enough_seeds, reported_plans, tangled_plans, working_days }
import ./links { End, Link, TaskId }
import ./plan { Plan }
import ./routes { Point }
import ./schedule { Schedule }
import ./tasks { FixedDate }
import ./slow_routes {
  Leg, Way, date, distance, finish_of, is_same_task, play, play_along, play_at_start, start_of,
  tightest, ways_between,
}

test "every figure of every delay is one that a slow model gives" (history: History) {
  expect_agreement(history.plans())
}

test "the model agrees on plans that have every kind of line" {
  for seed in 0..enough_seeds { expect_agreement(tangled_plans(u64(seed))) }
}

test "the model agrees on plans whose progress has been reported" {
  for seed in 0..enough_seeds { expect_agreement(reported_plans(u64(seed))) }
}

fn expect_agreement(plans: (Plan, Plan)) {
  (was, now) = plans
  model = Model { plans: Comparison { now: Schedule(now), original: Schedule(was) } }
  for id, _ in now.tasks {
    expect_among(
      model.plans.delay(id),
      if model.is_new(id) { [] } else { model.bills(id, finish_of(id)) },
    )
  }

  last = model.plans.now.rows.values()
    .filter(row => row.span.last_day() == model.plans.now.finish_day() and not was.tasks.is_empty())
  expect_among(
    model.plans.finish_delay(),
    last.flat_map(row => model.bills(row.id, :project_finish)),
  )
}

fn expect_among(found: Delay?, bills: List<Bill>) {
  expect (found is none) == bills.is_empty()
  delay = found else return
  lines = Map.of(delay.causes, cause => (cause.reason, cause.days))
  expect lines.size == delay.causes.size
  expect bills.map(bill => (bill.lines, bill.route)).has((lines, delay.route))
}

data Bill {
  lines: Map<Reason, Int> = Map(),
  route: List<TaskId> = [],
  since: Point? = none,  // Where the trace stops.
}

fn Bill.plus(take self, reason: Reason, days: Int) -> Bill {
  @lines.get_or_insert(reason, 0) += days
  @lines.retain((_, total) => total != 0)
  self
}

// Each of the earlier bills, followed by each of the later ones.
fn joined(earlier: [Bill], later: [Bill]) -> List<Bill> {
  earlier.flat_map(first => later.map(second => {
    var bill = Bill { ..first, route: first.route + second.route }
    for reason, days in second.lines { bill = bill.plus(reason, days) }
    bill
  }))
}

data Model { plans: Comparison }

fn Model.is_new(self, id: TaskId) -> Bool { not @plans.original.plan.tasks.has(id) }

fn Model.lateness(self, point: Point, planned: Point) -> Int {
  calendar = @plans.now.plan.calendar
  calendar.workday(date(@plans.now, point)) - calendar.workday(date(@plans.original, planned))
}

// Why a task finishes later than `goal` was. There are none if it doesn't.
fn Model.bills(self, id: TaskId, goal: Point) -> List<Bill> {
  if @lateness(finish_of(id), goal) <= 0 { return [] }
  planned = if @is_new(id) { goal } else { finish_of(id) }
  spare = @skipping(planned, goal, distance(@plans.original, planned, goal))
  joined(@behind(End { id, edge: :finish }, planned), spare).map(bill => @with_days_off(bill, goal))
}

// Why one end of a task is later than `planned` was.
fn Model.behind(self, end: End, planned: Point) -> List<Bill> {
  late = @lateness(:end(end), planned)
  if not @is_new(end.id) and late <= 0 { return @ahead(planned, -late, :early(end.id)) }
  holding = @plans.now.plan.links.all.filter(link => link.to.id == end.id and @holds_back(link))
  if end.edge == :finish and not holding.is_empty() {
    return holding.flat_map(link => @held_back(link, planned))
  }

  own = @own_days(end.id)
  pushing =
    @plans.now.plan.links.all.filter(link => link.to.id == end.id and play(@plans.now, link) == own)
  if pushing.is_empty() { return @pushed(end, planned, none) }
  pushing.flat_map(link => @pushed(end, planned, link))
}

// Whether a link puts the days left of a task that's under way just where they are.
fn Model.holds_back(self, link: Link) -> Bool {
  entry: Point = if link.to.edge == :start { :to_do(link.to.id) } else { :end(link.to) }
  @plans.now.plan.tasks[link.to.id].under_way is not none
    and distance(@plans.now, :end(link.from), entry) == link.lag
}

// Why such a task finishes later than `planned` was.
fn Model.held_back(self, link: Link, planned: Point) -> List<Bill> {
  id = link.to.id
  bill = Bill { route: [id] }
  if link.to.edge == :finish { return joined(@across(link, planned), [bill]) }
  left = @plans.now.plan.tasks[id].under_way?.days_left else panic("it's under way")
  if @is_new(id) {
    return joined(@across(link, planned), [bill.plus(:new_task(id), left)])
  }

  was = @plans.original.rows[id]
  length = was.task.under_way?.days_left else was.length
  late = @lateness(:to_do(id), :to_do(id))
  earlier = if late <= 0 {
    @ahead(:to_do(id), -late, :early(id))
  } else {
    @across(link, :to_do(id))
  }

  compared = bill
    .plus(if left > length { :more_left(id) } else { :early(id) }, left - length)
    .plus(:reopened(id), length - distance(@plans.original, :to_do(id), finish_of(id)))
  joined(earlier, [compared])
}

// The same, for a task that this link pushes, or else that none does.
fn Model.pushed(self, end: End, planned: Point, pushing: Link?) -> List<Bill> {
  id = end.id
  entry = pushing?.to else End { id, edge: :start }
  point = if @is_new(id) { planned } else { Point.end(entry) }
  late = @lateness(:end(entry), point) - @own_days(id)
  earlier = if not @is_new(id) and late <= 0 {
    @ahead(point, -late, :early(id))
  } else if pushing is some(link) {
    @across(link, point, ahead: max(-@own_days(id), 0))
  } else {
    @from_project_start(id, point, late)
  }

  joined(joined(earlier, [@own_lines(id)]), [@length_lines(id, Int(end.edge) - Int(entry.edge))])
}

// `ahead` is the days by which the follower's bar didn't wait for the link.
fn Model.across(self, link: Link, follower: Point, ahead: Int = 0) -> List<Bill> {
  leader = if @is_new(link.from.id) { follower } else { Point.end(link.from) }
  earlier = @behind(link.from, leader)
  room = distance(@plans.original, leader, follower)
  if @plans.original.plan.links.all.first_where(it => it.from == link.from and it.to == link.to)
      is some(was) {
    return earlier.map(bill => {
      waited = bill.plus(:lag(link), link.lag - was.lag).plus(:slack, min(was.lag - room, 0))
      if room < was.lag {
        @with_lost_lead(waited, link.to.id, was.lag - room, ahead)
      } else {
        waited
      }
    })
  }

  if link.lag > room {
    return earlier.map(bill => bill.plus(:new_link(link), link.lag - room))
  }

  joined(earlier, @skipping(leader, follower, room - link.lag))
}

// A task was `lead` days ahead of its link in the original. Any of those that it's still
// ahead are no change, and the others went with its tick or its actual start.
fn Model.with_lost_lead(self, take bill: Bill, id: TaskId, lead: Int, ahead: Int) -> Bill {
  kept = min(lead, ahead)
  @with_unmoved(bill, id, lead - kept).plus(:did_not_wait(id), kept)
}

fn Model.from_project_start(self, id: TaskId, planned: Point, late: Int) -> List<Bill> {
  put_off = @lateness(:project_start, :project_start)
  if @is_new(id) {
    evening = if @plans.now.plan.tasks[id].length == 0 { 1 } else { 0 }
    room = distance(@plans.original, :project_start, planned) - evening
    start = Bill { since: :project_start }.plus(:project_start, put_off)
    if room < 0 { return [start.plus(:new_task(id), -room)] }
    return joined([start], @skipping(:project_start, planned, room))
  }

  if put_off >= late {
    return @ahead(planned, put_off - late, :project_start)
      .map(bill => bill.plus(:project_start, put_off))
  }

  start = Bill { since: planned }.plus(:project_start, max(put_off, 0))
  [@with_unmoved(start, id, late - max(put_off, 0))]
}

// How far a task stands past the day from which it's traced. It's below zero if it didn't wait.
fn Model.own_days(self, id: TaskId) -> Int {
  links = @plans.now.plan.links.all.filter(link => link.to.id == id)
  plays = links.map(link => play(@plans.now, link)) + [play_at_start(@plans.now, id)]
  if plays.has(0) { return 0 }
  least = plays.sorted()[0]
  if @is_new(id) { return least }
  late = @lateness(start_of(id), start_of(id))
  if late > 0 { min(least, late) } else { 0 }
}

// Asks what keeps the task from starting on each of its own days.
fn Model.own_lines(self, id: TaskId) -> Bill {
  (plan, own) = (@plans.now.plan, @own_days(id))
  var bill = Bill { route: [id] }.plus(:did_not_wait(id), min(own, 0))
  first = plan.calendar.workday(date(@plans.now, start_of(id)))
    - if plan.tasks[id].length == 0 { 1 } else { 0 }
  for back in 0..max(own, 0) {
    day = plan.calendar.day_of(first - back - 1)
    if @was_ruled_out(id, day) {
      bill = @with_unmoved(bill, id, 1)
    } else if starts_after(plan.tasks[id].fixed, day) {
      bill = bill.plus(:fixed_start(id), 1)
    } else {
      bill = bill.plus(
        if is_still_to_start(plan, id, day) { :not_started(id) } else { :late_start(id) },
        1,
      )
    }
  }

  bill
}

fn Model.was_ruled_out(self, id: TaskId, day: Int) -> Bool {
  was = @plans.original.rows.get(id) else return false
  if starts_after(was.task.fixed, was.span.first_day()) {
    return starts_after(was.task.fixed, day) and starts_after(@plans.now.plan.tasks[id].fixed, day)
  }

  (was.task.under_way is none and day < (was.task.hold else 0))
    or starts_after(was.task.fixed, day)
    or is_still_to_start(@plans.original.plan, id, day)
}

// It's been reported that the task hadn't started by the end of this day.
fn is_still_to_start(plan: Plan, id: TaskId, day: Int) -> Bool {
  plan.tasks[id].finished is none
    and plan.tasks[id].under_way is none
    and day <= (plan.status_date else 0)
}

fn starts_after(fixed: FixedDate?, day: Int) -> Bool {
  fixed is some(it) and it.promise == :starts_on and it.day > day
}

// Adds the days by which a task starts later without having been moved.
fn Model.with_unmoved(self, take bill: Bill, id: TaskId, days: Int) -> Bill {
  was = @plans.original.rows[id]
  if was.task.finished is not none { return bill.plus(:reopened(id), days) }
  if was.task.under_way is not none { return bill.plus(:restarted(id), days) }
  if was.task.length > 0 { return bill.plus(:milestone(id), 1) }
  bill.plus(:calendar, @days_lost(was.span.end - 1, was.span.end))
}

// `direction` is 1 if the delay goes in at the task's start and out at its finish.
fn Model.length_lines(self, id: TaskId, direction: Int) -> Bill {
  (now, original) = (@plans.now, @plans.original)
  covered = distance(now, start_of(id), finish_of(id))
  if @is_new(id) { return Bill {}.plus(:new_task(id), direction * covered) }
  (length, was) = (length_of(now, id), length_of(original, id))
  Bill {}
    .plus(:length(id), direction * (length - was))
    .plus(:days_off_during(id), direction * (covered - length))
    .plus(:reopened(id), direction * (was - distance(original, start_of(id), finish_of(id))))
}

fn length_of(schedule: Schedule, id: TaskId) -> Int {
  row = schedule.rows[id]
  if row.task.under_way is none { return row.length }
  working_days(schedule.plan, row.span.start, row.span.end)
}

fn Model.days_lost(self, start: Int, end: Int) -> Int {
  working_days(@plans.original.plan, start, end) - working_days(@plans.now.plan, start, end)
}

fn Model.with_days_off(self, take bill: Bill, goal: Point) -> Bill {
  start = date(@plans.original, bill.since else panic("every trace stops"))
  end = date(@plans.original, goal)
  bill = if start <= end {
    bill.plus(:calendar, @days_lost(start, end))
  } else {
    bill.plus(:days_counted, -@days_lost(end, start))
  }

  for id in bill.route.reversed() {
    while (bill.lines.get(:calendar) else 0) * (bill.lines.get(:days_off_during(id)) else 0) < 0 {
      day = bill.lines[:calendar].clamp(-1, 1)
      bill = bill.plus(:calendar, -day).plus(:days_off_during(id), day)
    }
  }

  bill
}

// Why a point is `days` ahead of where it was.
fn Model.ahead(self, point: Point, days: Int, otherwise: Reason) -> List<Bill> {
  stop = Bill { since: point }
  if days == 0 { return [stop] }
  ways = tightest(ways_between(@plans, :project_start, point))
  joined([stop], ways.map(way => credited(days, 0, way, leg => @days_closed(leg), otherwise)))
}

// Why a new way between two points needs `days` fewer than the original had between them.
fn Model.skipping(self, from: Point, to: Point, days: Int) -> List<Bill> {
  if days == 0 { return [Bill {}] }
  @bypassed(from, to).map(
    ((slack, way)) => credited(days, slack, way, leg => @days_won(leg, from, to, days), :alongside)
  )
}

// The slack and the legs of each route that such a way may be compared with.
fn Model.bypassed(self, from: Point, to: Point) -> List<(Int, Way)> {
  if from == to { return [(0, [])] }
  ways = ways_between(@plans, from, to)
  if ways.is_empty() {
    onward = play_along(tightest(ways_between(@plans, from, :project_finish))[0])
    slack = min(onward, distance(@plans.original, from, to))
    leading = tightest(ways_between(@plans, :project_start, to))
    return leading.map(
      way => (slack, way.filter(leg => distance(@plans.original, from, leg.to) > 0))
    )
  }

  // It takes the place of a route that's gone, or of days that were simply empty.
  vacant = ways.filter(
    way => not way.any(leg => leg.is_link and leg.lost is none)
      and (way.size == 1 or way.any(leg => leg.lost is not none))
  )
  tightest(if vacant.is_empty() { ways } else { vacant }).map(way => (play_along(way), way))
}

fn Model.days_won(self, leg: Leg, from: Point, to: Point, all: Int) -> Int {
  if not is_same_task(leg.to, to) { return @days_closed(leg) }
  match leg.lost {
    some(:deleted(_)) => distance(@plans.original, leg.from, leg.to) - leg.play
    some(:changed_link(_, _)) if not is_same_task(leg.from, from) => @days_closed(leg)
    else => all
  }
}

fn Model.days_closed(self, leg: Leg) -> Int {
  own = if leg.to is :end(end) { @own_days(end.id) } else { 0 }
  needed = distance(@plans.original, leg.from, leg.to) - leg.play
  needed - (distance(@plans.now, leg.from, leg.to) - own)
}

// Hands out the days one at a time: to slack, then to each lost leg from the last.
fn credited(days: Int, slack: Int, way: Way, most: fn(Leg) -> Int, otherwise: Reason) -> Bill {
  var takers = List.filled(max(slack, 0), Reason.slack)
  for leg in reverse way {
    if leg.lost is some(reason) { takers.grow_by(max(most(leg), 0), reason) }
  }

  var bill = Bill {}
  for day in 0..days { bill = bill.plus(takers.get(day) else otherwise, -1) }
  bill
}
