// Compares a schedule with the original, and traces each delay back to what caused it.
import ./links { End, Link, TaskId }
import ./schedule { Schedule }

pub type Reason =
  | length(TaskId)  // The task is longer or shorter.
  | new_task(TaskId)
  | moved(TaskId)  // Nothing pushed it. It was dragged, or done on other days.
  | fixed_start(TaskId)
  | early(TaskId)  // It was ahead of the original, which made up some of the delay.
  | new_link(Link)
  | lag(Link)  // The link waits for more or fewer days.
  | project_start
  | calendar
  | slack  // The original had days to spare, which took up some of the delay.

// The working days that one change cost, or saved if they're below zero.
pub data Cause { reason: Reason, days: Int }

pub data Delay {
  days: Int,
  causes: List<Cause>,  // These add up to `days`.
  route: List<TaskId>,  // The tasks that passed the delay on, from the first.
}

pub data Comparison { now: Schedule, original: Schedule }

// The working days by which a task finishes later than it did. A new task has none.
pub fn Comparison.slip(self, id: TaskId) -> Int? {
  end = End { id, edge: :finish }
  @lateness(end, try @original_day(end))
}

// The working days by which the project finishes later than it did.
pub fn Comparison.finish_slip(self) -> Int? {
  last = try @now.last_row()
  @lateness(End { id: last.id, edge: :finish }, (try @original.last_row()).span.end)
}

// Why a task finishes late, if it does.
pub fn Comparison.delay(self, id: TaskId) -> Delay? {
  @trace(id, try @original_day(End { id, edge: :finish }))
}

// The late tasks, with those that are late for the same causes together.
pub fn Comparison.late_tasks(self) -> Map<List<Cause>, List<TaskId>> {
  var groups = Map<List<Cause>, List<TaskId>>()
  for id, _ in @now.rows {
    if @delay(id) is some(delay) { groups.get_or_insert(delay.causes, []).push(id) }
  }

  groups
}

// Why the project finishes late, if it does.
pub fn Comparison.finish_delay(self) -> Delay? {
  @trace((try @now.last_row()).id, (try @original.last_row()).span.end)
}

// A walk back along the links that hold tasks where they are.
data Walk {
  end: End,
  planned: Int,  // When `end` was in the original. A new task takes this from its follower.
  causes: Map<Reason, Int> = Map(),
  route: List<TaskId> = [],
}

fn Walk.blame(edit self, reason: Reason, days: Int) { @causes.get_or_insert(reason, 0) += days }

fn Comparison.trace(self, id: TaskId, planned: Int) -> Delay? {
  var walk = Walk { end: End { id, edge: :finish }, planned }
  days = @lateness(walk.end, planned)
  if days <= 0 { return none }
  @walk_back(edit walk)

  // Each step was measured in its own plan's working days, so what's left over is days off.
  walk.blame(:calendar, days - walk.causes.values().sum())
  causes = walk.causes.map((reason, cost) => Cause { reason, days: cost }).reversed()
  Delay {
    days,
    causes: causes.filter(cause => cause.days > 0) + causes.filter(cause => cause.days < 0),
    route: walk.route.reversed(),
  }
}

// Goes on until it reaches something that isn't late, or a task that no link is holding.
fn Comparison.walk_back(self, edit walk: Walk) {
  spare = @step(edit walk, copy walk.end)
  walk.blame(:slack, spare)
  while @is_late(walk) {
    id = walk.end.id
    walk.route.push(id)
    link = @link_holding(id)
    growth = @step(edit walk, link?.to else End { id, edge: :start })
    walk.blame(if @is_new(id) { :new_task(id) } else { :length(id) }, growth)
    if not @is_late(walk) { break }
    @cross(edit walk, link else break)
  }

  days = @lateness(walk.end, walk.planned)
  walk.blame(@first_reason(walk.end.id, days), days)
}

// Moves the walk to another end, and returns how much further back that is than it used to be.
fn Comparison.step(self, edit walk: Walk, to: End) -> Int {
  planned = @original_day(to) else walk.planned
  calendar = @original.plan.calendar
  was = calendar.workday(walk.planned) - calendar.workday(planned)
  distance = @now.position(walk.end) - @now.position(to)
  (walk.end, walk.planned) = (to, planned)
  distance - was
}

fn Comparison.cross(self, edit walk: Walk, link: Link) {
  var growth = @step(edit walk, link.from)
  if @original_link(link) is some(was) {
    walk.blame(:lag(link), link.lag - was.lag)
    growth -= link.lag - was.lag
  }

  walk.blame(if growth > 0 { :new_link(link) } else { :slack }, growth)
}

// Of the links that hold a task where it is, the one that had least play in the original.
fn Comparison.link_holding(self, id: TaskId) -> Link? {
  tight = @now.links_holding(id)
  tight.min_by(link => @original_link(link).map(was => @original.play_in(was)) else Int.max_value())
}

// Why the task at which a walk stopped is this many days late.
fn Comparison.first_reason(self, id: TaskId, days: Int) -> Reason {
  if days <= 0 {
    return if @is_new(id) { :slack } else { :early(id) }
  }

  if @now.is_at_fixed_start(id) { return :fixed_start(id) }
  plan = @now.plan
  is_at_start =
    plan.calendar.workday(plan.start) + plan.tasks[id].start_offset() == @now.timing.starts[id]
  if is_at_start and plan.start > @original.plan.start { :project_start } else { :moved(id) }
}

fn Comparison.is_new(self, id: TaskId) -> Bool { not @original.rows.has(id) }

fn Comparison.is_late(self, walk: Walk) -> Bool { @lateness(walk.end, walk.planned) > 0 }

fn Comparison.lateness(self, end: End, planned: Int) -> Int {
  @now.position(end) - @now.plan.calendar.workday(planned)
}

fn Comparison.original_day(self, end: End) -> Int? { @original.rows.get(end.id)?.day_at(end.edge) }

fn Comparison.original_link(self, link: Link) -> Link? {
  @original.plan.links.all.first_where(other => other.has_same_ends(link))
}
