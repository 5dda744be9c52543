// Compares a schedule with the original, and traces each delay back to what caused it.
import ./calendar { Calendar, number_of }
import ./links { End, Link, TaskId }
import ./routes { Cut, Point, Routes, days_between, place_of }
import ./schedule { Schedule, ends_are_numbered }
import ./tasks { FixedDate, Task }

part delays_proofs
part own_days
part savings

pub type Reason =
  | length(TaskId)     // The task is longer or shorter.
  | more_left(TaskId)  // The days left that a link holds back are more than its original length.
  | new_task(TaskId)
  | deleted(List<TaskId>)  // These followed one another in the original.
  | late_start(TaskId)     // It starts later than it had to, since it's held or has started.
  | fixed_start(TaskId)
  | not_started(TaskId)   // The status date has passed it.
  | milestone(TaskId)     // It became one, and so falls at the end of its day.
  | reopened(TaskId)      // It was finished in the original, and has lost those dates.
  | restarted(TaskId)     // It was under way in the original, and has lost that actual start.
  | did_not_wait(TaskId)  // It really started sooner than it could now.
  | early(TaskId)         // It was ahead of the original, which made up some of the delay.
  | new_link(Link)
  | lag(Link)  // The link waits for more or fewer days.
  | changed_link(leader: TaskId, follower: TaskId)
  | removed_link(leader: TaskId, follower: TaskId)
  | project_start
  | calendar
  | days_off_during(TaskId)  // They changed after it was ticked, and it kept its dates.
  | days_counted  // The days off changed after it was due, so more or fewer days count as late.
  | alongside  // Some of the delay falls on days that other work was going to take anyway.
  | slack  // The original had days to spare, which took up some of the delay.

// The working days that one change cost, or saved if they're below zero.
pub data Cause { reason: Reason, days: Int }

// Whether these days were won back by deleting a task, or by removing or changing a link.
pub fn Cause.is_won_back(self) -> Bool {
  @days < 0 and @reason is :deleted(_) | :lag(_) | :changed_link(_, _) | :removed_link(_, _)
}

pub type Delay {
  pub readonly days: Int,
  pub readonly causes: List<Cause>,
  pub readonly route: List<TaskId>,  // The tasks that passed the delay on, from the first.
}
  // Each cause is measured by itself, and none takes what's left over.
  claim @days > 0 and total(@causes) == @days

spec fn total(causes: [Cause]) -> Int { causes.sum(cause => cause.days) }

pub data Comparison { now: Schedule, original: Schedule }

spec fn days_from(calendar: Calendar, day: Int, later: Int) -> Int {
  number_of(calendar, later) - number_of(calendar, day)
}

// The working days by which a task finishes later than it did. A new task has none.
pub fn Comparison.slip(self, id: TaskId) -> Int? {
  claim if @original.rows.get(id) is some(was) {
    if @now.rows.get(id) is some(now) {
      result == days_from(@now.plan.calendar, was.span.end, now.span.end)
    }
  } else {
    result is none
  }

  proof if @now.rows.has(id) { ends_are_numbered(@now, id) }
  end = End { id, edge: :finish }
  @lateness(end, try @original_day(end))
}

// The working days by which the project finishes later than it did.
pub fn Comparison.finish_slip(self) -> Int? {
  claim if @original.finish_day() is some(was) and @now.finish_day() is some(now) {
    result == days_from(@now.plan.calendar, was + 1, now + 1)
  } else {
    result is none
  }

  last = try @now.last_row()
  proof ends_are_numbered(@now, last.id)
  @lateness(End { id: last.id, edge: :finish }, (try @original.last_row()).span.end)
}

// The working days that have been added to the length of a task that both plans have.
pub fn Comparison.growth(self, id: TaskId) -> Int {
  @now.rows[id].length - @original.rows[id].length
}

// There's a delay just when the slip is above zero, and it's of that many days.
spec fn explains(delay: Delay?, slip: Int?) -> Bool {
  if slip is some(days) and days > 0 { delay?.days == days } else { delay is none }
}

// Why a task finishes late, if it does.
pub fn Comparison.delay(self, id: TaskId) -> Delay? {
  claim explains(result, @slip(id))

  @task_delay(id, @routes())
}

fn Comparison.task_delay(self, id: TaskId, routes: Routes) -> Delay? {
  claim explains(result, @slip(id))

  if @is_new(id) { none } else { @trace(id, :end(End { id, edge: :finish }), routes) }
}

// The late tasks, with those that are late for the same causes together.
pub fn Comparison.late_tasks(self) -> Map<List<Cause>, List<TaskId>> {
  var groups = Map<List<Cause>, List<TaskId>>()
  routes = @routes()
  for id, _ in @now.rows {
    if @task_delay(id, routes) is some(delay) { groups.get_or_insert(delay.causes, []).push(id) }
  }

  groups
}

// Why the project finishes late, if it does.
pub fn Comparison.finish_delay(self) -> Delay? {
  claim explains(result, @finish_slip())

  if @original.rows.is_empty() { return none }
  @trace((try @now.last_row()).id, :project_finish, @routes())
}

fn Comparison.routes(self) -> Routes { Routes(@original, @now.plan) }

// A walk back along the links that push tasks.
data Walk {
  end: End,
  position: Int,   // The working day of `end`, less any days that its task has been blamed for.
  planned: Point,  // What `end` is compared with. A new task takes this from its follower.
  routes: read Routes,
  causes: Map<Reason, Int> = Map(),
  route: List<TaskId> = [],
}

fn Walk.blame(edit self, reason: Reason, days: Int) {
  claim has_blamed(old self, self, days)

  if days != 0 { @causes.get_or_insert(reason, 0) += days }
}

fn Walk.blame_all(edit self, take causes: List<Cause>) {
  claim has_blamed(old self, self, total(old causes))

  for cause in causes { @blame(cause.reason, cause.days) }
}

// A finished task isn't moved by the days off in it, so those come off the calendar's line.
fn Walk.net_days_off(edit self) {
  claim has_blamed(old self, self, 0)

  for id in copy @route {
    lost = @causes.get(:calendar) else 0
    during = @causes.get(:days_off_during(id)) else 0
    share = during.clamp(min(-lost, 0), max(-lost, 0))
    @blame(:calendar, share)
    @blame(:days_off_during(id), -share)
  }
}

fn Comparison.trace(self, id: TaskId, planned: Point, routes: Routes) -> Delay? {
  proved require planned == :project_finish or planned == :end(End { id, edge: :finish })
  spec late = @lateness(End { id, edge: :finish }, planned.day_in(@original))
  claim if late > 0 { result?.days == late } else { result is none }

  end = End { id, edge: :finish }
  days = @lateness(end, planned.day_in(@original))
  if days <= 0 { return none }
  var walk = Walk { end, position: @now.position(end), planned, routes }
  @walk_back(edit walk)

  // A new link can lead back to something that used to come later.
  is_reversed = walk.planned.day_in(@original) > planned.day_in(@original)
  walk.blame(if is_reversed { :days_counted } else { :calendar }, @days_lost(walk.planned, planned))
  walk.net_days_off()
  Delay { days, causes: walk.listed_causes(), route: walk.route.reversed() }
}

// What cost days comes first, from the earliest, and slack comes last.
fn Walk.listed_causes(self) -> List<Cause> {
  claim total(result) == blamed(self)

  causes = @causes.map((reason, cost) => Cause { reason, days: cost })
  prove causes.map(cause => cause.days) == @causes.values()
  found = causes.reversed().filter(cause => cause.days != 0)
  found.sorted_by(cause => (cause.days < 0, cause.reason == :slack))
}

// How many fewer working days there are now, between the dates that two points had in the original.
fn Comparison.days_lost(self, from: Point, to: Point) -> Int {
  (first, last) = (from.day_in(@original), to.day_in(@original))
  (was, now) = (@original.plan.calendar, @now.plan.calendar)
  (was.workday(last) - was.workday(first)) - (now.workday(last) - now.workday(first))
}

// Goes on until it reaches something that isn't late, or a task that no link is pushing.
fn Comparison.walk_back(self, edit walk: Walk) {
  proved require walk.position == place_of(@now, :end(walk.end))
  proved require @is_new(walk.end.id)
    or place_of(@original, :end(walk.end)) <= place_of(@original, walk.planned)
  claim blamed(walk)
    == balance(@original, old walk)
      + place_of(@original, walk.planned)
      - number_of(@now.plan.calendar, walk.planned.day_in(@original))

  goal = copy walk.planned
  spare = -@step(edit walk, copy walk.end)
  walk.blame_all(@shortcut(walk.routes, walk.planned, goal, spare))
  while @goes_on(walk) {
    invariant balance(@original, walk) == balance(@original, old walk) and is_on_its_end(self, walk)

    id = walk.end.id
    walk.route.push(id)
    if @link_holding_back(walk.end) is some(link) {
      if link.to.edge == :start { @go_through_days_left(edit walk) }
      if not @goes_on(walk) { break }
      @cross(edit walk, link)
      continue
    }

    links = @now.plan.links.into(id)
    start = @traced_start(id, links)
    link = @link_putting(links, start)
    @go_through(edit walk, link?.to else End { id, edge: :start })
    own = @now.bar_start(id) - start
    if link is some(pushing) and @goes_on(walk, without: own) {
      @take_own_days(edit walk, own + @kept_lead(pushing, -own))
      @cross(edit walk, pushing)
    } else {
      @take_own_days(edit walk, own)
      break
    }
  }

  @stop(edit walk)
}

// Moves the walk to another end, and returns how much further back that is than it used to be.
fn Comparison.step(self, edit walk: Walk, to: End) -> Int {
  claim balance(@original, walk) + result == balance(@original, old walk)
  claim walk.end == to and is_on_its_end(self, walk) and blamed(walk) == blamed(old walk)
  claim if @is_new(to.id) { walk.planned == old walk.planned }

  planned = if @is_new(to.id) { walk.planned } else { Point.end(to) }
  was = days_between(@original, planned, walk.planned)
  distance = walk.position - @now.position(to)
  (walk.end, walk.position, walk.planned) = (to, @now.position(to), planned)
  distance - was
}

// Moves the walk to an end of the task that it's on.
fn Comparison.go_through(self, edit walk: Walk, to: End) {
  proved require is_on_its_end(self, walk) and to.id == walk.end.id
  claim balance(@original, walk) == balance(@original, old walk)
  claim walk.end == to and is_on_its_end(self, walk)

  direction = Int(walk.end.edge) - Int(to.edge)
  growth = @step(edit walk, to)
  if @is_new(to.id) { return walk.blame(:new_task(to.id), growth) }
  walk.blame(:length(to.id), direction * @growth(to.id))
  walk.blame(:days_off_during(to.id), direction * days_past_length(@now, to.id))
  walk.blame(:reopened(to.id), direction * @growth_from_reopening(to.id))
}

// The link that holds back a task's days left. Those have no bearing on its actual start.
fn Comparison.link_holding_back(self, end: End) -> Link? {
  if end.edge == :start or not @now.plan.tasks[end.id].is_under_way() { return none }
  @tightest_before(@now.plan.links.into(end.id).filter(link => @now.play_before_to_do(link) == 0))
}

// Moves the walk from a task's finish to where its days left begin.
fn Comparison.go_through_days_left(self, edit walk: Walk) {
  claim balance(@original, walk) == balance(@original, old walk) and walk.end == old walk.end

  id = walk.end.id
  planned = if @is_new(id) { walk.planned } else { Point.to_do(id) }
  growth = walk.position - @now.timing.starts[id] - days_between(@original, planned, walk.planned)
  (walk.position, walk.planned) = (@now.timing.starts[id], planned)
  if @is_new(id) { return walk.blame(:new_task(id), growth) }
  more = growth - @growth_from_reopening(id)
  walk.blame(if more > 0 { :more_left(id) } else { :early(id) }, more)
  walk.blame(:reopened(id), growth - more)
}

// The days off during a task may have changed between its tick and the saving of the original, so
// that its bar there didn't cover its length. A walk reaches such a task only if it's late, and so
// has been unticked. That's what has brought those days off into the plan, since both plans may
// have the same calendar.
fn Comparison.growth_from_reopening(self, id: TaskId) -> Int { -days_past_length(@original, id) }

// Another calendar puts more or fewer working days between a finished task's dates.
fn days_past_length(schedule: Schedule, id: TaskId) -> Int {
  schedule.position(End { id, edge: :finish }) - schedule.bar_start(id) - schedule.rows[id].length
}

fn Comparison.cross(self, edit walk: Walk, link: Link) {
  claim balance(@original, walk) == balance(@original, old walk) and is_on_its_end(self, walk)

  follower = copy walk.planned
  growth = @step(edit walk, link.from)
  if @original_link(link) is some(was) {
    // The link itself accounts for its wait. The rest is the play that it had.
    play = link.lag - was.lag - growth
    walk.blame(:lag(link), link.lag - was.lag)

    // Play below zero is a lead that the follower had on the link, and has lost.
    walk.blame(if play < 0 { @lost_start_reason(link.to.id) } else { :slack }, -play)
  } else if growth > 0 {
    walk.blame(:new_link(link), growth)
  } else {
    walk.blame_all(@shortcut(walk.routes, walk.planned, follower, -growth))
  }
}

// One of the links that would put a task at `start`.
fn Comparison.link_putting(self, links: [Link], start: Int) -> Link? {
  claim if result is some(link) {
    links.has(link)
  } else {
    every link in links { @now.start_after(link) != start }
  }

  @tightest_before(links.filter(link => @now.start_after(link) == start))
}

// The link that had least play in the original.
fn Comparison.tightest_before(self, links: [Link]) -> Link? {
  links.min_by(link => @original_link(link).map(was => @original.play_in(was)) else Int.max_value())
}

// Accounts for the days that are left where a walk stops. A task that's new, or still late, has
// been traced to the project's start.
fn Comparison.stop(self, edit walk: Walk) {
  proved require if @is_new(walk.end.id) { walk.position == @now.first_start(walk.end.id) }
  claim blamed(walk)
    == balance(@original, old walk)
      + place_of(@original, walk.planned)
      - number_of(@now.plan.calendar, walk.planned.day_in(@original))

  (id, days) = (walk.end.id, @days_to_explain(walk))
  put_off = Point.project_start.position_in(@now) - @now.plan.calendar.workday(@original.plan.start)
  if @is_new(id) {
    was = days_between(@original, :project_start, walk.planned)
    growth = @now.plan.tasks[id].start_offset() - was
    walk.blame(:new_task(id), max(growth, 0))
    walk.blame_all(@shortcut(walk.routes, :project_start, walk.planned, -growth))
    walk.blame(:project_start, put_off)
    walk.planned = :project_start
  } else if days <= 0 {
    walk.blame_all(@head_start(walk, -days, :early(id)))
  } else {
    share = max(put_off, 0)
    walk.blame(@unchanged_date_reason(id), max(days - share, 0))
    walk.blame_all(@head_start(walk, share - days, :project_start))
    walk.blame(:project_start, share)
  }
}

fn Comparison.is_new(self, id: TaskId) -> Bool { not @original.rows.has(id) }

// Whether the walk is still late, `without` some days that its task is about to be blamed for. A
// new task has no date to be on time for, so a walk always goes through it.
fn Comparison.goes_on(self, walk: Walk, without: Int = 0) -> Bool {
  @is_new(walk.end.id) or @days_to_explain(walk) > without
}

// The working days by which the walk is still late, where it has got to.
fn Comparison.days_to_explain(self, walk: Walk) -> Int {
  walk.position - @now.plan.calendar.workday(walk.planned.day_in(@original))
}

fn Comparison.lateness(self, end: End, planned: Int) -> Int {
  @now.position(end) - @now.plan.calendar.workday(planned)
}

fn Comparison.original_day(self, end: End) -> Int? { @original.rows.get(end.id)?.day_at(end.edge) }

fn Comparison.original_link(self, link: Link) -> Link? {
  @original.plan.links.all.first_where(other => other.has_same_ends(link))
}
