// Says why a task starts later, or sooner, than the day from which it's traced.
part of delays

// The working day from which a task's start is traced back. Any days after it are the task's own.
fn Comparison.traced_start(self, id: TaskId, links: [Link]) -> Int {
  proved require every link in links { link.to.id == id }
  claim if @is_new(id) {
    result == @now.first_start(id) or any link in links { @now.start_after(link) == result }
  }

  start = @now.bar_start(id)

  // This is what put it there, even if it has started and something else has since passed it.
  if links.any(link => @now.play_in(link) == 0) or @now.first_start(id) == start { return start }
  var soonest = @now.first_start(id)
  for link in links { soonest = max(soonest, @now.start_after(link)) }
  planned = @now.plan.calendar.workday(@original_day(End { id, edge: :start }) else return soonest)
  if start > planned { max(soonest, planned) } else { start }
}

// A task is `lead` days ahead of a link. Those that it was ahead in the original too are no change,
// so they aren't among its own.
fn Comparison.kept_lead(self, link: Link, lead: Int) -> Int {
  if lead <= 0 { return 0 }
  original_lead = -@original.play_in(@original_link(link) else return 0)
  original_lead.clamp(0, lead)
}

// Blames the walk's task for starting `own` days later, or sooner if that's below zero, and goes on
// as if it hadn't.
fn Comparison.take_own_days(self, edit walk: Walk, own: Int) {
  claim balance(@original, walk) == balance(@original, old walk)
  claim walk.end == old walk.end and walk.planned == old walk.planned
  claim walk.position == old walk.position - own

  id = walk.end.id
  walk.position -= own
  if own <= 0 { return walk.blame(:did_not_wait(id), own) }
  walk.blame_all(@own_causes(id, own))
}

// Shares out the last `own` days before a task starts, from the earliest. Each goes to the first
// barrier that keeps the task from starting on it. Those that none does are a late start. The last
// cause is listed first, since a walk goes backward.
fn Comparison.own_causes(self, id: TaskId, own: Int) -> List<Cause> {
  claim total(result) == own

  start = @now.bar_start(id)
  var causes = List<Cause>(), day = start - own
  for barrier in @barriers(id) {
    invariant total(causes) == own - (start - day)

    until = min(barrier.until, start)
    if until <= day { continue }
    causes.push(Cause { reason: barrier.reason, days: until - day })
    day = until
  }

  causes.push(Cause { reason: :late_start(id), days: start - day })
  causes.reverse()
  causes
}

// A date that keeps a task from starting until some working day.
data Barrier { reason: Reason, until: Int }

// They're in the order in which they take the blame.
fn Comparison.barriers(self, id: TaskId) -> List<Barrier> {
  var barriers = List<Barrier>()
  if @start_by_unchanged_dates(id) is some(until) {
    barriers.push(Barrier { reason: @unchanged_date_reason(id), until })
  }

  if @now.fixed_start(id) is some(until) {
    barriers.push(Barrier { reason: :fixed_start(id), until })
  }

  if not @now.plan.tasks[id].has_started() and @now.start_after_status(id) is some(until) {
    barriers.push(Barrier { reason: :not_started(id), until })
  }

  barriers
}

// The soonest that a task could start now, if the dates that held it in the original still did.
fn Comparison.start_by_unchanged_dates(self, id: TaskId) -> Int? {
  plan = @now.plan
  was = try @original.plan.tasks.get(id)
  hold = if was.is_under_way() { none } else { was.hold }
  task = Task { ..was, length: plan.tasks[id].length, hold, finished: none, under_way: none }
  status_date = if was.has_started() { none } else { @original.plan.status_date }
  floor = task.node(plan.calendar, plan.start, status_date).floor

  // A fixed start that it had really started before counts only as far as it still holds.
  is_ahead = was.fixed is some(FixedDate { promise: :starts_on, day })
    and @original.rows[id].span.first_day() < day
  if is_ahead { min(floor, try @now.fixed_start(id)) } else { floor }
}

// Why a date that the original had too, such as a hold or the project's start, puts a task later
// than it was there.
fn Comparison.unchanged_date_reason(self, id: TaskId) -> Reason {
  was = @original.plan.tasks[id]
  if was.has_started() { return @lost_start_reason(id) }

  // The original kept to that date, so only a milestone can be later, by falling at the end of a
  // working day. Either the task has become one, or it was one and its day has become a day off.
  if was.is_milestone() { :calendar } else { :milestone(id) }
}

// For a task that had started in the original, sooner than a link or a date allowed, and that now
// starts later.
fn Comparison.lost_start_reason(self, id: TaskId) -> Reason {
  if @original.plan.tasks[id].is_finished() { :reopened(id) } else { :restarted(id) }
}
