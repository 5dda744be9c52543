// What a plan can tell someone who's reporting progress.
import ./days { Span }
import ./links { TaskId }
import ./network { Network, Node }
import ./plan { Plan }
import ./schedule { Row, Schedule }

pub type Progress = finished | days_left(Int) | should_have_started | not_started

// Returns none without a status date.
pub fn progress_of(schedule: Schedule, row: Row) -> Progress? {
  (plan, after_status) = (schedule.plan, try schedule.start_after_status(row.id))
  if row.task.is_finished() { return :finished }
  if row.task.under_way is some(begun) { return :days_left(begun.days_left) }
  is_held_only_by_status = schedule.timing.starts[row.id] == after_status
    and row.task.node(plan.calendar, plan.start, none).floor < after_status
    and schedule.links_holding(row.id).is_empty()
  if is_held_only_by_status { :should_have_started } else { :not_started }
}

// The first and last days that a tick offers, of which neither is after the status date. They're
// those that the task would have if the status date were still the original's, which may have had
// none. Days left that have been entered since then count from when that was.
pub fn likely_days(plan: Plan, original: Plan?, id: TaskId, status_date: Int) -> (Int, Int) {
  var nodes = Map<TaskId, Node>()
  for other, task in plan.tasks {
    (begun, saved) = (task.under_way, original?.tasks.get(other)?.under_way)
    is_news =
      task.is_under_way() and (begun?.days_left != saved?.days_left or begun?.as_of != saved?.as_of)
    as_of = if is_news { begun?.as_of } else { original?.status_date }
    nodes[other] = task.node(plan.calendar, plan.start, as_of)
  }

  span = plan.span(id, Network(nodes, plan.links).earliest_starts()[id])
  latest = plan.calendar.day_of(plan.calendar.workday(status_date + 1) - 1)
  last = min(span.last_day(), latest)
  first = plan.tasks[id].under_way?.start else min(span.first_day(), latest)
  (first, max(first, last))
}

// The part of a bar that's done, if its task is under way.
pub fn done_days(plan: Plan, row: Row) -> Span? {
  Span { start: (try row.task.under_way).start, end: (try plan.status_date) + 1 }
}

// The days from there to its days left, unless they're all days off.
pub fn paused_days(plan: Plan, row: Row) -> Span? {
  start = (try done_days(plan, row)).end
  if plan.calendar.workday(start) == plan.calendar.workday(row.to_do.start) { return none }
  Span { start, end: row.to_do.start }
}
