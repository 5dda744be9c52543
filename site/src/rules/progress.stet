// What a plan can tell someone who's reporting progress.
import ./links { TaskId }
import ./network { Network, Node }
import ./plan { Plan }

// The first and last days that a tick offers. They're those that the task would have if the status
// date were still the original's, which may have had none. For a task that's under way, it's the
// one at which its days left were entered. Neither day is after the present status date.
pub fn likely_days(plan: Plan, original: Plan?, id: TaskId, status_date: Int) -> (Int, Int) {
  var nodes = Map<TaskId, Node>()
  for other, task in plan.tasks {
    as_of = if task.under_way is some(begun) { some(begun.as_of) } else { original?.status_date }
    nodes[other] = task.node(plan.calendar, plan.start, as_of)
  }

  span = plan.span(id, Network(nodes, plan.links).earliest_starts()[id])
  latest = plan.calendar.day_of(plan.calendar.workday(status_date + 1) - 1)
  last = min(span.last_day(), latest)
  (plan.tasks[id].under_way?.start else min(span.first_day(), latest), last)
}
