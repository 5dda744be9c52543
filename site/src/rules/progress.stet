// What a plan can tell someone who's reporting progress.
import ./links { TaskId }
import ./network { Network, Node }
import ./plan { Plan }

// The first and last days that a tick offers. They're those that the task would have if the status
// date were still the original's, which may have had none. Neither is after the present one.
pub fn likely_days(plan: Plan, original: Plan?, id: TaskId, status_date: Int) -> (Int, Int) {
  var nodes = Map<TaskId, Node>()
  for other, task in plan.tasks {
    nodes[other] = task.node(plan.calendar, plan.start, original?.status_date)
  }

  span = plan.span(id, Network(nodes, plan.links).earliest_starts()[id])
  latest = plan.calendar.day_of(plan.calendar.workday(status_date + 1) - 1)
  (min(span.first_day(), latest), min(span.last_day(), latest))
}
