// What dragging a bar, or pressing an arrow key on it, does to a plan.
import ./calendar { skips_no_number }
import ./links { TaskId }
import ./plan { Plan, Refusal }
import ./schedule { Row, Schedule }
import ./tasks { longest_task }

pub type Motion = move | stretch

pub data Nudge { id: TaskId, motion: Motion, working_days: Int }

// The nudge for a bar, or for its finishing end, that has been dragged across some days.
pub fn Nudge.dragged(schedule: Schedule, id: TaskId, motion: Motion, days: Int) -> Nudge? {
  // It goes the pointer's way, and by no more days than that has crossed.
  claim if result is some(nudge) { min(days, 0) <= nudge.working_days <= max(days, 0) }

  to_do = try schedule.rows.get(id)?.to_do
  from = if motion == :move { to_do.start } else { to_do.end }
  calendar = schedule.plan.calendar
  proof skips_no_number(calendar, min(from, from + days), max(from, from + days))
  Nudge { id, motion, working_days: calendar.workday(from + days) - calendar.workday(from) }
}

// The nudge that makes a task, or its days left, start on this day, or on the next working day.
pub fn Nudge.to_day(schedule: Schedule, row: Row, day: Int) -> Nudge {
  calendar = schedule.plan.calendar
  working_days = calendar.workday(day) - calendar.workday(row.to_do.first_day())
  Nudge { id: row.id, motion: :move, working_days }
}

pub fn Nudge.apply(self, edit plan: Plan) {
  length = plan.tasks.get(@id)?.days_to_do() else fail Refusal.no_such_task
  match @motion {
    :move => plan.shift(@id, @working_days)
    // A bar can't be squeezed into a milestone, which would leave no end to pull it back by.
    :stretch => plan.stretch(@id, (length + @working_days).clamp(min(length, 1), longest_task))
  }
}

// The plan as this nudge would leave it, which is unchanged if the nudge would be refused.
pub fn Nudge.tried_on(self, plan: Plan) -> Plan {
  var nudged = copy plan
  @apply(edit nudged) catch _ { return plan }
  nudged
}
