// The task that's picked, and what the panel beside the chart is about.
import ./rules/links { TaskId }
import ./rules/schedule { Row }
import ./shown

pub table Topic | label: Str {
  delays        | "Delays"
  task          | "Task"
  calendar      | "Calendar"
}

pub var topic = Topic.delays
var picked_id: TaskId? = none

pub live row: Row? = if @picked_id is some(id) { shown.schedule.rows.get(id) } else { none }

pub fn pick(id: TaskId) { (@picked_id, @topic) = (id, :task) }

pub fn show_topic(chosen: Topic) { @topic = chosen }

pub fn reset() { (@picked_id, @topic) = (none, :delays) }
