// A plan is what the project lead has entered. The dates follow from it, in schedule.stet. This
// file has what's true of every plan, and plan/ has its edits and the claims' spec functions.
import json { Json }
import ./calendar {
  Calendar, counts_working_days, is_day_of, is_worked, number_of, skips_no_number,
}
import ./days { Day, ScheduledDay, Span, latest_day }
import ./links { Link, Links, TaskId, leads }
import ./network { Network, Node }
import ./tasks { DaysLeft, FixedDate, Length, Overlong, Task, UnderWay, Worked, longest_task }

part plan/edits
part plan/fixed_dates
part plan/linking
part plan/moves
part plan/putting_back
part plan/reports
part plan/specs
part plan/ticks

// Why a change wasn't made. A link may also be refused with a `Loop`.
pub type Refusal =
  | no_such_task
  | is_finished
  | already_linked
  | out_of_range
  | needs_actual_dates
  | no_status_date
  | day_off(Day)
  | after_status_date(Day)
  | ends_before_start
  | is_milestone
  | days_left_out_of_range
  | is_under_way(TaskId)
  | not_under_way
  | not_in_original
  | was_milestone(TaskId)

pub type Plan {
  pub readonly start: Day,
  pub readonly calendar: Calendar = Calendar {},
  pub readonly tasks: Map<TaskId, Task> = Map(),  // In the order of the chart's rows.
  pub readonly links: Links = Links(),
  pub readonly next_id: TaskId = 1,
  pub readonly status_date: Day? = none,  // Progress is as of this day's end.
}
  claim every link in @links.all { @tasks.has(link.from.id) and @tasks.has(link.to.id) }
  claim every id, _ in @tasks { id < @next_id }
  claim every _, task in @tasks { can_be_under_way(task, @status_date) }
  // An actual start changes only by an edit that's about it.
  claim every method except [
    set_progress,
    set_actual_start,
    clear_progress,
    finish_as_reported,
    remove,
  ] { keeps_actual_starts(old @tasks, @tasks) }
  // It's the same for days left, and for the status date that they count from.
  claim every method except [
    set_progress,
    set_days_to_do,
    stretch,
    clear_progress,
    finish_as_reported,
    remove,
  ] { keeps_days_left(old @tasks, @tasks) }
  // Finished tasks never move, whatever edits are added here later.
  claim every method except [reopen, remove] { keeps_finished(old @tasks, @tasks) }

pub Plan is Json

pub fn Plan.new(start: Day) -> Plan { Plan { start } }

pub fn Plan.network(self) -> Network {
  claim describes(result, self)

  var nodes = Map<TaskId, Node>()
  for id, task in @tasks { nodes[id] = task.node(@calendar, @start, @status_date) }
  Network(nodes, @links)
}

// The dates of a task, or of its days left, if they start on this working day.
pub fn Plan.span(self, id: TaskId, start: Int) -> Span {
  claim @tasks.has(id) and is_span_of(result, @tasks[id], @calendar, start)

  task = @tasks[id]
  if task.finished is some(worked) { return Span { start: worked.start, end: worked.end } }
  end = @calendar.day_of(start + task.days_to_do() - 1) + 1
  Span { start: if task.is_milestone() { end } else { @calendar.day_of(start) }, end }
}

fn Plan.start_of(self, id: TaskId) -> Int { @network().earliest_starts()[id] }

fn Plan.check_unfinished(self, id: TaskId) {
  task = @tasks.get(id) else fail Refusal.no_such_task
  if task.is_finished() { fail Refusal.is_finished }
}

pub fn checked_day(day: Int) -> Day { Day.of(day) else fail Refusal.out_of_range }
