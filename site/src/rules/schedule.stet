// The dates that follow from a plan. The page draws these, and works out none of its own.
import ./calendar { Calendar, counts_working_days, is_day_of, is_worked, number_of }
import ./days { Span }
import ./links { Edge, End, Link, TaskId }
import ./plan { Plan, describes, is_span_of }
import ./tasks { Task }
import ./timing { Timing, controls_finish, missed_by, slack_of }

part schedule_proofs

pub data Row {
  key id: TaskId,
  task: Task,
  span: Span,
  to_do: Span,  // The days left of a task that's under way, and the whole bar of any other.
  length: Int,  // In working days. A finished task keeps the one that it was ticked with.
  slack: Int?,  // A finished task can't slip.
  is_critical: Bool,
  overrun: Int,  // The working days by which it misses its fixed date.
}

// The day at whose beginning one end of the bar is.
pub fn Row.day_at(self, edge: Edge) -> Int {
  if edge == :start { @span.start } else { @span.end }
}

pub type Schedule {
  pub readonly plan: Plan,
  pub readonly timing: Timing,
  pub readonly rows: Map<TaskId, Row>,
}
  claim describes(@timing.network, @plan)
  claim every id, _ in @plan.tasks { @rows.has(id) }
  claim every id, row in @rows { shows_task(row, @plan, @timing, id) }

pub spec fn shows_task(row: Row, plan: Plan, timing: Timing, id: TaskId) -> Bool {
  task = plan.tasks.get(id) else return false
  start = timing.starts.get(id) else return false
  row.id == id
    and row.task == task
    and is_span_of(row.to_do, task, plan.calendar, start)
    and row.span.start
      == (if task.under_way is some(begun) { begun.start } else { row.to_do.start })
    and row.span.end == row.to_do.end
    and row.length == length_in(row, plan.calendar)
    and (if task.finished is none { row.slack == slack_of(timing, id) } else { row.slack is none })
    and row.is_critical == controls_finish(timing, id)
    and row.overrun == days_past_fixed_date(row, plan.calendar)
}

spec fn length_in(row: Row, calendar: Calendar) -> Int {
  if row.task.under_way is not none {
    return number_of(calendar, row.span.end) - number_of(calendar, row.span.start)
  }

  if row.task.finished?.length is some(days) { days } else { row.task.length }
}

pub fn Schedule.new(plan: Plan) -> Schedule {
  claim identical(result.plan, plan)
  claim identical(result.timing.starts, plan.network().earliest_starts())

  timing = Timing(plan.network())
  var rows = Map<TaskId, Row>()
  for id, _ in plan.tasks { rows[id] = row_of(plan, timing, id) }
  Schedule { plan, timing, rows }
}

fn row_of(plan: Plan, timing: Timing, id: TaskId) -> Row {
  proved require describes(timing.network, plan)
  claim shows_task(result, plan, timing, id)

  task = plan.tasks[id]
  to_do = plan.span(id, timing.starts[id])
  span = if task.under_way is some(begun) {
    Span { start: begun.start, end: to_do.end }
  } else {
    to_do
  }

  Row {
    id,
    task,
    span,
    to_do,
    length: length_of(task, span, plan.calendar),
    slack: if timing.network.nodes[id].is_finished { none } else { timing.slack(id) },
    is_critical: timing.is_critical(id),
    overrun: task.overrun(span, plan.calendar),
  }
}

fn length_of(task: Task, span: Span, calendar: Calendar) -> Int {
  if task.is_under_way() {
    return calendar.workday(span.end) - calendar.workday(span.start)
  }

  if task.finished?.length is some(days) { days } else { task.length }
}

// The row that ends last. Of several that end together, it's one that controls the finish.
pub fn Schedule.last_row(self) -> Row? {
  claim if result is some(row) {
    @rows.get(row.id) == row and is_finish_day(self, row.span.end - 1)
  } else {
    @rows.is_empty()
  }

  @rows.values().max_by(row => (row.span.end, row.is_critical, row.span.start))
}

// Some bar ends on this day, and none ends later.
pub spec fn is_finish_day(schedule: Schedule, day: Int) -> Bool {
  (any _, row in schedule.rows { row.span.end == day + 1 })
    and every _, row in schedule.rows { row.span.end <= day + 1 }
}

pub fn Schedule.finish_day(self) -> Int? {
  claim if result is some(day) { is_finish_day(self, day) } else { @rows.is_empty() }

  @last_row()?.span.last_day()
}

// The days from the project's start, or its first task if that's sooner, to its finish.
pub fn Schedule.extent(self) -> Span {
  var extent = Span { start: @plan.start, end: @plan.start + 1 }
  for _, row in @rows { extent = extent.joined(row.span) }
  extent
}

// The working days from the start to the finish, of a plan that has tasks.
pub fn Schedule.length(self) -> Int { @timing.finish - @plan.calendar.workday(@extent().start) }

// The tasks that control the finish, in the order that they happen.
pub fn Schedule.critical_rows(self) -> List<Row> {
  @rows.values().filter(row => row.is_critical).sorted_by(row => (row.to_do.start, row.to_do.end))
}

pub fn Schedule.broken_rows(self) -> List<Row> {
  claim result == @rows.values().filter(row => breaks_fixed_date(row))

  prove every id, row in @rows { (row.overrun > 0) == breaks_fixed_date(row) } by {
    overrun_is_in_dates(self, id)
  }

  @rows.values().filter(row => row.overrun > 0)
}

// The broken date to name first. One that can still be acted on comes before any that's settled.
pub fn Schedule.worst_broken_row(self) -> Row? {
  spec broken = @rows.values().filter(row => breaks_fixed_date(row))
  claim if result is some(worst) {
    broken.has(worst) and every row in broken {
      if is_settled(row.task) == is_settled(worst.task) {
        row.overrun <= worst.overrun
      } else {
        is_settled(row.task)
      }
    }
  } else {
    broken.is_empty()
  }

  @broken_rows().max_by(row => (not row.task.is_date_settled(), row.overrun))
}

// The days after a task's bar that its slack covers.
pub fn Schedule.slack_span(self, row: Row) -> Span {
  claim if @rows.get(row.id) == row and row.slack is some(slack) {
    result.start == row.span.end
      and is_day_of(
        @plan.calendar,
        result.end - 1,
        number_of(@plan.calendar, row.span.end - 1) + slack,
      )
  }

  latest = @plan.span(row.id, @timing.starts[row.id] + (row.slack else 0))
  Span { start: row.span.end, end: latest.end }
}

// The working day at which one end of a bar falls.
pub fn Schedule.position(self, end: End) -> Int {
  @timing.network.nodes[end.id].position(end.edge, @timing.starts[end.id])
}

pub fn Schedule.bar_start(self, id: TaskId) -> Int { @position(End { id, edge: :start }) }

// The working days by which a follower's bar comes later than its link asks. It's below zero only
// if the follower started without waiting.
pub fn Schedule.play_in(self, link: Link) -> Int {
  @position(link.to) - @position(link.from) - link.lag
}

// The same, for just the days left of a follower that's under way.
pub fn Schedule.play_before_to_do(self, link: Link) -> Int {
  arrives = @timing.starts[link.to.id] + @timing.network.nodes[link.to.id].offset(link.to.edge)
  arrives - @position(link.from) - link.lag
}

// The links that hold a task, or its days left, exactly in place.
pub fn Schedule.links_holding(self, id: TaskId) -> List<Link> {
  @plan.links.all.filter(link => link.to.id == id and @play_before_to_do(link) == 0)
}

// The working day on which a link would have its follower start.
pub fn Schedule.start_after(self, link: Link) -> Int { @bar_start(link.to.id) - @play_in(link) }

// The working day on which a task would start if only the project's start held it.
pub fn Schedule.first_start(self, id: TaskId) -> Int {
  @plan.calendar.workday(@plan.start) + @plan.tasks[id].start_offset()
}

// The working day on which a task would start if only the status date held it.
pub fn Schedule.start_after_status(self, id: TaskId) -> Int? {
  @plan.calendar.workday((try @plan.status_date) + 1) + @plan.tasks[id].start_offset()
}

// The working day on which a task has to start, if that's fixed.
pub fn Schedule.fixed_start(self, id: TaskId) -> Int? {
  task = @plan.tasks[id]
  fixed = try task.fixed
  if fixed.promise != :starts_on { return none }
  @plan.calendar.workday(fixed.day) + task.start_offset()
}

// Whether a link is part of the chain that controls the finish. An actual start can't slip, so no
// link from one is.
pub fn Schedule.is_critical(self, link: Link) -> Bool {
  @rows[link.from.id].is_critical
    and @rows[link.to.id].is_critical
    and @play_before_to_do(link) == 0
    and not @leaves_actual_start(link)
}

pub fn Schedule.leaves_actual_start(self, link: Link) -> Bool {
  link.from.edge == :start and @plan.tasks[link.from.id].is_under_way()
}
