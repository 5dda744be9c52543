// What a schedule's numbered working days mean in the dates that the page shows.
part of schedule

// A milestone's span is empty, and comes just after its day.
pub spec fn first_day_of(row: Row) -> Int { min(row.span.start, row.span.end - 1) }

pub spec fn first_day_to_do(row: Row) -> Int { min(row.to_do.start, row.to_do.end - 1) }

// The task's fixed date is about a day that has been recorded.
pub spec fn is_settled(task: Task) -> Bool {
  task.finished is not none or (task.under_way is not none and task.fixed?.promise == :starts_on)
}

// The bar doesn't begin on its fixed start, or ends after it's due. One that has started may have
// begun sooner.
pub spec fn breaks_fixed_date(row: Row) -> Bool {
  fixed = row.task.fixed else return false
  match fixed.promise {
    :starts_on if not is_settled(row.task) => first_day_of(row) != fixed.day
    :starts_on => first_day_of(row) > fixed.day
    :due_by => row.span.end - 1 > fixed.day
  }
}

// The working days after a fixed date, up to and including the day of the bar that it's about. If
// that day is recorded, they may all have become days off, and the date is then missed by one.
pub spec fn days_past_fixed_date(row: Row, calendar: Calendar) -> Int {
  fixed = row.task.fixed else return 0
  shown = if fixed.promise == :starts_on { first_day_of(row) } else { row.span.end - 1 }
  if not breaks_fixed_date(row) { return 0 }
  days = number_of(calendar, shown + 1) - number_of(calendar, fixed.day + 1)
  if is_settled(row.task) { max(days, 1) } else { days }
}

// A fixed date is reported broken just when the bar's dates break it, and by as many working days.
pub proof fn overrun_is_in_dates(schedule: Schedule, id: TaskId) {
  require schedule.rows.has(id)

  spec row = schedule.rows[id]
  claim (row.overrun > 0) == breaks_fixed_date(row)
  claim row.overrun == days_past_fixed_date(row, schedule.plan.calendar)
}

// Slack heeds just the dates that aren't settled.
pub proof fn overrun_is_numbered(schedule: Schedule, id: TaskId) {
  require schedule.rows.has(id)

  spec row = schedule.rows[id]
  claim missed_by(schedule.timing, id) == if is_settled(row.task) { 0 } else { row.overrun }
}

// The work that's still to do on a task begins and ends on working days, and covers as many as its
// length, or its days left. It begins after the status date, and no sooner than the project or its
// hold, nor than its fixed start if it has yet to start.
pub proof fn bar_fits_its_task(schedule: Schedule, id: TaskId) {
  require schedule.rows.has(id) and schedule.rows[id].task.finished is none

  spec row = schedule.rows[id]
  spec calendar = schedule.plan.calendar
  spec first = first_day_to_do(row)
  claim is_worked(calendar, first) and is_worked(calendar, row.span.end - 1)
  claim number_of(calendar, row.span.end) - number_of(calendar, row.to_do.start)
    == if row.task.under_way is some(begun) { begun.days_left } else { row.task.length }
  claim if row.task.under_way is none { row.to_do == row.span }
  claim first >= schedule.plan.start
  claim if schedule.plan.status_date is some(day) { first > day }
  claim if row.task.hold is some(day) { first >= day }
  claim if row.task.under_way is none
      and row.task.fixed is some(fixed)
      and fixed.promise == :starts_on {
    first >= fixed.day
  }

  counts_working_days(calendar, first, first + 1)
  counts_working_days(calendar, row.span.end - 1, row.span.end)
}

// The bar of a task that's under way begins on its actual start, no later than the status date, and
// its length is all the working days that it covers.
pub proof fn bar_begins_on_its_actual_start(schedule: Schedule, id: TaskId) {
  require schedule.rows.has(id) and schedule.rows[id].task.under_way is not none

  spec row = schedule.rows[id]
  spec calendar = schedule.plan.calendar
  claim row.task.under_way is some(begun) and first_day_of(row) == begun.start
  claim schedule.plan.status_date is some(day) and first_day_of(row) <= day
  claim row.length == number_of(calendar, row.span.end) - number_of(calendar, row.span.start)

  bar_fits_its_task(schedule, id)
}

// Each end of a bar is on the working day that was worked out for it.
pub proof fn ends_are_numbered(schedule: Schedule, id: TaskId) {
  require schedule.rows.has(id)

  spec span = schedule.rows[id].span
  spec timing = schedule.timing
  claim timing.starts.has(id) and timing.network.nodes.has(id)
  claim number_of(schedule.plan.calendar, schedule.rows[id].to_do.start) == timing.starts[id]
  claim number_of(schedule.plan.calendar, span.start)
    == (timing.network.nodes[id].started else timing.starts[id])
  claim number_of(schedule.plan.calendar, span.end)
    == timing.starts[id] + timing.network.nodes[id].length
}

pub proof fn first_day_is_numbered(schedule: Schedule, id: TaskId) {
  require schedule.rows.has(id) and schedule.rows[id].task.finished is none

  spec row = schedule.rows[id]
  claim is_day_of(
    schedule.plan.calendar,
    first_day_to_do(row),
    schedule.timing.starts[id] - row.task.start_offset(),
  )
}

pub proof fn finish_is_numbered(schedule: Schedule, day: Int) {
  require is_finish_day(schedule, day)
  claim number_of(schedule.plan.calendar, day + 1) == schedule.timing.finish

  prove every id, node in schedule.timing.network.nodes {
    number_of(schedule.plan.calendar, schedule.rows[id].span.end)
      == schedule.timing.starts[id] + node.length
  } by {
    ends_are_numbered(schedule, id)
  }
}

// Two plans differ at most in where their unfinished tasks may start.
pub spec fn has_same_work(was: Plan, now: Plan) -> Bool {
  identical(now.calendar, was.calendar) and every id: TaskId {
    now.tasks.has(id) == was.tasks.has(id)
      and if was.tasks.has(id) {
        now.tasks[id].finished == was.tasks[id].finished
          and now.tasks[id].under_way == was.tasks[id].under_way
          and now.tasks[id].fixed == was.tasks[id].fixed
      }
  }
}

// The finish date moves just when its number does, even if a finished task ends on a day off.
pub proof fn finish_day_follows_its_number(before: Schedule, after: Schedule, was: Int, now: Int) {
  require has_same_work(before.plan, after.plan)
  require is_finish_day(before, was) and is_finish_day(after, now)
  claim (now == was) == (after.timing.finish == before.timing.finish)
  claim (now > was) == (after.timing.finish > before.timing.finish)

  finish_is_numbered(before, was)
  finish_is_numbered(after, now)
  later_finish_is_worked(before, after, was, now)
  later_finish_is_worked(after, before, now, was)
}

// Finished tasks are the same in both, so it's an unfinished one that ends later.
proof fn later_finish_is_worked(one: Schedule, other: Schedule, day: Int, later: Int) {
  require has_same_work(one.plan, other.plan)
  require is_finish_day(one, day) and is_finish_day(other, later)
  claim if later > day {
    number_of(other.plan.calendar, later + 1) == number_of(other.plan.calendar, later) + 1
  }

  prove every id, row in other.rows {
    row.span.end <= day + 1
      or number_of(other.plan.calendar, row.span.end)
        == number_of(other.plan.calendar, row.span.end - 1) + 1
  } by {
    prove shows_task(row, other.plan, other.timing, id)
    prove one.plan.tasks.has(id) and shows_task(one.rows[id], one.plan, one.timing, id)
  }
}
