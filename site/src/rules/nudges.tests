import ./helpers { FewDays, History, Step, generated_plan, manual, march, small_plan }

test "a later date that's typed is where the task starts, or else the next working day" (
  steps: List<Step>,
  days: FewDays,
) {
  plan = generated_plan(steps)
  schedule = Schedule(plan)
  row = schedule.rows.values().last_where(it => it.task.finished is none) else return
  var day = row.to_do.first_day() + days
  nudged = Nudge.to_day(schedule, row, day).tried_on(plan)
  while not plan.calendar.is_working(day) { day += 1 }
  expect Schedule(nudged).rows[row.id].to_do.first_day() == day
}

test "a drag counts the working days that the dragged end passes" {
  schedule = Schedule(small_plan())

  // Manual takes a Thursday and a Friday.
  expect Nudge.dragged(schedule, manual, :move, 3)?.working_days == 2
  expect Nudge.dragged(schedule, manual, :stretch, 3)?.working_days == 1
}

test "a stretch stops at one day, and at 365" {
  (working_days, length) = each((-9, 1), (400, 365))
  nudge = Nudge { id: manual, motion: :stretch, working_days }
  expect nudge.tried_on(small_plan()).tasks[manual].length == length
}

test "a bar that's stretched by its slack keeps its start, and does no harm" (history: History) {
  (_, plan) = history.plans()
  before = Schedule(plan)
  for id, row in before.rows {
    if row.task.is_milestone() { continue }  // `stretch` has a claim for these.
    slack = row.slack else continue
    after = Schedule(Nudge { id, motion: :stretch, working_days: slack }.tried_on(plan))
    expect after.rows[id].task.days_to_do() == min(row.task.days_to_do() + slack, 365)
    expect after.rows[id].to_do.start == row.to_do.start
    expect after.rows[id].span.start == row.span.start and after.finish_day() == before.finish_day()
    expect after.rows.map((_, it) => it.overrun) == before.rows.map((_, it) => it.overrun)
  }
}
