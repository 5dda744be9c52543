import ./helpers {
  History, build, design, edited, march, ship, small_plan, without_status, working_days,
}
import ./network { Network }
import ./plan { Refusal, checked_day }
import ./schedule { Schedule }

test "a tick offers the planned days, but none after the status date" {
  var plan = small_plan()
  plan.set_status_date(march(7))
  expect [design, build, ship].map(id => likely_days(plan, none, id, march(7)))
    == [(march(1), march(3)), (march(4), march(5)), (march(5), march(5))]
}

test "what's offered is accepted" (history: History) {
  (original, plan) = history.plans()
  status_date = plan.status_date else return
  for id, task in plan.tasks {
    if task.is_finished() { continue }
    (first, last) = likely_days(plan, original, id, status_date)
    if task.under_way is some(begun) and working_days(plan, begun.start, status_date + 1) == 0 {
      continue  // No last day is possible, which the next test is about.
    }

    var ticked = copy plan
    ticked.finish_as_reported(id, checked_day(first), checked_day(last))
  }
}

test "an actual start is offered unchanged, even if every day since has become a day off" {
  var plan = small_plan()
  plan.set_status_date(march(5))
  plan.set_progress(design, march(5), 1)
  plan.set_calendar(plan.calendar.with_holiday(march(5), "Fair"))
  expect likely_days(plan, none, design, march(5)) == (march(5), march(5))
  expect plan.finish_as_reported(design, march(5), march(5)) fails Refusal.day_off(_)
}

test "work that went to plan keeps its dates, in whichever order it's ticked" (history: History) {
  var (_, plan) = history.plans()
  planned = Schedule(plan)
  status_date = checked_day((planned.finish_day() else return) + history.first.size)
  plan.set_status_date(status_date)
  ids = plan.tasks.keys()
  for id in if each(false, true) { ids.reversed() } else { ids } {
    if plan.tasks[id].is_finished() { continue }
    (first, last) = likely_days(plan, planned.plan, id, status_date)
    plan.finish_as_reported(id, checked_day(first), checked_day(last))
  }

  expect Schedule(plan).rows.map((_, row) => row.span) == planned.rows.map((_, row) => row.span)
}

test "a task that's under way is offered its actual start, and the end that was last reported" {
  var plan = small_plan()
  plan.set_status_date(march(5))
  plan.set_progress(design, march(2), 2)
  expect likely_days(plan, none, design, march(5)) == (march(2), march(5))
  plan.set_status_date(march(12))
  expect likely_days(plan, none, design, march(12)) == (march(2), march(9))
  expect likely_days(plan, none, build, march(12)) == (march(10), march(12))
}

test "an actual start that's corrected leaves the last day, even if the original has the old one" {
  var plan =
    edited(small_plan(), [:status(5), :finish_as_reported(design, 1, 3), :progress(build, 4, 3)])
  plan.set_status_date(march(each(5, 12)))
  original = copy plan
  last = likely_days(plan, original, build, march(19)).1
  plan.set_status_date(march(19))
  plan.set_actual_start(build, march(5))
  expect likely_days(plan, original, build, march(19)) == (march(5), last)
}

test "a task should have started just if it would be sooner, were the status date lifted from it" (
  history: History,
) {
  (_, plan) = history.plans()
  schedule = Schedule(plan)
  for id, row in schedule.rows {
    expect (progress_of(schedule, row) is none) == (plan.status_date is none)
    if row.task.has_started() { continue }
    var nodes = copy plan.network().nodes
    nodes[id] = without_status(plan).network().nodes[id]
    is_sooner = Network(nodes, plan.links).earliest_starts()[id] < schedule.timing.starts[id]
    expect (progress_of(schedule, row) == :should_have_started) == is_sooner
  }
}
