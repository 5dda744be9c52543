// The proofs say nothing of a call that panics or never ends. These tests run the same promises on
// generated plans, and compare the dates with those of a slow scheduler that shares no code with
// the real one.
import ./helpers { History, Step, generated_plan, march, without_status, working_days }
import ./links { Edge, End, Link }

test "slack is exact, in the dates that the page shows" (history: History) {
  (_, plan) = history.plans()
  before = Schedule(plan)
  for id, row in before.rows {
    slack = row.slack else continue
    var delayed = copy plan
    delayed.shift(id, slack)
    harmless = Schedule(delayed)
    expect harmless.timing.starts[id] == before.timing.starts[id] + slack
    expect harmless.finish_day() == before.finish_day() and overruns(harmless) == overruns(before)

    delayed.shift(id, 1)
    harmful = Schedule(delayed)
    expect harmful.finish_day() != before.finish_day() or overruns(harmful) > overruns(before)
  }
}

fn overruns(schedule: Schedule) -> Int { schedule.broken_rows().sum(row => row.overrun) }

test "without a status date, a tick moves nothing, and neither hides a broken date nor breaks one" (
  steps: List<Step>,
) {
  plan = without_status(generated_plan(steps))
  for id, task in plan.tasks {
    if task.is_finished() { continue }
    var changed = copy plan
    changed.finish_as_scheduled(id)
    expect spans(changed) == spans(plan) and misses(changed) == misses(plan)
  }
}

fn spans(plan: Plan) -> List<Span> { Schedule(plan).rows.map((_, row) => row.span) }

fn misses(plan: Plan) -> List<(TaskId, Int)> {
  Schedule(plan).broken_rows().map(row => (row.id, row.overrun))
}

test "each broken date is missed by the days that are counted one by one" (history: History) {
  (_, plan) = history.plans()
  var counted = List<(TaskId, Int)>()
  for id, row in Schedule(plan).rows {
    fixed = row.task.fixed else continue
    day = if fixed.promise == :starts_on { row.span.first_day() } else { row.span.last_day() }
    if day > fixed.day {
      counted.push((id, max(working_days(plan, fixed.day + 1, day + 1), 1)))
    }
  }

  expect misses(plan) == counted
}

test "the dates match those found by nudging tasks a day at a time" (history: History) {
  (_, plan) = history.plans()
  expect spans(plan) == nudged_spans(plan)
}

test "they match in a plan of nine years too" {
  plan = generated_plan(List.filled(180, Step.shift(1, 13)))
  expect spans(plan) == nudged_spans(plan)
}

fn nudged_spans(plan: Plan) -> List<Span> {
  // If the real schedule ends too soon, this runs out of days, which fails the test too.
  count = Schedule(plan).extent().end - march(-9)
  days = List.filled_by(count, i => march(-9) + i).filter(day => plan.calendar.is_working(day))
  var places = Map<End, Int>()
  for id, task in plan.tasks {
    (start, end) = first_place(plan, task, days)
    places[End { id, edge: :start }] = start
    places[End { id, edge: :finish }] = end
  }

  pushing = plan.links.all.filter(link => plan.tasks[link.to.id].finished is none)
  while pushing.first_where(link => places[link.to] < leaves(plan, places, days, link) + link.lag)
      is some(link) {
    for edge in Edge.all { places[End { id: link.to.id, edge }] += 1 }
  }

  plan.tasks.map((id, task) => {
    if task.finished is some(worked) { return Span { start: worked.start, end: worked.end } }
    end = days[places[End { id, edge: :finish }] - 1] + 1
    if task.under_way is some(begun) { return Span { start: begun.start, end } }
    Span { start: if task.length == 0 { end } else { days[places[End { id, edge: :start }]] }, end }
  })
}

fn leaves(plan: Plan, places: Map<End, Int>, days: [Int], link: Link) -> Int {
  if link.from.edge == :start and plan.tasks[link.from.id].under_way is some(begun) {
    return days.count(day => day < begun.start)
  }

  places[link.from]
}

// Where a task's two ends, or those of its days left, are among the working days, before any link
// has pushed it.
fn first_place(plan: Plan, task: Task, days: [Int]) -> (Int, Int) {
  if task.finished is some(worked) {
    return (days.count(day => day < worked.start), days.count(day => day < worked.end))
  }

  fixed_start = if task.fixed is some(fixed)
      and fixed.promise == :starts_on
      and task.under_way is none {
    fixed.day
  } else {
    plan.start
  }

  dates = [plan.start, task.hold else plan.start, fixed_start]
  morning = days.count(day => dates.any(date => day < date) or day <= (plan.status_date else 0))
  if task.under_way is some(begun) { return (morning, morning + begun.days_left) }
  if task.length == 0 { (morning + 1, morning + 1) } else { (morning, morning + task.length) }
}

test "nothing that's still to do is on or before the status date" (history: History) {
  (_, plan) = history.plans()
  status_date = plan.status_date else return
  for _, row in Schedule(plan).rows {
    if row.task.is_finished() { continue }
    days = working_days(plan, status_date + 1, max(row.span.end, status_date + 1))
    expect days >= max(row.task.under_way?.days_left else row.task.length, 1)
  }
}
