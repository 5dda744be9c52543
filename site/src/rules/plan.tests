import ./days { date_of }
import ./helpers { build, design, link, manual, march, plan_under_way, ship, small_plan }
import ./links { Loop }
import ./schedule { Schedule }

// Each task's first and last day, as days of March.
fn dates(plan: Plan) -> List<(Int, Int)> {
  Schedule(plan).rows
    .map((_, row) => (row.span.first_day() - march(0), row.span.last_day() - march(0)))
}

fn overrun(plan: Plan, id: TaskId) -> Int { Schedule(plan).rows[id].overrun }

test "tasks follow their links past the weekend" {
  expect dates(small_plan()) == [(1, 3), (4, 10), (4, 5), (11, 12)]
}

test "a holiday pushes the work that it falls in" {
  var plan = small_plan()
  plan.set_calendar(Calendar { holidays: Map.of([march(9)], day => (day, "Fair")) })
  expect dates(plan) == [(1, 3), (4, 11), (4, 5), (12, 15)]
}

test "a moved task is held, until it's moved back to its links" {
  var plan = small_plan()
  plan.shift(manual, 4)
  expect dates(plan) == [(1, 3), (4, 10), (10, 11), (12, 15)]
  plan.shift(manual, -1)
  expect plan.tasks[manual].hold == march(9)
  plan.shift(manual, each(-3, -30))
  expect plan == small_plan()
}

test "stretching keeps a task's start, even if it's linked by its finish" {
  var plan = small_plan()
  plan.link(link(build, manual, to: :finish))
  expect dates(plan)[2] == (9, 10)
  plan.stretch(manual, 3)
  expect dates(plan)[2] == (9, 11)
}

test "a milestone falls at the end of a day, and never before the project starts" {
  var plan = small_plan()
  plan.link(link(ship, plan.add("Shipped", 0)))
  alone = plan.add("Kick-off", 0)
  expect dates(plan)[4..] == [(12, 12), (1, 1)]
  plan.shift(alone, 4)
  expect dates(plan)[5] == (5, 5) and plan.tasks[alone].hold == march(5)
}

test "a fixed start holds a task back, and is broken when a link pushes it" {
  var plan = small_plan()
  plan.fix_overriding_hold(manual, FixedDate { promise: :starts_on, day: march(5) })
  expect dates(plan)[2] == (5, 8) and overrun(plan, manual) == 0
  plan.shift(design, 3)
  expect dates(plan)[2] == (9, 10) and overrun(plan, manual) == 2
}

test "a fixed start on a day off is broken" {
  var plan = small_plan()
  plan.fix_overriding_hold(manual, FixedDate { promise: :starts_on, day: march(6) })
  expect dates(plan)[2] == (8, 9) and overrun(plan, manual) == 1
}

test "work that's due on a Friday or at the weekend has to end by the Friday" {
  var plan = small_plan()
  plan.fix_overriding_hold(manual, FixedDate { promise: :due_by, day: march(each(5, 6, 7)) })
  expect overrun(plan, manual) == 0
  plan.shift(manual, 1)
  expect overrun(plan, manual) == 1
}

test "a finished task stays put when its leader, the start and the calendar change" {
  var plan = small_plan()
  plan.finish_as_scheduled(manual)
  expect dates(plan) == dates(small_plan())
  plan.shift(design, 9)
  plan.set_start(march(20))
  plan.set_calendar(Calendar { week: [true, false, false, false, false, false, false] })
  expect dates(plan)[2] == (4, 5)
  expect plan.shift(manual, 1) fails Refusal.is_finished
  expect plan.stretch(manual, 9) fails Refusal.is_finished
}

test "a loop, a repeated link and a link to nothing are refused" {
  var plan = small_plan()
  expect plan.link(link(ship, design)) fails Loop { .. }
  expect plan.link(link(design, build, lag: 2)) fails Refusal.already_linked
  expect plan.link(link(design, 99)) fails Refusal.no_such_task
}

test "a removed task takes its links along, and its id isn't used again" {
  var plan = small_plan()
  plan.remove(build)
  expect dates(plan) == [(1, 3), (4, 5), (8, 9)]
  plan.remove(ship)
  expect plan.add("Another", 1) == 5
}

test "reordering the rows moves no dates" {
  var plan = small_plan()
  plan.reorder([ship, 99, manual])
  expect dates(plan) == [(11, 12), (4, 5), (1, 3), (4, 10)]
}

test "a fixed start overrides an earlier drag, but a due date doesn't" {
  var plan = small_plan()
  plan.shift(manual, 3)
  plan.fix_overriding_hold(manual, FixedDate { promise: :due_by, day: march(12) })
  expect dates(plan)[2] == (9, 10)
  plan.fix_overriding_hold(manual, FixedDate { promise: :starts_on, day: march(5) })
  expect dates(plan)[2] == (5, 8)
}

test "a task can be moved to the last day of 2099, and ticked even if it ends after that" {
  var plan = Plan(latest_day - 1)
  id = plan.add("Last orders", 1)
  plan.shift(id, 1)
  expect Schedule(plan).finish_day().map(day => "{date_of(day)}") == "2099-12-31"
  expect plan.shift(id, 1) fails Refusal.out_of_range
  plan.set_days_to_do(id, each(0, 1, 365))
  before = dates(plan)
  plan.finish_as_scheduled(id)
  expect plan.tasks[id].is_finished() and dates(plan) == before
}

test "work that's still to do comes after the status date, and finished work stays" {
  var plan = small_plan()
  plan.finish_as_scheduled(manual)
  plan.add("Kick-off", 0)
  plan.set_status_date(march(2))
  expect dates(plan) == [(3, 5), (8, 12), (4, 5), (15, 16), (3, 3)]
  plan.set_status_date(march(each(5, 6, 7)))
  expect dates(plan) == [(8, 10), (11, 17), (4, 5), (18, 19), (8, 8)]
  plan.set_status_date(each(none, some(march(0)), some(march(-900))))
  expect dates(plan) == [(1, 3), (4, 10), (4, 5), (11, 12), (1, 1)]
}

test "actual dates set a task's length, and move its followers sooner or later" {
  var plan = small_plan()
  plan.set_status_date(march(2))
  expect plan.finish_as_scheduled(design) fails Refusal.needs_actual_dates
  plan.finish_as_reported(design, march(-2), march(1))
  expect plan.tasks[design].length == 2
  expect dates(plan) == [(-2, 1), (3, 9), (3, 4), (10, 11)]
  plan.reopen(design)
  expect dates(plan) == [(3, 4), (5, 11), (5, 8), (12, 15)]
}

test "actual dates have to be working days, in order, and no later than the status date" {
  var plan = small_plan()
  expect plan.finish_as_reported(ship, march(1), march(1)) fails Refusal.no_status_date
  plan.set_status_date(march(7))
  expect plan.finish_as_reported(ship, march(0), march(1)) fails Refusal.day_off(_)
  expect plan.finish_as_reported(ship, march(1), march(7)) fails Refusal.day_off(_)
  expect plan.finish_as_reported(ship, march(1), march(8)) fails Refusal.after_status_date(_)
  expect plan.finish_as_reported(ship, march(5), march(4)) fails Refusal.ends_before_start
  plan.finish_as_reported(ship, march(5), march(5))
  expect dates(plan)[3] == (5, 5)
}

test "a task can take longer than any that can be planned" {
  var plan = small_plan()
  plan.set_status_date(march(600))
  plan.finish_as_reported(design, march(1), march(516))
  expect Schedule(plan).rows[design].length == 370
  plan.reopen(design)
  expect Schedule(plan).rows[design].length == 365
}

test "links push the days left, and a later status date assumes no progress" {
  var plan = plan_under_way()
  expect dates(plan) == [(1, 9), (4, 15), (10, 11), (16, 17)]
  expect Schedule(plan).rows.map((_, row) => row.length) == [7, 8, 2, 2]
  expect Schedule(plan).rows[build].to_do == Span { start: march(10), end: march(16) }
  plan.set_status_date(march(9))
  expect dates(plan) == [(1, 11), (4, 17), (12, 15), (18, 19)]
}

test "a link from an actual start doesn't follow the days left, nor take their slack" {
  var plan = plan_under_way()
  plan.set_progress(manual, march(5), 1)
  train = plan.add("Train", 7)
  plan.link(link(manual, train, lag: 2, from: :start))
  expect dates(plan)[4] == (9, 17) and Schedule(plan).rows[manual].slack == 3
  plan.shift(manual, 3)
  expect dates(plan)[2..] == [(5, 15), (16, 17), (9, 17)]
}

test "starting a task releases it, and clearing that brings back its planned length" {
  var plan = small_plan()
  plan.set_status_date(march(5))
  before = copy plan
  plan.shift(design, 9)
  plan.set_progress(design, march(-2), 1)
  expect dates(plan)[0] == (-2, 8)
  plan.shift(design, 1)
  plan.stretch(design, 2)
  plan.set_progress(design, march(2), 3)
  plan.fix_overriding_hold(design, FixedDate { promise: :starts_on, day: march(2) })
  expect dates(plan)[0] == (2, 11)
  plan.fix_overriding_hold(design, none)
  plan.clear_progress(design)
  expect plan == before
}

test "a task that was under way is ticked, and then unticked as not started" {
  var plan = plan_under_way()
  plan.shift(design, 9)
  plan.finish_as_reported(design, march(1), march(4))
  plan.reopen(design)
  expect plan.tasks[design] == Task { name: "Design", length: 4 }
}

test "progress that can't be is refused" {
  var plan = plan_under_way()
  expect plan.set_status_date(none) fails Refusal.is_under_way(1)
  expect plan.set_status_date(march(3)) fails Refusal.is_under_way(2)
  expect plan.set_progress(manual, march(8), 1) fails Refusal.after_status_date(_)
  expect plan.set_progress(manual, march(0), 1) fails Refusal.day_off(_)
  expect plan.set_progress(manual, march(1), each(0, 366)) fails Refusal.days_left_out_of_range
  expect plan.set_days_to_do(build, 0) fails Refusal.days_left_out_of_range
  expect plan == plan_under_way()
  milestone = plan.add("Handover", 0)
  expect plan.set_progress(milestone, march(1), 1) fails Refusal.is_milestone
}

test "an actual start that has become a day off stays, through a correction and a tick" {
  var plan = plan_under_way()
  plan.set_calendar(plan.calendar.with_holiday(march(1), "Fair"))
  plan.set_days_to_do(design, 1)
  expect dates(plan)[0] == (1, 8)
  plan.finish_as_reported(design, march(1), march(3))
  expect dates(plan)[0] == (1, 3) and plan.tasks[design].length == 2
}

test "once a task is under way, its fixed start is settled, and its due date isn't" {
  var plan = plan_under_way()
  plan.set_progress(manual, march(5), 1)
  plan.fix_overriding_hold(manual, FixedDate { promise: :starts_on, day: march(each(1, 19)) })
  expect dates(plan)[2] == (5, 10) and Schedule(plan).rows[manual].slack == 3
  plan.fix_overriding_hold(manual, FixedDate { promise: :starts_on, day: march(1) })
  plan.fix_overriding_hold(build, FixedDate { promise: :due_by, day: march(12) })
  expect overrun(plan, manual) == 4 and overrun(plan, build) == 1
  expect Schedule(plan).worst_broken_row()?.id == build
  plan.fix_overriding_hold(manual, FixedDate { promise: :due_by, day: march(11) })
  expect overrun(plan, manual) == 0 and Schedule(plan).rows[manual].slack == 1
}
