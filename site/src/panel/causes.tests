import ../rules/calendar { Calendar }
import ../rules/delays { Comparison }
import ../rules/helpers {
  History, all_delays, build, design, enough_seeds, link, manual, march, plan_under_way,
  reported_plans, ship, small_plan, tangled_plans,
}
import ../rules/links { End, TaskId }
import ../rules/network { Network }
import ../rules/schedule { Schedule }
import ../rules/tasks { FixedDate, Length }

// The causes of the finish, or of one task, as a project lead would read them out.
fn lines(plan: Plan, original: Plan? = none, id: TaskId? = none) -> List<Text> {
  comparison = Comparison { now: Schedule(plan), original: Schedule(original else small_plan()) }
  delay = if id is some(task) { comparison.delay(task) } else { comparison.finish_delay() }
  (delay else return []).causes.map(cause => line_of(cause, comparison))
}

fn line_of(cause: Cause, comparison: Comparison) -> Text {
  "{describe(cause, comparison)} {signed(cause.days)}"
}

fn buy_in(edit plan: Plan, length: Length, after: [TaskId], before: [TaskId]) -> ignorable TaskId {
  id = plan.add("Buy in", length)
  for leader in after { plan.link(link(leader, id)) }
  for follower in before { plan.link(link(id, follower)) }
  id
}

test "a task that's replaced gets the credit for its days" {
  var plan = small_plan()
  plan.remove(build)
  added = buy_in(edit plan, 6, [design], [ship])
  expect Schedule(plan).finish_day() == march(15)
  expect lines(plan) == ["“Buy in” was added +6", "“Build” was deleted −5"]
  plan.shift(added, 1)
  expect lines(plan) == [
    "“Buy in” starts later than it had to +1",
    "“Buy in” was added +6",
    "“Build” was deleted −5",
  ]
}

test "the first task can be replaced" {
  var plan = small_plan()
  plan.remove(design)
  buy_in(edit plan, 5, [], [build, manual])
  expect lines(plan) == ["“Buy in” was added +5", "“Design” was deleted −3"]
  plan.set_start(march(-2))
  expect lines(plan)
    == ["“Buy in” was added +5", "The project starts sooner −1", "“Design” was deleted −3"]
}

test "the last task can be dropped or replaced" {
  var plan = small_plan()
  plan.remove(ship)
  plan.set_days_to_do(build, 8)
  expect lines(plan) == ["“Build” got longer +3", "“Ship” was deleted −2"]
  buy_in(edit plan, 1, [build], [])
  expect lines(plan) == ["“Build” got longer +3", "“Buy in” was added +1", "“Ship” was deleted −2"]
}

test "tasks that are deleted in a row share a line" {
  var plan = small_plan()
  for id in [build, ship] { plan.remove(id) }
  added = buy_in(edit plan, 9, [design], [])
  expect lines(plan) == ["“Buy in” was added +9", "“Build” and “Ship” were deleted −7"]
  plan.remove(design)
  plan.set_days_to_do(added, 11)
  expect lines(plan)
    == ["“Buy in” was added +11", "“Design” and the 2 tasks after it were deleted −10"]
}

test "the slack that a replaced task had is still slack" {
  var plan = small_plan()
  plan.remove(manual)
  buy_in(edit plan, 7, [design], [ship])
  expect lines(plan)
    == ["“Buy in” was added +7", "“Manual” was deleted −2", "Slack took up some of it −3"]
}

test "a head start that comes from a deleted task says so, for the days that it really won" {
  var plan = small_plan()
  plan.remove(build)
  plan.set_days_to_do(design, 2)
  plan.set_days_to_do(ship, 8)
  expect lines(plan)
    == ["“Ship” got longer +6", "“Ship” had a head start −1", "“Build” was deleted −3"]
}

test "a deleted first task makes up for part of a later start" {
  var plan = small_plan()
  plan.remove(design)
  plan.set_start(march(8))
  expect lines(plan) == ["The project starts later +5", "“Design” was deleted −3"]
  plan.shift(build, 1)
  expect lines(plan) == [
    "The project starts later +5",
    "“Build” starts later than it had to +1",
    "“Design” was deleted −3",
  ]
}

test "a link that's changed to other ends gets the credit for the overlap" {
  var plan = small_plan()
  plan.set_days_to_do(build, 11)
  plan.unlink(link(build, ship))
  plan.link(link(build, ship, lag: 1, to: :finish))
  expect Schedule(plan).finish_day() == march(19)
  expect lines(plan) == ["“Build” got longer +6", "The link from “Build” to “Ship” was changed −1"]
}

test "the slack that a changed link had is still slack" {
  var plan = small_plan()
  plan.set_days_to_do(manual, 8)
  plan.unlink(link(manual, ship))
  plan.link(link(manual, ship, lag: 1, to: :finish))
  expect lines(plan) == [
    "“Manual” got longer +6",
    "The link from “Manual” to “Ship” was changed −1",
    "Slack took up some of it −3",
  ]
}

test "a head start that comes from a changed link says so" {
  var plan = small_plan()
  plan.set_days_to_do(build, 11)
  plan.unlink(link(design, build))
  plan.link(each(link(design, build, lag: -1), link(design, build, lag: 2, from: :start)))
  expect lines(plan)
    == ["“Build” got longer +6", "The link from “Design” to “Build” was changed −1"]
}

test "a link that's removed gets the credit for the overlap" {
  var plan = small_plan()
  plan.unlink(link(build, ship))
  var longer = copy plan
  longer.set_days_to_do(build, 11)
  expect lines(longer)
    == ["“Build” got longer +6", "The link from “Build” to “Ship” was removed −2"]
  var later = copy plan
  later.shift(build, 6)
  expect lines(later)
    == ["“Build” starts later than it had to +6", "The link from “Build” to “Ship” was removed −2"]
  buy_in(edit plan, 6, [design], [ship])
  expect lines(plan) == ["“Buy in” was added +6", "The link from “Build” to “Ship” was removed −5"]
}

test "a new task beside one that's still there owes nothing to slack, or to a deletion" {
  var plan = small_plan()
  buy_in(edit plan, 6, [design], [ship])
  expect lines(plan) == ["“Buy in” was added +6", "Some of it runs alongside other work −5"]
}

test "a deletion gets no credit for days that come after the gap that it left" {
  var original = small_plan()
  added = buy_in(edit original, 3, [], [])
  original.link(link(added, original.add("Fit", 7)))
  var plan = copy original
  plan.remove(design)
  plan.set_days_to_do(added, 9)
  plan.link(link(added, ship))
  expect lines(plan, original, id: ship)
    == ["“Buy in” got longer +6", "Some of it runs alongside other work −5"]
}

test "new tasks owe nothing to the slack of a task that has nothing to do with them" {
  var original = small_plan()
  if each(true, false) { original.add("Tidy up", 1) }
  var plan = copy original
  buy_in(edit plan, 12, [], [])
  expect lines(plan, original)
    == ["“Buy in” was added +12", "Some of it runs alongside other work −10"]
}

test "the overlap of two new tasks at the end isn't slack" {
  var original = small_plan()
  if each(true, false) { original.add("Tidy up", 1) }
  var plan = copy original
  added = buy_in(edit plan, 4, [ship], [])
  plan.link(link(added, plan.add("Fit", 3), lag: -2))
  expect lines(plan, original)
    == ["“Buy in” was added +4", "“Fit” was added +3", "Some of it runs alongside other work −2"]
}

test "a task that's pushed by its finish is called shorter or longer by its length" {
  var original = small_plan()
  original.link(link(build, manual, to: :finish))
  original.link(link(manual, ship, lag: 4, from: :start))
  var plan = copy original
  plan.set_days_to_do(manual, 1)
  expect lines(plan, original) == ["“Manual” got shorter, and so starts later +1"]
  plan.set_days_to_do(manual, 3)
  plan.set_days_to_do(build, 8)
  expect lines(plan, original)
    == ["“Build” got longer +3", "“Manual” got longer, and so starts sooner −1"]
}

test "days off that change while a task waits for a later one are called what they are" {
  var original = small_plan()
  added = buy_in(edit original, 1, [], [])
  original.shift(added, 14)
  var plan = copy original
  plan.link(link(added, manual))
  waits = "“Manual” now waits for “Buy in” +12"
  plan.set_calendar(original.calendar.with_holiday(march(16), "Fair"))
  expect lines(plan, original, id: manual)
    == [waits, "There are more days off, which don't count as late −1"]
  plan.set_calendar(original.calendar.with_weekday_toggled(5) else panic("a day is added"))
  expect lines(plan, original, id: manual)
    == ["There are fewer days off, so more days count as late +2", waits]
}

test "days up to the status date are put down to not starting, after those of a fixed start" {
  var plan = small_plan()
  plan.set_status_date(march(each(5, 7)))
  expect lines(plan) == ["“Design” hasn't started +5"]
  plan.shift(design, 1)
  plan.fix_overriding_hold(design, FixedDate { promise: :due_by, day: march(3) })
  expect lines(plan) == ["“Design” hasn't started +5", "“Design” starts later than it had to +1"]
  plan.fix_overriding_hold(design, FixedDate { promise: :starts_on, day: march(3) })
  expect lines(plan) == ["“Design” has a later fixed start +2", "“Design” hasn't started +3"]
  plan.fix_overriding_hold(design, FixedDate { promise: :starts_on, day: march(10) })
  expect lines(plan) == ["“Design” has a later fixed start +7"]
}

test "a milestone that the status date has passed hasn't been reached" {
  var original = small_plan()
  buy_in(edit original, 0, [ship], [])
  var plan = copy original
  for id in [design, build, manual, ship] { plan.finish_as_scheduled(id) }
  plan.set_status_date(march(11))
  expect lines(plan, original) == []
  plan.set_status_date(march(12))
  expect lines(plan, original) == ["“Buy in” hasn't been reached +1"]
}

test "a task that took over 365 working days got longer by all of them" {
  var plan = small_plan()
  plan.set_status_date(march(516))
  plan.finish_as_reported(design, march(1), march(516))
  expect lines(plan) == ["“Design” got longer +367"]
}

test "a task that's under way is traced by its whole bar, and is never called done" {
  var plan = small_plan()
  plan.set_status_date(march(12))
  plan.finish_as_reported(design, march(1), march(5))
  plan.set_progress(build, march(9), 2)
  expect lines(plan) == [
    "“Design” got longer +2",
    "“Build” started later than it had to +1",
    "“Build” got longer +1",
  ]
  plan.set_progress(build, march(5), 2)
  expect lines(plan)
    == ["“Design” got longer +2", "“Build” got longer +3", "“Build” started without waiting −1"]
}

test "days left that a link holds back are compared with the original length" {
  var plan = plan_under_way()
  expect lines(plan) == ["“Design” got longer +4", "“Build” had a head start −1"]
  plan.set_days_to_do(build, 7)
  expect lines(plan) == ["“Design” got longer +4", "“Build” got longer +2"]
  plan.shift(build, 1)
  expect lines(plan) == ["“Build” got longer +7"]
}

test "in an original that was under way, they're compared with the days that it had left" {
  original = plan_under_way()
  var plan = copy original
  expect lines(plan, original) == []
  plan.set_days_to_do(design, 3)
  expect lines(plan, original) == ["“Design” got longer +1"]
  plan.set_days_to_do(build, 6)
  expect lines(plan, original) == ["“Design” got longer +1", "“Build” got longer +2"]
}

test "a delay that leaves by an actual start owes nothing to the days left" {
  var original = small_plan()
  added = buy_in(edit original, 3, [], [])
  original.link(link(manual, added, lag: 3, from: :start))
  var plan = copy original
  plan.set_status_date(march(5))
  plan.set_progress(design, march(1), 9)
  plan.set_progress(manual, march(5), 9)
  expect lines(plan, original, id: added)
    == ["“Design” got longer +11", "“Manual” started without waiting −10"]
}

test "a task that was finished ahead of its link, and is unticked, was reopened" {
  var original = small_plan()
  original.finish_as_scheduled(build)
  original.set_days_to_do(design, 5)
  var plan = copy original
  plan.reopen(build)
  expect Schedule(plan).rows[build].span.start == march(8)
  expect Schedule(plan).finish_day() == march(16)
  expect lines(plan, original) == ["“Build” was reopened +2"]
  plan.set_days_to_do(design, 6)
  expect Schedule(plan).finish_day() == march(17)
  expect lines(plan, original) == ["“Design” got longer +1", "“Build” was reopened +2"]
}

// As of 2 March, Build has started, and Design has a day left.
fn with_build_ahead() -> Plan {
  var plan = small_plan()
  plan.set_status_date(march(2))
  plan.set_progress(design, march(1), 1)
  plan.set_progress(build, march(2), 4)
  plan
}

test "an actual start that was ahead of its link is blamed for just the days that it's changed by" {
  var plan = with_build_ahead()
  expect Schedule(plan).finish_day() == march(11)
  plan.set_status_date(march(10))
  plan.finish_as_reported(design, march(1), march(3))
  plan.finish_as_reported(manual, march(4), march(5))
  plan.finish_as_reported(build, march(3), march(10))
  expect Schedule(plan).finish_day() == march(12)
  expect lines(plan, with_build_ahead()) == ["The actual start of “Build” was changed +1"]
}

test "an actual start that was ahead of its link is blamed once it's cleared" {
  var plan = with_build_ahead()
  plan.clear_progress(build)
  expect Schedule(plan).finish_day() == march(12)
  expect lines(plan, with_build_ahead())
    == ["The actual start of “Build” was cleared +2", "“Build” got shorter −1"]
}

test "each line says which way a change really went" (history: History) {
  (was, now) = history.plans()
  comparison = Comparison { now: Schedule(now), original: Schedule(was) }
  for cause in all_delays(comparison).flat_map(delay => delay.causes) {
    line = describe(cause, comparison)
    match cause.reason {
      :length(id) => expect says_which_way(
        line,
        comparison.original.rows[id].length,
        comparison.now.rows[id].length,
      )
      :did_not_wait(id) => expect line.contains("done") == now.tasks[id].is_finished()
      :lag(link) => expect was.links.all.any(
        it => it.has_same_ends(link) and says_which_way(line, it.lag, link.lag)
      )
      :project_start => expect if line.ends_with("later") {
        now.start > was.start
      } else {
        line.ends_with("sooner") and now.start < was.start
      }
      :calendar | :days_counted => expect if line.contains("more days off") {
        loses_a_day(was, now, comparison.original)
      } else {
        line.contains("fewer days off") and loses_a_day(now, was, comparison.original)
      }
      else => {}
    }
  }
}

// A plan can't show whether there was a drag. It can show how soon a task could have started.
test "no line speaks of a move, and a task that's called late could start that much sooner" (
  history: History,
) {
  (was, now) = history.plans()
  comparison = Comparison { now: Schedule(now), original: Schedule(was) }
  for cause in all_delays(comparison).flat_map(delay => delay.causes) {
    line = describe(cause, comparison)
    expect not line.contains(" moved")
    :late_start(id) = cause.reason else continue
    verb = if now.tasks[id].has_started() { "started" } else { "starts" }
    expect line == "“{now.tasks[id].name}” {verb} later than it had to"
    expect 0 < cause.days <= days_it_could_gain(comparison.now, id)
  }
}

// If it were released, and not started. It keeps the working days that its bar covers, which for a
// finished task may no longer be its length. The status date had no say in when that one started.
fn days_it_could_gain(schedule: Schedule, id: TaskId) -> Int {
  var free = copy schedule.plan
  free.reopen(id)
  free.clear_progress(id)
  free.release(id)
  var nodes = copy free.network().nodes
  if schedule.plan.tasks[id].has_started() {
    nodes[id] = free.tasks[id].node(free.calendar, free.start, none)
  }

  nodes[id].length = schedule.position(End { id, edge: :finish }) - schedule.bar_start(id)
  schedule.bar_start(id) - Network(nodes, free.links).earliest_starts()[id]
}

test "a finished task that's pushed by its finish is judged by the days that it now covers" {
  var plan = small_plan()
  plan.set_calendar(Calendar { week: [false, false, false, true, false, false, false] })
  plan.finish_as_scheduled(build)
  plan.link(link(manual, build, -3, to: :finish))
  plan.shift(manual, 2)
  plan.set_calendar(Calendar { week: [false, false, true, false, false, true, false] })
  expect lines(plan, id: build).has("“Build” started later than it had to +4")
  expect days_it_could_gain(Schedule(plan), build) == 4
}

// Otherwise a change to the generator could leave the generated tests with little to check.
test "the tangled plans reach every kind of line" {
  var missing: List<Text> = [
    "” got longer +",
    "” got shorter −",
    "so starts later",
    "so starts sooner",
    "was added +",
    "was added −",
    "was deleted",
    "were deleted",
    "starts later than it had to",
    "started later than it had to",
    "later fixed start",
    "is now a milestone",
    "was reopened",
    "done without waiting",
    "head start",
    "now waits for",
    "The wait after",
    "was changed",
    "was removed",
    "project starts later",
    "project starts sooner",
    "more days off +",
    "fewer days off −",
    "after it was finished +",
    "after it was finished −",
    "don't count as late",
    "more days count as late",
    "alongside",
    "Slack",
    "hasn't started",
    "hasn't been reached",
    "started without waiting",
    "The actual start of",
    "was cleared",
  ]

  for seed in 0..enough_seeds {
    for (was, now) in [tangled_plans(u64(seed)), reported_plans(u64(seed))] {
      comparison = Comparison { now: Schedule(now), original: Schedule(was) }
      for cause in all_delays(comparison).flat_map(delay => delay.causes) {
        missing.retain(words => not line_of(cause, comparison).contains(words))
      }
    }

    if missing.is_empty() { break }
  }

  expect missing == []
}

fn says_which_way(line: Str, was: Int, now: Int) -> Bool {
  now != was and line.contains(if now > was { "got longer" } else { "got shorter" })
}

fn loses_a_day(was: Plan, now: Plan, during: Schedule) -> Bool {
  extent = during.extent()
  days = List.filled_by(extent.end - extent.start, i => extent.start + i)
  days.any(day => was.calendar.is_working(day) and not now.calendar.is_working(day))
}
