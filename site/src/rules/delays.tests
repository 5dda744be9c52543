import ./helpers {
  FewDays, History, Step, all_delays, build, design, edited, enough_seeds, link, manual, march,
  reported_plans, ship, small_plan, without_status, working_days,
}
import ./plan { Plan, checked_day }
import ./tasks { FixedDate }

fn compared(plan: Plan, original: Plan? = none) -> Comparison {
  Comparison { now: Schedule(plan), original: Schedule(original else small_plan()) }
}

fn listed(delay: Delay?) -> List<(Reason, Int)> {
  (delay else return []).causes.map(cause => (cause.reason, cause.days))
}

fn causes(plan: Plan, original: Plan? = none) -> List<(Reason, Int)> {
  listed(compared(plan, original).finish_delay())
}

fn starts_on(day: Int) -> FixedDate { FixedDate { promise: :starts_on, day: march(day) } }

test "a plan that's on time or early has no delay" {
  var plan = small_plan()
  expect compared(plan).finish_slip() == 0 and compared(plan).finish_delay() is none
  plan.set_days_to_do(build, 3)
  expect compared(plan).finish_slip() == -2 and compared(plan).finish_delay() is none
}

test "a longer task is blamed, through the tasks that it pushed, even finished ones" {
  var plan = small_plan()
  plan.set_days_to_do(design, 5)
  if each(false, true) { plan.finish_as_scheduled(build) }
  expect causes(plan) == [(:length(design), 2)]
  expect compared(plan).finish_delay()?.route == [design, build, ship]
}

test "slack takes up part of a delay" {
  var plan = small_plan()
  plan.shift(manual, 5)
  expect causes(plan) == [(:late_start(manual), 5), (:slack, -3)]
  expect compared(plan).slip(manual) == 5 and compared(plan).slip(build) == 0
}

test "several causes each get their share" {
  var plan = small_plan()
  plan.set_start(march(2))
  plan.set_days_to_do(build, 8)
  plan.set_days_to_do(ship, 1)
  plan.unlink(link(build, ship))
  plan.link(link(build, ship, lag: 2))
  plan.set_calendar(plan.calendar.with_holiday(march(9), "Fair"))
  expect compared(plan).finish_slip() == 6
  expect causes(plan) == [
    (:calendar, 1),
    (:project_start, 1),
    (:length(build), 3),
    (:lag(link(build, ship, lag: 2)), 2),
    (:length(ship), -1),
  ]
}

test "a new link is blamed" {
  var plan = small_plan()
  plan.link(link(manual, build))
  expect causes(plan) == [(:new_link(link(manual, build)), 2)]
}

test "a new task is blamed, in the middle or at the end" {
  var plan = small_plan()
  added = plan.add("Test", 4)
  plan.link(link(each(build, ship), added))
  plan.link(link(added, ship)) catch _ {}
  expect causes(plan) == [(:new_task(added), 4)]
  expect compared(plan).slip(added) is none
}

test "a fixed start is blamed" {
  var plan = small_plan()
  plan.fix_overriding_hold(ship, FixedDate { promise: :starts_on, day: march(15) })
  expect causes(plan) == [(:fixed_start(ship), 2)]
}

test "a head start makes up part of a delay" {
  var plan = small_plan()
  plan.set_days_to_do(design, 2)
  plan.set_days_to_do(build, 9)
  expect causes(plan) == [(:length(build), 4), (:early(build), -1)]
}

test "a task that's pushed by its finish isn't blamed for its own length" {
  var plan = small_plan()
  plan.link(link(build, manual, lag: 1, to: :finish))
  original = Schedule(plan)
  plan.set_days_to_do(build, 7)
  plan.set_days_to_do(manual, 3)
  delay = Comparison { now: Schedule(plan), original }.delay(manual)
  expect delay?.causes == [Cause { reason: :length(build), days: 2 }]
}

test "a drag is blamed only for its own days, in either order, and once it's all finished" {
  var plan = small_plan()
  is_dragged_first = each(false, true)
  if is_dragged_first { plan.shift(ship, 11) }
  plan.set_days_to_do(design, 13)
  if not is_dragged_first { plan.shift(ship, 1) }
  if each(false, true) {
    for id in [design, build, manual, ship] { plan.finish_as_scheduled(id) }
  }

  expect Schedule(plan).finish_day() == march(29)
  expect causes(plan) == [(:length(design), 10), (:late_start(ship), 1)]
  expect compared(plan).finish_delay()?.route == [design, build, ship]
}

test "a task that's dragged past its slack keeps the delay that reached it" {
  var plan = small_plan()
  plan.set_days_to_do(design, 5)
  plan.shift(manual, 5)
  expect Schedule(plan).finish_day() == march(18)
  expect causes(plan) == [(:length(design), 2), (:late_start(manual), 5), (:slack, -3)]
  expect listed(compared(plan).delay(manual)) == [(:length(design), 2), (:late_start(manual), 5)]
}

test "a delay is traced through two drags to the project's start" {
  var plan = small_plan()
  plan.set_start(march(8))
  plan.shift(design, 1)
  plan.shift(build, 2)
  expect Schedule(plan).finish_day() == march(24)
  expect causes(plan) == [(:project_start, 5), (:late_start(design), 1), (:late_start(build), 2)]
}

test "a fixed start that's booked again is blamed only for its own days, and so is a later drag" {
  var original = small_plan()
  original.fix_overriding_hold(ship, starts_on(11))
  var plan = copy original
  plan.set_days_to_do(design, 13)
  plan.fix_overriding_hold(ship, starts_on(29))
  expect Schedule(plan).finish_day() == march(30)
  expect causes(plan, original) == [(:length(design), 10), (:fixed_start(ship), 2)]
  plan.shift(ship, 1)
  expect causes(plan, original)
    == [(:length(design), 10), (:fixed_start(ship), 2), (:late_start(ship), 1)]
}

test "days that the original left before a task are slack, and are never its own" {
  var original = small_plan()
  original.shift(ship, 2)
  var far = copy original, near = copy original
  far.set_days_to_do(design, 13)
  far.shift(ship, 1)
  expect Schedule(far).finish_day() == march(29)
  expect causes(far, original) == [(:length(design), 10), (:late_start(ship), 1), (:slack, -2)]
  near.set_days_to_do(design, 4)
  near.shift(ship, 1)
  expect Schedule(near).finish_day() == march(17)
  expect causes(near, original) == [(:late_start(ship), 1)]
  expect compared(near, original).finish_delay()?.route == [ship]
}

test "a finished task that its leader has since run past isn't given a late start" {
  var plan = small_plan()
  plan.set_days_to_do(design, 5)
  plan.finish_as_scheduled(build)
  plan.set_days_to_do(design, 6)
  expect causes(plan) == [(:length(design), 3), (:did_not_wait(build), -1)]
}

test "a finished task keeps its causes when a link is added that it never waited for" {
  var plan = small_plan()
  plan.set_days_to_do(design, 5)
  plan.finish_as_scheduled(build)
  plan.link(link(manual, build))
  expect causes(plan) == [(:length(design), 2)]
}

test "a task that the project's start holds isn't given a late start" {
  var original = small_plan()
  original.finish_as_scheduled(design)
  original.set_start(march(3))
  var plan = copy original
  plan.reopen(design)
  expect causes(plan, original) == [(:reopened(design), 2)]
}

test "a task that becomes a milestone isn't given a late start" {
  var original = small_plan()
  kickoff = original.add("Kick off", 1)
  original.link(link(kickoff, design, from: :start))
  original.shift(kickoff, each(0, 2))
  var plan = copy original
  plan.set_days_to_do(kickoff, 0)
  expect causes(plan, original) == [(:milestone(kickoff), 1)]
  plan.shift(kickoff, 3)
  expect causes(plan, original) == [(:milestone(kickoff), 1), (:late_start(kickoff), 3)]
}

test "a finished task's length isn't blamed for a change to the calendar" {
  var plan = small_plan()
  plan.set_days_to_do(design, 5)
  plan.finish_as_scheduled(build)
  plan.set_calendar(plan.calendar.with_holiday(march(9), "Fair"))
  expect causes(plan) == [(:length(design), 2)]
}

test "a holiday that's added inside a finished task isn't called fewer days off" {
  var plan = small_plan()
  plan.set_days_to_do(design, 13)
  plan.finish_as_scheduled(build)
  plan.set_calendar(plan.calendar.with_holiday(march(22), "Fair"))
  expect causes(plan) == [(:length(design), 10), (:days_off_during(build), -1)]

  // Of two such holidays, one is set against a third that did cost a day.
  for day in [2, 23] {
    plan.set_calendar(plan.calendar.with_holiday(march(day), "Fair"))
  }

  plan.set_days_to_do(design, 12)
  expect causes(plan) == [(:length(design), 9), (:days_off_during(build), -1)]
}

test "a task that was ticked around a holiday isn't called longer once that's removed" {
  var plan = small_plan()
  plan.set_calendar(plan.calendar.with_holiday(march(9), "Fair"))
  plan.finish_as_scheduled(build)
  plan.set_calendar(plan.calendar.without_holiday(march(9)))
  if each(false, true) {
    plan.set_calendar(plan.calendar.with_holiday(march(299), "Much later"))
  }

  expect causes(plan) == [(:days_off_during(build), 1)]
}

test "a task that's reopened, and then has to skip a holiday, isn't called longer" {
  var original = small_plan()
  original.finish_as_scheduled(build)
  original.set_calendar(original.calendar.with_holiday(march(9), "Fair"))
  var plan = copy original
  plan.reopen(build)
  expect causes(plan, original) == [(:reopened(build), 1)]
}

test "a hold or a fixed start that the original had started before doesn't take a drag's days" {
  var original = small_plan()
  original.set_status_date(march(3))
  is_fixed = each(false, true)
  if is_fixed {
    original.fix_overriding_hold(design, starts_on(15))
  } else {
    original.shift(design, 7)
  }

  original.finish_as_reported(design, march(1), march(3))
  var plan = copy original
  plan.reopen(design)
  if is_fixed { expect causes(plan, original) == [(:reopened(design), 10)] }
  plan.fix_overriding_hold(design, none)
  plan.release(design)
  plan.shift(design, 2)
  expect causes(plan, original) == [(:not_started(design), 3), (:late_start(design), 2)]
}

test "the slack that a task had while it was under way in the original is slack" {
  var original = small_plan()
  original.set_status_date(march(1))
  original.set_progress(manual, march(1), 1)
  original.unlink(link(manual, ship))
  if each(false, true) {
    original.link(link(manual, build, lag: 4, from: :start))
  } else {
    original.set_progress(ship, march(1), 2)
    original.link(link(manual, ship, lag: -3))
  }

  var plan = copy original
  plan.shift(manual, 7)
  expect causes(plan, original) == [(:length(manual), 7), (:slack, -6)]
}

test "a holiday after all the work changes no cause" (history: History) {
  (was, now) = history.plans()
  end = max(Schedule(was).extent().end, Schedule(now).extent().end)
  var changed = copy now
  day = now.calendar.day_of(now.calendar.workday(end))
  changed.set_calendar(now.calendar.with_holiday(day, "Afterward"))
  expect all_delays(compared(changed, was)) == all_delays(compared(now, was))
}

test "an unlinked task that isn't late or last changes no cause" (history: History) {
  (was, now) = history.plans()
  bystander = 30 + history.first.size + history.then.size  // Neither plan has got to this id.
  beside = compared(with_bystander(now, bystander), with_bystander(was, bystander))
  for schedule in [beside.now, beside.original] {
    if schedule.rows[bystander].is_critical { return }
  }

  alone = compared(now, was)
  expect beside.finish_delay() == alone.finish_delay()
  expect now.tasks.all((id, _) => beside.delay(id) == alone.delay(id))
}

fn with_bystander(take plan: Plan, bystander: TaskId) -> Plan {
  loop {
    id = plan.add("Bystander", 1)
    if id == bystander { return plan }
    if id > bystander { panic("the plan has used the bystander's id") }
    plan.remove(id)
  }
}

test "causes add up, and name only what really changed" (history: History) {
  (was, now) = history.plans()
  comparison = compared(now, was)
  for delay in all_delays(comparison) {
    Delay { days, causes, .. } = delay
    expect causes.sum(cause => cause.days) == days
    for cause in causes {
      expect match cause.reason {
        :length(id) => cause.days.abs()
          == (comparison.now.rows[id].length - comparison.original.rows[id].length).abs()
        :more_left(id) => cause.days > 0
          and now.tasks[id].under_way?.days_left == was.tasks[id].days_to_do() + cause.days
        :new_task(id) => not was.tasks.has(id)
        :fixed_start(id) =>
          now.tasks[id].fixed is not none and now.tasks[id].fixed != was.tasks.get(id)?.fixed
        :not_started(id) =>
          not now.tasks[id].has_started() and cause.days > 0 and now.status_date is not none
        :new_link(link) => not was.links.all.any(it => it.has_same_ends(link))
        :lag(link) => not was.links.all.has(link)
        :deleted(ids) =>
          cause.days < 0 and ids.all(id => was.tasks.has(id) and not now.tasks.has(id))
        :changed_link(leader, follower) | :removed_link(leader, follower) => cause.days < 0
          and was.links.into(follower).any(it => it.from.id == leader and not now.links.all.has(it))
          and now.links.followers(leader).has(follower) == (cause.reason is :changed_link(_, _))
        :project_start => if cause.days > 0 { now.start > was.start } else { now.start < was.start }
        :calendar | :days_counted => now.calendar != was.calendar
        :days_off_during(id) => now.tasks[id].finished is some(worked)
          and cause.days.abs()
            <= (working_days(now, worked.start, worked.end) - now.tasks[id].length).abs()
        :late_start(id) =>
          was.tasks.get(id)?.hold != now.tasks[id].hold or now.tasks[id].has_started()
        :milestone(id) => now.tasks[id].is_milestone() and not was.tasks[id].is_milestone()
        :reopened(id) =>
          was.tasks[id].is_finished() and was.tasks[id].finished != now.tasks[id].finished
        :restarted(id) => was.tasks[id].under_way is some(begun)
          and comparison.now.rows[id].span.start > begun.start
        :did_not_wait(id) => now.tasks[id].has_started() and cause.days < 0
        :early(_) | :alongside | :slack => cause.days < 0
      }
    }
  }
}

// The scheduler says how much of a drag is taken up, so this doesn't depend on how it's traced.
test "one drag is the whole cause, and slack is what doesn't get through" (
  history: History,
  pick: u8,
  days: FewDays,
) {
  var (_, original) = history.plans()
  for id in original.tasks.keys() { original.reopen(id) }
  if original.tasks.is_empty() { return }
  id = original.tasks.key_at(Int(pick) % original.tasks.size)
  var plan = copy original
  plan.shift(id, days)
  reason: Reason = if plan.tasks[id].is_under_way() { :length(id) } else { :late_start(id) }
  for delay in all_delays(compared(plan, original)) {
    expected = [(reason, Int(days)), (Reason.slack, delay.days - days)]
    expect listed(delay) == expected.filter(line => line.1 != 0)
  }
}

test "an untick, or a later or cleared actual start, costs days only in that task's name" {
  for seed in 0..enough_seeds {
    (_, original) = reported_plans(u64(seed))
    for id, task in original.tasks {
      var undone = copy original, later = copy original
      undone.reopen(id)
      undone.clear_progress(id)
      if task.under_way is some(begun) {
        later.set_actual_start(id, begun.start + 1) catch _ {}
      }

      own = [:reopened(id), :restarted(id), :length(id), :not_started(id), Reason.late_start(id)]
      for plan in [undone, later] {
        delay = compared(plan, original).delay(id) else continue
        expect delay.causes.all(cause => cause.days < 0 or own.has(cause.reason))
      }
    }
  }
}

test "one holiday is the whole cause" (history: History, day: FewDays) {
  var (_, original) = history.plans()
  for id in original.tasks.keys() { original.reopen(id) }
  var plan = copy original
  plan.set_calendar(plan.calendar.with_holiday(march(day), "Fair"))
  for delay in all_delays(compared(plan, original)) { expect listed(delay) == [(:calendar, 1)] }
}

test "a head start is just the days by which a task starts sooner" (lengths: [FewDays; 4]) {
  var original = small_plan(), plan = small_plan()
  for at, length in lengths {
    original.set_days_to_do(at + 1, 21)
    plan.set_days_to_do(at + 1, length + 1)
  }

  id = each(build, manual, ship)
  plan.set_days_to_do(id, 100)
  (was, now) = (Schedule(original).rows[id].span, Schedule(plan).rows[id].span)
  expected = [
    (Reason.length(id), 79),
    (Reason.early(id), -working_days(plan, now.start, was.start)),
  ]
  expect listed(compared(plan, original).delay(id)) == expected.filter(line => line.1 != 0)
}

test "a drag adds its own days, and leaves the other causes" (history: History) {
  (was, now) = history.plans()
  before = compared(now, was)
  for id, row in before.now.rows {
    delay = before.delay(id) else continue
    if row.task.has_started() or row.span.start < before.original.rows[id].span.start { continue }
    var dragged = copy now
    dragged.shift(id, 2)
    var expected = Map.of(listed(delay), cause => cause)
    expected.get_or_insert(:late_start(id), 0) += 2
    after = compared(dragged, was)
    found = Map.of(listed(after.delay(id)), cause => cause)
    expect found.get(:late_start(id)) == expected[:late_start(id)]
      and after.delay(id)?.route == delay.route

    // A lost link wins back more days, the later its leader is. So if that leader now comes after
    // its old follower, dragging it changes the credit further back.
    expect found == expected or has_swapped_tasks(was, now)
  }
}

fn has_swapped_tasks(was: Plan, now: Plan) -> Bool {
  ids = now.tasks.keys()
  ids.any(a => ids.any(b => {
    a != b and was.links.would_loop(link(a, b)) and now.links.would_loop(link(b, a))
  }))
}

test "each task on a route is charged with just its own days" (history: History) {
  (was, now) = history.plans()
  comparison = compared(now, was)
  for delay in all_delays(comparison) {
    for id, task in comparison.now.plan.tasks {
      charged = delay.causes
        .filter(
          cause => [:late_start(id), :fixed_start(id), Reason.not_started(id)].has(cause.reason)
        )
        .sum(cause => cause.days)
      own = if delay.route.has(id) { days_to_pull_back(comparison, id) } else { 0 }

      // A trace that follows the link which holds back its days left never reaches its start.
      is_held_back = task.is_under_way() and not comparison.now.links_holding(id).is_empty()
      expect charged == own or (is_held_back and charged == 0)
    }
  }
}

// Pulls a task back a day at a time, until a link, the project's start or its original stops it.
fn days_to_pull_back(comparison: Comparison, id: TaskId) -> Int {
  (now, plan) = (comparison.now, comparison.now.plan)
  original_start = comparison.original.rows.get(id)?.span.start else plan.start
  var first_day = plan.start
  if comparison.original.plan.tasks.get(id) is some(was) {
    if was.hold is some(day) and not was.is_under_way() { first_day = max(first_day, day) }
    if comparison.original.plan.status_date is some(day) and not was.has_started() {
      first_day = max(first_day, day + 1)
    }

    if was.fixed is some(FixedDate { promise: :starts_on, day }) {
      is_ahead = comparison.original.rows[id].span.first_day() < day
      fixed = plan.tasks[id].fixed
      present = if fixed is some(it) and it.promise == :starts_on { it.day } else { plan.start }
      first_day = max(first_day, if is_ahead { min(day, present) } else { day })
    }
  }

  var days = 0
  loop {
    sooner = now.bar_start(id) - days - 1
    if plan.calendar.day_of(sooner - plan.tasks[id].start_offset()) < first_day { return days }
    if plan.calendar.day_of(sooner) < original_start { return days }
    if plan.links.into(id).any(link => now.play_in(link) <= days) { return days }
    days += 1
  }
}

test "without a status date, ticking every task changes no task's causes" (history: History) {
  (was, reported) = history.plans()
  now = without_status(reported)
  var ticked = copy now
  for id, task in now.tasks {
    if not task.is_finished() { ticked.finish_as_scheduled(id) }
  }

  expect compared(ticked, was).late_tasks() == compared(now, was).late_tasks()
}

test "a task that's under way has the causes of a finished one, if no link holds it back" (
  history: History,
) {
  (was, now) = history.plans()
  schedule = Schedule(now)
  for id, row in schedule.rows {
    if not row.task.is_under_way() or not schedule.links_holding(id).is_empty() { continue }
    var ticked = copy now
    ticked.set_status_date(checked_day(row.span.last_day()))
    ticked.finish_as_reported(id, checked_day(row.span.start), checked_day(row.span.last_day()))
    ticked.set_status_date(now.status_date)
    expect compared(ticked, was).late_tasks() == compared(now, was).late_tasks()
  }
}

test "no edit to a chain without slack is put down to slack" (steps: List<Step>) {
  var chain = Plan(march(1))
  for length in [3, 5, 2, 0, 4] {
    id = chain.add("Task", length)
    if id > 1 {
      chain.link(link(id - 1, id, lag: if id == 3 { 1 } else { 0 }))
    }
  }

  for delay in all_delays(compared(edited(chain, steps), chain)) {
    expect not delay.causes.any(cause => cause.reason == :slack)
  }
}

test "a replaced task saves its length and its slack" (lengths: [FewDays; 4], drag: FewDays) {
  var original = small_plan()
  for at, length in lengths { original.set_days_to_do(at + 1, length + 1) }
  original.shift(each(build, ship), drag)
  for id, row in Schedule(original).rows {
    var plan = copy original
    plan.release(id)
    spare = Schedule(original).timing.starts[id] - Schedule(plan).timing.starts[id]
    slack = spare + (row.slack else panic("nothing is finished"))
    plan.remove(id)
    added = plan.add("In its place", 100)
    for was in original.links.into(id) { plan.link(link(was.from.id, added)) }
    for follower in original.links.followers(id) { plan.link(link(added, follower)) }
    found = Map.of(causes(plan, original), cause => cause)
    expect (found.get(:slack) else 0) == -slack
    expect found.values()[..2] == [100, -row.task.length]
  }
}
