// The page's promises, stated of the very functions that it calls. Nothing runs these but the
// prover and the tests. The promise about loops is in links.stet.
import ./calendar { Calendar, is_day_of, number_of }
import ./days { Day, Span, latest_day }
import ./links { TaskId }
import ./network { Starts }
import ./plan { Plan, changes_hold, changes_only, describes, is_held_at, span_is_unique }
import ./schedule {
  Schedule, bar_begins_on_its_actual_start, bar_fits_its_task, breaks_fixed_date, ends_are_numbered,
  finish_day_follows_its_number, first_day_is_numbered, has_same_work, is_settled,
  overrun_is_in_dates, overrun_is_numbered, shows_task,
}
import ./tasks { Task }
import ./timing {
  Timing, critical_is_exact, hold_is_exact, is_delay, is_harmed, is_hold, is_unharmed, missed_by,
  pinning_moves_nothing, same_network_has_same_slack, slack_is_exact,
}

part promises_proofs

// Delaying a task by up to its shown slack leaves the finish date and the broken dates as they
// were. Any longer delay makes the finish date later, or breaks a fixed date, or misses one by
// more.
pub fn shown_slack_is_exact(plan: Plan, id: TaskId, days: Int) -> ProofOnly<Bool> {
  require days > 0
  claim if succeeds { result }

  (before, after) = around_delay(plan, id, days)
  slack = before.rows[id].slack else return proof_only(false)
  was = before.finish_day() else return proof_only(false)
  now = after.finish_day() else return proof_only(false)
  proof slack_is_exact(before.timing, after.timing, id, days)
  proof finish_day_follows_its_number(before, after, was, now)
  proof overruns_follow_timing(before, after)
  proof_only(
    if days <= slack {
      now == was and has_same_overruns(before, after)
    } else {
      now > was or has_worse_overrun(before, after)
    }
  )
}

spec fn has_same_overruns(before: Schedule, after: Schedule) -> Bool {
  every id, row in after.rows {
    before.rows.has(id)
      and breaks_fixed_date(row) == breaks_fixed_date(before.rows[id])
      and row.overrun == before.rows[id].overrun
  }
}

spec fn has_worse_overrun(before: Schedule, after: Schedule) -> Bool {
  any id, row in after.rows {
    before.rows.has(id) and breaks_fixed_date(row) and row.overrun > before.rows[id].overrun
  }
}

// A task is marked as controlling the finish just when one day's delay in it makes the finish date
// later.
pub fn marked_chain_is_exact(plan: Plan, id: TaskId) -> Bool {
  claim if succeeds { result }

  (before, after) = around_delay(plan, id, 1)
  was = before.finish_day() else return false
  now = after.finish_day() else return false
  proof critical_is_exact(before.timing, after.timing, id)
  proof finish_day_follows_its_number(before, after, was, now)
  if before.rows[id].is_critical { now > was } else { now == was }
}

// A finished task has the dates that were recorded for it, whatever else is in the plan.
pub fn finished_task_keeps_its_dates(plan: Plan, id: TaskId) -> Bool {
  claim result

  worked = plan.tasks.get(id)?.finished else return true
  Schedule(plan).rows[id].span == Span { start: worked.start, end: worked.end }
}

// A fixed date is settled if its task is finished, or if it's the fixed start of one that's under
// way. Whether it's kept or missed, every task has the same dates and slack, and the same ones
// control the finish.
pub proof fn settled_date_holds_up_nothing(one: Schedule, other: Schedule, id: TaskId) {
  require changes_only(one.plan, other.plan, id)
  require one.plan.tasks[id].finished is not none
    or (is_settled(one.plan.tasks[id]) and other.plan.tasks[id].fixed?.promise != :due_by)
  require other.plan.tasks[id] == Task { ..one.plan.tasks[id], fixed: other.plan.tasks[id].fixed }
  claim has_same_spans(one, other)
  claim every task_id, row in one.rows {
    other.rows[task_id].slack == row.slack and other.rows[task_id].is_critical == row.is_critical
  }

  keeps_other_nodes(one, other, id)
  same_network_has_same_slack(one.timing, other.timing)
  prove every task_id, row in one.rows {
    other.rows.get(task_id)?.span == row.span
      and other.rows[task_id].slack == row.slack
      and other.rows[task_id].is_critical == row.is_critical
  } by {
    prove shows_task(row, one.plan, one.timing, task_id)
    prove other.plan.tasks.has(task_id) and one.timing.network.nodes.has(task_id)
    prove shows_task(other.rows[task_id], other.plan, other.timing, task_id)
    span_is_unique(
      row.to_do,
      other.rows[task_id].to_do,
      row.task,
      one.plan.calendar,
      one.timing.starts[task_id],
    )
  }
}

// Without a status date, ticking an unfinished task finishes it, and leaves it and every other task
// on the dates that they had, with the same fixed dates broken by as much. It's refused only in a
// plan of over ten years, which the page never holds.
pub fn ticking_moves_nothing(plan: Plan, id: TaskId) -> ProofOnly<Bool> {
  claim result

  before = Schedule(plan)
  row = before.rows.get(id) else return proof_only(true)
  if row.task.finished is not none or plan.status_date is not none { return proof_only(true) }
  var ticked = copy plan
  proof bar_fits_its_task(before, id)
  ticked.finish_as_scheduled(id) catch _ { return proof_only(row.span.end - plan.start > 3_660) }
  after = Schedule(ticked)
  proof ends_are_numbered(before, id)
  proof tick_keeps_spans(before, after, id)
  proof tick_keeps_overruns(before, after, id)
  proof_only(
    ticked.tasks.get(id)?.finished is not none
      and has_same_spans(before, after)
      and has_same_overruns(before, after)
  )
}

spec fn has_same_spans(before: Schedule, after: Schedule) -> Bool {
  every id, row in before.rows { after.rows.get(id)?.span == row.span }
}

// A move puts an unfinished task, or its days left, just that many working days away, or as early
// as it would be with no hold if that's later. It's refused only if that day is too late to be
// stored. If the task stays where it was, the plan is unchanged.
pub fn move_is_accepted(plan: Plan, id: TaskId, days: Int) -> Bool {
  claim succeeds and result

  before = Schedule(plan)
  row = before.rows.get(id) else return true
  if row.task.finished is not none { return true }
  wanted = plan.calendar.day_of(plan.calendar.workday(row.to_do.first_day()) + days)
  var moved = copy plan
  proof first_day_is_numbered(before, id)
  moved.shift(id, days) catch _ { return wanted > latest_day }
  (free, after) = (Schedule(plan.without_hold(id)), Schedule(moved))
  compare_with_free(free, before, id)
  compare_with_free(free, after, id)
  prove after.timing.starts[id] == max(before.timing.starts[id] + days, free.timing.starts[id])
  prove free.rows[id].task.length == row.task.length
    and after.rows[id].task.length == row.task.length
  proof first_day_is_numbered(free, id)
  proof first_day_is_numbered(after, id)
  (soonest, landed) = (free.rows[id].to_do.first_day(), after.rows[id].to_do.first_day())
  proof later_day_has_higher_number(plan.calendar, wanted, soonest, landed)
  landed == max(wanted, soonest) and (landed != row.to_do.first_day() or moved == plan)
}

// Reporting that a task has started, or clearing that, tries nothing out on it.
pub fn progress_is_nothing_to_put_back(original: Plan, id: TaskId, start: Day, left: Int) -> Bool {
  claim result

  var started = copy original, cleared = copy original
  started.set_progress(id, start, left) catch _ {}
  cleared.clear_progress(id) catch _ {}
  not started.can_put_back(id, original) and not cleared.can_put_back(id, original)
}

// The schedules before and after a bar is dragged to the right.
fn around_delay(plan: Plan, id: TaskId, days: Int) -> (Schedule, Schedule) {
  proved require days > 0
  claim if succeeds { is_delay(result.0.timing, result.1.timing, id, days) }
  claim if succeeds { not result.0.timing.network.nodes[id].is_finished }
  claim if succeeds { has_same_work(result.0.plan, result.1.plan) }

  var delayed = copy plan
  delayed.shift(id, days)
  (before, after) = (Schedule(plan), Schedule(delayed))
  proof hold_is_delay(plan, delayed, before.timing, after.timing, id, days)
  (before, after)
}
