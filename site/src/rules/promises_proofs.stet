// The lemmas that carry the promises from numbered working days to dates.
part of promises

proof fn hold_is_delay(was: Plan, now: Plan, before: Timing, after: Timing, id: TaskId, days: Int) {
  require describes(before.network, was) and describes(after.network, now)
  require days > 0 and was.tasks.has(id) and is_held_at(was, now, id, before.starts[id] + days)
  claim is_delay(before, after, id, days) and not before.network.nodes[id].is_finished
  claim has_same_work(was, now)

  prove every other: TaskId {
    other == id or after.network.nodes.get(other) == before.network.nodes.get(other)
  }
}

proof fn overruns_follow_timing(before: Schedule, after: Schedule) {
  require has_same_work(before.plan, after.plan)
  claim if is_unharmed(before.timing, after.timing) { has_same_overruns(before, after) }
  claim if is_harmed(before.timing, after.timing) {
    after.timing.finish > before.timing.finish or has_worse_overrun(before, after)
  }

  prove every id, _ in after.rows { before.timing.network.nodes.has(id) }
  prove every id, _ in before.timing.network.nodes { has_timed_overrun(before, after, id) } by {
    prove before.plan.tasks.has(id) and after.plan.tasks.has(id)
    overrun_follows_timing(before, after, id)
  }
}

proof fn overrun_follows_timing(before: Schedule, after: Schedule, id: TaskId) {
  require has_same_work(before.plan, after.plan) and before.plan.tasks.has(id)
  claim has_timed_overrun(before, after, id)

  spec was = before.rows[id]
  overrun_is_in_dates(before, id)
  overrun_is_in_dates(after, id)
  overrun_is_numbered(before, id)
  overrun_is_numbered(after, id)

  // A fixed start that's settled is missed by as much, since the bar begins where it did.
  if was.task.under_way is not none {
    bar_begins_on_its_actual_start(before, id)
    bar_begins_on_its_actual_start(after, id)
  }
}

// A task's overrun has changed by just as much as it has in numbered working days.
spec fn has_timed_overrun(before: Schedule, after: Schedule, id: TaskId) -> Bool {
  was = before.rows.get(id) else return false
  now = after.rows.get(id) else return false
  now.overrun - was.overrun == missed_by(after.timing, id) - missed_by(before.timing, id)
    and breaks_fixed_date(was) == (was.overrun > 0)
    and breaks_fixed_date(now) == (now.overrun > 0)
}

proof fn tick_keeps_spans(before: Schedule, after: Schedule, id: TaskId) {
  require changes_only(before.plan, after.plan, id) and before.rows.has(id)
  require before.plan.tasks[id].under_way is none
  require after.plan.tasks[id].finished is some(worked)
    and worked.start == before.rows[id].span.start
    and worked.end == before.rows[id].span.end
  claim has_same_spans(before, after)

  ends_are_numbered(before, id)
  keeps_other_nodes(before, after, id)

  ends_are_numbered(after, id)
  prove after.rows[id].span == before.rows[id].span
  prove before.timing.network.nodes[id].started is none
  prove after.timing.network.nodes[id].started is none
  pinning_moves_nothing(before.timing, after.timing, id)
  prove every other, row in before.rows { after.rows.get(other)?.span == row.span } by {
    prove shows_task(row, before.plan, before.timing, other)
    prove after.plan.tasks.has(other) and before.timing.network.nodes.has(other)
    prove shows_task(after.rows[other], after.plan, after.timing, other)
    if other != id {
      span_is_unique(
        row.to_do,
        after.rows[other].to_do,
        row.task,
        before.plan.calendar,
        before.timing.starts[other],
      )
    }
  }
}

proof fn tick_keeps_overruns(before: Schedule, after: Schedule, id: TaskId) {
  require changes_only(before.plan, after.plan, id) and has_same_spans(before, after)
  require after.plan.tasks[id].fixed == before.plan.tasks[id].fixed
  claim has_same_overruns(before, after)

  prove every other, row in after.rows {
    before.rows.has(other)
      and breaks_fixed_date(row) == breaks_fixed_date(before.rows[other])
      and row.overrun == before.rows[other].overrun
  } by {
    overrun_is_in_dates(before, other)
    overrun_is_in_dates(after, other)
  }
}

// This is code, and not a lemma, because a proof can't build the Map that it needs.
fn compare_with_free(free: Schedule, held: Schedule, id: TaskId) {
  proved require changes_hold(free.plan, held.plan, id) and free.plan.tasks[id].hold is none
  spec task = held.plan.tasks[id]
  claim held.timing.starts[id]
    == if task.hold is some(day) {
      max(free.timing.starts[id], number_of(free.plan.calendar, day) + task.start_offset())
    } else {
      free.timing.starts[id]
    }

  days = max(held.timing.network.nodes[id].floor - free.timing.starts[id], 0)
  var slid = Starts()
  for other, start in free.timing.starts { slid[other] = start + days }
  proof hold_raises_floor(free, held, id)
  proof hold_is_exact(free.timing, held.timing, id, slid)
}

proof fn hold_raises_floor(free: Schedule, held: Schedule, id: TaskId) {
  require changes_hold(free.plan, held.plan, id) and free.plan.tasks[id].hold is none

  spec task = held.plan.tasks[id]
  spec floor = free.timing.network.nodes[id].floor
  claim is_hold(free.timing, held.timing, id)
  claim held.timing.network.nodes[id].floor
    == if task.hold is some(day) {
      max(floor, number_of(free.plan.calendar, day) + task.start_offset())
    } else {
      floor
    }

  keeps_other_nodes(free, held, id)
}

proof fn keeps_other_nodes(before: Schedule, after: Schedule, id: TaskId) {
  require changes_only(before.plan, after.plan, id)
  claim every other: TaskId {
    other == id or after.timing.network.nodes.get(other) == before.timing.network.nodes.get(other)
  }
}

proof fn later_day_has_higher_number(calendar: Calendar, one: Int, other: Int, later: Int) {
  require is_day_of(calendar, one, number_of(calendar, one))
  require is_day_of(calendar, other, number_of(calendar, other))
  require is_day_of(calendar, later, max(number_of(calendar, one), number_of(calendar, other)))
  claim later == max(one, other)
}
