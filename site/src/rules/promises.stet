// The page's promises, stated of the very functions that it calls. Nothing runs these but the
// prover and the tests. The promise about loops is in links.stet.
import ./days { Span }
import ./links { TaskId }
import ./plan { Plan, describes, is_held_at }
import ./schedule { Schedule }
import ./timing { Timing, critical_is_exact, is_delay, is_harmed, is_unharmed, slack_is_exact }

// Delaying a task by up to its shown slack harms nothing. Any longer delay moves the finish, or
// breaks a fixed date.
pub fn shown_slack_is_exact(plan: Plan, id: TaskId, days: Int) -> ProofOnly<Bool> {
  require days > 0
  claim if succeeds { result }

  (before, after) = around_delay(plan, id, days)
  slack = before.rows[id].slack else return proof_only(false)
  proof slack_is_exact(before.timing, after.timing, id, days)
  proof_only(
    if days <= slack {
      is_unharmed(before.timing, after.timing)
    } else {
      is_harmed(before.timing, after.timing)
    }
  )
}

// A task is marked as controlling the finish just when one day's delay in it moves the finish.
pub fn marked_chain_is_exact(plan: Plan, id: TaskId) -> Bool {
  claim if succeeds { result }

  (before, after) = around_delay(plan, id, 1)
  proof critical_is_exact(before.timing, after.timing, id)
  before.rows[id].is_critical == (after.timing.finish != before.timing.finish)
}

// A finished task has the dates that were recorded for it, whatever else is in the plan.
pub fn finished_task_keeps_its_dates(plan: Plan, id: TaskId) -> Bool {
  claim result

  worked = plan.tasks.get(id)?.finished else return true
  Schedule(plan).rows[id].span == Span { start: worked.start, end: worked.end }
}

// The schedules before and after a bar is dragged to the right.
fn around_delay(plan: Plan, id: TaskId, days: Int) -> (Schedule, Schedule) {
  proved require days > 0
  claim if succeeds { is_delay(result.0.timing, result.1.timing, id, days) }
  claim if succeeds { not result.0.timing.network.nodes[id].is_finished }

  var delayed = copy plan
  delayed.shift(id, days)
  (before, after) = (Schedule(plan), Schedule(delayed))
  proof hold_is_delay(plan, delayed, before.timing, after.timing, id, days)
  (before, after)
}

proof fn hold_is_delay(was: Plan, now: Plan, before: Timing, after: Timing, id: TaskId, days: Int) {
  require describes(before.network, was) and describes(after.network, now)
  require days > 0 and was.tasks.has(id) and is_held_at(was, now, id, before.starts[id] + days)
  claim is_delay(before, after, id, days) and not before.network.nodes[id].is_finished

  prove every other: TaskId {
    other == id or after.network.nodes.get(other) == before.network.nodes.get(other)
  }
}
