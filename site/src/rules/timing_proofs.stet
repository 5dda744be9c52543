// The proof that slack is exact.
part of timing

// The only change from `before` to `after` is that one task is held back by some working days.
pub spec fn is_delay(before: Timing, after: Timing, id: TaskId, days: Int) -> Bool {
  (was, now) = (before.network.nodes, after.network.nodes)
  was.has(id)
    and now.has(id)
    and identical(after.network.links, before.network.links)
    and (every other: TaskId { other == id or now.get(other) == was.get(other) })
    and now[id] == Node { ..was[id], floor: now[id].floor }
    and now[id].floor == before.starts[id] + days
}

// The finish hasn't moved, and no fixed date is missed by any more than it was.
pub spec fn is_unharmed(before: Timing, after: Timing) -> Bool {
  after.finish == before.finish
    and every id, _ in before.network.nodes { missed_by(after, id) == missed_by(before, id) }
}

// The finish is later, or a fixed date is missed by more than it was.
pub spec fn is_harmed(before: Timing, after: Timing) -> Bool {
  after.finish > before.finish
    or any id, _ in before.network.nodes { missed_by(after, id) > missed_by(before, id) }
}

pub proof fn slack_is_exact(before: Timing, after: Timing, id: TaskId, days: Int) {
  require days > 0 and is_delay(before, after, id, days)
  claim if days <= slack_of(before, id) {
    is_unharmed(before, after)
  } else {
    is_harmed(before, after)
  }

  harms_past_latest(before, after, id, days, true, before.latest_harmless)
  ceilings_mark_harm(before, after)
}

pub proof fn critical_is_exact(before: Timing, after: Timing, id: TaskId) {
  require is_delay(before, after, id, 1) and not before.network.nodes[id].is_finished
  claim if controls_finish(before, id) {
    after.finish > before.finish
  } else {
    after.finish == before.finish
  }

  harms_past_latest(before, after, id, 1, false, before.latest_for_finish)
  ceilings_mark_finish(before, after)
}

proof fn harms_past_latest(
  before: Timing,
  after: Timing,
  id: TaskId,
  days: Int,
  heeds_limits: Bool,
  latest: Starts,
) {
  require days > 0 and is_delay(before, after, id, days)
  require is_latest(before.network, before.starts, before.finish, heeds_limits, latest)
  claim has_only_slipped(before, after)
  claim does_no_harm(before.network, before.starts, before.finish, heeds_limits, after.starts)
    == (before.starts[id] + days <= latest[id])

  // The new starts suit the old network too, so no task has moved earlier.
  prove keeps_floors(before.network, after.starts) and keeps_links(before.network, after.starts)

  // If the delay fits, the old latest starts suit the new network, so no task has passed them.
  prove keeps_links(after.network, latest)
  prove is_no_later(before.network, before.starts, latest)
  prove if before.starts[id] + days <= latest[id] { keeps_floors(after.network, latest) }
}

// The tasks are the same, and none starts sooner.
spec fn has_only_slipped(before: Timing, after: Timing) -> Bool {
  (was, now) = (before.network.nodes, after.network.nodes)
  not was.is_empty()
    and not now.is_empty()
    and is_no_later(before.network, before.starts, after.starts)
    and (every id, _ in now { was.has(id) })
    and every id, node in was {
      now.has(id) and now[id].length == node.length and now[id].limit == node.limit
    }
}

proof fn ceilings_mark_finish(before: Timing, after: Timing) {
  require has_only_slipped(before, after)
  claim after.finish >= before.finish
  claim does_no_harm(before.network, before.starts, before.finish, false, after.starts)
    == (after.finish <= before.finish)
}

proof fn ceilings_mark_harm(before: Timing, after: Timing) {
  require has_only_slipped(before, after)
  claim if does_no_harm(before.network, before.starts, before.finish, true, after.starts) {
    is_unharmed(before, after)
  } else {
    is_harmed(before, after)
  }

  ceilings_mark_finish(before, after)
}

// The only change from `before` to `after` is that one task is finished just where it stood.
pub spec fn is_pinning(before: Timing, after: Timing, id: TaskId) -> Bool {
  (was, now) = (before.network.nodes, after.network.nodes)
  was.has(id)
    and now.has(id)
    and identical(after.network.links, before.network.links)
    and (every other: TaskId { other == id or now.get(other) == was.get(other) })
    and now[id].is_finished
    and now[id].started == was[id].started
    and now[id].length == was[id].length
    and now[id].floor == before.starts[id]
}

pub proof fn pinning_moves_nothing(before: Timing, after: Timing, id: TaskId) {
  require is_pinning(before, after, id)
  claim every other, _ in before.network.nodes {
    after.starts.get(other) == before.starts.get(other)
  }

  // Each network's starts suit the other, so neither's are later.
  prove keeps_floors(after.network, before.starts) and keeps_links(after.network, before.starts)
  prove is_no_later(after.network, after.starts, before.starts)
  prove keeps_floors(before.network, after.starts) and keeps_links(before.network, after.starts)
  prove is_no_later(before.network, before.starts, after.starts)
}

pub proof fn same_network_has_same_slack(one: Timing, other: Timing) {
  require identical(other.network.links, one.network.links)
  require every id: TaskId { other.network.nodes.get(id) == one.network.nodes.get(id) }
  claim every id, _ in one.network.nodes {
    other.starts.get(id) == one.starts.get(id)
      and slack_of(other, id) == slack_of(one, id)
      and controls_finish(other, id) == controls_finish(one, id)
  }

  is_no_tighter(one, other)
  is_no_tighter(other, one)
}

// The earliest and the latest starts of `one` suit `other` too.
proof fn is_no_tighter(one: Timing, other: Timing) {
  require identical(other.network.links, one.network.links)
  require every id: TaskId { other.network.nodes.get(id) == one.network.nodes.get(id) }
  claim is_no_later(other.network, other.starts, one.starts)
  claim is_no_later(other.network, one.latest_harmless, other.latest_harmless)
  claim is_no_later(other.network, one.latest_for_finish, other.latest_for_finish)

  prove keeps_floors(other.network, one.starts) and keeps_links(other.network, one.starts)
  prove keeps_floors(one.network, other.starts) and keeps_links(one.network, other.starts)
  prove is_no_later(other.network, other.starts, one.starts)
  prove is_no_later(one.network, one.starts, other.starts)
  prove one.network.nodes.is_empty() or other.finish == one.finish
  prove keeps_links(other.network, one.latest_harmless)
  prove does_no_harm(other.network, other.starts, other.finish, true, one.latest_harmless)
  prove keeps_links(other.network, one.latest_for_finish)
  prove does_no_harm(other.network, other.starts, other.finish, false, one.latest_for_finish)
}

// The only change from `free` to `held` is that one task's floor may be higher.
pub spec fn is_hold(free: Timing, held: Timing, id: TaskId) -> Bool {
  (was, now) = (free.network.nodes, held.network.nodes)
  was.has(id)
    and now.has(id)
    and identical(held.network.links, free.network.links)
    and (every other: TaskId { other == id or now.get(other) == was.get(other) })
    and now[id] == Node { ..was[id], floor: now[id].floor }
    and now[id].floor >= was[id].floor
}

// A held task stands at its floor, unless its links had put it later already. `slid` is the whole
// of `free`, slid along until that task is there.
pub proof fn hold_is_exact(free: Timing, held: Timing, id: TaskId, slid: Starts) {
  require is_hold(free, held, id)

  spec days = max(held.network.nodes[id].floor - free.starts[id], 0)

  require every other, start in free.starts { slid.has(other) and slid[other] == start + days }

  claim held.starts[id] == max(free.starts[id], held.network.nodes[id].floor)

  prove keeps_floors(free.network, held.starts) and keeps_links(free.network, held.starts)
  prove keeps_floors(held.network, slid) and keeps_links(held.network, slid)
}
