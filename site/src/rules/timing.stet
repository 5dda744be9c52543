// When each task of a network happens, and how far it can slip.
import ./links { Edge, Link, TaskId }
import ./network {
  Network, Node, Starts, covers, is_earliest, is_no_later, keeps_floors, keeps_links,
  leaves_finished, spares_no_day,
}

part timing_proofs

pub type Timing {
  pub readonly network: Network,
  pub readonly starts: Starts,
  pub readonly finish: Int,   // The working day after the last one that's worked.
  latest_for_finish: Starts,  // The latest starts that leave the finish alone.
  latest_harmless: Starts,    // The latest that leave the fixed dates alone too.
}
  claim is_earliest(@network, @starts) and leaves_finished(@network, @starts)
  claim is_finish(@network, @starts, @finish)
  claim is_latest(@network, @starts, @finish, false, @latest_for_finish)
  claim is_latest(@network, @starts, @finish, true, @latest_harmless)

spec fn is_finish(network: Network, starts: Starts, finish: Int) -> Bool {
  (every id, node in network.nodes { starts.has(id) and starts[id] + node.length <= finish })
    and (network.nodes.is_empty()
      or any id, node in network.nodes { starts[id] + node.length == finish })
}

// A fixed date that's broken already mustn't be missed by any more.
spec fn ceiling(node: Node, start: Int, finish: Int, heeds_limit: Bool) -> Int {
  if heeds_limit and node.limit is some(limit) {
    min(finish - node.length, max(limit, start))
  } else {
    finish - node.length
  }
}

spec fn does_no_harm(
  network: Network,
  starts: Starts,
  finish: Int,
  heeds_limits: Bool,
  moved: Starts,
) -> Bool {
  every id, node in network.nodes {
    starts.has(id)
      and moved.has(id)
      and moved[id] <= ceiling(node, starts[id], finish, heeds_limits)
  }
}

spec fn is_latest(
  network: Network,
  starts: Starts,
  finish: Int,
  heeds_limits: Bool,
  latest: Starts,
) -> Bool {
  keeps_links(network, latest)
    and does_no_harm(network, starts, finish, heeds_limits, latest)
    and every other: Starts {
      if keeps_links(network, other)
          and does_no_harm(network, starts, finish, heeds_limits, other) {
        is_no_later(network, other, latest)
      }
    }
}

pub fn Timing.new(take network: Network) -> Timing {
  claim identical(result.network, network) and identical(result.starts, network.earliest_starts())

  starts = network.earliest_starts()
  finish = finish_of(network, starts)
  latest_for_finish = latest(network, starts, finish, heeds_limits: false)
  latest_harmless = latest(network, starts, finish, heeds_limits: true)
  Timing { network, starts, finish, latest_for_finish, latest_harmless }
}

fn finish_of(network: Network, starts: Starts) -> Int {
  proved require covers(network, starts)
  claim is_finish(network, starts, result)

  network.nodes.map((id, node) => starts[id] + node.length).max() else 0
}

fn latest(network: Network, starts: Starts, finish: Int, heeds_limits: Bool) -> Starts {
  proved require keeps_links(network, starts) and is_finish(network, starts, finish)
  claim is_latest(network, starts, finish, heeds_limits, result)

  var ceilings = Starts()
  for id, node in network.nodes {
    var last = finish - node.length
    if heeds_limits and node.limit is some(limit) { last = min(last, max(limit, starts[id])) }
    ceilings[id] = last
  }

  prove every other: Starts {
    if does_no_harm(network, starts, finish, heeds_limits, other) {
      is_no_later(network, other, ceilings)
    }
  }

  prove is_no_later(network, starts, ceilings)
  network.latest_starts(ceilings)
}

// The working days that a task can slip without moving the finish or harming a fixed date.
pub fn Timing.slack(self, id: TaskId) -> Int {
  claim result == slack_of(self, id)

  @latest_harmless[id] - @starts[id]
}

// Whether any slip at all in this task would move the finish.
pub fn Timing.is_critical(self, id: TaskId) -> Bool {
  claim result == controls_finish(self, id)

  not @network.nodes[id].is_finished and @latest_for_finish[id] == @starts[id]
}

// The working days by which a task starts past its limit. A finished task has no limit.
pub spec fn missed_by(timing: Timing, id: TaskId) -> Int {
  limit = timing.network.nodes.get(id)?.limit else return 0
  start = timing.starts.get(id) else return 0
  if start > limit { start - limit } else { 0 }
}

pub spec fn slack_of(timing: Timing, id: TaskId) -> Int {
  (timing.latest_harmless.get(id) else 0) - (timing.starts.get(id) else 0)
}

pub spec fn controls_finish(timing: Timing, id: TaskId) -> Bool {
  node = timing.network.nodes.get(id) else return false
  not node.is_finished and timing.latest_for_finish.get(id) == timing.starts.get(id)
}
