// The critical path method, on numbered working days. Nothing here knows of dates.
import ./links { Edge, Link, Links, TaskId }

// What scheduling needs to know of a task. For one that's under way, it's just the days left.
pub data Node {
  floor: Int,  // It starts no sooner than this, whatever its links allow.
  length: Int,
  limit: Int? = none,         // Starting later than this breaks its fixed date.
  is_finished: Bool = false,  // It stays at its floor, and links don't push it.
  started: Int? = none,       // Links from its start count from here, if it's under way.
}

// How far an edge is from the task's start.
pub fn Node.offset(self, edge: Edge) -> Int {
  if edge == :finish { @length } else { 0 }
}

// Where a link leaves from, if moving the task doesn't move that.
pub fn Node.pinned(self, edge: Edge) -> Int? {
  if edge == :start { @started } else { none }
}

// The working day at which one end of the bar falls, if the node starts on this one.
pub fn Node.position(self, edge: Edge, start: Int) -> Int {
  @pinned(edge) else (start + @offset(edge))
}

// The working day on which each task starts.
pub type Starts = Map<TaskId, Int>

pub type Network { pub readonly nodes: Map<TaskId, Node>, pub readonly links: Links }
  claim every link in @links.all { @nodes.has(link.from.id) and @nodes.has(link.to.id) }

pub fn Network.new(take nodes: Map<TaskId, Node>, take links: Links) -> Network {
  proved require every link in links.all { nodes.has(link.from.id) and nodes.has(link.to.id) }

  Network { nodes, links }
}

pub spec fn covers(network: Network, starts: Starts) -> Bool {
  every id, _ in network.nodes { starts.has(id) }
}

// The link's follower waits as long as it should, or is finished already.
pub spec fn keeps_link(nodes: Map<TaskId, Node>, starts: Starts, link: Link) -> Bool {
  (from, to) = (link.from, link.to)
  if not (nodes.has(from.id) and nodes.has(to.id)) { return false }
  if not (starts.has(from.id) and starts.has(to.id)) { return false }
  leaves = if from.edge == :finish {
    starts[from.id] + nodes[from.id].length
  } else {
    nodes[from.id].started else starts[from.id]
  }

  arrives = starts[to.id] + if to.edge == :finish { nodes[to.id].length } else { 0 }
  nodes[to.id].is_finished or arrives >= leaves + link.lag
}

pub spec fn keeps_links(network: Network, starts: Starts) -> Bool {
  every link in network.links.all { keeps_link(network.nodes, starts, link) }
}

pub spec fn keeps_floors(network: Network, starts: Starts) -> Bool {
  every id, node in network.nodes { starts.has(id) and starts[id] >= node.floor }
}

pub spec fn leaves_finished(network: Network, starts: Starts) -> Bool {
  every id, node in network.nodes { not node.is_finished or starts.get(id) == node.floor }
}

pub spec fn is_no_later(network: Network, early: Starts, late: Starts) -> Bool {
  every id, _ in network.nodes { early.has(id) and late.has(id) and early[id] <= late[id] }
}

// No task could start sooner without going below a floor or breaking a link.
pub spec fn wastes_no_day(network: Network, starts: Starts) -> Bool {
  every other: Starts {
    if keeps_floors(network, other) and keeps_links(network, other) {
      is_no_later(network, starts, other)
    }
  }
}

pub spec fn is_earliest(network: Network, starts: Starts) -> Bool {
  keeps_floors(network, starts) and keeps_links(network, starts) and wastes_no_day(network, starts)
}

// No task could start later without going over a ceiling or breaking a link.
pub spec fn spares_no_day(network: Network, ceilings: Starts, starts: Starts) -> Bool {
  every other: Starts {
    if is_no_later(network, other, ceilings) and keeps_links(network, other) {
      is_no_later(network, other, starts)
    }
  }
}

// A link from an actual start can't give way, so ceilings may be too low for it.
pub spec fn can_keep(network: Network, ceilings: Starts) -> Bool {
  any other: Starts {
    is_no_later(network, other, ceilings) and keeps_links(network, other)
  }
}

spec fn is_pinned(nodes: Map<TaskId, Node>, link: Link) -> Bool {
  link.from.edge == :start and nodes.get(link.from.id)?.started is not none
}

// How long after its leader's end a link lets its follower start.
fn Network.gap(self, link: Link) -> Int { link.lag - @nodes[link.to.id].offset(link.to.edge) }

pub fn Network.earliest_starts(self) -> Starts {
  claim is_earliest(self, result)
  claim leaves_finished(self, result)

  var starts = Starts()
  for id, node in @nodes { starts[id] = node.floor }
  for at, link in @links.all {
    invariant keeps_floors(self, starts) and wastes_no_day(self, starts)
    invariant every done in 0..at { keeps_link(@nodes, starts, @links.all[done]) }

    if @nodes[link.to.id].is_finished { continue }
    leaves = @nodes[link.from.id].position(link.from.edge, starts[link.from.id])
    starts[link.to.id] = max(starts[link.to.id], leaves + @gap(link))
  }

  starts
}

// The latest that each task can start without pushing any task past its ceiling.
pub fn Network.latest_starts(self, ceilings: Starts) -> Starts {
  proved require covers(self, ceilings)
  claim is_no_later(self, result, ceilings)
  claim if can_keep(self, ceilings) { keeps_links(self, result) }
  claim spares_no_day(self, ceilings, result)

  var starts = ceilings
  for at, link in reverse @links.all {
    invariant is_no_later(self, starts, ceilings) and spares_no_day(self, ceilings, starts)
    invariant every done in at..@links.all.size {
      is_pinned(@nodes, @links.all[done]) or keeps_link(@nodes, starts, @links.all[done])
    }

    leader = @nodes[link.from.id]
    if @nodes[link.to.id].is_finished or leader.pinned(link.from.edge) is not none { continue }
    last = starts[link.to.id] - @gap(link) - leader.offset(link.from.edge)
    starts[link.from.id] = min(starts[link.from.id], last)
  }

  starts
}
