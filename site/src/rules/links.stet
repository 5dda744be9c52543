// The links between tasks, which never make a loop.
import json { Json }

pub type TaskId = Int
pub type Edge = start | finish
pub type Lag = Int where -365 <= it <= 365, "Enter from -365 to 365 working days."

// One end of a task's bar.
pub data End { id: TaskId, edge: Edge }

// `to` comes at least `lag` working days after `from`.
pub data Link { from: End, to: End, lag: Lag = 0 }

pub fn Link.finish_to_start(leader: TaskId, follower: TaskId) -> Link {
  Link { from: End { id: leader, edge: :finish }, to: End { id: follower, edge: :start } }
}

pub fn Link.has_same_ends(self, other: Link) -> Bool { @from == other.from and @to == other.to }

// Every link into a task is listed before every link out of it. A loop can't be listed that way,
// and one pass down the list is enough to push every task into place.
pub type Links { pub readonly all: List<Link> = [] }
  // allow(slow-guard): A plan has hundreds of links, and a large file is refused unread.
  claim is_in_order(@all), "must list the links into a task before the links out of it"

pub Links is Json

pub spec fn is_in_order(links: [Link]) -> Bool {
  every later in 0..links.size {
    every earlier in 0..=later { links[later].to.id != links[earlier].from.id }
  }
}

// Each of these tasks is linked to the next.
pub spec fn is_route(links: [Link], route: [TaskId]) -> Bool {
  route.size > 0 and every step in 1..route.size { are_linked(links, route[step - 1], route[step]) }
}

spec fn are_linked(links: [Link], from: TaskId, to: TaskId) -> Bool {
  any link in links { link.from.id == from and link.to.id == to }
}

pub spec fn leads(links: [Link], route: [TaskId], from: TaskId, to: TaskId) -> Bool {
  is_route(links, route) and route[0] == from and route[route.size - 1] == to
}

// A link was refused because this route already leads from its follower back to its leader.
pub data Loop { route: List<TaskId> }

pub fn Links.new() -> Links { Links {} }

// The links into a task, in an order that doesn't depend on when they were made.
pub fn Links.into(self, id: TaskId) -> List<Link> {
  claim every link in result { link.to.id == id }
  claim is_permutation(result, @all.filter(link => link.to.id == id))

  links = @all.filter(link => link.to.id == id)
  links.sorted_by(link => (link.from.id, Int(link.from.edge), Int(link.to.edge)))
}

pub fn Links.followers(self, id: TaskId) -> List<TaskId> {
  var found = List<TaskId>()
  for link in @all {
    if link.from.id == id and not found.has(link.to.id) { found.push(link.to.id) }
  }

  found.sorted()
}

pub fn Links.has_repeat(self) -> Bool {
  Set.of(@all.map(link => (link.from, link.to))).size < @all.size
}

pub fn Links.add(edit self, link: Link) {
  claim fails == (old self).would_loop(link)
  claim if fails { identical(self, old self) } else { is_permutation(@all, old @all + [link]) }
  claim if fails {
    any route: List<TaskId> { leads(@all, route, link.to.id, link.from.id) }
  }

  routes = @routes_from(link.to.id)
  if routes.get(link.from.id) is some(route) { fail Loop { route } }
  before = @all.filter(other => not routes.has(other.from.id))
  after = @all.filter(other => routes.has(other.from.id))
  @all = before + [link] + after
}

// Makes these the only links into a task.
pub fn Links.set_into(edit self, id: TaskId, links: [Link]) {
  proved require every link in links { link.to.id == id }
  claim if fails {
    identical(self, old self) and any link in links {
      any route: List<TaskId> { leads(@all, route, id, link.from.id) }
    }
  }

  claim if succeeds {
    every link: Link {
      @all.has(link) == if link.to.id == id { links.has(link) } else { (old @all).has(link) }
    }
  }

  routes = @routes_from(id)
  for link in links {
    if routes.get(link.from.id) is some(route) { fail Loop { route } }
  }

  others = @all.filter(link => link.to.id != id)
  before = others.filter(link => not routes.has(link.from.id))
  after = others.filter(link => routes.has(link.from.id))
  @all = before + links + after
}

pub fn Links.would_loop(self, link: Link) -> Bool {
  // The page doesn't offer such a link, so this mustn't rule out a fair one.
  claim if result {
    any route: List<TaskId> { leads(@all, route, link.to.id, link.from.id) }
  }

  @routes_from(link.to.id).has(link.from.id)
}

pub fn Links.remove(edit self, link: Link) {
  @all = @all.filter(other => not other.has_same_ends(link))
}

pub fn Links.remove_task(edit self, id: TaskId) {
  @all = @all.filter(link => link.from.id != id and link.to.id != id)
}

// A route to each task that follows this one, however indirectly, and to the task itself.
fn Links.routes_from(self, first: TaskId) -> Map<TaskId, List<TaskId>> {
  claim result.has(first)
  claim every link in @all {
    if result.has(link.from.id) { result.has(link.to.id) }
  }

  claim every id, route in result { leads(@all, route, first, id) }

  var routes = Map<TaskId, List<TaskId>>()
  routes[first] = [first]
  for link in @all {
    if routes.get(link.from.id) is some(route) { routes[link.to.id] = route + [link.to.id] }
  }

  routes
}

// Following links from a task never comes back to it.
pub proof fn has_no_loop(links: Links, route: [TaskId]) {
  require is_route(links.all, route) and route.size > 1
  claim route[0] != route[route.size - 1]

  runs_down_the_list(links, route)
}

proof fn runs_down_the_list(links: Links, route: [TaskId]) {
  require is_route(links.all, route) and route.size > 1
  claim any last in 0..links.all.size {
    links.all[last].to.id == route[route.size - 1]
      and any first in 0..=last { links.all[first].from.id == route[0] }
  }

  if route.size > 2 { runs_down_the_list(links, route[..route.size - 1]) }
}
