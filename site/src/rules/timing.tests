import ./helpers { link }
import ./links { Links }

// Task 1 leads to 2 and 3, which both lead to 4. The way through 3 is three days shorter.
fn diamond(limit: Int? = none) -> Timing {
  var links = Links()
  for (leader, follower) in [(1, 2), (1, 3), (2, 4), (3, 4)] { links.add(link(leader, follower)) }
  var nodes = Map.of([1, 2, 3, 4], id => (id, Node { floor: 0, length: 2 }))
  nodes[2].length = 5
  nodes[3].limit = limit
  Timing(Network(nodes, links))
}

test "the longer way is critical, and the shorter one has slack" {
  timing = diamond()
  expect timing.finish == 9
  expect [1, 2, 3, 4].map(id => timing.slack(id)) == [0, 0, 3, 0]
  expect [1, 2, 3, 4].filter(id => timing.is_critical(id)) == [1, 2, 4]
}

test "a fixed date cuts slack short" {
  timing = diamond(limit: 3)
  expect timing.slack(3) == 1
}

test "a task that misses its fixed date has no slack, but doesn't control the finish" {
  timing = diamond(limit: 0)
  expect timing.slack(3) == 0 and not timing.is_critical(3)
}
