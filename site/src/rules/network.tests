import ./helpers { link }

// Where a task of 3 days starts, when it's linked to one that takes days 10 to 14.
fn follower_start(joining: Link, is_finished: Bool = false) -> Int {
  var links = Links()
  links.add(joining)
  nodes = Map.of_pairs([
    (1, Node { floor: 10, length: 5 }),
    (2, Node { floor: 0, length: 3, is_finished }),
  ])
  Network { nodes, links }.earliest_starts()[2]
}

test "each kind of link holds its own pair of ends apart" {
  expect follower_start(link(1, 2)) == 15
  expect follower_start(link(1, 2, lag: 2)) == 17
  expect follower_start(link(1, 2, lag: -2)) == 13
  expect follower_start(link(1, 2, lag: 1, from: :start)) == 11
  expect follower_start(link(1, 2, lag: 1, to: :finish)) == 13
  expect follower_start(link(1, 2, lag: 1, from: :start, to: :finish)) == 8
}

test "a link never pulls a task below its floor, or pushes one that's finished" {
  expect follower_start(link(1, 2, lag: -99)) == 0
  expect follower_start(link(1, 2), is_finished: true) == 0
}

test "a ceiling holds back the tasks that lead to it" {
  var links = Links()
  links.add(link(1, 2, lag: 1))
  nodes = Map.of([1, 2], id => (id, Node { floor: 0, length: 3 }))
  latest = Network { nodes, links }.latest_starts(Map.of([1, 2], id => (id, 20)))
  expect latest[1] == 16 and latest[2] == 20
}
