import ./helpers { link }

test "a link that closes a loop is refused, with the route that it would close" {
  var links = Links()
  links.add(link(2, 3))
  links.add(link(1, 2))
  expect links.add(link(3, 1)) fails Loop { route: [1, 2, 3] }
  expect links.all == [link(1, 2), link(2, 3)]
}

test "a task can't follow itself, by any of its ends" {
  var links = Links()
  expect links.add(link(1, 1, from: :start, to: :finish)) fails Loop { route: [1] }
}

test "two routes to the same task aren't a loop" {
  var links = Links()
  for (leader, follower) in [(2, 4), (3, 4), (1, 2), (1, 3), (1, 4)] {
    links.add(link(leader, follower))
  }

  expect links.all.size == 5
}

test "a link can be turned round once it's removed" {
  var links = Links()
  links.add(link(1, 2))
  links.remove(link(1, 2))
  links.add(link(2, 1))
  expect links.all == [link(2, 1)]
}
