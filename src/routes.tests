// Clears edges 0, 1, 2 and so on, each from its first node to its second.
fn cleared(edges: [(Size, Size)]) -> Routes {
  require every at, ends in edges {
    ends.1 < 8 and (ends.0 == 0 or edges[..at].any(earlier => earlier.1 == ends.0))
  }

  var routes = Routes(8, entry: 0)
  for edge, (from, to) in edges { routes.add(Crossing { edge, from, to }) }
  routes
}

fn nodes_of(route: [Step]) -> List<Size> { [route[0].from] + route.map(step => step.to) }

test "a route along the tree turns where the two branches meet" {
  routes = cleared([(0, 1), (1, 2), (2, 3), (1, 4), (4, 4)])
  expect nodes_of(routes.along_tree(3, 4)) == [3, 2, 1, 4]
  expect routes.along_tree(4, 0).map(step => step.edge) == [3, 0]
  expect routes.along_tree(2, 2).is_empty()
}

test "the tree takes a shortcut once it's clear, whichever way it was walked" {
  routes = cleared([(0, 1), (1, 2), (2, 3), (3, 4), each((3, 0), (0, 3))])
  expect nodes_of(routes.along_tree(0, 4)) == [0, 3, 4]
}

test "a search finds the nearest start, unless it runs out of links" {
  var routes = cleared([(0, 1), (1, 2), (2, 3), (3, 4), (4, 5), (5, 6)])
  route = routes.from_nearest(2, 99, node => node == 0 or node == 6) else panic("no route")
  expect nodes_of(route) == [0, 1, 2]
  expect routes.from_nearest(2, 3, node => node == 6) is none
  expect routes.from_nearest(2, 99, node => node == 7) is none
}

// Two lines from node 0, whose far ends are joined. The tree goes all the way round between those.
fn horseshoe() -> Routes {
  cleared([(0, 1), (1, 2), (2, 3), (0, 4), (4, 5), (5, 6), (3, 6)])
}

test "a tree whose routes have cost too much is grown again from the work" {
  var routes = horseshoe()
  routes.charge(1000, 3)
  expect nodes_of(routes.along_tree(6, 3)) == [6, 5, 4, 0, 1, 2, 3]
  routes.charge(first_max_charged, 3)
  expect nodes_of(routes.along_tree(6, 3)) == [6, 3]
  expect nodes_of(routes.along_tree(4, 3)) == [4, 5, 6, 3]
  expect nodes_of(routes.along_tree(0, 3)) == [0, 1, 2, 3]
}

test "a tree that has been grown again passes a shortcut on" {
  var routes = cleared([(0, 1), (1, 2), (2, 3), (3, 4), (4, 5), (5, 6), (6, 7)])
  routes.charge(2 * first_max_charged, 1)
  routes.add(Crossing { edge: 7, from: 7, to: 1 })
  expect nodes_of(routes.along_tree(5, 1)) == [5, 6, 7, 1]
}
