test "an edge is listed at both of its ends" {
  network = Network(3, [(0, 1), (1, 1)])
  expect network.links[0] == [Link { edge: 0, to: 1 }]
  expect network.links[1].map(link => (link.edge, link.to)) == [(0, 0), (1, 1), (1, 1)]
  expect network.links[2].is_empty()
}

test "a node that doesn't exist is refused" {
  node = each(-1, 2, Int.min_value(), Int.max_value())
  expect Network(2, [(0, 1), (node, 0)]) fails NoSuchNode { node }
  expect Network(2, [(0, node)]) fails NoSuchNode { node }
  expect Network(2, [(0, 1)]).reachable_nodes(node) fails NoSuchNode { node }
}

test "the reachable nodes come nearest first, whichever way their edges were written" {
  network = Network(7, [(3, 2), (2, 0), (0, 1), (1, 2), (4, 5)])
  expect network.reachable_nodes(0) == [0, 2, 1, 3]
  expect network.reachable_nodes(5) == [5, 4]
  expect network.reachable_nodes(6) == [6]
}

test "the reachable edges leave out the other parts of the network" {
  network = Network(6, [(3, 2), (4, 4), (2, 0), (0, 0)])
  expect network.reachable_edges(0) == [0, 2, 3]
  expect network.reachable_edges(4) == [1]
  expect network.reachable_edges(5).is_empty()
}
