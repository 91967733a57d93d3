fn with_clear(network: Network, edges: [Size]) -> Contamination {
  require every edge in edges { edge < network.edges.size }

  var contamination = Contamination(network)
  for edge in edges { contamination.clear(edge) }
  contamination
}

test "a node needs a guard while it has both clear and contaminated edges" {
  path = Network(4, [(0, 1), (1, 2), (2, 3)])
  contamination = with_clear(path, [0, 0])
  expect List.filled_by(4, node => contamination.needs_guard(node, is_occupied: false))
    == [false, true, false, false]
}

test "a member blocks only the end of the edge that they walk into" {
  network = Network(3, [(0, 1), (1, 2), (2, 2)])
  expect not with_clear(network, [0]).threatens(1, 1)
  expect with_clear(network, [0]).threatens(1, 0)
  expect with_clear(network, [0, 1]).threatens(2, 2)
}

test "contamination spreads through empty nodes, and stops at a guard" {
  path = Network(6, [(0, 1), (1, 2), (2, 3), (3, 4), (4, 5)])
  var contamination = with_clear(path, [0, 1, 2])
  expect contamination.spread(3, 3, [0, 1, 0, 0, 0, 0]) == [3, 2, 1]
  expect contamination.is_clear == [true, false, false, false, false]
}

test "contamination doesn't pass the member who is walking away from it" {
  path = Network(4, [(0, 1), (1, 2), (2, 3)])
  var contamination = with_clear(path, [0, 1])
  expect contamination.spread(2, 1, [0, 0, 0, 0]) == [1]
  expect contamination.is_clear == [true, false, false]
}
