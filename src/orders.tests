import /tests/samples

test "every order has each reachable node once, after one of its neighbors" {
  seed = each(0..20)
  network = Network(400, samples.random_edges(400, 300 + 20 * seed, u64(seed)))
  nodes = network.reachable_nodes(seed)
  order = each(
    wedge_by_wedge(network, nodes),
    narrowest_first(network, seed),
    easiest_branch_first(network, nodes),
    one_area_at_a_time(network, nodes),
  )

  expect order[0] == seed and order.sorted() == nodes.sorted()
  for place in 1..order.size {
    expect network.links[order[place]].any(link => order[..place].has(link.to))
  }
}

test "a dead end is finished before a branch that forks again" {
  network = Network(6, [(0, 1), (0, 2), (1, 3), (1, 4), (2, 5)])
  expect easiest_branch_first(network, network.reachable_nodes(0)) == [0, 2, 5, 1, 3, 4]
}
