import /tests/samples
import ./exact
import ./greedy

fn best_plan(network: Network, nodes: [Size], names: [Size], max_steps: Int) -> Plan {
  quick = greedy.schedule(network, nodes)
  dispatch.assign_moves(network, exact.improve(network, names, quick, max_steps).best)
}

test "the copy gets just the plan that the network would, wherever the steps run out" {
  seed = each(0..60)
  network = Network(30, samples.random_edges(30, 20 + seed / 2, u64(seed)))
  (entry, max_steps) = (network.edges[0].a, 1000 * seed)
  layout = Layout(network, entry)
  on_copy = best_plan(layout.network, layout.nodes, layout.names, max_steps)
  own_names = List<Size>.filled_by(30, node => node)
  expect layout.named_plan(on_copy, proof_only(network.edges))
    == best_plan(network, network.reachable_nodes(entry), own_names, max_steps)
}

test "each line of nodes is numbered in order, and those out of reach come last" {
  network = Network(7, [(5, 1), (5, 3), (1, 6), (3, 0), (2, 4)])
  expect Layout(network, 5).names[..5] == [5, 1, 6, 3, 0]
}
