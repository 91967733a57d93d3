// Lemmas about what can be reached in a network.
part of network

internal proof fn distinct_numbers_are_few(numbers: [Size], limit: Int) {
  require is_distinct(numbers), limit >= 0, every number in numbers { number < limit }
  claim numbers.size <= limit

  pigeonhole_in_range(numbers, number => Int(number), 0, limit)
}

internal proof fn grows_by_a_neighbor(network: Network, nodes: [Size], place: Int, next: Size) {
  require network.is_growing(nodes), not nodes.has(next)
  require 0 <= place < nodes.size, network.are_neighbors(nodes[place], next)
  claim network.is_growing(nodes + [next])
}

// No path leaves a set of nodes that has the entry, and has both ends of any edge or neither.
proof fn paths_stay_inside(edges: [Edge], entry: Int, path: [Int], nodes: [Size]) {
  require any node in nodes { node == entry }
  require every edge in edges { nodes.has(edge.a) == nodes.has(edge.b) }
  claim if is_path(edges, entry, path) {
    any node in nodes { node == path[path.size - 1] }
  }

  if path.size > 1 {
    paths_stay_inside(edges, entry, path[..path.size - 1], nodes)
  }
}

// A path from the first of some growing nodes to the one at `place`.
spec fn path_to(network: Network, nodes: [Size], place: Int) -> [Int] {
  require network.is_growing(nodes), 0 <= place < nodes.size
  claim is_path(network.edges, nodes[0], result)
  claim result.size <= place + 1 and result[result.size - 1] == nodes[place]
  claim every node in result { 0 <= node < network.links.size }
  decreases place

  node = nodes[place]
  earlier =
    nodes[..place].find_where(other => network.are_neighbors(node, other)) else return [Int(node)]

  path_to(network, nodes, earlier) + [Int(node)]
}

proof fn path_reaches(edges: [Edge], entry: Int, edge: Edge, path: List<Int>) {
  require is_path(edges, entry, path), touches(edge, path[path.size - 1])
  require path.size <= 1 << 48, every node in path { 0 <= node <= 1 << 56 }
  claim can_reach(edges, entry, edge)
}

// An order has both ends of the edges that can be reached from its first node, and no others.
internal proof fn order_is_what_is_reachable(network: Network, nodes: [Size], edge: Edge) {
  require network.is_order(nodes), nodes.size <= 1 << 48, network.edges.has(edge)
  claim can_reach(network.edges, nodes[0], edge) == nodes.has(edge.a)

  prove every other in network.edges { nodes.has(other.a) == nodes.has(other.b) }
  prove every path: List<Int> {
    if is_path(network.edges, nodes[0], path) {
      any node in nodes { node == path[path.size - 1] }
    }
  } by {
    paths_stay_inside(network.edges, nodes[0], path, nodes)
  }

  if nodes.find(edge.a) is some(place) {
    path_reaches(network.edges, nodes[0], edge, path_to(network, nodes, place))
  }
}
