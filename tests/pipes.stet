// A network that a few members can sweep, but that misleads the greedy search.

// `count` pipes of seven edges run from node 0 to node 1, and each has a dead end partway along.
// That takes `2 + 7 * count` nodes. Node 6 is on the first pipe, just past its dead end.
pub fn between_two_nodes(count: Size) -> List<(Int, Int)> {
  var edges = List<(Int, Int)>()
  for pipe in 0..count {
    first = 2 + 6 * pipe
    edges.push((0, first))
    for node in first..first + 5 { edges.push((node, node + 1)) }
    edges.push((first + 5, 1))
  }

  for pipe in 0..count { edges.push((5 + 6 * pipe, 2 + 6 * count + pipe)) }

  edges
}
