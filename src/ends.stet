// Counts the ends of contaminated edges at a node. This is for the proofs, and is never compiled.
import ./network { Edge, degree, ends_at, touches }

// How many ends of the contaminated edges among 0..count meet at the node.
internal spec fn dirty_ends_at(edges: [Edge], is_clear: [Bool], count: Int, node: Int) -> Int {
  require count <= edges.size, count <= is_clear.size
  claim result >= 0
  claim (result > 0) == any edge in 0..count { not is_clear[edge] and touches(edges[edge], node) }

  if count <= 0 { return 0 }
  last = if is_clear[count - 1] { 0 } else { ends_at(edges[count - 1], node) }
  dirty_ends_at(edges, is_clear, count - 1, node) + last
}

internal proof fn one_edge_changes(
  edges: [Edge],
  before: [Bool],
  after: [Bool],
  count: Int,
  node: Int,
  edge: Int,
) {
  require before.size == edges.size, after.size == edges.size, count <= edges.size
  require 0 <= edge < edges.size
  require every other in 0..edges.size { other == edge or after[other] == before[other] }

  spec change = if before[edge] == after[edge] {
    0
  } else if after[edge] {
    -ends_at(edges[edge], node)
  } else {
    ends_at(edges[edge], node)
  }

  claim dirty_ends_at(edges, after, count, node)
    == dirty_ends_at(edges, before, count, node) + if edge < count { change } else { 0 }

  if count > 0 {
    one_edge_changes(edges, before, after, count - 1, node, edge)
  }
}

// A node has fewer contaminated ends than it has ends just when one of its edges is clear.
internal proof fn some_end_is_clear(edges: [Edge], is_clear: [Bool], count: Int, node: Int) {
  require 0 <= count <= edges.size, count <= is_clear.size
  claim dirty_ends_at(edges, is_clear, count, node) <= degree(edges[..count], node)
  claim (dirty_ends_at(edges, is_clear, count, node) < degree(edges[..count], node))
    == any edge in 0..count { is_clear[edge] and touches(edges[edge], node) }

  if count > 0 { some_end_is_clear(edges, is_clear, count - 1, node) }
}
