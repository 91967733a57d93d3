// Networks for the tests, as lists of edges.
import random

// With so few nodes, generated edges often meet, repeat and loop.
pub const few = 6

pub type FewNodes = Int where 0 <= it < few

pub fn plain(edges: [(FewNodes, FewNodes)]) -> List<(Int, Int)> {
  edges.map(((a, b)) => (Int(a), Int(b)))
}

// Edges between nodes that are drawn at random, so it may have loops and several parts.
pub fn tangle(node_count: Size, edge_count: Size, seed: u64) -> List<(Int, Int)> {
  var rng = random.new(seed)
  List.filled_by(edge_count, _ => (Int(rng.below(node_count)), Int(rng.below(node_count))))
}
