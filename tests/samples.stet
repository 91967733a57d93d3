// Networks for the tests and scripts, as lists of edges, and times for them.
import random
import sweep { EdgeTime }

// With so few nodes, generated edges often meet, repeat and loop.
pub const few = 6

pub type FewNodes = Int where 0 <= it < few

pub fn plain(edges: [(FewNodes, FewNodes)]) -> List<(Int, Int)> {
  edges.map(((a, b)) => (Int(a), Int(b)))
}

// Edges between nodes that are drawn at random, so it may have loops and several parts.
pub fn random_edges(node_count: Size, edge_count: Size, seed: u64) -> List<(Int, Int)> {
  var rng = random.new(seed)
  List.filled_by(edge_count, _ => (Int(rng.below(node_count)), Int(rng.below(node_count))))
}

// A tree on the nodes 0..node_count, in which each node hangs from an earlier one.
pub fn tree(node_count: Size, seed: u64) -> List<(Int, Int)> {
  var rng = random.new(seed)
  draw_connected(node_count, node_count - 1, edit rng)
}

// Such a tree, and then edges between any of its nodes, until there are `edge_count` in all.
pub fn draw_connected(
  node_count: Size,
  edge_count: Size,
  edit rng: random.Rng,
) -> List<(Int, Int)> {
  var edges = List.filled_by(node_count - 1, at => (Int(rng.below(at + 1)), at + 1))
  while edges.size < edge_count { edges.push((rng.below(node_count), rng.below(node_count))) }

  edges
}

// Node 0 is joined to each of the others.
pub fn star(node_count: Size) -> List<(Int, Int)> {
  List.filled_by(node_count - 1, at => (0, at + 1))
}

pub fn ring(node_count: Size) -> List<(Int, Int)> {
  List.filled_by(node_count, node => (Int(node), (node + 1) % node_count))
}

// A ring of `size` nodes, each of which has a dead end.
pub fn ring_with_dead_ends(size: Size) -> List<(Int, Int)> {
  ring(size) + List.filled_by(size, node => (Int(node), node + size))
}

// A full binary tree whose root is node 0.
pub fn binary_tree(depth: Size) -> List<(Int, Int)> {
  List.filled_by((2 << depth) - 2, at => (Int(at / 2), at + 1))
}

// Node 0 is a corner, and the nodes are numbered a row at a time.
pub fn grid(width: Size, height: Size) -> List<(Int, Int)> {
  var edges = List<(Int, Int)>()
  for node in 0..width * height {
    if node % width > 0 { edges.push((node - 1, node)) }
    if node >= width { edges.push((node - width, node)) }
  }

  edges
}

// 30 rows of 30 nodes. It has the edges along the rows, and then those down columns 0, 10 and 20.
pub fn town() -> List<(Int, Int)> {
  var edges = List<(Int, Int)>()
  for node in 0..900 {
    if node % 30 > 0 { edges.push((node - 1, node)) }
  }

  for column in [0, 10, 20] {
    for node in column..870 by 30 { edges.push((node, node + 30)) }
  }

  edges
}

// An edge between every two of the `node_count` nodes that start at `first`.
pub fn complete(node_count: Size, first: Int = 0) -> List<(Int, Int)> {
  var edges = List<(Int, Int)>()
  for b in first..first + node_count {
    for a in first..b { edges.push((a, b)) }
  }

  edges
}

// A main line of junctions 0..length, each with a drain to node `length`. Each junction also has
// its own copy of `side`, whose node 0 is the junction.
pub fn main_line(length: Size, side: [(FewNodes, FewNodes)]) -> List<(Int, Int)> {
  var edges = grid(1, length)
  for junction in 0..length {
    names = List.filled_by(few, node => if node == 0 {
      Int(junction)
    } else {
      node * length + junction + 1
    })

    edges.push((junction, length))
    edges.extend(side.map(((a, b)) => (names[a], names[b])))
  }

  edges
}

pub const usual = EdgeTime { clearing: 10, walking: 2 }

// Each edge's times are written (clearing, walking).
pub fn times(written: [(Int, Int)]) -> List<EdgeTime> {
  written.map(((clearing, walking)) => EdgeTime { clearing, walking })
}

// Times that are drawn at random, with none above `longest`.
pub fn random_times(edge_count: Size, longest: Size, seed: u64) -> List<EdgeTime> {
  var rng = random.new(seed)
  List.filled_by(edge_count, _ => {
    clearing = 1 + rng.below(longest)
    EdgeTime { clearing, walking: 1 + rng.below(clearing) }
  })
}
