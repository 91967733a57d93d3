// Large networks for the scripts, each with its entry.
import random
import sweep { Network }

pub data Shape { node_count: Size, edges: List<(Int, Int)>, entry: Int = 0 }

pub fn Shape.network(self) -> Network { Network(@node_count, @edges) }

// The same network with its nodes and edges in no order, as in an export from a database.
pub fn Shape.shuffled(self) -> Shape {
  var names = List.filled_by(@node_count, node => Int(node)), rng = random.new(1)
  var edges = copy @edges
  rng.shuffle(edit names)
  rng.shuffle(edit edges)
  Shape { ..self, edges: edges.map(((a, b)) => (names[a], names[b])), entry: names[@entry] }
}

// The same network with each edge cut into a line of shorter ones.
pub fn Shape.cut_into(self, pieces: Size) -> Shape {
  var edges = List<(Int, Int)>(), node_count = @node_count
  for (from, to) in @edges {
    var last = from
    for _ in 1..pieces {
      edges.push((last, node_count))
      last = node_count
      node_count += 1
    }

    edges.push((last, to))
  }

  Shape { ..self, node_count, edges }
}

// It's entered at a corner, and the nodes are numbered a row at a time.
pub fn grid(width: Size, height: Size) -> Shape {
  var edges = List<(Int, Int)>()
  for node in 0..width * height {
    if node % width < width - 1 { edges.push((node, node + 1)) }
    if node + width < width * height { edges.push((node, node + width)) }
  }

  Shape { node_count: width * height, edges }
}

// A strip of triangles, whose tips are each joined to two depots, nodes 0 and 1. It's entered
// halfway along.
pub fn strip(count: Size) -> Shape {
  var edges = List<(Int, Int)>()
  for i in 0..count {
    (a, b) = (2 + 2 * i, 3 + 2 * i)
    edges.push((a, b))
    if i + 1 < count { edges.extend([(b, a + 2), (b, b + 2)]) }
    edges.extend([(a, 0), (a, 1)])
  }

  Shape { node_count: 2 + 2 * count, edges, entry: 2 + count }
}

// Rings of loops, each of which leads to the same two depots.
pub fn ring(count: Size) -> Shape {
  var edges = List<(Int, Int)>()
  for i in 0..count {
    (a, b) = (2 + 2 * i, 3 + 2 * i)
    edges.extend([(a, b), (b, b), (b, 3 + 2 * ((i + 2) % count)), (a, 0), (a, 1)])
  }

  Shape { node_count: 2 + 2 * count, edges, entry: 2 }
}
