// Large networks for the scripts, each with its entry.
import random
import sweep { Network }

pub data Shape { node_count: Size, edges: List<(Int, Int)>, entry: Int = 0 }

pub fn Shape.network(self) -> Network { Network(@node_count, @edges) }

// The same network with its nodes and edges in no order, as in an export from a database.
pub fn Shape.shuffled(self) -> Shape {
  var names = List.filled_by(@node_count, node => Int(node)), rng = random.new(1)
  var edges = copy @edges
  rng.shuffle(edit names)
  rng.shuffle(edit edges)
  Shape { ..self, edges: edges.map(((a, b)) => (names[a], names[b])), entry: names[@entry] }
}

// The same network with each edge cut into a line of shorter ones.
pub fn Shape.cut_into(self, pieces: Size) -> Shape {
  var edges = List<(Int, Int)>(), node_count = @node_count
  for (from, to) in @edges {
    var last = from
    for _ in 1..pieces {
      edges.push((last, node_count))
      last = node_count
      node_count += 1
    }

    edges.push((last, to))
  }

  Shape { ..self, node_count, edges }
}

// It's entered at a corner, and the nodes are numbered a row at a time.
pub fn grid(width: Size, height: Size) -> Shape {
  var edges = List<(Int, Int)>()
  for node in 0..width * height {
    if node % width < width - 1 { edges.push((node, node + 1)) }
    if node + width < width * height { edges.push((node, node + width)) }
  }

  Shape { node_count: width * height, edges }
}
