// Large networks for the scripts, each with its entry.
import random
import sweep { Network }

pub data Shape { node_count: Size, edges: List<(Int, Int)>, entry: Int = 0 }

pub fn Shape.network(self) -> Network { Network(@node_count, @edges) }

// The same network with its nodes and edges in no order, as in an export from a database.
pub fn Shape.shuffled(self) -> Shape {
  var names = List.filled_by(@node_count, node => Int(node)), rng = random.new(1)
  var edges = copy @edges
  rng.shuffle(edit names)
  rng.shuffle(edit edges)
  Shape { ..self, edges: edges.map(((a, b)) => (names[a], names[b])), entry: names[@entry] }
}

// The same network with each edge cut into a line of shorter ones.
pub fn Shape.cut_into(self, pieces: Size) -> Shape {
  var edges = List<(Int, Int)>(), node_count = @node_count
  for (from, to) in @edges {
    var last = from
    for _ in 1..pieces {
      edges.push((last, node_count))
      last = node_count
      node_count += 1
    }

    edges.push((last, to))
  }

  Shape { ..self, node_count, edges }
}

// It's entered at a corner, and the nodes are numbered a row at a time.
pub fn grid(width: Size, height: Size) -> Shape {
  var edges = List<(Int, Int)>()
  for node in 0..width * height {
    if node % width < width - 1 { edges.push((node, node + 1)) }
    if node + width < width * height { edges.push((node, node + width)) }
  }

  Shape { node_count: width * height, edges }
}

// A strip of triangles, whose tips are each joined to two depots, nodes 0 and 1. It's entered
// halfway along.
pub fn strip(count: Size) -> Shape {
  var edges = List<(Int, Int)>()
  for i in 0..count {
    (a, b) = (2 + 2 * i, 3 + 2 * i)
    edges.push((a, b))
    if i + 1 < count { edges.extend([(b, a + 2), (b, b + 2)]) }
    edges.extend([(a, 0), (a, 1)])
  }

  Shape { node_count: 2 + 2 * count, edges, entry: 2 + count }
}

// Rings of loops, each of which leads to the same two depots.
pub fn ring(count: Size) -> Shape {
  var edges = List<(Int, Int)>()
  for i in 0..count {
    (a, b) = (2 + 2 * i, 3 + 2 * i)
    edges.extend([(a, b), (b, b), (b, 3 + 2 * ((i + 2) % count)), (a, 0), (a, 1)])
  }

  Shape { node_count: 2 + 2 * count, edges, entry: 2 }
}

// `count` copies of a small piece that's drawn at random, in a line or a ring. Each is joined to
// the next few, and to the same depots. The entry may have one or two long ways in.
pub fn repeated_piece(count: Size, seed: u64) -> Shape {
  var rng = random.new(seed)
  (size, depot_count, is_ring) = (1 + rng.below(4), rng.below(4), rng.below(3) == 0)

  // A join is a node of the piece, how many pieces ahead it leads, and the node there.
  var joins = List<(Int, Int, Int)>()
  for node in 1..size { joins.push((rng.below(node), 0, node)) }
  joins.push((rng.below(size), 1 + rng.below(2), rng.below(size)))
  for _ in 0..rng.below(4) { joins.push((rng.below(size), rng.below(3), rng.below(size))) }

  tips = List.filled_by(depot_count, _ => rng.below(size))
  var edges = List<(Int, Int)>()
  for piece in 0..count {
    first = depot_count + piece * size
    for (from, ahead, to) in joins {
      if is_ring or piece + ahead < count {
        edges.push((first + from, depot_count + (piece + ahead) % count * size + to))
      }
    }

    for depot, tip in tips { edges.push((first + tip, depot)) }
  }

  entry = [0, depot_count, depot_count + count / 2 * size][rng.below(3)]
  var shape = Shape { node_count: depot_count + count * size, edges, entry }
  if rng.below(2) == 0 {
    shape.entry = shape.node_count
    shape.node_count += 1
    shape.add_way_in(entry, count)
    if rng.below(3) > 0 {
      shape.add_way_in(rng.below(depot_count + size), [1, count][rng.below(2)])
    }
  }

  if rng.below(4) == 0 { shape.shuffled() } else { shape }
}

// Adds a line of new edges from the entry to a node.
pub fn Shape.add_way_in(edit self, node: Int, length: Size) {
  var last = @entry
  for _ in 1..length {
    @edges.push((last, @node_count))
    last = @node_count
    @node_count += 1
  }

  @edges.push((last, node))
}

// A line from node 0, with a dead end at each of its other nodes. A huge team would send a member
// down it for every dead end, so a long one uses up the ration on fetching members.
pub fn comb(length: Size) -> Shape {
  line = List.filled_by(length, i => (Int(i), i + 1))
  teeth = List.filled_by(length, i => (i + 1, length + 1 + i))
  Shape { node_count: 2 * length + 1, edges: line + teeth }
}

// Joins a new node to `from`, and returns it.
pub fn Shape.add_branch(edit self, from: Int) -> Int {
  @edges.push((from, @node_count))
  @node_count += 1
  @node_count - 1
}
