// Networks for the tests and scripts that come with their own node count and entry.
import random
import sweep { Network }
import ./samples

pub data Shape { node_count: Size, edges: List<(Int, Int)>, entry: Int = 0 }

pub fn Shape.network(self) -> Network { Network(@node_count, @edges) }

// The same network with its nodes and edges in no order, as in an export from a database.
pub fn Shape.shuffled(self) -> Shape {
  var names = List.filled_by(@node_count, node => Int(node)), rng = random.new(1)
  var edges = copy @edges
  rng.shuffle(edit names)
  rng.shuffle(edit edges)
  Shape { ..self, edges: edges.map(((a, b)) => (names[a], names[b])), entry: names[@entry] }
}

// The same network with its nodes numbered from the other end.
pub fn Shape.mirrored(self) -> Shape {
  last = @node_count - 1
  Shape { ..self, edges: @edges.map(((a, b)) => (last - a, last - b)), entry: last - @entry }
}

// The same network with each edge cut into a line of shorter ones.
pub fn Shape.cut_into(self, pieces: Size) -> Shape {
  var cut = Shape { ..self, edges: [] }
  for (from, to) in @edges { cut.join_by_line(from, to, pieces) }

  cut
}

// Joins a new node to `from`, and returns it.
pub fn Shape.add_branch(edit self, from: Int) -> Int {
  @edges.push((from, @node_count))
  @node_count += 1
  @node_count - 1
}

// Adds a line of new edges and nodes, and returns its far end.
pub fn Shape.add_line(edit self, from: Int, length: Int) -> Int {
  var end = from
  for _ in 0..length { end = @add_branch(end) }
  end
}

fn Shape.join_by_line(edit self, from: Int, to: Int, length: Size) {
  last = @add_line(from, length - 1)
  @edges.push((last, to))
}

// `samples.grid`, with its edges in order of their lower node. It's entered at a corner.
pub fn sorted_grid(width: Size, height: Size) -> Shape {
  Shape { node_count: width * height, edges: samples.grid(width, height).sorted() }
}

// A strip of triangles, whose tips are each joined to two depots, nodes 0 and 1. It's entered
// halfway along.
pub fn strip(count: Size) -> Shape {
  var edges = List<(Int, Int)>()
  for i in 0..count {
    (a, b) = (2 + 2 * i, 3 + 2 * i)
    edges.push((a, b))
    if i + 1 < count { edges.extend([(b, a + 2), (b, b + 2)]) }
    edges.extend([(a, 0), (a, 1)])
  }

  Shape { node_count: 2 + 2 * count, edges, entry: 2 + count }
}

// Rings of loops, each of which leads to the same two depots.
pub fn ring_of_loops(count: Size) -> Shape {
  var edges = List<(Int, Int)>()
  for i in 0..count {
    (a, b) = (2 + 2 * i, 3 + 2 * i)
    edges.extend([(a, b), (b, b), (b, 3 + 2 * ((i + 2) % count)), (a, 0), (a, 1)])
  }

  Shape { node_count: 2 + 2 * count, edges, entry: 2 }
}

// `count` copies of a small piece that's drawn at random, in a line or a ring. Each is joined to
// the next few, and to the same depots. The entry may have one or two long ways in.
pub fn repeated_piece(count: Size, seed: u64) -> Shape {
  var rng = random.new(seed)
  (size, depot_count, is_ring) = (1 + rng.below(4), rng.below(4), rng.below(3) == 0)

  // A join is a node of the piece, how many pieces ahead it leads, and the node there.
  var joins = List<(Int, Int, Int)>()
  for node in 1..size { joins.push((rng.below(node), 0, node)) }
  joins.push((rng.below(size), 1 + rng.below(2), rng.below(size)))
  for _ in 0..rng.below(4) { joins.push((rng.below(size), rng.below(3), rng.below(size))) }

  tips = List.filled_by(depot_count, _ => rng.below(size))
  var edges = List<(Int, Int)>()
  for piece in 0..count {
    first = depot_count + piece * size
    for (from, ahead, to) in joins {
      if is_ring or piece + ahead < count {
        edges.push((first + from, depot_count + (piece + ahead) % count * size + to))
      }
    }

    for depot, tip in tips { edges.push((first + tip, depot)) }
  }

  entry = [0, depot_count, depot_count + count / 2 * size][rng.below(3)]
  var shape = Shape { node_count: depot_count + count * size, edges, entry }
  if rng.below(2) == 0 {
    shape.entry = shape.node_count
    shape.node_count += 1
    shape.join_by_line(shape.entry, entry, count)
    if rng.below(3) > 0 {
      shape.join_by_line(shape.entry, rng.below(depot_count + size), [1, count][rng.below(2)])
    }
  }

  if rng.below(4) == 0 { shape.shuffled() } else { shape }
}

// A line from node 0, with a dead end at each of its other nodes. A huge team would send a member
// down it for every dead end, so a long one uses up the ration on fetching members.
pub fn comb(length: Size) -> Shape {
  line = List.filled_by(length, i => (Int(i), i + 1))
  teeth = List.filled_by(length, i => (i + 1, length + 1 + i))
  Shape { node_count: 2 * length + 1, edges: line + teeth }
}

// A network whose smallest team is known, but takes a long search to find.
//
// The entry leads to a side room, and through `decoys` nodes to a hall. Both rooms have an edge
// between every two of their nodes, so each takes a member for every node. The hall takes the whole
// team, and the side room all but the entry's guard.
//
// So the side room has to come first. Any decoy that's entered before it ties up a guard, but the
// search only learns that by trying the decoys in every combination. Whichever end of the numbers a
// search starts from, either this or its `mirrored` form has it try the side room last.
pub fn haystack(team_size: Size, decoys: Size) -> Shape {
  require team_size >= 5

  (side_room, hall, first_decoy) = (1, team_size, 2 * team_size)
  var edges: List<(Int, Int)> = [(0, side_room)]
  edges.append(samples.complete(team_size - 1, first: side_room))
  edges.append(samples.complete(team_size, first: hall))
  for decoy in first_decoy..first_decoy + decoys {
    edges.extend([(0, decoy), (decoy, hall), (decoy, hall + 1)])
  }

  Shape { node_count: first_decoy + decoys, edges }
}
