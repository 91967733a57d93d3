// A slow and obvious version of the rules, which uses nothing from the package.
//
// Each edge has two halves, so that a member can stand in the middle of it. Half 2e of edge e
// touches the edge's first node, and half 2e + 1 touches its second.

pub data World { positions: List<Int>, is_dirty: List<Bool> }

pub fn World.new(edges: [(Int, Int)], entry: Int, team_size: Size) -> World {
  World { positions: List.filled(team_size, entry), is_dirty: List.filled(2 * edges.size, true) }
}

pub fn World.is_clear(self, edge: Int) -> Bool {
  not @is_dirty[2 * edge] and not @is_dirty[2 * edge + 1]
}

pub fn node_at(edges: [(Int, Int)], half: Int) -> Int {
  if half % 2 == 0 { edges[half / 2].0 } else { edges[half / 2].1 }
}

// The halves that touch a node.
pub fn halves_at(edges: [(Int, Int)], node: Int) -> List<Int> {
  List.filled_by(2 * edges.size, half => Int(half)).filter(half => node_at(edges, half) == node)
}

// Walks a member through `half` and the rest of its edge. Returns whether contamination gained any
// ground on the way.
pub fn World.walk(edit self, edges: [(Int, Int)], member: Int, half: Int) -> Bool {
  @positions[member] = -1
  @is_dirty[half] = false
  leaked_on_the_way = @spread(edges, blocked_edge: half / 2)

  @positions[member] = node_at(edges, half ^ 1)
  @is_dirty[half ^ 1] = false
  leaked_on_arrival = @spread(edges, blocked_edge: none)
  leaked_on_the_way or leaked_on_arrival
}

fn World.spread(edit self, edges: [(Int, Int)], blocked_edge: Int?) -> Bool {
  for from in 0..@is_dirty.size {
    for to in 0..@is_dirty.size {
      if not @is_dirty[from] or @is_dirty[to] { continue }
      node = node_at(edges, from)
      is_open_edge = from / 2 == to / 2 and blocked_edge != some(from / 2)
      is_open_node = node == node_at(edges, to) and not @positions.has(node)
      if is_open_edge or is_open_node {
        @is_dirty[to] = true
        _ = @spread(edges, blocked_edge)
        return true
      }
    }
  }

  false
}

// The reachable edges that aren't clear, lowest first.
pub fn World.dirty_edges(self, edges: [(Int, Int)], entry: Int) -> List<Int> {
  var reached = Set.of([entry])
  for _ in edges {
    for (a, b) in edges {
      if reached.has(a) or reached.has(b) { reached.extend([a, b]) }
    }
  }

  numbers = List.filled_by(edges.size, edge => Int(edge))
  numbers.filter(edge => reached.has(edges[edge].0) and not @is_clear(edge))
}

// Expects a plan to keep every rule. Each move is (member, edge, from, to).
pub fn expect_clean(
  edges: [(Int, Int)],
  entry: Int,
  team_size: Size,
  moves: [(Int, Int, Int, Int)],
) {
  var world = World(edges, entry, team_size)
  for (member, edge, from, to) in moves {
    expect 0 <= member < team_size and world.positions[member] == from
    expect edges[edge] == (from, to) or edges[edge] == (to, from)
    expect not world.walk(
      edges,
      member,
      if edges[edge].0 == from { 2 * edge } else { 2 * edge + 1 },
    )
  }

  expect world.dirty_edges(edges, entry).is_empty()
}

// Whether a team of this size can clear every reachable edge without a leak. It tries every move
// of every member in every situation.
pub fn can_sweep(edges: [(Int, Int)], entry: Int, team_size: Size) -> Bool {
  start = World(edges, entry, team_size)
  goal = start.dirty_edges(edges, entry)
  var waiting: List<World> = [start], seen = Set<World>()
  while waiting.pop() is some(world) {
    if goal.all(edge => world.is_clear(edge)) { return true }
    for member, node in world.positions {
      for half in halves_at(edges, node) {
        var next = copy world
        if next.walk(edges, member, half) { continue }
        next.positions.sort()  // The members are all alike.
        if seen.add(next) { waiting.push(next) }
      }
    }
  }

  false
}
