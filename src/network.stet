// The network that's to be swept: an undirected graph whose nodes and edges are numbered from 0.

// The two nodes that an edge joins. They're the same node if the edge is a loop.
pub data Edge { a: Size, b: Size }

pub fn Edge.joins(self, from: Int, to: Int) -> Bool {
  (@a == from and @b == to) or (@a == to and @b == from)
}

// An edge as it's seen from one of its ends.
internal data Link { edge: Size, to: Size }

pub type Network {
  pub readonly edges: List<Edge>,
  // The edges at each node. A loop is there twice, once for each of its ends.
  internal readonly links: List<List<Link>>,
}
  claim every edge in @edges { edge.a < @links.size and edge.b < @links.size }
  claim lists_both_ends(@edges, @links)

pub data NoSuchNode { node: Int }

NoSuchNode is Shown {
  fn text(self) -> Text { "the network has no node {@node}" }
}

// Builds a network whose nodes are 0..node_count. An edge's number is its position in `edges`.
// Loops are allowed, and so are several edges between the same two nodes.
pub fn Network.new(node_count: Size, edges: [(Int, Int)]) -> Network fails NoSuchNode {
  claim succeeds == every ends in edges { 0 <= ends.0 < node_count and 0 <= ends.1 < node_count }
  claim if succeeds {
    result.node_count() == node_count and result.edges.size == edges.size
  }

  claim if succeeds {
    every at, edge in result.edges { edge.a == edges[at].0 and edge.b == edges[at].1 }
  }

  var checked = List<Edge>(), links = List.filled(node_count, List<Link>())
  for edge, (a, b) in edges {
    if not 0 <= a < node_count { fail NoSuchNode { node: a } }
    if not 0 <= b < node_count { fail NoSuchNode { node: b } }
    checked.push(Edge { a, b })
    links[a].push(Link { edge, to: b })
    links[b].push(Link { edge, to: a })
  }

  Network { edges: checked, links }
}

pub fn Network.node_count(self) -> Size { @links.size }

// Returns the nodes that can be reached from the entry, nearest first, starting with the entry.
pub fn Network.reachable_nodes(self, entry: Int) -> List<Size> fails NoSuchNode {
  claim succeeds == (0 <= entry < @node_count())
  claim if succeeds { result.has(entry) }
  claim if succeeds {
    every edge in @edges { result.has(edge.a) == result.has(edge.b) }
  }

  if not 0 <= entry < @node_count() { fail NoSuchNode { node: entry } }

  var is_found = List.filled(@node_count(), false), found: List<Size> = [entry], done = 0
  is_found[entry] = true
  while done < found.size {
    invariant every node in 0..is_found.size {
      if is_found[node] { found.has(node) }
    }

    invariant every at in 0..done {
      every link in @links[found[at]] { found.has(link.to) }
    }

    node = found[done]
    for link in @links[node] {
      invariant every other in found { other < is_found.size and is_found[other] }

      if not is_found[link.to] {
        is_found[link.to] = true
        found.push(link.to)
      }
    }

    done += 1
  }

  found
}

// Returns the edges that can be reached from the entry, lowest first.
pub fn Network.reachable_edges(self, entry: Int) -> List<Size> fails NoSuchNode {
  claim succeeds == (0 <= entry < @node_count())
  claim if succeeds {
    every number, edge in @edges {
      if can_reach(@edges, entry, edge) { result.has(number) }
    }
  }

  nodes = @reachable_nodes(entry)
  var is_reachable = List.filled(@node_count(), false), found = List<Size>()
  for done, node in nodes {
    invariant every at in 0..done { nodes[at] < is_reachable.size and is_reachable[nodes[at]] }

    is_reachable[node] = true
  }

  for number, edge in @edges {
    invariant every at in 0..number {
      if nodes.has(@edges[at].a) { found.has(at) }
    }

    if is_reachable[edge.a] { found.push(number) }
  }

  prove every path: List<Int> {
    if is_path(@edges, entry, path) {
      any node in nodes { node == path[path.size - 1] }
    }
  } by {
    paths_stay_inside(@edges, entry, path, nodes)
  }

  found
}

// The claims are written in terms of these definitions, which are never compiled.

spec fn lists_both_ends(edges: [Edge], links: [List<Link>]) -> Bool {
  every edge in edges {
    edge.a < links.size
      and edge.b < links.size
      and (any link in links[edge.a] { link.to == edge.b })
      and (any link in links[edge.b] { link.to == edge.a })
  }
}

pub spec fn touches(edge: Edge, node: Int) -> Bool { edge.a == node or edge.b == node }

pub spec fn has_ends(edge: Edge, one: Int, other: Int) -> Bool {
  (edge.a == one and edge.b == other) or (edge.b == one and edge.a == other)
}

// Whether these nodes start at the entry, and each is joined to the one before it.
pub spec fn is_path(edges: [Edge], entry: Int, path: [Int]) -> Bool {
  path.size > 0 and path[0] == entry and every at in 1..path.size {
    any edge in edges { has_ends(edge, path[at - 1], path[at]) }
  }
}

pub spec fn can_reach(edges: [Edge], entry: Int, edge: Edge) -> Bool {
  any path: List<Int> {
    is_path(edges, entry, path) and touches(edge, path[path.size - 1])
  }
}

// No path leaves a set of nodes that has the entry, and has both ends of any edge or neither.
proof fn paths_stay_inside(edges: [Edge], entry: Int, path: [Int], nodes: [Size]) {
  require any node in nodes { node == entry }
  require every edge in edges { nodes.has(edge.a) == nodes.has(edge.b) }
  claim if is_path(edges, entry, path) {
    any node in nodes { node == path[path.size - 1] }
  }

  if path.size > 1 {
    paths_stay_inside(edges, entry, path[..path.size - 1], nodes)
  }
}
