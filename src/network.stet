// The network that's to be swept: an undirected graph whose nodes and edges are numbered from 0.

// The two nodes that an edge joins. They're the same node if the edge is a loop.
pub data Edge { a: Size, b: Size }

pub fn Edge.joins(self, from: Int, to: Int) -> Bool {
  (@a == from and @b == to) or (@a == to and @b == from)
}

// An edge as it's seen from one of its ends.
internal data Link { edge: Size, to: Size }

pub type Network {
  pub readonly edges: List<Edge>,
  // The edges at each node. A loop is there twice, once for each of its ends.
  internal readonly links: List<List<Link>>,
}

pub data NoSuchNode { node: Int }

NoSuchNode is Shown {
  fn text(self) -> Text { "the network has no node {@node}" }
}

// Builds a network whose nodes are 0..node_count. An edge's number is its position in `edges`.
// Loops are allowed, and so are several edges between the same two nodes.
pub fn Network.new(node_count: Size, edges: [(Int, Int)]) -> Network fails NoSuchNode {
  var checked = List<Edge>(), links = List.filled(node_count, List<Link>())
  for edge, (a, b) in edges {
    if not 0 <= a < node_count { fail NoSuchNode { node: a } }
    if not 0 <= b < node_count { fail NoSuchNode { node: b } }
    checked.push(Edge { a, b })
    links[a].push(Link { edge, to: b })
    links[b].push(Link { edge, to: a })
  }

  Network { edges: checked, links }
}

pub fn Network.node_count(self) -> Size { @links.size }

// Returns the nodes that can be reached from the entry, nearest first, starting with the entry.
pub fn Network.reachable_nodes(self, entry: Int) -> List<Size> fails NoSuchNode {
  if not 0 <= entry < @node_count() { fail NoSuchNode { node: entry } }

  var is_found = List.filled(@node_count(), false), found: List<Size> = [entry], done = 0
  is_found[entry] = true
  while done < found.size {
    for link in @links[found[done]] {
      if not is_found[link.to] {
        is_found[link.to] = true
        found.push(link.to)
      }
    }

    done += 1
  }

  found
}

// Returns the edges that can be reached from the entry, lowest first.
pub fn Network.reachable_edges(self, entry: Int) -> List<Size> fails NoSuchNode {
  var is_reachable = List.filled(@node_count(), false), found = List<Size>()
  for node in @reachable_nodes(entry) { is_reachable[node] = true }
  for number, edge in @edges {
    if is_reachable[edge.a] { found.push(number) }
  }

  found
}
