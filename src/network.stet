// The network that's to be swept: an undirected graph whose nodes and edges are numbered from 0.
part proofs/network

// The two nodes that an edge joins. They're the same node if the edge is a loop.
pub data Edge { a: Size, b: Size }

pub fn Edge.joins(self, from: Int, to: Int) -> Bool {
  (@a == from and @b == to) or (@a == to and @b == from)
}

// An edge as it's seen from one of its ends.
internal data Link { edge: Size, to: Size }

// A walk along an edge from one end to the other. A route is a list of these, over clear edges.
internal data Step { edge: Size, from: Size, to: Size }

pub type Network {
  pub readonly edges: List<Edge>,
  // The edges at each node. A loop is there twice, once for each of its ends.
  internal readonly links: List<List<Link>>,
}
  claim every edge in @edges { edge.a < @links.size and edge.b < @links.size }
  claim lists_both_ends(@edges, @links)
  claim lists_only_edges(@edges, @links)
  claim every node, links in @links { links.size == degree(@edges, node) }

pub data NoSuchNode { node: Int }

NoSuchNode is Shown {
  fn text(self) -> Text { "the network has no node {@node}" }
}

// Builds a network whose nodes are 0..node_count. An edge's number is its position in `edges`.
// Loops are allowed, and so are several edges between the same two nodes.
pub fn Network.new(node_count: Size, edges: [(Int, Int)]) -> Network fails NoSuchNode {
  claim never panics
  claim terminates
  claim succeeds == every ends in edges { 0 <= ends.0 < node_count and 0 <= ends.1 < node_count }
  claim if succeeds {
    result.node_count() == node_count and result.edges.size == edges.size
  }

  claim if succeeds {
    every at, edge in result.edges { edge.a == edges[at].0 and edge.b == edges[at].1 }
  }

  var checked = List<Edge>(), links = List.filled(node_count, List<Link>())
  for edge, (a, b) in edges {
    invariant checked.size == edge and links.size == node_count

    if not 0 <= a < node_count { fail NoSuchNode { node: a } }
    if not 0 <= b < node_count { fail NoSuchNode { node: b } }
    checked.push(Edge { a, b })
    links[a].push(Link { edge, to: b })
    links[b].push(Link { edge, to: a })
  }

  Network { edges: checked, links }
}

pub fn Network.node_count(self) -> Size { @links.size }

// The same network, with node `names[place]` as node `place`. `places` goes the other way. The
// links are laid out in memory in the new order.
internal fn Network.renumbered(self, names: [Size], places: [Size]) -> Network {
  proved require names.size == @links.size, are_inverse(names, places)
  claim never panics
  claim terminates
  claim result.links.size == @links.size and is_renumbered(@edges, result.edges, places)

  edges = @edges.map(edge => Edge { a: places[edge.a], b: places[edge.b] })
  links = names.map(name => @links[name].map(link => Link { ..link, to: places[link.to] }))
  Network { edges, links }
}

// Returns the nodes that can be reached from the entry, nearest first, starting with the entry.
pub fn Network.reachable_nodes(self, entry: Int) -> List<Size> fails NoSuchNode {
  claim never panics
  claim terminates
  claim succeeds == (0 <= entry < @node_count())
  claim if succeeds {
    @is_order(result) and result[0] == entry and result.size <= @node_count()
  }

  if not 0 <= entry < @node_count() { fail NoSuchNode { node: entry } }

  var is_found = List.filled(@node_count(), false), found: List<Size> = [entry], done = 0
  is_found[entry] = true
  while done < found.size {
    decreases @node_count() - done

    proof distinct_numbers_are_few(found, @node_count())
    node = found[done]
    for seen, link in @links[node] {
      invariant @is_growing(found) and found[0] == entry and marks_just(is_found, found)
      invariant done < found.size and found[done] == node
      invariant every at in 0..seen { is_found[@links[node][at].to] }
      invariant every at in 0..done {
        every other in @links[found[at]] { is_found[other.to] }
      }

      if not is_found[link.to] {
        proof grows_by_a_neighbor(self, found, done, link.to)
        is_found[link.to] = true
        found.push(link.to)
      }
    }

    done += 1
  }

  found
}

// Returns the edges that can be reached from the entry, lowest first.
pub fn Network.reachable_edges(self, entry: Int) -> List<Size> fails NoSuchNode {
  claim succeeds == (0 <= entry < @node_count())
  claim if succeeds {
    every number, edge in @edges { result.has(number) == can_reach(@edges, entry, edge) }
  }

  claim if succeeds {
    result.size <= @edges.size
      and is_rising(result)
      and every number in result { number < @edges.size }
  }

  nodes = @reachable_nodes(entry)
  var is_reachable = List.filled(@node_count(), false), found = List<Size>()
  for done, node in nodes {
    invariant marks_just(is_reachable, nodes[..done])

    is_reachable[node] = true
  }

  for number, edge in @edges {
    invariant is_rising(found) and every earlier in found { earlier < number }
    invariant every at in 0..number { found.has(at) == is_reachable[@edges[at].a] }

    if is_reachable[edge.a] { found.push(number) }
  }

  prove every edge in @edges { can_reach(@edges, entry, edge) == nodes.has(edge.a) } by {
    order_is_what_is_reachable(self, nodes, edge)
  }

  found
}

// The claims are written in terms of these definitions, which are never compiled.

spec fn lists_both_ends(edges: [Edge], links: [List<Link>]) -> Bool {
  every number, edge in edges {
    edge.a < links.size
      and edge.b < links.size
      and (any link in links[edge.a] { link.edge == number and link.to == edge.b })
      and (any link in links[edge.b] { link.edge == number and link.to == edge.a })
  }
}

spec fn lists_only_edges(edges: [Edge], links: [List<Link>]) -> Bool {
  every node in 0..links.size {
    every link in links[node] {
      link.edge < edges.size and link.to < links.size and has_ends(edges[link.edge], node, link.to)
    }
  }
}

internal spec fn ends_at(edge: Edge, node: Int) -> Int { Int(edge.a == node) + Int(edge.b == node) }

internal spec fn degree(edges: [Edge], node: Int) -> Int { edges.sum(edge => ends_at(edge, node)) }

pub spec fn touches(edge: Edge, node: Int) -> Bool { edge.a == node or edge.b == node }

pub spec fn has_ends(edge: Edge, one: Int, other: Int) -> Bool {
  (edge.a == one and edge.b == other) or (edge.b == one and edge.a == other)
}

internal spec fn Network.has_step(self, step: Step) -> Bool {
  step.edge < @edges.size
    and step.from < @links.size
    and step.to < @links.size
    and has_ends(@edges[step.edge], step.from, step.to)
}

// Whether these nodes start at the entry, and each is joined to the one before it.
pub spec fn is_path(edges: [Edge], entry: Int, path: [Int]) -> Bool {
  path.size > 0 and path[0] == entry and every at in 1..path.size {
    any edge in edges { has_ends(edge, path[at - 1], path[at]) }
  }
}

pub spec fn can_reach(edges: [Edge], entry: Int, edge: Edge) -> Bool {
  any path: List<Int> {
    is_path(edges, entry, path) and touches(edge, path[path.size - 1])
  }
}

internal spec fn Network.are_neighbors(self, one: Int, other: Int) -> Bool {
  0 <= one < @links.size and any link in @links[one] { link.to == other }
}

// Whether these are distinct nodes, and each but the first is a neighbor of an earlier one.
internal spec fn Network.is_growing(self, nodes: [Size]) -> Bool {
  nodes.size > 0
    and (every node in nodes { node < @links.size })
    and is_distinct(nodes)
    and every place in 1..nodes.size {
      any earlier in 0..place { @are_neighbors(nodes[place], nodes[earlier]) }
    }
}

// Whether these nodes grow from the first until they have every node that it can reach.
internal spec fn Network.is_order(self, nodes: [Size]) -> Bool {
  @is_growing(nodes) and every node in nodes {
    every link in @links[node] { nodes.has(link.to) }
  }
}

internal spec fn is_distinct(numbers: [Size]) -> Bool {
  every j in 0..numbers.size {
    every i in 0..j { numbers[i] != numbers[j] }
  }
}

pub spec fn is_rising(numbers: [Size]) -> Bool {
  every j in 0..numbers.size {
    every i in 0..j { numbers[i] < numbers[j] }
  }
}

// Whether the flags that are set are those of these numbers.
internal spec fn marks_just(flags: [Bool], numbers: [Size]) -> Bool {
  (every number in numbers { number < flags.size and flags[number] })
    and every at in 0..flags.size {
      if flags[at] {
        any number in numbers { number == at }
      }
    }
}

// Each list has the numbers below its size in some order, and undoes the other.
internal spec fn are_inverse(one: [Size], other: [Size]) -> Bool {
  one.size == other.size
    and (every at, number in one { number < other.size and other[number] == at })
    and every at, number in other { number < one.size and one[number] == at }
}

// Whether `after` has the same edges, with `numbers[node]` in place of each node.
internal spec fn is_renumbered(before: [Edge], after: [Edge], numbers: [Size]) -> Bool {
  after.size == before.size and every at, edge in before {
    edge.a < numbers.size
      and edge.b < numbers.size
      and after[at].a == numbers[edge.a]
      and after[at].b == numbers[edge.b]
  }
}
