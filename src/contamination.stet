// Keeps track of which edges are clear, and of how contamination spreads back into them.
import ./network { Link, Network }

internal type Contamination {
  network: read Network,
  internal readonly is_clear: List<Bool>,
  // How many ends of contaminated edges meet at each node.
  dirty_ends: List<Int>,
  // The edges at each node that were cleared since contamination last passed through it. Spreading
  // looks only at these, so all the leaks of a plan together cost no more than its moves do.
  cleared_links: List<List<Link>>,
}

// At first, every edge is contaminated.
internal fn Contamination.new(network: Network) -> Contamination {
  Contamination {
    network,
    is_clear: List.filled(network.edges.size, false),
    dirty_ends: network.links.map(links => Int(links.size)),
    cleared_links: List.filled(network.node_count(), List<Link>()),
  }
}

// Whether a clear edge meets a contaminated one at this node.
internal fn Contamination.needs_guard(self, node: Size) -> Bool {
  0 < @dirty_ends[node] < @network.links[node].size
}

// Whether contamination can reach `node` behind a member who has stepped from it into `edge`. The
// member blocks that one end of the edge. If it's a loop, its other end is still open.
internal fn Contamination.threatens(self, node: Size, edge: Size) -> Bool {
  blocked_ends = if @is_clear[edge] { 0 } else { 1 }
  @dirty_ends[node] > blocked_ends
}

internal fn Contamination.clear(edit self, edge: Size) {
  if @is_clear[edge] { return }
  ends = @network.edges[edge]
  @is_clear[edge] = true
  @dirty_ends[ends.a] -= 1
  @dirty_ends[ends.b] -= 1
  @cleared_links[ends.a].push(Link { edge, to: ends.b })
  @cleared_links[ends.b].push(Link { edge, to: ends.a })
}

fn Contamination.spoil(edit self, edge: Size) {
  if not @is_clear[edge] { return }
  ends = @network.edges[edge]
  @is_clear[edge] = false
  @dirty_ends[ends.a] += 1
  @dirty_ends[ends.b] += 1
}

// Lets contamination through `node`, while the member who left it is walking along `walked`. It
// follows that member, and spreads until it meets a node where someone stands. Returns the edges
// that were lost, starting with `walked`.
internal fn Contamination.spread(
  edit self,
  node: Size,
  walked: Size,
  headcounts: [Int],
) -> List<Size> {
  // This comes first so that the search doesn't go through the member, who is inside the edge.
  @spoil(walked)

  var lost: List<Size> = [walked], open: List<Size> = [node]
  while open.pop() is some(at) {
    while @cleared_links[at].pop() is some(link) {
      if not @is_clear[link.edge] { continue }
      @spoil(link.edge)
      lost.push(link.edge)
      if headcounts[link.to] == 0 { open.push(link.to) }
    }
  }

  lost
}
