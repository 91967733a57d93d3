// Keeps track of which edges are clear, and of how contamination spreads back into them.
import ./ends { dirty_ends_at, one_edge_changes }
import ./network { Link, Network, touches }

internal type Contamination {
  internal readonly network: read Network,
  internal readonly is_clear: List<Bool>,
  // How many ends of contaminated edges meet at each node.
  dirty_ends: List<Int>,
  // The edges at each node that were cleared since contamination last passed through it. Spreading
  // looks only at these, so all the leaks of a plan together cost no more than its moves do.
  cleared_links: List<List<Link>>,
}
  claim @is_clear.size == @network.edges.size and @dirty_ends.size == @network.links.size
  claim every node, count in @dirty_ends {
    count == dirty_ends_at(@network.edges, @is_clear, @is_clear.size, node)
  }
  claim @cleared_links.size == @network.links.size and every links in @cleared_links {
    every link in links {
      link.edge < @network.edges.size and link.to < @network.links.size
    }
  }

// At first, every edge is contaminated.
internal fn Contamination.new(network: Network) -> Contamination {
  claim identical(result.network, network) and every is_clear in result.is_clear { not is_clear }

  is_clear = List.filled(network.edges.size, false)
  var dirty_ends = List.filled(network.node_count(), 0)
  for done, edge in network.edges {
    invariant every node, count in dirty_ends {
      count == dirty_ends_at(network.edges, is_clear, done, node)
    }

    dirty_ends[edge.a] += 1
    dirty_ends[edge.b] += 1
  }

  cleared_links = List.filled(network.node_count(), List<Link>())
  Contamination { network, is_clear, dirty_ends, cleared_links }
}

// Whether a clear edge meets a contaminated one at this node, or contamination would follow the
// last member out of it whichever way they went.
internal fn Contamination.needs_guard(self, node: Size, is_occupied: Bool) -> Bool {
  0 < @dirty_ends[node] < @network.links[node].size or (is_occupied and @dirty_ends[node] >= 2)
}

// Whether contamination can reach `node` behind a member who has stepped from it into `edge`. The
// member blocks that one end of the edge. If it's a loop, its other end is still open.
internal fn Contamination.threatens(self, node: Size, edge: Size) -> Bool {
  require edge < @is_clear.size, node < @dirty_ends.size
  claim if touches(@network.edges[edge], node) {
    result == any other, ends in @network.edges {
      not @is_clear[other] and touches(ends, node) and (other != edge or ends.a == ends.b)
    }
  }

  blocked_ends = if @is_clear[edge] { 0 } else { 1 }
  @dirty_ends[node] > blocked_ends
}

internal fn Contamination.clear(edit self, edge: Size) {
  proved require edge < @is_clear.size
  claim identical(@network, old @network) and @is_clear == (old @is_clear).with_item_at(edge, true)

  if @is_clear[edge] { return }
  @set_clear(edge, true)
  ends = @network.edges[edge]
  @cleared_links[ends.a].push(Link { edge, to: ends.b })
  @cleared_links[ends.b].push(Link { edge, to: ends.a })
}

fn Contamination.set_clear(edit self, edge: Size, is_clear: Bool) {
  proved require edge < @is_clear.size
  claim never panics
  claim identical(@network, old @network)
    and @is_clear == (old @is_clear).with_item_at(edge, is_clear)

  spec before = @is_clear
  change = Int(@is_clear[edge]) - Int(is_clear)
  ends = @network.edges[edge]
  @is_clear[edge] = is_clear
  @dirty_ends[ends.a] += change
  @dirty_ends[ends.b] += change
  prove every node, count in @dirty_ends {
    count == dirty_ends_at(@network.edges, @is_clear, @is_clear.size, node)
  } by {
    one_edge_changes(@network.edges, before, @is_clear, before.size, node, edge)
  }
}

// Lets contamination through `node`, while the member who left it is walking along `walked`. It
// follows that member, and spreads until it meets another node where someone stands. Returns the
// edges that were lost, starting with `walked`.
internal fn Contamination.spread(
  edit self,
  node: Size,
  walked: Size,
  headcounts: [Int],
) -> List<Size> {
  proved require node < @dirty_ends.size, walked < @is_clear.size
  proved require headcounts.size == @dirty_ends.size
  claim never panics
  claim terminates
  claim identical(@network, old @network)

  // This comes first so that the search doesn't go through the member, who is inside the edge.
  @set_clear(walked, false)

  var lost: List<Size> = [walked], open: List<Size> = [node]
  while open.pop() is some(at) {
    invariant every waiting in open { waiting < @dirty_ends.size }
    decreases open.size + @is_clear.count_of(true)

    spec work_left = open.size + @is_clear.count_of(true)
    while @cleared_links[at].pop() is some(link) {
      invariant open.size + @is_clear.count_of(true) <= work_left
      decreases @cleared_links[at].size

      if not @is_clear[link.edge] { continue }
      @set_clear(link.edge, false)
      lost.push(link.edge)
      if headcounts[link.to] == 0 { open.push(link.to) }
    }
  }

  lost
}
