// Finds the quickest way to walk from each node to the entry.
import ./limits { add_counts }
import ./network { Network }
import ./times { EdgeTime }

// The first edge of a route from `from`, and the walking time of the whole route.
internal data Way { edge: Size, from: Size, to: Size, time: Int }

fn is_better(a: Way, b: Way) -> Bool { (a.time, a.edge) < (b.time, b.edge) }

// Each node's way with the least time, and of those the lowest edge. The entry has none, and nor
// does a node that it can't reach.
internal fn ways_back(network: Network, times: [EdgeTime], entry: Size) -> List<Way?> {
  var ways: List<Way?> = List.filled(network.node_count(), none), offers = Heap<Way>()
  offer_ways_to(entry, 0, network, times, edit offers)

  // This is Dijkstra's search. Every edge takes some time, so all the ways that tie for a node have
  // been offered before the first of them is taken.
  while offers.pop(is_better) is some(way) {
    if way.from == entry or ways[way.from] is not none { continue }
    ways[way.from] = way
    offer_ways_to(way.from, way.time, network, times, edit offers)
  }

  ways
}

// Offers each neighbor the way through a node that's `time` from the entry.
fn offer_ways_to(
  node: Size,
  time: Int,
  network: Network,
  times: [EdgeTime],
  edit offers: Heap<Way>,
) {
  for link in network.links[node] {
    total = add_counts(time, times[link.edge].walking)
    offers.push(Way { edge: link.edge, from: link.to, to: node, time: total }, is_better)
  }
}
