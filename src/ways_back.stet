// Finds the quickest way to walk from each node to the entry.
import ./limits { add_counts }
import ./network { Network }
import ./times { EdgeTime }

// The first edge of a route from `from`, and the walking time of the whole route.
internal data Way { edge: Size, from: Size, to: Size, time: Int }

fn is_better(a: Way, b: Way) -> Bool { (a.time, a.edge) < (b.time, b.edge) }

// Each node's way with the least time, and of those the lowest edge. The entry has none, and nor
// does a node that it can't reach.
internal fn ways_back(network: Network, times: [EdgeTime], entry: Size) -> List<Way?> {
  proved require every time in times { time.walking > 0 }
  claim terminates
  claim result.size == network.node_count() and lead_to_entry(result, entry)

  var ways: List<Way?> = List.filled(network.node_count(), none), offers = Heap<Way>()
  offer_ways_to(entry, 0, network, times, edit offers)

  // This is Dijkstra's search. Every edge takes some time, so all the ways that tie for a node have
  // been offered before the first of them is taken.
  while offers.pop(is_better) is some(way) {
    invariant ways.size == network.node_count() and lead_to_entry(ways, entry)
    invariant every offer in offers.items() { gets_nearer(ways, entry, offer) }
    decreases (ways.count(known => known is none), offers.size)

    if way.from == entry or ways[way.from] is not none { continue }
    ways[way.from] = way
    offer_ways_to(way.from, way.time, network, times, edit offers)
  }

  ways
}

// Offers each neighbor the way through a node that's `time` from the entry.
fn offer_ways_to(
  node: Size,
  time: Int,
  network: Network,
  times: [EdgeTime],
  edit offers: Heap<Way>,
) {
  for link in network.links[node] {
    total = add_counts(time, times[link.edge].walking)
    offers.push(Way { edge: link.edge, from: link.to, to: node, time: total }, is_better)
  }
}

// The rest is for the proofs, and is never compiled.

spec fn gets_nearer(ways: [Way?], entry: Int, way: Way) -> Bool {
  way.time > 0
    and (way.to == entry
      or (way.to < ways.size and ways[way.to] is some(next) and next.time < way.time))
}

internal spec fn lead_to_entry(ways: [Way?], entry: Int) -> Bool {
  every known in ways {
    if known is some(way) { gets_nearer(ways, entry, way) }
  }
}
