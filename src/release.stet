// Finds where a clean sweep leaves each member, and when they're free to go.
//
// That's usually when their last move ends. But a guard's job goes on after that, for as long as
// their node is threatened, and the timetable has no move to show it.
import ./network { Network }
import ./spares { Stay }
import ./timed_rules { arrival_time, destination }
import ./timetable { TimedMove, Timetable }

// Each member's last stay, up to the highest member who moves.
internal fn releases(network: Network, sweep: Timetable) -> List<Stay> {
  claim terminates
  claim are_after(sweep, sweep.moves.size, result)

  stops = last_stops(sweep)
  needed_until = guards_needed_until(network, sweep)

  // The first to stop at a node is there whenever any of them is, so the others can all go.
  var guards: List<Size?> = List.filled(network.node_count(), none)
  for member, stop in stops {
    if guards[stop.node] is some(guard) and stops[guard].arrival < stop.arrival { continue }
    guards[stop.node] = member
  }

  List.filled_by(stops.size, member => {
    Stop { node, arrival } = stops[member]
    since = if guards[node] == member { max(arrival, needed_until[node]) } else { arrival }
    Stay { member, node, since }
  })
}

// Where and when a member's last move ends.
type Stop { node: Size, arrival: Int }

fn last_stops(sweep: Timetable) -> List<Stop> {
  claim are_last_stops(sweep, sweep.moves.size, result)

  var stops = List<Stop>()
  for move in sweep.moves {
    stops.grow_to(move.member + 1, Stop { node: sweep.entry, arrival: 0 })
    stops[move.member] = Stop { node: move.to, arrival: move.end }
  }

  stops
}

// A member stands at a node between two of their moves.
type Watch { node: Size, since: Int, until: Int }

// For each node, the time from which it's always either safe, or watched by a member who still has
// a move to make.
fn guards_needed_until(network: Network, sweep: Timetable) -> List<Int> {
  var needed_until = threatened_until(network, sweep.moves)
  var arrivals = List<Int>(), watches = List<Watch>()
  for move in sweep.moves {
    arrivals.grow_to(move.member + 1, 0)
    since = replace(edit arrivals[move.member], move.end)
    if since < min(move.start, needed_until[move.from]) {
      watches.push(Watch { node: move.from, since, until: move.start })
    }
  }

  // This takes them from the latest end to the earliest, so it follows a chain of watches back.
  for watch in reverse watches {
    edit time = needed_until[watch.node]
    if watch.since < time <= watch.until { time = watch.since }
  }

  needed_until
}

// For each node, when the last of the edges that are walked stops threatening it.
fn threatened_until(network: Network, moves: [TimedMove]) -> List<Int> {
  // When each edge stops threatening its ends `a` and `b`.
  var by_edge: List<(Int, Int)?> = List.filled(network.edges.size, none)
  for move in moves {
    ends = network.edges[move.edge]
    at_a = if move.to == ends.a { move.end } else { move.start }
    at_b = if move.to == ends.b { move.end } else { move.start }
    known = by_edge[move.edge] else (at_a, at_b)
    by_edge[move.edge] = (min(known.0, at_a), min(known.1, at_b))
  }

  var by_node = List.filled(network.node_count(), 0)
  for edge, ends in network.edges {
    (at_a, at_b) = by_edge[edge] else continue
    by_node[ends.a] = max(by_node[ends.a], at_a)
    by_node[ends.b] = max(by_node[ends.b], at_b)
  }

  by_node
}

// The rest is for the proofs, and is never compiled.

// Each stay is where the first `done` moves leave a member, and begins no sooner than they get
// there. Members who have no stay haven't moved.
spec fn are_after(sweep: Timetable, done: Int, stays: [Stay]) -> Bool {
  every member: Int {
    node = destination(sweep, done, member)
    arrival = arrival_time(sweep, done, member)
    if 0 <= member < stays.size {
      stays[member].node == node and stays[member].since >= arrival
    } else {
      node == sweep.entry and arrival == 0
    }
  }
}

// Each stop is where and when the first `done` moves leave a member.
spec fn are_last_stops(sweep: Timetable, done: Int, stops: [Stop]) -> Bool {
  every member: Int {
    node = destination(sweep, done, member)
    arrival = arrival_time(sweep, done, member)
    if 0 <= member < stops.size {
      stops[member].node == node and stops[member].arrival == arrival
    } else {
      node == sweep.entry and arrival == 0
    }
  }
}
