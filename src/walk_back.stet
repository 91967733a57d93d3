// Adds the walk back to the entry to a timetable.
import ./limits { add_counts }
import ./network { Network }
import ./release { releases }
import ./times { EdgeTime }
import ./timetable { TimedMove, Timetable }
import ./ways_back { ways_back }

// The sweep has to be clean.
pub fn with_walk_back(network: Network, times: [EdgeTime], take sweep: Timetable) -> Timetable {
  ways = ways_back(network, times, sweep.entry)
  clear_times = clear_times_of(network, sweep.moves)
  for stay in releases(network, sweep) {
    var node = stay.node, now = stay.since
    while node != sweep.entry {
      way = ways[node] else panic("a member can go back the way that they came")
      start = max(now, clear_times[way.edge] else panic("a sweep clears every reachable edge"))
      end = add_counts(start, times[way.edge].walking)
      sweep.moves.push(TimedMove {
        member: stay.member,
        edge: way.edge,
        from: node,
        to: way.to,
        start,
        end,
      })

      node = way.to
      now = end
    }
  }

  // The sort has to be stable. At any one start, that leaves the sweep's moves first, as they were,
  // and then the moves back, lowest member first.
  sweep.moves.sort_by_int(move => move.start)
  sweep
}

// When each edge becomes clear, if it does.
fn clear_times_of(network: Network, moves: [TimedMove]) -> List<Int?> {
  var clear_times: List<Int?> = List.filled(network.edges.size, none)
  for move in moves {
    clear_times[move.edge] = min(clear_times[move.edge] else move.end, move.end)
  }

  clear_times
}
