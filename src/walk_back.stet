// Adds the walk back to the entry to a timetable.
part proofs/walk_back

import ./limits { add_counts }
import ./network { Edge, Network }
import ./release { releases }
import ./times { EdgeTime, are_valid }
import ./timed_rules { arrival_time, destination, ends_at_entry, is_legal, is_sound, keeps_moves }
import ./timetable { TimedMove, Timetable }
import ./ways_back { ways_back }

// The sweep has to be clean.
pub fn with_walk_back(network: Network, times: [EdgeTime], take sweep: Timetable) -> Timetable {
  proved require are_valid(network.edges, times)
  proved require is_sound(network.edges, times, sweep, sweep.moves.size)
  claim terminates
  claim result.entry == old sweep.entry and result.team_size == old sweep.team_size
  claim ends_at_entry(result) and keeps_moves(old sweep, result)

  back = moves_back(network, times, sweep)
  spec added = back
  sweep.moves.append(back)

  // The sort has to be stable. At any one start, that leaves the sweep's moves first, as they were,
  // and then the moves back, lowest member first.
  sweep.moves.sort_by_int(move => move.start)
  proof sound_moves_are_in_order(network.edges, times, old sweep, old sweep.moves.size)
  proof everyone_gets_back(old sweep, added, sweep)
  proof sorting_keeps_the_sweep(old sweep, added, sweep)
  sweep
}

// All of one member's moves, and then all of the next one's.
fn moves_back(network: Network, times: [EdgeTime], sweep: Timetable) -> List<TimedMove> {
  proved require are_valid(network.edges, times)
  claim terminates
  claim come_after(sweep, result) and lead_on_to(sweep.entry, result)
  claim every member: Int { is_fetched(sweep, result, member) }

  ways = ways_back(network, times, sweep.entry)
  clear_times = clear_times_of(network, sweep.moves)
  var moves = List<TimedMove>()
  for member, stay in releases(network, sweep) {
    var node = stay.node, now = stay.since
    while node != sweep.entry {
      invariant now >= stay.since and come_after(sweep, moves)
      invariant every earlier in 0..member { is_fetched(sweep, moves, earlier) }
      invariant node == stay.node or any move in moves { move.member == member }
      invariant every move in moves {
        is_not_last(moves, move)
          or move.to == sweep.entry
          or (move.member == member and move.to == node and move.start < now)
      }

      decreases if node != sweep.entry and ways.get(node) is some(some(way)) { way.time } else { 0 }

      way = ways[node] else panic("a member can go back the way that they came")
      start = max(now, clear_times[way.edge] else panic("a sweep clears every reachable edge"))
      end = add_counts(start, times[way.edge].walking)
      moves.push(TimedMove { member, edge: way.edge, from: node, to: way.to, start, end })
      node = way.to
      now = end
    }
  }

  moves
}

// When each edge becomes clear, if it does.
fn clear_times_of(network: Network, moves: [TimedMove]) -> List<Int?> {
  var clear_times: List<Int?> = List.filled(network.edges.size, none)
  for move in moves {
    clear_times[move.edge] = min(clear_times[move.edge] else move.end, move.end)
  }

  clear_times
}
