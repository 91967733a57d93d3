// Sends members round slow edges in a timetable that's already written. An edge can be cleared
// early though it was handed out late, so only now is every way round known.
import ./detours { Detours }
import ./front { Crossing }
import ./network { Network, Step }
import ./openings { Openings }
import ./times { EdgeTime }
import ./timetable { TimedMove }

// The moves have to be in trips, each of which is one member's way to an edge and then the move
// that clears it. They're returned in order of start.
pub fn with_ways_round(
  network: Network,
  times: [EdgeTime],
  take moves: List<TimedMove>,
) -> List<TimedMove> {
  claim terminates
  claim every move in result {
    any before in old moves { move.end <= before.end }
  }

  moves = rerouted(network, times, moves)

  // The sort has to be stable. Of those who leave a node at one moment, its guard was sent last.
  moves.sort_by_int(move => move.start)
  close_gaps(edit moves)
  moves
}

// Those who go round just wait for longer at the end of their route. On the way, they only pass
// nodes that have been reached, and those have their own guards for as long as they need one.
fn rerouted(network: Network, times: [EdgeTime], moves: [TimedMove]) -> List<TimedMove> {
  claim every move in result {
    any before in moves { move.end <= before.end }
  }

  var openings = Openings(network.node_count(), times), is_clearing = List<Bool>()
  for move in moves {
    is_first = not openings.has(move.edge)
    is_clearing.push(is_first)
    if is_first {
      _ = openings.add(Crossing { edge: move.edge, from: move.from, to: move.to }, move.start)
    }
  }

  var detours = Detours(network), written = List<TimedMove>(), first = 0
  written.reserve(moves.size)
  for at, move in moves {
    if not is_clearing[at] { continue }
    walk = moves[first..at]
    if quicker_walk(walk, openings, edit detours) is some(round)
        and round.all(step => step.end < move.end) {
      written.append(round)
    } else {
      written.extend(walk)
    }

    written.push(move)
    first = at + 1
  }

  written
}

fn quicker_walk(walk: [TimedMove], openings: Openings, edit detours: Detours) -> List<TimedMove>? {
  TimedMove { member, start, .. } = try walk.first()
  steps = walk.map(move => Step { edge: move.edge, from: move.from, to: move.to })
  route = try detours.quicker(steps, start, openings)
  var moves = List<TimedMove>()
  openings.add_walk(member, route, start, edit moves)
  moves
}

// Cuts out each stretch of time in which nobody is moving. The moves are in order of start.
fn close_gaps(edit moves: [TimedMove]) {
  claim moves.size == old moves.size and every at, move in moves { move.end <= (old moves)[at].end }

  var busy_until = 0, saved = 0
  for edit move in moves {
    if move.start > busy_until { saved += move.start - busy_until }
    busy_until = max(busy_until, move.end)
    move.start -= saved
    move.end -= saved
  }
}
