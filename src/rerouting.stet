// Sends members round slow edges in a sweep that's already timed. An edge can be cleared
// early though it was handed out late, so only now is every way round known.
import ./detours { Detours }
import ./draft { Draft }
import ./front { Crossing }
import ./network { Network, Step }
import ./openings { Openings }
import ./times { EdgeTime }
import ./timetable { TimedMove }

// Those who go round just wait for longer at the end of their route. On the way, they only pass
// nodes that have been reached, and those have their own guards for as long as they need one.
pub fn with_ways_round(network: Network, times: [EdgeTime], take draft: Draft) -> Draft {
  claim terminates
  claim every move in result.moves {
    any before in draft.moves { move.end <= before.end }
  }

  moves = draft.moves
  var openings = Openings(network.node_count(), times), is_clearing = List<Bool>()
  for move in moves {
    is_first = not openings.has(move.edge)
    is_clearing.push(is_first)
    if is_first {
      _ = openings.add(Crossing { edge: move.edge, from: move.from, to: move.to }, move.start)
    }
  }

  var detours = Detours(network), written = List<TimedMove>(), first = 0
  written.reserve(moves.size)
  for at, move in moves {
    if not is_clearing[at] { continue }
    walk = moves[first..at]
    if quicker_walk(walk, openings, edit detours) is some(round)
        and round.all(step => step.end < move.end) {
      written.append(round)
    } else {
      written.extend(walk)
    }

    written.push(move)
    first = at + 1
  }

  Draft { moves: written }
}

fn quicker_walk(walk: [TimedMove], openings: Openings, edit detours: Detours) -> List<TimedMove>? {
  TimedMove { member, start, .. } = try walk.first()
  steps = walk.map(move => Step { edge: move.edge, from: move.from, to: move.to })
  route = try detours.quicker(steps, start, openings)
  var moves = List<TimedMove>()
  openings.add_walk(member, route, start, edit moves)
  moves
}
