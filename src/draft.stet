// A sweep's timed moves, before they're put in a timetable's order.
import ./timetable { TimedMove, latest_end }

// The moves are in trips, each of which is one member's way to an edge and then the move that
// clears it. The trips are in the order that they were handed out, so a later one may start sooner.
pub data Draft { moves: List<TimedMove> }

pub fn Draft.finish(self) -> Int { latest_end(@moves) }

// The moves in order of start, without any stretch of time in which nobody is moving.
pub fn Draft.sorted_without_gaps(take self) -> List<TimedMove> {
  claim terminates
  claim every move in result {
    any before in old @moves { move.end <= before.end }
  }

  // The sort has to be stable. Of those who leave a node at one moment, its guard was sent last.
  var moves = take @moves
  moves.sort_by_int(move => move.start)
  close_gaps(edit moves)
  moves
}

// The moves have to be in order of start.
fn close_gaps(edit moves: [TimedMove]) {
  claim moves.size == old moves.size and every at, move in moves { move.end <= (old moves)[at].end }

  var busy_until = 0, saved = 0
  for edit move in moves {
    if move.start > busy_until { saved += move.start - busy_until }
    busy_until = max(busy_until, move.end)
    move.start -= saved
    move.end -= saved
  }
}
