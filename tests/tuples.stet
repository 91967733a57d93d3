// Lets a test write a move as a tuple.
import sweep { Move, TimedMove }

// (member, edge, from, to)
pub type MoveTuple = (Int, Int, Int, Int)

// (member, edge, from, to, start, end)
pub type TimedTuple = (Int, Int, Int, Int, Int, Int)

pub fn to_moves(tuples: [MoveTuple]) -> List<Move> {
  tuples.map(((member, edge, from, to)) => Move { member, edge, from, to })
}

pub fn to_timed_moves(tuples: [TimedTuple]) -> List<TimedMove> {
  tuples.map(((member, edge, from, to, start, end)) => {
    TimedMove { member, edge, from, to, start, end }
  })
}

pub fn from_timed_moves(moves: [TimedMove]) -> List<TimedTuple> {
  moves.map(move => (move.member, move.edge, move.from, move.to, move.start, move.end))
}
