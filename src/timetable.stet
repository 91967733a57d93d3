// Timetables, as the planner returns them and as anyone else may write them.

// One member is inside one edge from `start` until `end`.
pub data TimedMove { member: Int, edge: Int, from: Int, to: Int, start: Int, end: Int }

// The whole team is at the entry at time 0, and the moves are listed in order of start. A member
// who isn't moving stands guard wherever they last stopped.
pub data Timetable { entry: Int, team_size: Size, moves: List<TimedMove> }

// The latest end, or 0 if there are no moves.
pub fn Timetable.finish(self) -> Int {
  claim every move in @moves { move.end <= result }
  claim if @moves.is_empty() {
    result == 0
  } else {
    any move in @moves { move.end == result }
  }

  latest_end(@moves)
}

internal fn latest_end(moves: [TimedMove]) -> Int { moves.max_by(move => move.end)?.end else 0 }

TimedMove is Shown {
  fn text(self) -> Text {
    "member {@member} walks edge {@edge} from node {@from} to node {@to}, "
      + "from time {@start} to {@end}"
  }
}

// A timetable was asked for with fewer members than the planner could find a way for.
pub data TeamTooSmall { team_size: Size, needed: Size }

TeamTooSmall is Shown {
  fn text(self) -> Text {
    "a team of {@team_size} is too small, since the smallest that was found is {@needed}"
  }
}
