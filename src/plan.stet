// Plans, as the planners return them and as anyone else may write them.

// One member walks the whole length of one edge. Members are numbered from 0.
pub data Move { member: Int, edge: Int, from: Int, to: Int }

// The whole team starts at the entry, and the moves are made one at a time. A member who isn't
// moving stands guard wherever they last stopped.
pub data Plan { entry: Int, team_size: Size, moves: List<Move> }

Move is Shown {
  fn text(self) -> Text {
    "member {@member} walks edge {@edge} from node {@from} to node {@to}"
  }
}
