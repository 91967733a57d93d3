// What a replay of a whole plan found.
import ./replay { IllegalMove, Leak }

pub data Report {
  // Every leak, in the order of the moves.
  leaks: List<Leak>,
  // The move that the replay had to stop at. The other fields are about the moves before it.
  illegal_move: IllegalMove?,
  // The edges that can be reached from the entry and are contaminated at the end, lowest first.
  dirty_edges: List<Size>,
}

pub fn Report.first_leak(self) -> Leak? {
  // The claims on `replay` are about the first of `leaks`, and callers read it here.
  claim result == @leaks.get(0)

  @leaks.first()
}

// Whether the plan cleared every reachable edge, with only legal moves and without a leak.
pub fn Report.is_clean(self) -> Bool {
  @leaks.is_empty() and @illegal_move is none and @dirty_edges.is_empty()
}

// Describes the first thing that went wrong.
Report is Shown {
  fn text(self) -> Text {
    if @first_leak() is some(leak) { return "{leak}" }
    if @illegal_move is some(illegal) { return "{illegal}" }
    if @dirty_edges.is_empty() { return "every reachable edge is clear, and nothing leaked" }
    "nothing leaked, but the plan leaves {@dirty_edges.size.with_noun("edge", "edges")} contaminated"
  }
}
