// What a replay of a timetable found.
import ./replay { Fault }

pub type TimedReport = leaked(TimedLeak) | illegal(IllegalTimedMove) | finished(Finished)

// A move that left `node` empty at `time`. `edges` are the ones that threatened it, lowest first.
pub data TimedLeak { move_index: Size, time: Int, node: Size, edges: List<Size> }

pub data IllegalTimedMove { move_index: Size, fault: TimedFault }

// An `untimed` fault is one that a move in a plan can have too.
pub type TimedFault = untimed(Fault) | out_of_order | still_walking | too_quick

// Every move was legal, and none leaked. `dirty_edges` are the ones that can be reached from the
// entry and were never walked, lowest first.
pub data Finished { finish: Int, dirty_edges: List<Size> }

// Whether the timetable cleared every reachable edge, with only legal moves and without a leak.
pub fn TimedReport.is_clean(self) -> Bool {
  self is :finished(finished) and finished.dirty_edges.is_empty()
}

TimedReport is Shown {
  fn text(self) -> Text {
    match self {
      :leaked(leak) => "{leak}"
      :illegal(illegal) => "{illegal}"
      :finished(finished) => "{finished}"
    }
  }
}

TimedLeak is Shown {
  fn text(self) -> Text {
    noun = if @edges.size == 1 { "edge" } else { "edges" }
    numbers = @edges.map(edge => "{edge}").join(", ")
    "move {@move_index} leaks at time {@time}, at node {@node}, from {noun} {numbers}"
  }
}

IllegalTimedMove is Shown {
  fn text(self) -> Text { "move {@move_index} can't be made: {@fault}" }
}

TimedFault is Shown {
  fn text(self) -> Text {
    match self {
      :untimed(fault) => fault.explanation
      :out_of_order => "it starts before time 0, or before the move that's listed before it"
      :still_walking => "the member is still walking"
      :too_quick => "it takes less time than the edge needs"
    }
  }
}

Finished is Shown {
  fn text(self) -> Text {
    if @dirty_edges.is_empty() {
      return "every reachable edge is clear, nothing leaked, and the timetable finishes at {@finish}"
    }

    "nothing leaked, but the timetable finishes at {@finish} and leaves "
      + "{@dirty_edges.size.with_noun("edge", "edges")} contaminated"
  }
}
