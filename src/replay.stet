// Follows any plan a move at a time, and shows where contamination returns.
import ./contamination { Contamination }
import ./network { Edge, Network, NoSuchNode }
import ./plan { Move, Plan }
import ./rules { is_walked, position_after }
import ./team { Team }

// A move that left `node` empty with contamination beside it. `edges` are the ones that were lost:
// first the one that was being walked, and then those that had been clear.
pub data Leak { move_index: Size, node: Size, edges: List<Size> }

pub table Fault    | explanation: Str {
  no_such_member   | "the team has no such member"
  member_elsewhere | "the member isn't at the node where the move starts"
  no_such_edge     | "the network has no such edge"
  not_along_edge   | "the edge doesn't join the move's two nodes"
}

// A move that can't be made at all.
pub data IllegalMove { move_index: Size, fault: Fault }

Leak is Shown {
  fn text(self) -> Text {
    "move {@move_index} leaks at node {@node}, into edges {@edges}"
  }
}

IllegalMove is Shown {
  fn text(self) -> Text { "move {@move_index} can't be made: {@fault.explanation}" }
}

// A sweep in progress.
pub type Replay {
  network: read Network,
  team: Team,
  contamination: Contamination,
  pub readonly moves_made: Size,
}
  claim identical(@contamination.network, @network) and @team.headcounts.size == @network.links.size

// Starts with every edge contaminated, and the whole team at the entry.
pub fn Replay.new(network: Network, entry: Int, team_size: Size) -> Replay fails NoSuchNode {
  claim succeeds == (0 <= entry < network.node_count())
  claim if succeeds {
    every plan: Plan {
      if plan.entry == entry and plan.team_size == team_size {
        result.has_followed(network.edges, plan, 0) and result.has_lost_nothing(plan)
      }
    }
  }

  if not 0 <= entry < network.node_count() { fail NoSuchNode { node: entry } }

  Replay {
    network,
    team: Team(team_size, entry, network.node_count()),
    contamination: Contamination(network),
    moves_made: 0,
  }
}

// Where a member is standing, or none if the team has no such member.
pub fn Replay.position(self, member: Int) -> Size? { @team.position(member) }

pub fn Replay.is_clear(self, edge: Size) -> Bool {
  require edge < @network.edges.size

  @contamination.is_clear[edge]
}

// Whether someone has to stay at this node. That's so where a clear edge meets a contaminated one,
// and where a member stands and two or more ends of contaminated edges meet.
pub fn Replay.needs_guard(self, node: Size) -> Bool {
  require node < @network.node_count()

  @contamination.needs_guard(node, is_occupied: @team.headcounts[node] > 0)
}

// Makes one move, and returns the leak that it causes, if any. An illegal move changes nothing.
pub fn Replay.step(edit self, move: Move) -> Leak? fails IllegalMove {
  claim if fails { identical(self, old self) }

  // No legal move leaks from a node that was said to need no guard.
  claim if succeeds and not (old self).needs_guard(move.from) { result is none }

  move_index = @moves_made
  if @fault_in(move) is some(fault) { fail IllegalMove { move_index, fault } }

  @moves_made += 1
  var leak: Leak? = none
  if @team.is_alone(move.member) and @contamination.threatens(move.from, move.edge) {
    edges = @contamination.spread(move.from, move.edge, @team.headcounts)
    leak = Leak { move_index, node: move.from, edges }
  } else {
    @contamination.clear(move.edge)
  }

  // This comes last, since the member doesn't guard the far node until they get there.
  @team.move(move.member, move.to)
  leak
}

fn Replay.fault_in(self, move: Move) -> Fault? {
  position = @team.position(move.member) else return :no_such_member
  if position != move.from { return :member_elsewhere }
  edge = @network.edges.get(move.edge) else return :no_such_edge
  if edge.joins(move.from, move.to) { none } else { :not_along_edge }
}

// The rest is for the proofs, and is never compiled.

// The members are where the plan's first `done` moves leave them.
pub spec fn Replay.has_followed(self, edges: [Edge], plan: Plan, done: Int) -> Bool {
  @network.edges == edges
    and @moves_made == done
    and @team.size == plan.team_size
    and every member in 0..plan.team_size {
      @team.position(member) is some(node) and node == position_after(plan, done, member)
    }
}

// The edges that are clear are just those that the plan has walked so far.
pub spec fn Replay.has_lost_nothing(self, plan: Plan) -> Bool {
  every edge, is_clear in @contamination.is_clear { is_clear == is_walked(plan, @moves_made, edge) }
}
