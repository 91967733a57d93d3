// The rules of a sweep, in terms of nothing but the edges and the plan. The claims are written with
// these definitions, which are never compiled.
import ./network { Edge, can_reach, has_ends, touches }
import ./plan { Plan }

// Where a member stands once `done` moves have been made.
pub spec fn position_after(plan: Plan, done: Int, member: Int) -> Int {
  if not 0 < done <= plan.moves.size { return plan.entry }
  last = plan.moves[done - 1]
  if last.member == member { last.to } else { position_after(plan, done - 1, member) }
}

// Until something leaks, the edges that have been walked are the ones that are clear.
pub spec fn is_walked(plan: Plan, done: Int, edge: Int) -> Bool {
  any at, move in plan.moves { at < done and move.edge == edge }
}

// One of the team walks from where they stand to the other end of an edge.
pub spec fn is_legal(edges: [Edge], plan: Plan, at: Int) -> Bool {
  move = plan.moves.get(at) else return false
  0 <= move.member < plan.team_size
    and position_after(plan, at, move.member) == move.from
    and 0 <= move.edge < edges.size
    and has_ends(edges[move.edge], move.from, move.to)
}

// Whether a move leaks, given that no earlier one did. It leaves nobody at a node that still has an
// edge that nobody has walked. The edge that the member takes doesn't count, unless it's a loop.
pub spec fn leaks_at(edges: [Edge], plan: Plan, at: Int) -> Bool {
  move = plan.moves.get(at) else return false
  leaves_nobody = every other in 0..plan.team_size {
    other == move.member or position_after(plan, at, other) != move.from
  }

  leaves_nobody and any number, edge in edges {
    touches(edge, move.from)
      and not is_walked(plan, at, number)
      and (number != move.edge or edge.a == edge.b)
  }
}

// Every move is legal, none leaks, and every edge that can be reached is walked.
pub spec fn is_clean_sweep(edges: [Edge], plan: Plan) -> Bool {
  (every at in 0..plan.moves.size { is_legal(edges, plan, at) and not leaks_at(edges, plan, at) })
    and every number, edge in edges {
      if can_reach(edges, plan.entry, edge) { is_walked(plan, plan.moves.size, number) }
    }
}

// No clean sweep from this entry has a smaller team.
pub spec fn no_fewer_will_do(edges: [Edge], entry: Int, team_size: Int) -> Bool {
  every plan: Plan {
    if plan.entry == entry and is_clean_sweep(edges, plan) { plan.team_size >= team_size }
  }
}

// The harm that those rules are there to prevent: at no time does a cleared edge meet a
// contaminated one at a node where nobody stands.
pub proof fn no_gap_is_ever_left(
  edges: [Edge],
  plan: Plan,
  done: Int,
  node: Int,
  cleared: Int,
  dirty: Int,
) {
  require is_clean_sweep(edges, plan), 0 <= done <= plan.moves.size
  require 0 <= cleared < edges.size
    and touches(edges[cleared], node)
    and is_walked(plan, done, cleared)
  require 0 <= dirty < edges.size
    and touches(edges[dirty], node)
    and not is_walked(plan, done, dirty)
  claim any member in 0..plan.team_size { position_after(plan, done, member) == node }

  move = plan.moves[done - 1]
  prove position_after(plan, done, move.member) == move.to
  if node != move.from and node != move.to {
    no_gap_is_ever_left(edges, plan, done - 1, node, cleared, dirty)
  }
}

// Nor does the cleared part ever come apart: each move starts at the entry, or at the end of an
// edge that has already been walked.
pub proof fn cleared_part_stays_connected(edges: [Edge], plan: Plan, at: Int) {
  require is_clean_sweep(edges, plan), 0 <= at < plan.moves.size

  spec from = plan.moves[at].from
  claim from == plan.entry
    or any number, edge in edges { is_walked(plan, at, number) and touches(edge, from) }
}
