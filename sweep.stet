// Plans how a small team can clear every edge of a network, when contamination creeps back through
// any node that's left unguarded.

pub module

import ./src/network as networks
import ./src/plan as plans
import ./src/replay as replays
import ./src/report as reports

pub type Network = networks.Network
pub type Edge = networks.Edge
pub type NoSuchNode = networks.NoSuchNode

pub type Move = plans.Move
pub type Plan = plans.Plan

pub type Report = reports.Report
pub type Replay = replays.Replay
pub type Leak = replays.Leak
pub type IllegalMove = replays.IllegalMove
pub type Fault = replays.Fault

// Replays a plan to its end, or up to its first illegal move. It carries on after a leak. It fails
// only if the plan's entry isn't a node.
pub fn replay(network: Network, plan: Plan) -> Report fails NoSuchNode {
  var sweep = Replay(network, plan.entry, plan.team_size)
  var leaks = List<Leak>(), illegal_move: IllegalMove? = none
  for move in plan.moves {
    outcome = sweep.step(move) catch illegal {
      illegal_move = illegal
      break
    }

    if outcome is some(leak) { leaks.push(leak) }
  }

  dirty_edges = network.reachable_edges(plan.entry).filter(edge => not sweep.is_clear(edge))
  Report { leaks, illegal_move, dirty_edges }
}
