// A copy of a network for the planners to work on, in which neighbors have nearby numbers.
//
// The planners spend most of their time going from a node to its neighbors. If those are scattered
// through memory, as they are when the nodes are numbered in no order, that's several times slower.
// The edges keep their numbers, so the copy gets the same plan as the network would.
part proofs/layout

import ./dispatch
import ./front { Crossing, Schedule }
import ./limits { too_large }
import ./network {
  Edge, Network, NoSuchNode, are_inverse, can_reach, distinct_numbers_are_few, has_ends, is_path,
  is_renumbered, touches,
}
import ./orders
import ./plan { Move, Plan }
import ./rules { is_clean_sweep, is_legal, is_walked, leaks_at, no_fewer_will_do, position_after }
import ./stage { is_workable }

pub type Layout {
  pub readonly network: Network,
  // The copy's reachable nodes, nearest first, so its entry is the first of them.
  pub readonly nodes: List<Size>,
  // The caller's number for each of the copy's nodes, and the copy's for each of the caller's.
  pub readonly names: List<Size>,
  places: List<Size>,
}
  claim @network.is_order(@nodes) and @names.size == @network.links.size
  claim are_inverse(@names, @places)

pub fn Layout.new(network: Network, entry: Int) -> Layout fails NoSuchNode {
  claim never panics
  claim terminates
  claim succeeds == (0 <= entry < network.node_count())
  claim if succeeds { result.is_of(network, entry) }

  // Any order would be right. This one keeps each line of nodes together.
  order = orders.wedge_by_wedge(network, network.reachable_nodes(entry))
  proof distinct_numbers_are_few(order, network.node_count())
  var names = List<Size>.filled_by(network.node_count(), node => node), places = copy names
  for place, node in order {
    // Swapping keeps each list the other's inverse, so the proofs needn't know what the order is.
    invariant names.size == network.node_count() and are_inverse(names, places)

    (displaced, vacated) = (names[place], places[node])
    names.swap(place, vacated)
    places.swap(node, displaced)
  }

  renumbered = network.renumbered(names, places)
  Layout { nodes: renumbered.reachable_nodes(places[entry]), network: renumbered, names, places }
}

// The entry, by the caller's number.
pub fn Layout.entry(self) -> Size { @names[@nodes[0]] }

// Carries out a schedule for the copy, and returns the plan in the caller's numbers.
pub fn Layout.plan_for(self, schedule: Schedule, edges: ProofOnly<List<Edge>>) -> Plan {
  proved require is_workable(@network, schedule), schedule.entry == @nodes[0]
  proved require is_renumbered(edges, @network.edges, @places)
  claim never panics except [too_large]
  claim terminates
  claim result.entry == @entry() and result.team_size == schedule.team_size
  claim is_clean_sweep(edges, result)

  @named_plan(dispatch.assign_moves(@network, schedule), edges)
}

// Puts a plan for the copy into the caller's numbers.
fn Layout.named_plan(self, take plan: Plan, edges: ProofOnly<List<Edge>>) -> Plan {
  proved require plan.entry == @nodes[0], is_clean_sweep(@network.edges, plan)
  proved require is_renumbered(edges, @network.edges, @places)
  claim never panics
  claim terminates
  claim result.entry == @names[@nodes[0]] and result.team_size == old plan.team_size
  claim is_clean_sweep(edges, result)

  for edit move in plan.moves {
    move = Move { ..move, from: @names[move.from], to: @names[move.to] }
  }

  plan.entry = @names[plan.entry]
  proof stays_clean(@network.edges, edges, @names, @places, old plan, plan)
  plan
}

pub fn Layout.named_schedule(self, schedule: Schedule) -> Schedule {
  crossings = schedule.crossings.map(crossing => {
    Crossing { ..crossing, from: @names[crossing.from], to: @names[crossing.to] }
  })

  Schedule { entry: @names[schedule.entry], team_size: schedule.team_size, crossings }
}
