// Schedules a sweep of a large network, by choosing each new node once and never going back.
import ./front { Front, Schedule, counts_agree }
import ./limits { too_large }
import ./network { Network }
import ./orders
import ./stage { is_workable, nothing_is_left_to_guard }

// `nodes` are the reachable ones, nearest first, so the entry is the first of them.
pub fn schedule(network: Network, nodes: [Size]) -> Schedule {
  proved require network.is_order(nodes)
  claim never panics except [too_large]
  claim terminates
  claim is_workable(network, result) and result.entry == nodes[0]

  // In a tree, every order has the same branches, so there's nothing else to try.
  if is_tree(network, nodes) {
    return follow(network, orders.easiest_branch_first(network, nodes))
  }

  // Each of these three orders is far better than the others on some shapes of network.
  var best = follow(network, tidied(network, nodes))
  for order in [orders.wedge_by_wedge(network, nodes), orders.narrowest_first(network, nodes[0])] {
    other = follow(network, tidied(network, order))
    if other.team_size < best.team_size { best = other }
  }

  best
}

// Whether the reachable `nodes` have just enough edges to connect them. If so, the greedy team is
// the smallest.
pub fn is_tree(network: Network, nodes: [Size]) -> Bool {
  nodes.sum(node => i128(network.links[node].size)) == 2 * (nodes.size - 1)
}

fn tidied(network: Network, order: [Size]) -> List<Size> {
  proved require network.is_order(order)
  claim never panics except [too_large]
  claim terminates
  claim network.is_order(result) and result[0] == order[0]

  orders.easiest_branch_first(network, orders.one_area_at_a_time(network, order))
}

fn follow(network: Network, order: [Size]) -> Schedule {
  proved require network.is_order(order)
  claim never panics except [too_large]
  claim terminates
  claim is_workable(network, result) and result.entry == order[0]

  var front = Front(network, order[0])
  for place, node in order {
    invariant front.is_at_rest() and identical(front.network, network) and front.entry == order[0]
    invariant front.stage().is_settled()
    invariant every earlier in order[..place] { front.stage().has_reached(earlier) }

    proof counts_agree(front)
    if not front.has_reached(node) { front.enter(node) }
  }

  proof counts_agree(front)
  proof nothing_is_left_to_guard(network, order, front.crossings)
  front.schedule()
}
