// Schedules a sweep of a large network, by choosing each new node once and never going back.
import ./front { Front, Schedule }
import ./network { Network }
import ./orders

// `nodes` are the reachable ones, nearest first, so the entry is the first of them.
pub fn schedule(network: Network, nodes: [Size]) -> Schedule {
  // In a tree, every order has the same branches, so there's nothing else to try.
  is_tree = nodes.sum(node => network.links[node].size) == 2 * (nodes.size - 1)
  if is_tree {
    return follow(network, orders.easiest_branch_first(network, nodes))
  }

  // Each of these three orders is far better than the others on some shapes of network.
  var best = follow(network, tidied(network, nodes))
  for order in [orders.wedge_by_wedge(network, nodes), orders.narrowest_first(network, nodes[0])] {
    other = follow(network, tidied(network, order))
    if other.team_size < best.team_size { best = other }
  }

  best
}

fn tidied(network: Network, order: [Size]) -> List<Size> {
  orders.easiest_branch_first(network, orders.one_area_at_a_time(network, order))
}

fn follow(network: Network, order: [Size]) -> Schedule {
  var front = Front(network, order[0])
  for node in order {
    if not front.has_reached(node) { front.enter(node) }
  }

  front.schedule()
}
