// Schedules a sweep of a large network, by choosing each new node once and never going back.
import ./front { Front, Schedule }
import ./network { Network }

// `nodes` are the reachable ones, nearest first, so the entry is the first of them.
pub fn schedule(network: Network, nodes: [Size]) -> Schedule { by_branches(network, nodes) }

// Goes depth first through a spanning tree, and takes the easier branches of each node first. The
// hardest comes last, when the node's guard is free to join in. If the network is a tree, this
// gives the smallest team (Barrière, Flocchini, Fraigniaud and Santoro, 2002).
fn by_branches(network: Network, nodes: [Size]) -> Schedule {
  branches = branches_easiest_first(network, nodes)
  var front = Front(network, nodes[0]), waiting: List<Size> = [nodes[0]]
  while waiting.pop() is some(node) {
    if not front.has_reached(node) { front.enter(node) }
    for branch in reverse branches[node] { waiting.push(branch) }
  }

  front.schedule()
}

// Returns each node's children in a breadth-first tree, in order of the team that each would need
// if there were no other edges.
fn branches_easiest_first(network: Network, nodes: [Size]) -> List<List<Size>> {
  var branches = List.filled(network.node_count(), List<Size>())
  var is_in_tree = List.filled(network.node_count(), false)
  is_in_tree[nodes[0]] = true
  for node in nodes {
    for link in network.links[node] {
      if not is_in_tree[link.to] { branches[node].push(link.to) }
      is_in_tree[link.to] = true
    }
  }

  var team_sizes = List.filled(network.node_count(), 1)
  for node in reverse nodes {
    branches[node].sort_by(branch => team_sizes[branch])
    for at, branch in branches[node] {
      guard = if at == branches[node].size - 1 { 0 } else { 1 }
      team_sizes[node] = max(team_sizes[node], team_sizes[branch] + guard)
    }
  }

  branches
}
