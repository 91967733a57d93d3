// Checks the exact team at the sizes that the package offers it for.
import random
import sweep { Network }
import ../tests/samples
import ../tests/shapes { Shape }

// Whether this team can sweep a connected network from node 0. It tries every order of the edges,
// with none of the exact search's shortcuts. A state is a set of clear edges, as bits.
fn can_sweep(node_count: Size, edges: [(Int, Int)], team_size: Int) -> Bool {
  var waiting: List<Int> = [0], seen = Set<Int>()
  while waiting.pop() is some(clear) {
    if clear == (1 << edges.size) - 1 { return true }

    var dirty_ends = List.filled(node_count, 0), is_reached = List.filled(node_count, false)
    is_reached[0] = true
    for edge, (a, b) in edges {
      for node in [a, b] {
        if (clear >> edge) % 2 == 1 { is_reached[node] = true } else { dirty_ends[node] += 1 }
      }
    }

    var guards = 0
    for node in 0..node_count { guards += Int(is_reached[node] and dirty_ends[node] > 0) }
    for edge, (a, b) in edges {
      if (clear >> edge) % 2 == 1 { continue }
      can_cross = [a, b].any(from => {
        is_reached[from] and guards + Int(dirty_ends[from] > 1) <= team_size
      })

      if can_cross and seen.add(clear + (1 << edge)) { waiting.push(clear + (1 << edge)) }
    }
  }

  false
}

// A random network with as many nodes as `plan` promises the smallest team for.
fn check_largest_small_network(seed: Int) {
  node_count = sweep.max_small_nodes
  var rng = random.new(u64(seed))
  shortcuts = 4 + seed % 12
  edges = samples.draw_connected(node_count, node_count - 1 + shortcuts, edit rng)
  team_size = sweep.plan(Network(node_count, edges), 0).team_size
  if can_sweep(node_count, edges, team_size - 1) { panic("seed {seed}: a smaller team would do") }
  if not can_sweep(node_count, edges, team_size) { panic("seed {seed}: the two searches disagree") }
}

// A network at both limits of `is_small`, in which many edges join the same two nodes. `plan` has
// no limit on its steps there, so it relies on the search being short for every such network.
fn check_small_network_is_quick(bundle_size: Int) {
  node_count = sweep.max_small_nodes
  var rng = random.new(u64(bundle_size)), pairs = samples.complete(node_count)
  rng.shuffle(edit pairs)
  pairs.truncate(sweep.max_small_edges - bundle_size)
  network = Network(node_count, pairs + List.filled(bundle_size, (0, 1)))
  _ = sweep.plan_exact(network, 0, sweep.default_max_steps / 2) catch e {
    panic("a bundle of {bundle_size}: {e}")
  }
}

fn check_long_search(haystack: Shape) {
  network = haystack.network()
  if sweep.plan_greedy(network, haystack.entry).team_size == 8 { panic("there's nothing to find") }

  team_size = sweep.plan_exact(network, haystack.entry).team_size
  if team_size != 8 { panic("the haystack takes a team of 8, and not {team_size}") }
}

fn main() {
  for seed in 0..240 { check_largest_small_network(seed) }
  for bundle_size in [10, 60, 110] { check_small_network_is_quick(bundle_size) }

  // Each of these takes a good part of the default steps.
  check_long_search(shapes.haystack(8, 21))
  check_long_search(shapes.haystack(8, 16).mirrored())
}
