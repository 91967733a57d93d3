// The exact search on networks that are too large for brute force, and take it a long time.
import random
import sweep { Network, TooHard }
import ./samples { FewNodes, few }
import ./shapes

test "the smallest team is found after many thousands of wrong turns" {
  (team_size, decoys) = each((5, 6), (6, 8), (7, 12))
  haystack = each(shapes.haystack(team_size, decoys), shapes.haystack(team_size, decoys).mirrored())
  network = haystack.network()

  // Otherwise the exact search would have nothing to find.
  expect sweep.plan_greedy(network, haystack.entry).team_size > team_size
  expect sweep.plan_exact(network, haystack.entry).team_size == team_size
}

test "with too few steps the search gives up, and never settles for a larger team" {
  haystack = shapes.haystack(6, 8)
  network = haystack.network()
  var max_steps = -1, best_known = 7
  loop {
    plan = sweep.plan_exact(network, haystack.entry, max_steps) catch TooHard(e) {
      expect e.max_steps == max_steps and 6 <= e.team_size <= best_known
      best_known = e.team_size
      max_steps += 1 + max_steps / 4
      continue
    }

    expect plan.team_size == 6 and max_steps > 0
    return
  }
}

test "the smallest team doesn't depend on how the nodes and edges are numbered" {
  seed = each(0..12)
  edges = samples.tree(26, u64(seed)) + samples.random_edges(26, 22, u64(seed + 100))

  var rng = random.new(u64(seed)), names = List.filled_by(26, node => Int(node))
  rng.shuffle(edit names)
  var renamed = edges.map(((a, b)) => (names[b], names[a]))
  rng.shuffle(edit renamed)

  expect sweep.plan_exact(Network(26, renamed), names[0]).team_size
    == sweep.plan_exact(Network(26, edges), 0).team_size
}

test "two nodes aren't too hard, however many edges join them" {
  network = Network(2, List.filled(5000, (0, 1)))
  expect sweep.plan_exact(network, 0, max_steps: 100_000).team_size == 3
}

type Copies = Int where 1 <= it <= 2000
type Bundles = List<(FewNodes, FewNodes, Copies)> where it.size <= 12

// So few nodes give the search few choices, and each should cost it only a few looks at an edge.
test "the search's steps grow with the number of edges, and no faster" (
  bundles: Bundles,
  entry: FewNodes,
) {
  edges = bundles.flat_map(((a, b, copies)) => List.filled(copies, (Int(a), Int(b))))
  max_steps = 10_000 + 200 * edges.size
  expect sweep.plan_exact(Network(few, edges), entry, max_steps) succeeds
}
