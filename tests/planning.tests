import sweep { Network, NoSuchNode, Plan, TooHard }
import ./model
import ./pipes
import ./samples { FewNodes, few }

// The model finds nothing wrong with the plan, and everyone in its team is used. One member may do
// nothing but guard the entry.
fn expect_good(edges: [(Int, Int)], entry: Int, plan: Plan) {
  moves = plan.moves.map(move => (move.member, move.edge, move.from, move.to))
  expect plan.entry == entry
  model.expect_clean(edges, entry, plan.team_size, moves)
  expect Set.of(plan.moves.map(move => move.member)).size >= plan.team_size - 1
}

test "a greedy plan keeps every rule" (edges: List<(FewNodes, FewNodes)>, entry: FewNodes) {
  plain = samples.plain(edges)
  expect_good(plain, entry, sweep.plan_greedy(Network(few, plain), entry))
}

test "a greedy plan keeps every rule on larger networks" {
  seed = each(0..60)
  edges = samples.random_edges(24, 20 + seed / 2, u64(seed))
  expect_good(edges, seed % 24, sweep.plan_greedy(Network(24, edges), seed % 24))
}

test "an entry with no edges gets an empty plan for nobody" {
  expect sweep.plan_greedy(Network(3, [(1, 2)]), 0) == Plan { entry: 0, team_size: 0, moves: [] }
}

test "the entry has to be a node" {
  entry = each(-1, 2)
  expect sweep.plan_greedy(Network(2, [(0, 1)]), entry) fails NoSuchNode { node: entry }
  expect sweep.plan(Network(2, [(0, 1)]), entry) fails NoSuchNode { node: entry }
  expect sweep.plan_exact(Network(2, [(0, 1)]), entry) fails NoSuchNode { node: entry }
}

test "a network may have no nodes, but then it has no entry" {
  empty = Network(0, [])
  expect sweep.plan_greedy(empty, 0) fails NoSuchNode { node: 0 }
  expect sweep.plan(empty, 0) fails NoSuchNode { node: 0 }
  expect sweep.plan_exact(empty, 0) fails NoSuchNode { node: 0 }
  expect sweep.is_small(empty, 0) fails NoSuchNode { node: 0 }
  expect sweep.replay(empty, Plan { entry: 0, team_size: 0, moves: [] }) fails NoSuchNode {
    node: 0,
  }

  expect sweep.plan_timetable(empty, [], 0) fails NoSuchNode { node: 0 }
}

test "a network names the first end of an edge that isn't a node" {
  expect Network(3, [(0, 1), (7, 5), (4, 0)]) fails NoSuchNode { node: 7 }
}

test "a path that's entered in its middle takes two members" {
  path = Network(3, [(0, 1), (1, 2)])
  plan = each(sweep.plan(path, 1), sweep.plan_exact(path, 1), sweep.plan_greedy(path, 1))
  expect plan.team_size == 2
}

test "a binary tree takes one more member for each level" {
  depth = each(1..=8)
  expect sweep.plan_greedy(Network(512, samples.binary_tree(depth)), 0).team_size == depth + 1
}

fn expect_smallest(node_count: Size, edges: [(Int, Int)], entry: Int) {
  plan = sweep.plan_exact(Network(node_count, edges), entry)
  expect_good(edges, entry, plan)
  expect plan.team_size == 0 or not model.can_sweep(edges, entry, plan.team_size - 1)
}

test "no smaller team can sweep any simple network of five nodes" {
  pairs = samples.complete(5)
  chosen = each(0..1 << 10)
  edges = List.filled_by(10, at => at).filter(at => (chosen >> at) % 2 == 1).map(at => pairs[at])
  expect_smallest(5, edges, 0)
}

test "no smaller team can sweep a network with loops and repeated edges" {
  seed = each(0..200)
  node_count = 3 + seed % 6
  expect_smallest(node_count, samples.random_edges(node_count, 6 + seed % 5, u64(seed)), 0)
}

test "a complete network takes a member for each node" {
  node_count = each(4..=9)
  expect sweep.plan_exact(Network(node_count, samples.complete(node_count)), 0).team_size
    == node_count
}

test "a grid takes one more member than its shorter side has nodes" {
  (width, height) = each((3, 3), (3, 8), (7, 4), (5, 5))
  network = Network(width * height, samples.grid(width, height))
  expect sweep.plan_exact(network, 0).team_size == min(width, height) + 1
}

test "on a tree, the greedy team is the smallest" {
  seed = each(0..100)
  network = Network(30, samples.tree(30, u64(seed)))
  entry = seed % 30
  expect sweep.plan_greedy(network, entry).team_size == sweep.plan_exact(network, entry).team_size
}

test "the exact search says so when it runs out of steps" {
  network = Network(12, samples.complete(12))
  expect sweep.plan_exact(network, 0, 1000) fails TooHard { max_steps: 1000, team_size: 12 }
}

test "the greedy search sweeps a long corridor across its width" {
  // From the middle, one line of guards waits while the rest sweep the other way.
  (width, height, entry, team_size) = each((6, 200, 0, 7), (200, 6, 0, 7), (6, 200, 603, 13))
  network = Network(1200, samples.grid(width, height))
  expect sweep.plan_greedy(network, entry).team_size == team_size
}

test "the greedy search sweeps around the middle of a square, and not outward from it" {
  expect sweep.plan_greedy(Network(900, samples.grid(30, 30)), 465).team_size == 31
}

test "the greedy search doesn't leave a guard at every fork along a main line" {
  edges = samples.main_line(200, [(0, 1), (1, 2), (1, 3)])
  expect sweep.plan_greedy(Network(few * 200 + 1, edges), 0).team_size == 4
}

type Junction = Int where 0 <= it < 100

// One side branch is swept at a time. It takes at most `few + 1` members, and three more can hold
// the drain and the line in both directions.
test "the greedy team doesn't grow with the number of side branches, whatever their shape" (
  side: List<(FewNodes, FewNodes)>,
  entry: Junction,
) {
  network = Network(few * 100 + 1, samples.main_line(100, side))
  expect sweep.plan_greedy(network, entry).team_size <= few + 4
}

test "a spare member isn't sent back and forth between the two sides of a ring" {
  plan = sweep.plan_greedy(Network(4000, samples.ring_with_dead_ends(2000)), 0)
  expect plan.team_size == 3 and plan.moves.size < 15 * 4000
}

test "a plan keeps every rule" (edges: List<(FewNodes, FewNodes)>, entry: FewNodes) {
  plain = samples.plain(edges)
  expect_good(plain, entry, sweep.plan(Network(few, plain), entry))
}

test "a network is small up to both limits, whatever lies out of reach" {
  out_of_reach = samples.complete(30, first: 50)
  expect sweep.is_small(Network(80, samples.grid(1, 20) + out_of_reach), 0)
  expect not sweep.is_small(Network(80, samples.grid(1, 21)), 0)
  expect sweep.is_small(Network(2, List.filled(200, (0, 1))), 0)
  expect not sweep.is_small(Network(2, List.filled(201, (0, 1))), 0)
}

test "with no steps, a small network gets the exact search, and a large one the greedy search" {
  var improved = 0
  for seed in 0..20 {
    edges = samples.tree(20, u64(seed)) + samples.random_edges(20, 12, u64(seed + 100))
    small = Network(20, edges)
    large = Network(21, edges + [(0, 20)])
    expect sweep.plan(small, 0) == sweep.plan_exact(small, 0)
    expect sweep.plan(small, 0, max_steps: 0) == sweep.plan_exact(small, 0)
    expect sweep.plan(large, 0, max_steps: 0) == sweep.plan_greedy(large, 0)
    improved += Int(sweep.plan(small, 0).team_size < sweep.plan_greedy(small, 0).team_size)
  }

  expect improved > 0
}

test "twenty pipes with dead ends take four members, and not one for each pipe" {
  edges = pipes.between_two_nodes(20)
  plan = sweep.plan(Network(142, edges), 6)
  expect plan.team_size == 4
  expect_good(edges, 6, plan)
}

test "with no steps, the twenty pipes get the greedy plan" {
  network = Network(142, pipes.between_two_nodes(20))
  plan = sweep.plan(network, 6, max_steps: each(0, -1, Int.min_value()))
  expect plan == sweep.plan_greedy(network, 6) and plan.team_size == 21
}

test "a small network gets the smallest team, whatever the steps" {
  network = Network(4, [(0, 1), (0, 1), (0, 2), (1, 3)])
  expect sweep.plan_greedy(network, 0).team_size == 3
  expect sweep.plan(network, 0, max_steps: each(0, -1, 1)).team_size == 2
}

// A search of this tree would go on until its steps ran out, so with no limit the test would hang.
test "a tree gets the greedy plan without a search, whatever lies out of reach" {
  out_of_reach: List<(Int, Int)> = each([], [(4095, 4096), (4095, 4096), (4095, 4096)])
  network = Network(4095 + out_of_reach.size, samples.binary_tree(11) + out_of_reach)
  plan = sweep.plan(network, 0, each(sweep.default_max_steps, Int.max_value()))
  expect plan == sweep.plan_greedy(network, 0) and plan.team_size == 12
}

test "the entry has to be a node, whatever the steps" {
  network = Network(142, pipes.between_two_nodes(20))
  max_steps = each(-1, 0, 1, sweep.default_max_steps)
  expect sweep.plan(network, 142, max_steps) fails NoSuchNode { node: 142 }
}

type ManyNodes = Int where 0 <= it < 26
type Shortcuts = List<(ManyNodes, ManyNodes)> where it.size <= 12

// A tree that's too large to be small, with any edges added. Its last two nodes may be out of
// reach.
fn tree_with(shortcuts: Shortcuts, seed: u64) -> List<(Int, Int)> {
  samples.tree(24, seed) + shortcuts.map(((a, b)) => (Int(a), Int(b)))
}

test "a plan has the smallest team wherever the exact search can find it" (
  shortcuts: Shortcuts,
  seed: u64,
  entry: ManyNodes,
) {
  network = Network(26, tree_with(shortcuts, seed))
  expect sweep.plan(network, entry).team_size == sweep.plan_exact(network, entry).team_size
}

// The team that the exact search returns, or names when it gives up.
fn team_found(network: Network, entry: Int, max_steps: Int) -> Int {
  sweep.plan_exact(network, entry, max_steps).team_size catch TooHard(e) { e.team_size }
}

// Plans with more and more steps, until the team is the smallest. Returns each team that it had.
fn teams_on_the_way(node_count: Size, edges: [(Int, Int)], entry: Int) -> List<Int> {
  network = Network(node_count, edges)
  quick = sweep.plan_greedy(network, entry)
  smallest = sweep.plan_exact(network, entry)
  var teams = List<Int>(), max_steps = -1
  while teams.last() != smallest.team_size or max_steps < 10_000 {
    plan = sweep.plan(network, entry, max_steps)
    expect plan.entry == entry and sweep.replay(network, plan).is_clean()
    expect plan == sweep.plan(network, entry, max_steps)
    expect plan.team_size < quick.team_size or plan == quick
    if sweep.is_small(network, entry) {
      expect plan == smallest
    } else {
      expect plan.team_size == team_found(network, entry, max_steps)
      expect max_steps > 0 or plan == quick
    }

    if teams.last() is some(earlier) { expect plan.team_size <= earlier }
    teams.push_unique(plan.team_size)
    max_steps += 1 + max_steps / 2
  }

  teams
}

test "more steps never give a larger team, and the plan is clean wherever they run out" (
  shortcuts: Shortcuts,
  seed: u64,
  entry: ManyNodes,
) {
  _ = teams_on_the_way(26, tree_with(shortcuts, seed), entry)
}

test "a plan keeps what the search has found when it's stopped between two improvements" {
  var stopped_between = 0
  for seed in 0..10 {
    edges = samples.tree(40, u64(seed)) + samples.random_edges(40, 20, u64(seed + 100))
    stopped_between += Int(teams_on_the_way(40, edges, 0).size > 2)
  }

  expect stopped_between > 0
}

test "a move and each failure say what they are" {
  plan = sweep.plan(Network(3, [(1, 0), (2, 1)]), 2)
  expect "{plan.moves[1]}" == "member 0 walks edge 0 from node 1 to node 0"
  expect "{NoSuchNode { node: -1 }}" == "the network has no node -1"
  expect "{TooHard { max_steps: 50, team_size: 4 }}"
    == "the exact search couldn't tell within max_steps (50) whether a team of 4 is the smallest"
}
