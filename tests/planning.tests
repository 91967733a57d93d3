import sweep { Network, NoSuchNode, Plan }
import ./model
import ./samples { FewNodes, few }

// The model finds nothing wrong with the plan, and everyone in its team is used. One member may do
// nothing but guard the entry.
fn expect_good(edges: [(Int, Int)], entry: Int, plan: Plan) {
  moves = plan.moves.map(move => (move.member, move.edge, move.from, move.to))
  expect plan.entry == entry
  model.expect_clean(edges, entry, plan.team_size, moves)
  expect Set.of(plan.moves.map(move => move.member)).size >= plan.team_size - 1
}

test "a greedy plan keeps every rule" (edges: List<(FewNodes, FewNodes)>, entry: FewNodes) {
  plain = samples.plain(edges)
  expect_good(plain, entry, sweep.plan_greedy(Network(few, plain), entry))
}

test "a greedy plan keeps every rule on larger networks" {
  seed = each(0..60)
  edges = samples.tangle(24, 20 + seed / 2, u64(seed))
  expect_good(edges, seed % 24, sweep.plan_greedy(Network(24, edges), seed % 24))
}

test "an entry with no edges gets an empty plan for nobody" {
  expect sweep.plan_greedy(Network(3, [(1, 2)]), 0) == Plan { entry: 0, team_size: 0, moves: [] }
}

test "the entry has to be a node" {
  entry = each(-1, 2)
  expect sweep.plan_greedy(Network(2, [(0, 1)]), entry) fails NoSuchNode { node: entry }
}

test "a binary tree takes one more member for each level" {
  depth = each(1..=8)
  expect sweep.plan_greedy(Network(512, samples.binary_tree(depth)), 0).team_size == depth + 1
}
