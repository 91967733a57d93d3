// Runs the greedy search on large networks of several shapes, and checks its teams and its moves.
// Then checks that `plan` does at least as well.
import random
import sweep { Network }
import ../tests/samples

const node_count = 200_000

fn check(shape: Str, edges: [(Int, Int)], entry: Int, max_team: Int) {
  start = Clock.monotonic()
  network = Network(node_count, edges)
  plan = sweep.plan_greedy(network, entry)
  report = sweep.replay(network, plan)
  Console.print(
    "{shape}: {plan.team_size} members, {plan.moves.size} moves, {Clock.monotonic() - start}"
  )
  if not report.is_clean() { panic("{shape}: {report}") }
  if plan.team_size > max_team { panic("{shape}: the team should be at most {max_team}") }
  if plan.moves.size > 15 * edges.size { panic("{shape}: there are too many moves") }

  best = sweep.plan(network, entry, max_steps: 10_000_000)
  if not sweep.replay(network, best).is_clean() { panic("{shape}: `plan` isn't clean") }
  if best.team_size > plan.team_size { panic("{shape}: `plan` has a larger team") }
}

fn main() {
  var rng = random.new(1)
  half = node_count / 2
  tree = samples.draw_connected(node_count, node_count - 1, edit rng)
  shortcuts = List.filled_by(node_count, node => (Int(node), Int(rng.below(node_count))))

  check("path", samples.grid(1, node_count), 0, max_team: 1)
  check("star", samples.star(node_count), 1, max_team: 2)
  check("tree", tree, 0, max_team: 18)  // No tree needs more than 1 + log2 of its size.
  check("ring with dead ends", samples.ring_with_dead_ends(half), 0, max_team: 3)
  check("grid", samples.grid(400, node_count / 400), 0, max_team: 401)
  check("corridor, from its middle", samples.grid(10, node_count / 10), half + 5, max_team: 21)
  check("tangle", tree + shortcuts, 0, max_team: node_count / 4)
}
