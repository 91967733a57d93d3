// Times `plan` with its default steps on half a million edges, in order and shuffled.
import sweep
import ../tests/shapes { Shape }

// README.md says about 15 seconds at most. The other scripts are running beside this one.
const time_limit = 20s

fn check(name: Str, shape: Shape, max_team: Int) {
  network = shape.network()
  start = Clock.monotonic()
  plan = sweep.plan(network, shape.entry)
  taken = Clock.monotonic() - start
  Console.print("{name}: {plan.team_size} members, {taken}")
  if not sweep.replay(network, plan).is_clean() { panic("{name}: the plan isn't clean") }
  if plan.team_size > max_team { panic("{name}: the team should be at most {max_team}") }
  if taken > time_limit { panic("{name}: it took {taken}") }
}

fn main() {
  streets = shapes.sorted_grid(20, 20).cut_into(600)
  check("streets", streets, max_team: 21)
  check("shuffled streets", streets.shuffled(), max_team: 21)
  check("grid", shapes.sorted_grid(500, 500), max_team: 501)
  check("shuffled grid", shapes.sorted_grid(500, 500).shuffled(), max_team: 501)
}
