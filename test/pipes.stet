// Runs `plan` with its default steps on large networks whose greedy team is far too large.
import sweep { Network, TooHard }
import ../tests/peak_memory { peak_bytes }
import ../tests/pipes
import ../tests/samples

fn check(shape: Str, network: Network, entry: Int, team_size: Int) {
  plan = sweep.plan(network, entry)
  report = sweep.replay(network, plan)
  if not report.is_clean() { panic("{shape}: {report}") }
  if plan.team_size != team_size {
    panic("{shape}: the team should be {team_size}, and not {plan.team_size}")
  }
}

// The greedy plan's moves would take a gigabyte, so they mustn't be worked out along the way.
fn check_long_way_in() {
  var edges = pipes.between_two_nodes(2000) + [(6, 14_002)]
  for node in 14_002..34_001 { edges.push((node, node + 1)) }

  check("a long way in", Network(34_002, edges), 34_001, team_size: 4)
  bytes = peak_bytes()
  if bytes > 150_000_000 { panic("a long way in took {bytes.with_commas()} bytes") }
}

// The search soon gets the pipes right, but can't tell whether fewer could sweep the grid.
fn check_unfinished_search() {
  grid = samples.grid(20, 20).map(((a, b)) => (1402 + a, 1402 + b))
  network = Network(1802, pipes.between_two_nodes(200) + grid + [(1, 1402)])
  check("pipes and a grid", network, 6, team_size: 21)
  _ = sweep.plan_exact(network, 6) catch TooHard(e) {
    if e.team_size != 21 { panic("pipes and a grid: {e}") }
    return
  }

  panic("pipes and a grid: the search finished, so this check needs a harder network")
}

fn main() {
  // The peak memory never falls, so this has to come first.
  check_long_way_in()
  check_unfinished_search()
}
