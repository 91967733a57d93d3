// Makes timetables for large networks and huge teams, and checks their time, moves and memory.
import sweep { EdgeTime, Network, TeamTooSmall }
import ../tests/peak_memory { peak_bytes }
import ../tests/pipes
import ../tests/samples { usual }

const huge_team = 1_000_000_000

// The pipes lead to a ring that's numbered alternately down its two sides, with each edge tripled.
// `plan` has 4 members make 64 million moves here, which a larger or smaller team mustn't pay for.
fn check_plan_is_not_written_out() {
  var edges = pipes.between_two_nodes(20) + [(1, 8141)]
  for _ in 0..3 {
    edges.extend([(142, 143), (8140, 8141)])
    for node in 142..8140 { edges.push((node, node + 2)) }
  }

  (network, times) = (Network(8142, edges), edges.map(_ => usual))
  _ = sweep.plan_timetable(network, times, 6, team_size: 21)
  needed = sweep.plan_timetable(network, times, 6, team_size: 3).team_size catch TeamTooSmall(e) {
    e.needed
  }

  if needed != 4 {
    panic("pipes and a ring: a team of 3 should be refused, naming 4")
  }

  bytes = peak_bytes()
  if bytes > 250_000_000 { panic("pipes and a ring took {bytes.with_commas()} bytes") }
}

fn check_grid_in_ten_seconds() {
  network = Network(40_000, samples.grid(200, 200))
  times = network.edges.map(_ => EdgeTime { clearing: 1_000_000_000, walking: 1000 })
  start = Clock.monotonic()
  timetable = sweep.plan_timetable(network, times, 0, team_size: 400, max_steps: 0)
  report = sweep.replay_timetable(network, times, timetable)
  taken = Clock.monotonic() - start
  Console.print("grid: {timetable.moves.size} moves, {taken}")
  if not report.is_clean() { panic("grid: {report}") }
  if taken >= 10s { panic("grid: it took {taken}") }
}

// A member for each dead end would finish a little sooner, in hundreds of millions of moves.
fn check_huge_team(shape: Str, node_count: Size, edges: [(Int, Int)], max_finish: Int) {
  (network, times) = (Network(node_count, edges), edges.map(_ => usual))
  timetable = sweep.plan_timetable(network, times, 0, huge_team, max_steps: 0)
  report = sweep.replay_timetable(network, times, timetable)
  Console.print("{shape}: {timetable.moves.size} moves, finishing at {timetable.finish()}")
  if not report.is_clean() { panic("{shape}: {report}") }
  if timetable.finish() > max_finish { panic("{shape}: it should finish by {max_finish}") }
  if timetable.moves.size > 1_000_000 + 45 * edges.size {
    panic("{shape}: there are too many moves")
  }
}

fn check_walk_back_in_ten_seconds() {
  network = Network(131_071, samples.binary_tree(16))
  times = network.edges.map(_ => usual)
  start = Clock.monotonic()
  whole = sweep.plan_timetable(network, times, 0, huge_team, walk_back: true)
  taken = Clock.monotonic() - start
  Console.print("binary tree and back: {whole.moves.size} moves, {taken}")
  if taken >= 10s { panic("binary tree and back: it took {taken}") }

  back = whole.moves.count(move => move.to < move.from)
  if (whole.moves.size, back, whole.finish()) != (2_097_152, 1_048_576, 192) {
    panic("binary tree and back: {back} moves are back, and it finishes at {whole.finish()}")
  }
}

fn main() {
  // The peak memory never falls, so this has to come first.
  check_plan_is_not_written_out()
  check_grid_in_ten_seconds()
  check_walk_back_in_ten_seconds()

  half = 25_000
  ring = samples.ring_with_dead_ends(half)
  bristles = List.filled_by(half, at => (half - 1, half + at))

  // Each limit is within a tenth of the time that it takes to get to the furthest edge and clear
  // it.
  check_huge_team("ring with dead ends", 2 * half, ring, max_finish: 137_500)
  check_huge_team("broom", 2 * half, samples.grid(1, half) + bristles, max_finish: 275_000)
  check_huge_team("star", 200_000, samples.star(200_000), max_finish: 10)
  check_huge_team("tree", 200_000, samples.tree(200_000, seed: 1), max_finish: 300)
}
