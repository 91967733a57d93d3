// Makes small timetables for networks whose depots have thousands of edges, and checks that they
// take little time and memory.
import sweep
import ../tests/peak_memory { peak_bytes }
import ../tests/samples { usual }
import ../tests/shapes { Shape }

// The peak memory never falls, so the calls have to come in the order of their limits.
fn check(name: Str, shape: Shape, team_size: Size?, max_time: Duration, max_megabytes: Int) -> Int {
  (network, times) = (shape.network(), shape.edges.map(_ => usual))
  start = Clock.monotonic()
  timetable = sweep.plan_timetable(network, times, shape.entry, team_size, max_steps: 0)
  taken = Clock.monotonic() - start
  bytes = peak_bytes()
  Console.print("{name}: {timetable.moves.size} moves, {taken}, {bytes.with_commas()} bytes")
  if not sweep.replay_timetable(network, times, timetable).is_clean() { panic("{name}: not clean") }
  if taken >= max_time { panic("{name}: it took {taken}") }
  if bytes >= max_megabytes * 1_000_000 { panic("{name}: it took {bytes.with_commas()} bytes") }
  timetable.team_size
}

fn main() {
  teams = [
    check("ring", shapes.ring_of_loops(16_000), none, 3s, max_megabytes: 300),
    check("strip", shapes.strip(32_000), none, 3s, max_megabytes: 300),
    check("longer strip", shapes.strip(64_000), none, 6s, max_megabytes: 600),
    check("strip for 8", shapes.strip(100_000), 8, 10s, max_megabytes: 900),
  ]

  if teams != [6, 6, 6, 8] { panic("the teams are {teams}") }

  // No tree has short routes for this one, so working at once has to be given up.
  _ = check("tangled", shapes.repeated_piece(100_000, 1746), none, 10s, max_megabytes: 900)
}
