import sweep { EdgeTime, Finished, Network, TeamTooSmall, TimedMove, Timetable }
import ./samples { FewNodes, few, usual }
import ./timed_model { Site }
import ./tuples { TimedTuple, from_timed_moves }

data Job { network: Network, times: List<EdgeTime> }

fn Job.new(node_count: Size, edges: [(Int, Int)]) -> Job {
  Job { network: Network(node_count, edges), times: edges.map(_ => usual) }
}

fn Job.there_and_back(self, team_size: Size?) -> Timetable {
  sweep.plan_timetable(@network, @times, 0, team_size, walk_back: true)
}

fn Job.moves_back(self, team_size: Size?) -> List<TimedTuple> {
  there = sweep.plan_timetable(@network, @times, 0, team_size)
  from_timed_moves(@there_and_back(team_size).moves.filter(move => not there.moves.has(move)))
}

fn star() -> Job { Job(4, [(0, 1), (0, 2), (0, 3)]) }

fn ring() -> Job { Job(6, [(0, 1), (1, 2), (2, 3), (3, 4), (4, 5), (5, 0)]) }

test "the moves back are added to the sweep's, and count towards the finish" {
  timetable = star().there_and_back(none)
  expect timetable.team_size == 2 and timetable.finish() == 24
  expect from_timed_moves(timetable.moves) == [
    (1, 0, 0, 1, 0, 10),
    (1, 0, 1, 0, 10, 12),
    (1, 1, 0, 2, 12, 22),
    (0, 2, 0, 3, 12, 22),
    (0, 2, 3, 0, 22, 24),
    (1, 1, 2, 0, 22, 24),
  ]
}

test "the team and its failure are as without the walk back" {
  huge = star().there_and_back(1_000_000_000)
  expect huge.team_size == 1_000_000_000 and huge.moves.size == 6 and huge.finish() == 12
  expect star().there_and_back(1) fails TeamTooSmall { team_size: 1, needed: 2 }
}

test "two members clear a path from its middle, and come back at once" {
  (path, times) = (Network(3, [(0, 1), (1, 2)]), [usual, usual])
  expect sweep.plan_timetable(path, times, 1).finish() == 10
  expect sweep.plan_timetable(path, times, 1, walk_back: true).finish() == 12
}

test "a timetable can last longer than any edge may take" {
  var job = Job(3, [(0, 1), (1, 2)])
  job.times.fill(EdgeTime { clearing: 1_000_000_000, walking: 1_000_000_000 })
  there = sweep.plan_timetable(job.network, job.times, 0)
  expect there.team_size == 1 and there.finish() == 2_000_000_000
  expect job.there_and_back(none).finish() == 4_000_000_000
}

test "a member is out while another is still at work" {
  expect from_timed_moves(Job(5, [(0, 1), (0, 2), (2, 3), (3, 4)]).there_and_back(2).moves) == [
    (1, 0, 0, 1, 0, 10),
    (0, 1, 0, 2, 0, 10),
    (0, 2, 2, 3, 10, 20),
    (1, 0, 1, 0, 10, 12),
    (0, 3, 3, 4, 20, 30),
    (0, 3, 4, 3, 30, 32),
    (0, 2, 3, 2, 32, 34),
    (0, 1, 2, 0, 34, 36),
  ]
}

test "both members take the quicker way round a ring, or on a tie the lower edge" {
  var job = ring()
  expect job.moves_back(2).map(move => move.1) == [2, 2, 1, 1, 0, 0]
  expect job.there_and_back(2).finish() == 36

  job.times[0].walking = 9
  expect job.moves_back(2).map(move => move.1) == [3, 3, 4, 4, 5, 5]
  expect job.there_and_back(2).finish() == 36
}

test "nobody goes back by a slow edge" {
  var job = Job(4, [(0, 1), (1, 2), (2, 0), (2, 3)])
  job.times[2] = EdgeTime { clearing: 20, walking: 20 }
  expect job.moves_back(2) == [
    (1, 1, 2, 1, 20, 22),
    (1, 0, 1, 0, 22, 24),
    (0, 3, 3, 2, 30, 32),
    (0, 1, 2, 1, 32, 34),
    (0, 0, 1, 0, 34, 36),
  ]
}

test "members wait beside an edge of their route until it's clear" {
  var job = Job(4, [(0, 1), (0, 1), (1, 2), (1, 3)])
  job.times[0] = EdgeTime { clearing: 10, walking: 5 }
  job.times[1] = EdgeTime { clearing: 40, walking: 1 }
  expect job.moves_back(3)
    == [(2, 3, 3, 1, 32, 34), (0, 1, 1, 0, 40, 41), (1, 1, 1, 0, 40, 41), (2, 1, 1, 0, 40, 41)]
}

test "those who end at the entry, or never left it, get no more moves" {
  loops = Job(1, [(0, 0), (0, 0)])
  expect loops.moves_back(2).is_empty() and loops.there_and_back(2).finish() == 20

  nothing = Job(3, [(1, 2)]).there_and_back(5)
  expect nothing.moves.is_empty() and nothing.finish() == 0
}

// One member is at node 1 from time 10, but the other is clearing edge 1 towards it until 40.
test "a guard doesn't set out while their leaving would leak" {
  var job = Job(2, [(0, 1), (0, 1)])
  job.times[1] = EdgeTime { clearing: 40, walking: 5 }
  expect job.moves_back(2) == [(0, 0, 1, 0, 40, 42), (1, 0, 1, 0, 40, 42)]
}

// Has the model check the walk back, for `extra` more members than `plan` needs. Returns whether a
// guard had to stay behind.
fn expect_good(node_count: Size, site: Site, extra: Size) -> Bool {
  network = Network(node_count, site.edges)
  team_size = sweep.plan(network, site.entry, max_steps: 0).team_size + extra
  there = sweep.plan_timetable(network, site.times, site.entry, team_size, max_steps: 0).moves
  whole = sweep.plan_timetable(network, site.times, site.entry, team_size, 0, walk_back: true)
  expect whole.entry == site.entry and whole.team_size == team_size
  expect whole.moves.filter(move => there.has(move)) == there
  expect site.report_on(team_size, whole.moves)
    == :finished(Finished { finish: whole.finish(), dirty_edges: [] })
  for member in 0..team_size { expect site.last_stop(whole.moves, member).0 == site.entry }

  // Unless it would leak, everyone sets out as their last move ends.
  last_ends = List.filled_by(team_size, member => site.last_stop(there, member).1)
  at_once = site.with_walk_back(there, last_ends)
  if site.report_on(team_size, at_once) is :finished(_) {
    expect whole.moves == at_once
    return false
  }

  // Otherwise only the times of setting out differ, and nobody who's late could go any sooner.
  starts = first_starts_back(whole.moves, last_ends)
  expect whole.moves == site.with_walk_back(there, starts)
  for member, soonest in first_starts_back(at_once, last_ends) {
    if starts[member] == soonest { continue }
    for time in [soonest, starts[member] - 1] {
      var sooner = copy starts
      sooner[member] = time
      expect site.report_on(team_size, site.with_walk_back(there, sooner)) is :leaked(_)
    }
  }

  true
}

// When each member starts their first move back, or else when their sweep ends.
fn first_starts_back(moves: [TimedMove], last_ends: [Int]) -> List<Int> {
  List.filled_by(last_ends.size, member => {
    end = last_ends[member]
    moves.first_where(move => move.member == member and move.start >= end)?.start else end
  })
}

type FewMore = Int where 0 <= it <= 4

test "the walk back keeps every rule" (
  edges: List<(FewNodes, FewNodes)>,
  entry: FewNodes,
  extra: FewMore,
  seed: u64,
) {
  times = samples.random_times(edges.size, 4, seed)
  _ = expect_good(few, Site { edges: samples.plain(edges), times, entry }, extra)
}

test "the walk back keeps every rule on larger networks, with ties and with huge times" {
  longest = each(1, 6, 1_000_000_000)
  var with_guards = 0
  for seed in 0..60 {
    edges = samples.random_edges(16, 14 + seed / 4, u64(seed))
    times = samples.random_times(edges.size, longest, u64(seed))
    site = Site { edges, times, entry: edges[0].0 }
    if expect_good(16, site, [0, 0, 1, 3, 12][seed % 5]) { with_guards += 1 }
  }

  // Both kinds of network were tried.
  expect 0 < with_guards < 60
}

// This is a network where working at once is slower than the plan.
test "the walk back follows a sweep that's walked one move at a time" {
  edges: List<(Int, Int)> = [(0, 2), (0, 1), (1, 3), (0, 2), (2, 3), (2, 2), (3, 1), (2, 3)]
  times = samples.times([(5, 2), (1, 1), (2, 1), (5, 3), (2, 1), (2, 2), (2, 2), (1, 1)])
  _ = expect_good(4, Site { edges, times, entry: 0 }, extra: 0)
}
