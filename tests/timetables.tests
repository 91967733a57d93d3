import random
import sweep {
  BadTime, EdgeTime, Finished, Network, NoSuchNode, TeamTooSmall, Timetable, WrongTimeCount,
}
import ./pipes
import ./samples { FewNodes, few, usual }
import ./timed_model { Site }

fn star() -> Network { Network(4, [(0, 1), (0, 2), (0, 3)]) }

test "the team defaults to the one that `plan` finds in the same steps" {
  network = Network(142, pipes.between_two_nodes(20))
  times = network.edges.map(_ => usual)
  expect sweep.plan_timetable(network, times, 6).team_size == 4
  expect sweep.plan_timetable(network, times, 6, max_steps: 0).team_size == 21
  expect sweep.plan_timetable(network, times, 6, 20, max_steps: 0) fails TeamTooSmall {
    team_size: 20,
    needed: 21,
  }
}

test "a team that's too small is refused" {
  expect sweep.plan_timetable(star(), [usual, usual, usual], 0, team_size: 1) fails TeamTooSmall {
    team_size: 1,
    needed: 2,
  }

  expect "{TeamTooSmall { team_size: 1, needed: 2 }}"
    == "a team of 1 is too small, since the smallest that was found is 2"
}

test "bad times are refused, and so is an entry that isn't a node" {
  bad = [usual, EdgeTime { ..usual, walking: 0 }, EdgeTime { ..usual, walking: 11 }]
  expect sweep.plan_timetable(star(), bad, 0) fails BadTime { edge: 1 }
  expect sweep.plan_timetable(star(), [usual, usual], 0) fails WrongTimeCount {
    time_count: 2,
    edge_count: 3,
  }

  expect sweep.plan_timetable(star(), [usual, usual, usual], 4) fails NoSuchNode { node: 4 }
}

test "the times are checked first, even out of reach, and then the entry, and then the team" {
  network = Network(4, [(0, 1), (2, 3)])
  bad = [usual, EdgeTime { ..usual, walking: 0 }]
  expect sweep.plan_timetable(network, bad, 0) fails BadTime { edge: 1 }
  expect sweep.plan_timetable(network, bad, 9, team_size: 0) fails BadTime { edge: 1 }
  expect sweep.plan_timetable(network, [usual, usual], 9, team_size: 0) fails NoSuchNode { node: 9 }
  expect sweep.plan_timetable(network, [usual, usual], 0, team_size: 0) fails TeamTooSmall {
    team_size: 0,
    needed: 1,
  }
}

test "an entry with no edges gets an empty timetable" {
  network = Network(3, [(1, 2)])
  expect sweep.plan_timetable(network, [usual], 0)
    == Timetable { entry: 0, team_size: 0, moves: [] }
  expect sweep.plan_timetable(network, [usual], 0, 5).moves.is_empty()
}

// Makes a timetable from node 0, and expects it to replay as clean.
fn clean_timetable(network: Network, times: [EdgeTime], team_size: Size?) -> Timetable {
  timetable = sweep.plan_timetable(network, times, 0, team_size)
  expect sweep.replay_timetable(network, times, timetable).is_clean()
  timetable
}

test "two members clear the last two arms of a star at once" {
  timetable = clean_timetable(star(), [usual, usual, usual], none)
  expect timetable.team_size == 2 and timetable.finish() == 22
}

test "the README's timetable leaks if its guard leaves early" {
  times = [usual, usual, usual]
  var timetable = clean_timetable(star(), times, none)
  expect timetable.moves.map(move => (move.member, move.edge, move.from, move.start, move.end))
    == [(1, 0, 0, 0, 10), (1, 0, 1, 10, 12), (1, 1, 0, 12, 22), (0, 2, 0, 12, 22)]

  timetable.moves[2] = sweep.TimedMove { member: 0, edge: 1, from: 0, to: 2, start: 11, end: 21 }
  expect "{sweep.replay_timetable(star(), times, timetable)}"
    == "move 2 leaks at time 11, at node 0, from edge 2"
}

test "two members go round a ring both ways" {
  ring = Network(6, [(0, 1), (1, 2), (2, 3), (3, 4), (4, 5), (5, 0)])
  var times = List.filled(6, usual)
  expect clean_timetable(ring, times, 2).finish() == 30
  times[5].clearing = 50
  expect clean_timetable(ring, times, 2).finish() == 50
}

test "three members clear a star at once, and any others stay at the entry" {
  team_size = each(3, 1_000_000_000)
  timetable = clean_timetable(star(), [usual, usual, usual], team_size)
  expect timetable.team_size == team_size and timetable.finish() == 10
  expect timetable.moves.map(move => move.member).sorted() == [0, 1, 2]
}

test "a larger team can finish later" {
  (team_size, finish) = each((4, 220), (5, 300), (6, 200))
  network = Network(5, [(0, 1), (1, 2), (2, 3), (2, 4), (4, 0), (0, 2), (1, 4)])
  times = List.filled(4, EdgeTime { clearing: 100, walking: 100 }) + List.filled(3, usual)
  expect clean_timetable(network, times, team_size).finish() == finish
}

test "nobody follows the one member that a path needs" {
  timetable = clean_timetable(Network(50, samples.grid(1, 50)), List.filled(49, usual), 1000)
  expect timetable.moves.size == 49 and timetable.finish() == 490
}

// `plan`'s plan from node 0 with the usual times, as the model would walk it one move at a time.
fn walked_in_turn(network: Network, edges: [(Int, Int)]) -> Timetable {
  Site { edges, times: edges.map(_ => usual), entry: 0 }.one_at_a_time(sweep.plan(network, 0))
}

test "a larger team finishes a binary tree sooner" {
  edges = samples.binary_tree(7)
  (network, times) = (Network(255, edges), edges.map(_ => usual))
  expect walked_in_turn(network, edges).finish() == 3896
  expect clean_timetable(network, times, 8).finish() <= 1300
  expect clean_timetable(network, times, 16).finish() <= 700

  // With a member for each leaf, nobody has to wait.
  expect clean_timetable(network, times, 128).finish() == 70
}

test "sixteen members finish a town in a fifth of the time" {
  edges = samples.town()
  network = Network(900, edges)
  in_turn = walked_in_turn(network, edges)
  expect edges.size == 957 and in_turn.team_size == 4 and in_turn.finish() == 12_464
  expect clean_timetable(network, edges.map(_ => usual), 16).finish() <= 2500
}

test "a spare member takes a guard's last edge, if the guard has to wait for a slow one" {
  network = Network(3, [(0, 1), (0, 1), (1, 2)])
  times = [usual, EdgeTime { clearing: 100, walking: 2 }, EdgeTime { clearing: 90, walking: 2 }]
  expect clean_timetable(network, times, 3).finish() == 100
}

test "members don't queue for the newest of many edges between the same two nodes" {
  network = Network(2, List.filled(200, (0, 1)))

  // Two members stand guard, and the other ten take 12 for each edge and the way back.
  expect clean_timetable(network, List.filled(200, usual), 12).finish() <= 250
}

test "a timetable can begin with loops at the entry" {
  expect clean_timetable(Network(1, [(0, 0), (0, 0)]), [usual, usual], 2).finish() == 20
}

// With `n` = 3, the edges are (0, 1), (1, 2), (2, 3), (3, 4), (4, 5), (4, 6), (3, 7) and (0, 4).
test "a member goes round a slow edge, when that's quicker" {
  (n, max_finish) = each((3, 1028), (40, 1102))
  edges = samples.grid(1, n + 3) + [(n + 1, n + 3), (n, n + 4), (0, n + 1)]
  var times = edges.map(_ => usual)
  times[n] = EdgeTime { clearing: 1000, walking: 1000 }
  timetable = clean_timetable(Network(n + 5, edges), times, none)
  expect timetable.team_size == 3 and timetable.finish() <= max_finish
}

// Makes a timetable for `extra` more members than `plan` needs, and has the model check it.
fn expect_good(node_count: Size, site: Site, extra: Size, max_steps: Int) {
  network = Network(node_count, site.edges)
  plan = sweep.plan(network, site.entry, max_steps)
  team_size = plan.team_size + extra
  timetable = sweep.plan_timetable(network, site.times, site.entry, team_size, max_steps)
  expect timetable.entry == site.entry and timetable.team_size == team_size
  expect site.report_on(team_size, timetable.moves)
    == :finished(Finished { finish: timetable.finish(), dirty_edges: [] })
  for move in timetable.moves {
    expect move.end - move.start == site.time_needed(timetable.moves, move.edge, move.start)
    expect not site.has_quicker_way(timetable.moves, move)
  }

  expect timetable.finish() <= site.one_at_a_time(plan).finish()
  expect timetable == sweep.plan_timetable(network, site.times, site.entry, team_size, max_steps)
}

// The plan never walks back along the slow edge.
test "a timetable is no later than the plan, when the newest way back is slow" {
  edges: List<(Int, Int)> = [(0, 1), (1, 2), (2, 0), (1, 2), (1, 0)]
  times = List.filled(4, EdgeTime { clearing: 1, walking: 1 })
    + [EdgeTime { clearing: 1000, walking: 1000 }]
  expect_good(3, Site { edges, times, entry: 0 }, extra: 0, max_steps: 0)
  expect clean_timetable(Network(3, edges), times, none).finish() <= 1006
}

test "a timetable is no later than the plan, when each way back is slow" {
  edges: List<(Int, Int)> = [(0, 1), (1, 2), (2, 3), (1, 3), (0, 2), (0, 2)]
  times = samples.times([(7, 4), (95, 82), (13, 1), (13, 9), (96, 76), (40, 26)])
  expect_good(4, Site { edges, times, entry: 0 }, extra: 0, max_steps: 0)
}

test "the plan is walked one move at a time, in the rare case where that's sooner" {
  edges: List<(Int, Int)> = [(0, 2), (0, 1), (1, 3), (0, 2), (2, 3), (2, 2), (3, 1), (2, 3)]
  times = samples.times([(5, 2), (1, 1), (2, 1), (5, 3), (2, 1), (2, 2), (2, 2), (1, 1)])
  (network, site) = (Network(4, edges), Site { edges, times, entry: 0 })
  expect clean_timetable(network, times, none) == site.one_at_a_time(sweep.plan(network, 0))
}

type FewMore = Int where 0 <= it <= 4

test "a timetable keeps every rule" (
  edges: List<(FewNodes, FewNodes)>,
  entry: FewNodes,
  extra: FewMore,
  seed: u64,
) {
  times = samples.random_times(edges.size, 4, seed)
  expect_good(few, Site { edges: samples.plain(edges), times, entry }, extra, max_steps: 0)
}

test "a timetable keeps every rule on larger networks, with ties and with huge times" {
  seed = each(0..40)
  longest = each(1, 6, 1_000_000_000)
  edges = samples.random_edges(26, 24 + seed / 2, u64(seed))
  times = samples.random_times(edges.size, longest, u64(seed))
  expect_good(26, Site { edges, times, entry: edges[0].0 }, [0, 0, 1, 3, 20][seed % 5], 2000 * seed)
}

test "a timetable keeps every rule on street mains with a few slow edges" {
  seed = each(0..24)
  var rng = random.new(u64(seed))
  edges = samples.grid(5, 6).filter(_ => rng.below(8) > 0)
  slow = EdgeTime { clearing: 1000, walking: [1000, 30][seed % 2] }
  times = edges.map(_ => if rng.below(8) == 0 { slow } else { usual })
  expect_good(30, Site { edges, times, entry: edges[0].0 }, [0, 2, 20][seed % 3], max_steps: 0)
}
