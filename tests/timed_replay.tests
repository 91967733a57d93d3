import random
import sweep {
  BadTime, EdgeTime, Finished, IllegalTimedMove, Move, Network, NoSuchNode, Plan, TimedFault,
  TimedLeak, TimedMove, TimedReport, Timetable, WrongTimeCount,
}
import ./model
import ./samples { few, usual }
import ./timed_model { Site }
import ./tuples { TimedTuple, to_timed_moves }

const star: List<(Int, Int)> = [(0, 1), (0, 2), (0, 3)]
const twins: List<(Int, Int)> = [(0, 1), (0, 1), (1, 2)]

fn report_on(edges: [(Int, Int)], team_size: Size, moves: [TimedTuple]) -> TimedReport {
  timetable = Timetable { entry: 0, team_size, moves: to_timed_moves(moves) }
  sweep.replay_timetable(Network(4, edges), edges.map(_ => usual), timetable)
}

fn after_both_twins(more: [TimedTuple]) -> TimedReport {
  first: List<TimedTuple> = [(0, 0, 0, 1, 0, 10), (1, 1, 0, 1, 0, 15)]
  report_on(twins, 2, first + more)
}

fn illegal(move_index: Size, fault: TimedFault) -> TimedReport {
  :illegal(IllegalTimedMove { move_index, fault })
}

test "a timetable that stops early isn't clean" {
  report = after_both_twins([])
  expect report == :finished(Finished { finish: 15, dirty_edges: [2] }) and not report.is_clean()
  expect "{report}"
    == "nothing leaked, but the timetable finishes at 15 and leaves 1 edge contaminated"
}

test "a member may leave at the moment that another arrives" {
  report = after_both_twins([(0, 2, 1, 2, 15, 25)])
  expect report == :finished(Finished { finish: 25, dirty_edges: [] }) and report.is_clean()
  expect "{report}"
    == "every reachable edge is clear, nothing leaked, and the timetable finishes at 25"
}

test "an edge threatens the end that its walker hasn't come to yet" {
  report = after_both_twins([(0, 2, 1, 2, 14, 24)])
  expect report == :leaked(TimedLeak { move_index: 2, time: 14, node: 1, edges: [1] })
  expect "{report}" == "move 2 leaks at time 14, at node 1, from edge 1" and not report.is_clean()
}

test "a member can't start while they're still walking" {
  report = after_both_twins([(0, 2, 1, 2, 9, 19)])
  expect report == illegal(2, :still_walking) and not report.is_clean()
  expect "{report}" == "move 2 can't be made: the member is still walking"
}

test "an edge needs its clearing time until someone has finished walking it" {
  early = report_on(twins, 3, [(0, 0, 0, 1, 0, 10), (1, 0, 0, 1, 9, 11)])
  expect early == illegal(1, :too_quick)
  expect "{early}" == "move 1 can't be made: it takes less time than the edge needs"
  expect report_on(twins, 3, [(0, 0, 0, 1, 0, 10), (1, 0, 0, 1, 10, 12)])
    == :finished(Finished { finish: 12, dirty_edges: [1, 2] })
}

test "moves have to be in order of start, from time 0" {
  report = report_on(twins, 3, [(0, 0, 0, 1, 5, 15), (1, 1, 0, 1, 0, 15)])
  expect report == illegal(1, :out_of_order)
  expect "{report}"
    == "move 1 can't be made: it starts before time 0, or before the move that's listed before it"
  expect report_on(twins, 3, [(0, 0, 0, 1, -1, 15)]) == illegal(0, :out_of_order)
}

test "departures at one moment come in the order listed" {
  expect report_on(star, 2, [(1, 0, 0, 1, 0, 10), (0, 1, 0, 2, 0, 10)])
    == :leaked(TimedLeak { move_index: 1, time: 0, node: 0, edges: [2] })
}

test "members may pass each other inside an edge" {
  moves: List<TimedTuple> = [
    (0, 0, 0, 1, 0, 10),
    (1, 2, 0, 2, 0, 10),
    (0, 1, 1, 2, 10, 20),
    (1, 1, 2, 1, 13, 23),
  ]
  expect report_on([(0, 1), (1, 2), (2, 0)], 2, moves)
    == :finished(Finished { finish: 23, dirty_edges: [] })
}

test "a loop threatens its node until it's clear, and is named once" {
  edges: List<(Int, Int)> = [(0, 0), (0, 1), (2, 0)]
  report = report_on(edges, 2, [(0, 0, 0, 0, 0, 10), (1, 1, 0, 1, 9, 19)])
  expect "{report}" == "move 1 leaks at time 9, at node 0, from edges 0, 2"
}

test "a timed move can have any fault of an untimed one" {
  (move, fault) = each(
    ((2, 0, 0, 1, 0, 10), sweep.Fault.no_such_member),
    ((0, 2, 1, 2, 0, 10), sweep.Fault.member_elsewhere),
    ((0, -1, 0, 1, 0, 10), sweep.Fault.no_such_edge),
    ((0, 0, 0, 2, 0, 10), sweep.Fault.not_along_edge),
  )

  expect report_on(twins, 2, [move]) == illegal(0, :untimed(fault))
  expect "{report_on(twins, 2, [move])}" == "move 0 can't be made: {fault.explanation}"
}

test "a move with several faults is given just the first" {
  (second, fault) = each(
    ((5, 9, 2, 3, -1, 0), TimedFault.out_of_order),
    ((5, 9, 2, 3, 5, 6), TimedFault.untimed(:no_such_member)),
    ((0, 9, 2, 3, 5, 6), TimedFault.still_walking),
    ((0, 9, 2, 3, 10, 11), TimedFault.untimed(:member_elsewhere)),
    ((0, 9, 1, 3, 10, 11), TimedFault.untimed(:no_such_edge)),
    ((0, 1, 1, 3, 10, 11), TimedFault.untimed(:not_along_edge)),
    ((0, 0, 1, 0, 10, 11), TimedFault.too_quick),
  )

  expect report_on(star, 2, [(0, 0, 0, 1, 0, 10), second]) == illegal(1, fault)
}

test "a timetable for nobody finishes at 0, and isn't clean" {
  report = report_on([(0, 1), (1, 2)], 0, [])
  expect report == :finished(Finished { finish: 0, dirty_edges: [0, 1] }) and not report.is_clean()
}

test "no start or end makes the replay panic" {
  (low, high) = (Int.min_value(), Int.max_value())
  start = each(low, -1, 0, 1, high - 10, high - 9, high)
  end = each(low, -1, 0, high)
  expect report_on([(0, 1)], 1, [(0, 0, 0, 1, start, end)])
    == if start < 0 {
      illegal(0, :out_of_order)
    } else if end == high and start <= high - 10 {
      TimedReport.finished(Finished { finish: high, dirty_edges: [] })
    } else {
      illegal(0, :too_quick)
    }
}

test "the replay refuses bad times, and an entry that isn't a node" {
  network = Network(4, star)
  idle = Timetable { entry: 4, team_size: 1, moves: [] }
  expect sweep.replay_timetable(network, [usual, usual], idle) fails WrongTimeCount { .. }
  expect sweep.replay_timetable(
    network,
    [usual, usual, EdgeTime { ..usual, walking: 0 }],
    idle,
  ) fails BadTime { edge: 2 }
  expect sweep.replay_timetable(network, [usual, usual, usual], idle) fails NoSuchNode { node: 4 }
}

fn random_site(seed: u64) -> Site {
  edges = samples.random_edges(few, 3 + Int(seed % 6), seed)
  Site { times: samples.random_times(edges.size, 5, seed), entry: edges[0].0, edges }
}

// A random edge from wherever a random member has got to. It waits for them, and may dawdle.
fn random_move(site: Site, team_size: Size, moves: [TimedMove], edit rng: random.Rng) -> TimedMove {
  member = rng.below(team_size)
  (from, arrival) = site.last_stop(moves, member)
  half = rng.choice(model.halves_at(site.edges, from)) else panic("the entry has an edge")
  start = max(arrival, moves.last()?.start else 0) + rng.below(3) / 2
  end = start + site.time_needed(moves, half / 2, start) + 4 * (rng.below(4) / 3)
  TimedMove { member, edge: half / 2, from, to: model.node_at(site.edges, half ^ 1), start, end }
}

// Every move is tried as it is, and with each of its numbers one too small. Only the moves that
// neither leak nor are illegal are kept, so that the timetable gets long.
fn compare_with_model(seed: u64) {
  site = random_site(seed)
  network = Network(few, site.edges)
  var rng = random.new(seed), moves = List<TimedMove>()
  team_size = 1 + rng.below(5)
  for _ in 0..25 {
    move = random_move(site, team_size, moves, edit rng)
    for last in [
      move,
      TimedMove { ..move, member: move.member - 1 },
      TimedMove { ..move, edge: move.edge - 1 },
      TimedMove { ..move, from: move.from - 1 },
      TimedMove { ..move, to: move.to - 1 },
      TimedMove { ..move, start: move.start - 1 },
      TimedMove { ..move, end: move.end - 1 },
    ] {
      timetable = Timetable { entry: site.entry, team_size, moves: moves + [last] }
      expect sweep.replay_timetable(network, site.times, timetable)
        == site.report_on(team_size, timetable.moves)
    }

    if site.report_on(team_size, moves + [move]) is :finished(_) { moves.push(move) }
  }
}

test "the timed replay agrees with the model" { compare_with_model(u64(each(0..150))) }

test "moves that never overlap have just the first leak that they have without times" {
  seed = u64(each(0..300))
  site = random_site(seed)
  network = Network(few, site.edges)
  var rng = random.new(seed), moves = List<TimedMove>()
  team_size = 1 + rng.below(8)
  for _ in 0..30 {
    move = random_move(site, team_size, moves, edit rng)
    start = max(move.start, moves.last()?.end else 0)
    moves.push(TimedMove { ..move, start, end: start + move.end - move.start })
  }

  untimed =
    moves.map(move => Move { member: move.member, edge: move.edge, from: move.from, to: move.to })
  report = sweep.replay(network, Plan { entry: site.entry, team_size, moves: untimed })
  timed =
    sweep.replay_timetable(network, site.times, Timetable { entry: site.entry, team_size, moves })
  if report.first_leak() is some(first) {
    expect timed is :leaked(leak)
      and leak.move_index == first.move_index
      and leak.node == first.node
  } else {
    expect timed is :finished(finished) and finished.dirty_edges == report.dirty_edges
  }
}
