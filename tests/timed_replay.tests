import sweep {
  BadTime, EdgeTime, Finished, IllegalTimedMove, Network, NoSuchNode, TimedFault, TimedLeak,
  TimedMove, TimedReport, Timetable, WrongTimeCount,
}

// A move is (member, edge, from, to, start, end).
type Written = (Int, Int, Int, Int, Int, Int)

const usual = EdgeTime { clearing: 10, walking: 2 }
const star: List<(Int, Int)> = [(0, 1), (0, 2), (0, 3)]
const twins: List<(Int, Int)> = [(0, 1), (0, 1), (1, 2)]

fn report_on(edges: [(Int, Int)], team_size: Size, written: [Written]) -> TimedReport {
  moves = written.map(((member, edge, from, to, start, end)) => {
    TimedMove { member, edge, from, to, start, end }
  })

  timetable = Timetable { entry: 0, team_size, moves }
  sweep.replay_timetable(Network(4, edges), edges.map(_ => usual), timetable)
}

fn after_both_twins(more: [Written]) -> TimedReport {
  first: List<Written> = [(0, 0, 0, 1, 0, 10), (1, 1, 0, 1, 0, 15)]
  report_on(twins, 2, first + more)
}

fn illegal(move_index: Size, fault: TimedFault) -> TimedReport {
  :illegal(IllegalTimedMove { move_index, fault })
}

test "a timetable that stops early isn't clean" {
  report = after_both_twins([])
  expect report == :finished(Finished { finish: 15, dirty_edges: [2] }) and not report.is_clean()
  expect "{report}"
    == "nothing leaked, but the timetable finishes at 15 and leaves 1 edge contaminated"
}

test "a member may leave at the moment that another arrives" {
  report = after_both_twins([(0, 2, 1, 2, 15, 25)])
  expect report == :finished(Finished { finish: 25, dirty_edges: [] }) and report.is_clean()
  expect "{report}"
    == "every reachable edge is clear, nothing leaked, and the timetable finishes at 25"
}

test "an edge threatens the end that its walker hasn't come to yet" {
  report = after_both_twins([(0, 2, 1, 2, 14, 24)])
  expect report == :leaked(TimedLeak { move_index: 2, time: 14, node: 1, edges: [1] })
  expect "{report}" == "move 2 leaks at time 14, at node 1, from edge 1" and not report.is_clean()
}

test "a member can't start while they're still walking" {
  report = after_both_twins([(0, 2, 1, 2, 9, 19)])
  expect report == illegal(2, :still_walking) and not report.is_clean()
  expect "{report}" == "move 2 can't be made: the member is still walking"
}

test "an edge needs its clearing time until someone has finished walking it" {
  early = report_on(twins, 3, [(0, 0, 0, 1, 0, 10), (1, 0, 0, 1, 9, 11)])
  expect early == illegal(1, :too_quick)
  expect "{early}" == "move 1 can't be made: it takes less time than the edge needs"
  expect report_on(twins, 3, [(0, 0, 0, 1, 0, 10), (1, 0, 0, 1, 10, 12)])
    == :finished(Finished { finish: 12, dirty_edges: [1, 2] })
}

test "moves have to be in order of start, from time 0" {
  report = report_on(twins, 3, [(0, 0, 0, 1, 5, 15), (1, 1, 0, 1, 0, 15)])
  expect report == illegal(1, :out_of_order)
  expect "{report}"
    == "move 1 can't be made: it starts before time 0, or before the move that's listed before it"
  expect report_on(twins, 3, [(0, 0, 0, 1, -1, 15)]) == illegal(0, :out_of_order)
}

test "departures at one moment come in the order listed" {
  expect report_on(star, 2, [(1, 0, 0, 1, 0, 10), (0, 1, 0, 2, 0, 10)])
    == :leaked(TimedLeak { move_index: 1, time: 0, node: 0, edges: [2] })
}

test "members may pass each other inside an edge" {
  moves: List<Written> = [
    (0, 0, 0, 1, 0, 10),
    (1, 2, 0, 2, 0, 10),
    (0, 1, 1, 2, 10, 20),
    (1, 1, 2, 1, 13, 23),
  ]
  expect report_on([(0, 1), (1, 2), (2, 0)], 2, moves)
    == :finished(Finished { finish: 23, dirty_edges: [] })
}

test "a loop threatens its node until it's clear, and is named once" {
  edges: List<(Int, Int)> = [(0, 0), (0, 1), (2, 0)]
  report = report_on(edges, 2, [(0, 0, 0, 0, 0, 10), (1, 1, 0, 1, 9, 19)])
  expect "{report}" == "move 1 leaks at time 9, at node 0, from edges 0, 2"
}

test "a timed move can have any fault of an untimed one" {
  (move, fault) = each(
    ((2, 0, 0, 1, 0, 10), sweep.Fault.no_such_member),
    ((0, 2, 1, 2, 0, 10), sweep.Fault.member_elsewhere),
    ((0, -1, 0, 1, 0, 10), sweep.Fault.no_such_edge),
    ((0, 0, 0, 2, 0, 10), sweep.Fault.not_along_edge),
  )

  expect report_on(twins, 2, [move]) == illegal(0, :untimed(fault))
  expect "{report_on(twins, 2, [move])}" == "move 0 can't be made: {fault.explanation}"
}

test "no start or end makes the replay panic" {
  (low, high) = (Int.min_value(), Int.max_value())
  start = each(low, -1, 0, 1, high - 10, high - 9, high)
  end = each(low, -1, 0, high)
  expect report_on([(0, 1)], 1, [(0, 0, 0, 1, start, end)])
    == if start < 0 {
      illegal(0, :out_of_order)
    } else if end == high and start <= high - 10 {
      TimedReport.finished(Finished { finish: high, dirty_edges: [] })
    } else {
      illegal(0, :too_quick)
    }
}

test "the replay refuses bad times, and an entry that isn't a node" {
  network = Network(4, star)
  idle = Timetable { entry: 4, team_size: 1, moves: [] }
  expect sweep.replay_timetable(network, [usual, usual], idle) fails WrongTimeCount { .. }
  expect sweep.replay_timetable(
    network,
    [usual, usual, EdgeTime { ..usual, walking: 0 }],
    idle,
  ) fails BadTime { edge: 2 }
  expect sweep.replay_timetable(network, [usual, usual, usual], idle) fails NoSuchNode { node: 4 }
}
