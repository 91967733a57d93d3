import sweep { IllegalMove, Leak, Move, Network, Plan, Report }

// Node 1 is a junction, with dead ends at 0, 2 and 3. Edge 3 is out of reach.
fn fork() -> Network { Network(6, [(0, 1), (1, 2), (1, 3), (4, 5)]) }

// Each move is (member, edge, from, to).
fn report_on(team_size: Size, moves: [(Int, Int, Int, Int)]) -> Report {
  written = moves.map(((member, edge, from, to)) => Move { member, edge, from, to })
  sweep.replay(fork(), Plan { entry: 0, team_size, moves: written })
}

test "a good plan is clean, although an edge is out of reach" {
  report = report_on(2, [(0, 0, 0, 1), (1, 0, 0, 1), (1, 1, 1, 2), (0, 2, 1, 3)])
  expect report.is_clean() and report.first_leak() is none
  expect "{report}" == "every reachable edge is clear, and nothing leaked"
}

test "a plan that stops early isn't clean" {
  report = report_on(1, [(0, 0, 0, 1)])
  expect not report.is_clean() and report.dirty_edges == [1, 2]
  expect "{report}" == "nothing leaked, but the plan leaves 2 edges contaminated"
}

test "every leak is listed, and the first is named" {
  report = report_on(1, [(0, 0, 0, 1), (0, 1, 1, 2), (0, 1, 2, 1), (0, 2, 1, 3)])
  expect report.leaks.map(leak => (leak.move_index, leak.edges)) == [(1, [1, 0]), (3, [2, 1])]
  expect report.dirty_edges == [0, 1, 2]
  expect "{report}" == "move 1 leaks at node 1, into edges [1, 0]"
}

test "a plan that leaks isn't clean, even if it clears everything in the end" {
  report = report_on(2, [
    (0, 0, 0, 1),
    (1, 0, 0, 1),
    (0, 0, 1, 0),
    (1, 1, 1, 2),
    (0, 0, 0, 1),
    (1, 1, 2, 1),
    (1, 2, 1, 3),
  ])

  expect report.dirty_edges.is_empty() and not report.is_clean()
  expect report.first_leak() == Leak { move_index: 3, node: 1, edges: [1, 0] }
}

test "an illegal move stops the replay, and doesn't hide an earlier leak" {
  report = report_on(1, [(0, 0, 0, 1), (0, 1, 1, 2), (0, 2, 2, 3), (0, 1, 2, 1)])
  expect report.illegal_move == IllegalMove { move_index: 2, fault: :not_along_edge }
  expect report.first_leak()?.move_index == 1 and report.dirty_edges == [0, 1, 2]
}

test "an illegal move spoils a plan that had finished" {
  report = report_on(2, [(0, 0, 0, 1), (1, 0, 0, 1), (1, 1, 1, 2), (0, 2, 1, 3), (2, 0, 0, 1)])
  expect not report.is_clean()
  expect "{report}" == "move 4 can't be made: the team has no such member"
}
