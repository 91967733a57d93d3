import /tests/tuples { TimedTuple, to_timed_moves }

// Each member's node and time.
fn released(edges: [(Int, Int)], moves: [TimedTuple]) -> List<(Int, Int)> {
  sweep = Timetable { entry: 0, team_size: 1_000_000_000, moves: to_timed_moves(moves) }
  releases(Network(4, edges), sweep).map(stay => (Int(stay.node), stay.since))
}

test "a member who guards nothing is free when their last move ends" {
  expect released([(0, 1), (1, 2)], [(1, 0, 0, 1, 0, 10), (1, 1, 1, 2, 10, 20)])
    == [(0, 0), (2, 20)]
}

test "a guard stays until an edge that's being cleared towards them is clear" {
  expect released([(0, 1), (0, 1)], [(1, 0, 0, 1, 0, 10), (0, 1, 0, 1, 0, 40)])
    == [(1, 40), (1, 40)]
}

test "a guard stays until a loop is clear" {
  expect released(
    [(0, 1), (1, 1)],
    [(1, 0, 0, 1, 0, 10), (0, 0, 0, 1, 0, 10), (1, 1, 1, 1, 10, 20)],
  ) == [(1, 20), (1, 20)]
}

test "a guard can go once someone has set out along the last edge" {
  moves = [(0, 0, 0, 1, 0, 10), (1, 0, 0, 1, 10, 12), (1, 1, 1, 2, 12, 22)]
  expect released([(0, 1), (1, 2)], moves) == [(1, 12), (2, 22)]
}

test "only the first to stop at a node stays, or on a tie the highest" {
  moves = [(0, 0, 0, 1, 0, 10), (1, 0, 0, 1, 0, 10), (3, 1, 0, 1, 0, 40), (2, 0, 0, 1, 10, 12)]
  expect released([(0, 1), (0, 1)], moves) == [(1, 10), (1, 40), (1, 12), (1, 40)]
}

test "a guard can go if those who are still at work watch the node without a gap" {
  (second_arrives, is_free_at) = each((19, 10), (20, 10), (21, 21))
  moves = [
    (0, 0, 0, 1, 0, 10),
    (1, 0, 0, 1, 0, 10),
    (2, 0, 0, 1, second_arrives - 2, second_arrives),
    (1, 1, 1, 2, 20, 30),
    (2, 2, 1, 3, 30, 40),
  ]

  expect released([(0, 1), (1, 2), (1, 3)], moves) == [(1, is_free_at), (2, 30), (3, 40)]
}
