// A move is written (member, edge, from, to, start, end).
fn rerouted_moves(moves: [(Int, Int, Int, Int, Int, Int)]) -> List<(Int, Int, Int, Int, Int, Int)> {
  network = Network(3, [(0, 1), (0, 1), (0, 2)])
  times =
    [(100, 100), (10, 2), (10, 2)].map(((clearing, walking)) => EdgeTime { clearing, walking })
  written = moves.map(((member, edge, from, to, start, end)) => {
    TimedMove { member, edge, from, to, start, end }
  })

  with_ways_round(network, times, written)
    .map(move => (move.member, move.edge, move.from, move.to, move.start, move.end))
}

test "a member goes round by an edge that was handed out later, and the job ends sooner" {
  expect rerouted_moves([
    (1, 0, 0, 1, 0, 100),
    (1, 0, 1, 0, 100, 200),
    (1, 2, 0, 2, 200, 210),
    (2, 1, 0, 1, 0, 10),
  ]) == [(1, 0, 0, 1, 0, 100), (2, 1, 0, 1, 0, 10), (1, 1, 1, 0, 100, 102), (1, 2, 0, 2, 102, 112)]
}
