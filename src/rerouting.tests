import /tests/samples
import /tests/tuples { TimedTuple, from_timed_moves, to_timed_moves }

fn rerouted_moves(moves: [TimedTuple]) -> List<TimedTuple> {
  network = Network(3, [(0, 1), (0, 1), (0, 2)])
  times = samples.times([(100, 100), (10, 2), (10, 2)])
  draft = Draft { moves: to_timed_moves(moves) }
  from_timed_moves(with_ways_round(network, times, draft).sorted_without_gaps())
}

test "a member goes round by an edge that was handed out later, and the job ends sooner" {
  expect rerouted_moves([
    (1, 0, 0, 1, 0, 100),
    (1, 0, 1, 0, 100, 200),
    (1, 2, 0, 2, 200, 210),
    (2, 1, 0, 1, 0, 10),
  ]) == [(1, 0, 0, 1, 0, 100), (2, 1, 0, 1, 0, 10), (1, 1, 1, 0, 100, 102), (1, 2, 0, 2, 102, 112)]
}
