import /tests/samples
import ./greedy

test "a roster that's paused after each crossing makes the same moves" {
  seed = u64(each(0..10))
  network = Network(30, samples.tree(30, seed) + samples.random_edges(30, 10, seed))
  times = samples.random_times(network.edges.size, 9, seed)
  schedule = greedy.schedule(network, network.reachable_nodes(0))
  var whole = Roster(network, times, schedule, schedule.team_size + 2), paused = copy whole
  whole.work(max_forced_steps: Int.max_value())
  for _ in schedule.crossings {
    expect not paused.is_finished()
    paused.work(max_forced_steps: -1)
  }

  expect paused.into_draft() == whole.into_draft()
}
