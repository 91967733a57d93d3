import /tests/samples { usual }

fn star() -> Network { Network(4, [(0, 1), (0, 2), (0, 3)]) }

test "there has to be one time for each edge" {
  count = each(0, 2, 4)
  expect check_times(star(), List.filled(count, usual)) fails WrongTimeCount {
    time_count: count,
    edge_count: 3,
  }
}

test "times at the limits are allowed" {
  (clearing, walking) = each((1, 1), (1_000_000_000, 1), (1_000_000_000, 1_000_000_000))
  expect check_times(star(), [usual, EdgeTime { clearing, walking }, usual]) succeeds
}

test "the first bad time is named" {
  (clearing, walking) = each((10, 0), (10, 11), (1_000_000_001, 1), (-1, -2))
  times = [usual, EdgeTime { clearing, walking }, EdgeTime { clearing: 10, walking: 11 }]
  expect check_times(star(), times) fails BadTime { edge: 1 }
}

expect "{WrongTimeCount { time_count: 2, edge_count: 3 }}"
  == "the network has 3 edges, but times were given for 2"

expect "{BadTime { edge: 1 }}"
  == "edge 1 needs a walking time of at least 1, and a clearing time from that up to 1,000,000,000"
