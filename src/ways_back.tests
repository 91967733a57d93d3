// The first edge of each node's way to node 0. Clearing takes the same time everywhere.
fn first_edges(node_count: Size, edges: [(Int, Int)], walking_times: [Int]) -> List<Size?> {
  times = walking_times.map(walking => EdgeTime { clearing: 100, walking })
  ways_back(Network(node_count, edges), times, 0).map(way => way?.edge)
}

test "a detour is taken if it's quicker" {
  expect first_edges(3, [(0, 1), (1, 2), (2, 0)], [2, 2, 5]) == [none, 0, 1]
  expect first_edges(3, [(0, 1), (1, 2), (2, 0)], [2, 2, 3]) == [none, 0, 2]
}

test "a tie goes to the lowest edge at the node, whichever route has fewer edges" {
  expect first_edges(3, [(0, 1), (1, 2), (2, 0)], [2, 2, 4]) == [none, 0, 1]
  expect first_edges(3, [(2, 0), (1, 2), (0, 1)], [4, 2, 2]) == [none, 2, 0]
}

test "a tie isn't settled by the edges nearer to the entry" {
  expect first_edges(4, [(0, 1), (0, 2), (2, 3), (1, 3)], [2, 2, 2, 2]) == [none, 0, 1, 2]
}

test "loops are never taken, and a node that can't be reached has no way" {
  expect first_edges(4, [(0, 0), (1, 1), (1, 0), (2, 3)], [1, 1, 9, 1]) == [none, 2, none, none]
}
