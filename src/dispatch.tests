// Clears the edges in the order that they're written, each from its first node to its second.
fn moves_for(edges: [(Int, Int)], team_size: Size) -> List<(Int, Int, Int)> {
  crossings = List.filled_by(edges.size, edge => {
    Crossing { edge, from: edges[edge].0, to: edges[edge].1 }
  })

  plan = assign_moves(Network(edges.size + 1, edges), Schedule { entry: 0, team_size, crossings })
  plan.moves.map(move => (move.member, move.from, move.to))
}

test "a spare member is fetched to a junction, and its guard takes the last branch" {
  expect moves_for([(0, 1), (1, 2), (1, 3)], 2) == [(0, 0, 1), (1, 0, 1), (1, 1, 2), (0, 1, 3)]
}

test "a member walks back from a dead end, rather than another coming from further away" {
  expect moves_for([(0, 1), (1, 2), (2, 3), (2, 4), (2, 5)], 3).last_items(4)
    == [(1, 2, 3), (1, 3, 2), (1, 2, 4), (0, 2, 5)]
}

test "a spare member is found beyond the reach of the first search" {
  path = List.filled_by(200, node => (Int(node), node + 1))
  moves = moves_for(path + [(200, 201), (200, 202)], 2)
  expect moves.size == 402 and moves.last_items(2) == [(1, 200, 201), (0, 200, 202)]
}
