test "a path is cleared from its end by one member, with no choice to make" {
  path = Network(4, [(0, 1), (2, 1), (2, 3)])
  front = Front(path, 0)
  expect front.is_finished() and front.team_size() == 1
  expect front.crossings.map(crossing => (crossing.from, crossing.to)) == [(0, 1), (1, 2), (2, 3)]
}

test "an entry with no edges needs nobody" {
  network = Network(3, [(1, 2)])
  expect Front(network, 0).schedule() == Schedule { entry: 0, team_size: 0, crossings: [] }
}

test "a ring has one choice, and takes two members" {
  ring = Network(4, [(0, 1), (1, 2), (2, 3), (3, 0)])
  var front = Front(ring, 0)
  expect not front.is_finished() and front.team_size() == 2
  front.advance(Crossing { edge: 0, from: 0, to: 1 })
  expect front.schedule().team_size == 2 and front.crossings.size == 4
}

test "a loop takes a guard and a walker" {
  network = Network(2, [(0, 1), (1, 1)])
  expect Front(network, 0).schedule().team_size == 2
}

test "two edges between the same nodes take two members, and more take three" {
  (count, team_size) = each((2, 2), (3, 3), (9, 3))
  network = Network(2, List.filled(count, (0, 1)))
  var front = Front(network, 0)
  front.advance(Crossing { edge: 0, from: 0, to: 1 })
  expect front.schedule().team_size == team_size and front.crossings.size == count
}

test "rewinding puts the front back as it was" {
  network = Network(5, [(0, 1), (0, 2), (0, 3), (1, 2), (1, 3), (2, 3), (3, 4), (1, 1)])
  var front = Front(network, 0)
  before = copy front
  front.enter(1)
  front.enter(3)
  expect front.reached_since(before.mark()) == [1, 3, 2, 4]

  front.rewind(before.mark())
  expect front.mark() == before.mark() and front.team_size() == before.team_size()
  expect front.is_clear == before.is_clear and front.dirty_ends == before.dirty_ends
}
