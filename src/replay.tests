// Node 1 is a junction, with dead ends at 0, 2 and 3.
fn fork() -> Network { Network(4, [(0, 1), (1, 2), (1, 3)]) }

test "a guard at the junction lets another member clear a branch" {
  network = fork()
  var replay = Replay(network, 0, 2)
  expect replay.step(Move { member: 0, edge: 0, from: 0, to: 1 }) is none
  expect replay.step(Move { member: 1, edge: 0, from: 0, to: 1 }) is none
  expect replay.step(Move { member: 1, edge: 1, from: 1, to: 2 }) is none
  expect replay.position(0) == 1 and replay.position(1) == 2 and replay.position(2) is none
  expect replay.is_clear(0) and replay.is_clear(1) and not replay.is_clear(2)
  expect replay.needs_guard(1) and not replay.needs_guard(2)
}

test "leaving the junction empty loses the walked edge and the one behind it" {
  network = fork()
  var replay = Replay(network, 0, 1)
  expect replay.step(Move { member: 0, edge: 0, from: 0, to: 1 }) is none
  expect replay.step(Move { member: 0, edge: 1, from: 1, to: 2 })
    == Leak { move_index: 1, node: 1, edges: [1, 0] }

  expect not replay.is_clear(0) and not replay.is_clear(1)
}

test "one member can't clear a loop, but two can" {
  network = Network(1, [(0, 0)])
  around = Move { member: 0, edge: 0, from: 0, to: 0 }
  var alone = Replay(network, 0, 1), pair = Replay(network, 0, 2)
  expect alone.step(around) == Leak { move_index: 0, node: 0, edges: [0] }
  expect pair.step(around) is none and pair.is_clear(0)
}

test "an illegal move is refused, and changes nothing" {
  (move, fault) = each(
    (Move { member: 1, edge: 0, from: 0, to: 1 }, Fault.no_such_member),
    (Move { member: -1, edge: 0, from: 0, to: 1 }, Fault.no_such_member),
    (Move { member: 0, edge: 1, from: 1, to: 2 }, Fault.member_elsewhere),
    (Move { member: 0, edge: 3, from: 0, to: 1 }, Fault.no_such_edge),
    (Move { member: 0, edge: -1, from: 0, to: 1 }, Fault.no_such_edge),
    (Move { member: 0, edge: 0, from: 0, to: 2 }, Fault.not_along_edge),
    (Move { member: 0, edge: 1, from: 0, to: 1 }, Fault.not_along_edge),
  )

  network = fork()
  var replay = Replay(network, 0, 1)
  expect replay.step(move) fails IllegalMove { move_index: 0, fault }
  expect replay.position(0) == 0 and replay.moves_made == 0 and not replay.is_clear(0)
}

test "a huge team takes no memory" {
  network = fork()
  var replay = Replay(network, 0, 1 << 56)
  expect replay.step(Move { member: 1 << 55, edge: 0, from: 0, to: 1 }) is none
}

test "the entry has to be a node" {
  network = fork()
  expect Replay(network, 4, 1) fails NoSuchNode { node: 4 }
}
