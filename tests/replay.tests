import random
import sweep { IllegalMove, Leak, Move, Network, Plan, Replay, Report }
import ./model { World }
import ./samples { FewNodes, few }
import ./tuples { MoveTuple, to_moves }

// Node 1 is a junction, with dead ends at 0, 2 and 3. Edge 3 is out of reach.
fn fork() -> Network { Network(6, [(0, 1), (1, 2), (1, 3), (4, 5)]) }

fn report_on(team_size: Size, moves: [MoveTuple]) -> Report {
  sweep.replay(fork(), Plan { entry: 0, team_size, moves: to_moves(moves) })
}

test "a good plan is clean, although an edge is out of reach" {
  report = report_on(2, [(0, 0, 0, 1), (1, 0, 0, 1), (1, 1, 1, 2), (0, 2, 1, 3)])
  expect report.is_clean() and report.first_leak() is none
  expect "{report}" == "every reachable edge is clear, and nothing leaked"
}

test "a plan that stops early isn't clean" {
  report = report_on(1, [(0, 0, 0, 1)])
  expect not report.is_clean() and report.dirty_edges == [1, 2]
  expect "{report}" == "nothing leaked, but the plan leaves 2 edges contaminated"
}

test "every leak is listed, and the first is named" {
  report = report_on(1, [(0, 0, 0, 1), (0, 1, 1, 2), (0, 1, 2, 1), (0, 2, 1, 3)])
  expect report.leaks.map(leak => (leak.move_index, leak.edges)) == [(1, [1, 0]), (3, [2, 1])]
  expect report.dirty_edges == [0, 1, 2]
  expect "{report}" == "move 1 leaks at node 1, into edges [1, 0]"
}

test "a plan that leaks isn't clean, even if it clears everything in the end" {
  report = report_on(2, [
    (0, 0, 0, 1),
    (1, 0, 0, 1),
    (0, 0, 1, 0),
    (1, 1, 1, 2),
    (0, 0, 0, 1),
    (1, 1, 2, 1),
    (1, 2, 1, 3),
  ])

  expect report.dirty_edges.is_empty() and not report.is_clean()
  expect report.first_leak() == Leak { move_index: 3, node: 1, edges: [1, 0] }
}

test "an illegal move stops the replay, and doesn't hide an earlier leak" {
  report = report_on(1, [(0, 0, 0, 1), (0, 1, 1, 2), (0, 2, 2, 3), (0, 1, 2, 1)])
  expect report.illegal_move == IllegalMove { move_index: 2, fault: :not_along_edge }
  expect report.first_leak()?.move_index == 1 and report.dirty_edges == [0, 1, 2]
}

test "an illegal move spoils a plan that had finished" {
  report = report_on(2, [(0, 0, 0, 1), (1, 0, 0, 1), (1, 1, 1, 2), (0, 2, 1, 3), (2, 0, 0, 1)])
  expect not report.is_clean()
  expect "{report}" == "move 4 can't be made: the team has no such member"
}

// Each leak's move and node, and its edges with the lowest first.
fn leaks_of(report: Report) -> List<(Size, Size, List<Size>)> {
  report.leaks.map(leak => (leak.move_index, leak.node, leak.edges.sorted()))
}

test "contamination that follows a member is a leak, though nothing was clear yet" {
  alone = Plan { entry: 1, team_size: 1, moves: to_moves([(0, 0, 1, 0)]) }
  expect leaks_of(sweep.replay(Network(3, [(0, 1), (1, 2)]), alone)) == [(0, 1, [0])]
}

test "a member doesn't guard the node ahead of them until they get there" {
  network = Network(4, [(0, 1), (0, 1), (1, 2), (0, 3)])
  moves = to_moves([(1, 0, 0, 1), (2, 1, 0, 1), (1, 2, 1, 2), (2, 2, 1, 2), (0, 0, 0, 1)])
  var plan = Plan { entry: 0, team_size: 3, moves }
  expect leaks_of(sweep.replay(network, plan)) == [(4, 0, [0, 1, 2])]

  // Without this move, member 2 stays at node 1.
  _ = plan.moves.remove(3)
  report = sweep.replay(network, plan)
  expect leaks_of(report) == [(3, 0, [0, 1])] and not report.dirty_edges.has(2)
}

test "a team of nobody clears nothing, and can't make a move" {
  path = Network(3, [(0, 1), (1, 2)])
  idle = sweep.replay(path, Plan { entry: 0, team_size: 0, moves: [] })
  expect idle == Report { leaks: [], illegal_move: none, dirty_edges: [0, 1] }
  expect not idle.is_clean()

  moved = sweep.replay(path, Plan { entry: 0, team_size: 0, moves: to_moves([(0, 0, 0, 1)]) })
  expect moved.illegal_move == IllegalMove { move_index: 0, fault: :no_such_member }
}

// Makes a legal move for each choice, which is a member and one of the edges beside them, and
// compares the package with the model after each move and at the end.
fn compare_with_model(edges: [(Int, Int)], entry: Int, team_size: Size, choices: [(u8, u8)]) {
  network = Network(few, edges)
  var replay = Replay(network, entry, team_size), world = World(edges, entry, team_size)
  var moves = List<Move>(), leaks = List<Leak>()
  for (who, way) in choices {
    member = Int(who) % team_size
    from = world.positions[member]
    halves = model.halves_at(edges, from)
    if halves.is_empty() { break }
    half = halves[Int(way) % halves.size]
    move = Move { member, edge: half / 2, from, to: model.node_at(edges, half ^ 1) }

    before = copy world
    leaked = world.walk(edges, member, half)
    outcome = replay.step(move)
    expect (outcome is not none) == leaked
    if outcome is some(leak) {
      lost = List
        .filled_by(edges.size, edge => edge)
        .filter(edge => (edge == move.edge or before.is_clear(edge)) and not world.is_clear(edge))

      expect leak.move_index == moves.size and leak.node == from and leak.edges.sorted() == lost
      leaks.push(leak)
    }

    moves.push(move)
    for edge in 0..edges.size { expect replay.is_clear(edge) == world.is_clear(edge) }
    for other in 0..team_size { expect replay.position(other) == world.positions[other] }
    for node in 0..few {
      states = model.halves_at(edges, node).map(beside => world.is_dirty[beside])
      is_held = world.positions.has(node) and states.count(is_dirty => is_dirty) >= 2
      expect replay.needs_guard(node) == (is_held or (states.has(true) and states.has(false)))
    }
  }

  report = sweep.replay(network, Plan { entry, team_size, moves })
  expect report.leaks == leaks and report.illegal_move is none
  expect report.dirty_edges.map(edge => Int(edge)) == world.dirty_edges(edges, entry)
}

type SmallTeam = Int where 1 <= it <= 4

test "the replay agrees with the model" (
  edges: List<(FewNodes, FewNodes)>,
  entry: FewNodes,
  team_size: SmallTeam,
  choices: List<(u8, u8)>,
) {
  compare_with_model(samples.plain(edges), entry, team_size, choices)
}

test "the replay agrees with the model on long random walks" {
  seed = each(0..300)
  var rng = random.new(u64(seed))
  choices = List.filled_by(80, _ => (u8(rng.below(256)), u8(rng.below(256))))
  compare_with_model(samples.random_edges(few, 4 + seed % 6, u64(seed)), 0, 1 + seed % 5, choices)
}

test "the entry needs a guard before any move, if two contaminated ends meet there" {
  team_size = each(1, 2)
  fork_at_entry = Network(3, [(0, 1), (0, 2)])
  replay = Replay(fork_at_entry, 0, team_size)
  expect replay.needs_guard(0) and not replay.needs_guard(1) and not replay.needs_guard(2)
  expect Replay(Network(1, [(0, 0)]), 0, team_size).needs_guard(0)
  expect not Replay(Network(2, [(0, 1)]), 0, team_size).needs_guard(0)
  expect not Replay(fork_at_entry, 0, 0).needs_guard(0)
}

test "a node with no clear edge needs a guard only while a member is there" {
  network = Network(4, [(0, 1), (0, 2), (1, 3)])
  var replay = Replay(network, 0, 1)
  expect not replay.needs_guard(1)
  expect replay.step(Move { member: 0, edge: 0, from: 0, to: 1 }) is not none
  expect not replay.is_clear(0) and not replay.is_clear(1) and not replay.is_clear(2)
  expect replay.needs_guard(1) and not replay.needs_guard(0)
}
