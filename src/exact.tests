// The greedy search is usually right on networks as small as the model can handle, which leaves the
// exact one little to do. So these tests give it no help, and use larger networks.
import /tests/samples
import ./greedy

// The smallest team, by trying every order of the edges. A state is a set of clear edges, as bits.
fn smallest_by_every_order(edges: [(Int, Int)], node_count: Size) -> Int {
  var needs = List<Int?>.filled(1 << edges.size, none), answer = 0
  needs[0] = 0
  for clear in 0..needs.size {
    so_far = needs[clear] else continue
    answer = so_far  // The last state that's possible has every reachable edge.

    var dirty_ends = List.filled(node_count, 0), is_reached = List.filled(node_count, false)
    is_reached[0] = true
    for edge, (a, b) in edges {
      for node in [a, b] {
        if (clear >> edge) % 2 == 1 { is_reached[node] = true } else { dirty_ends[node] += 1 }
      }
    }

    var guards = 0
    for node in 0..node_count { guards += Int(is_reached[node] and dirty_ends[node] > 0) }
    for edge, (a, b) in edges {
      for from in [a, b] {
        if (clear >> edge) % 2 == 1 or not is_reached[from] { continue }
        need = max(so_far, guards + Int(dirty_ends[from] > 1))
        next = clear + (1 << edge)
        needs[next] = min(needs[next] else need, need)
      }
    }
  }

  answer
}

fn as_numbered(network: Network) -> List<Size> {
  List.filled_by(network.node_count(), node => node)
}

test "the search finds a schedule for the smallest team, and none for one fewer" {
  seed = each(0..400)
  node_count = 5 + seed % 8
  edges = samples.random_edges(node_count, 13, u64(seed))
  network = Network(node_count, edges)
  team_size = smallest_by_every_order(edges, node_count)

  names = as_numbered(network)
  var search = Search { network, names, budget: Budget { steps_left: Int.max_value() } }
  expect search.within(0, team_size)?.team_size == team_size
  expect search.within(0, team_size - 1) is none

  // The search only looks at the size of the team that it has to beat.
  wasteful = Schedule { ..greedy.schedule(network, network.reachable_nodes(0)), team_size: 99 }
  outcome = improve(network, names, wasteful, Int.max_value())
  expect outcome.is_smallest and outcome.best.team_size == team_size
}

test "dead ends aren't tried in every combination" {
  complete = [(0, 1), (0, 2), (0, 3), (1, 2), (1, 3), (2, 3)]
  network = Network(44, complete + List.filled_by(40, at => (Int(at % 4), at + 4)))
  names = as_numbered(network)
  var search = Search { network, names, budget: Budget { steps_left: 1_000_000 } }
  expect search.within(0, 3) is none
}

test "a look counts as more steps only on a large network, and never as more than three" {
  expect [0, 199_999, 200_000, 400_000, 1 << 40].map(edges => Budget(0, edges).steps_per_look)
    == [1, 1, 2, 3, 3]
}

test "the front's looks are paid for in full, or not at all" {
  var budget = Budget(10, reachable_edges: 400_000)
  budget.spend_on_front(2)
  expect budget.spend_on_front(each(2, Int.max_value())) fails OutOfSteps {}
  expect budget.steps_left == 4
}
