import random
import ./routes { Routes }

const node_count = 120

// Long, thin branches from node 0. Each edge starts at a node that has been reached.
fn draw_crossings(shortcuts: Size, seed: u64) -> List<Crossing> {
  var rng = random.new(seed), ends = List<(Size, Size)>()
  for node in 1..node_count {
    ends.push((node - 1 - rng.below(min(node, 3)), node))
    if rng.below(node_count) < shortcuts { ends.push((rng.below(node + 1), rng.below(node + 1))) }
  }

  List.filled_by(ends.size, edge => Crossing { edge, from: ends[edge].0, to: ends[edge].1 })
}

fn cleared(crossings: [Crossing]) -> Vicinity {
  require every at, crossing in crossings {
    crossing.to < node_count
      and (crossing.from == 0 or crossings[..at].any(earlier => earlier.to == crossing.from))
  }

  var routes = Routes(node_count, 0), vicinity = Vicinity(node_count, 0)
  for crossing in crossings {
    routes.add(crossing)
    vicinity.add(crossing, routes.clear_links)
  }

  vicinity
}

// The fewest edges from `start` to each node, found the slow way.
fn distances(crossings: [Crossing], start: Size) -> List<Int> {
  var steps = List.filled(node_count, node_count), before = List<Int>()
  steps[start] = 0
  while steps != before {
    before = steps
    for crossing in crossings {
      steps[crossing.to] = min(steps[crossing.to], steps[crossing.from] + 1)
      steps[crossing.from] = min(steps[crossing.from], steps[crossing.to] + 1)
    }
  }

  steps
}

fn expect_leads(crossings: [Crossing], route: [Step], start: Size, goal: Size) {
  var node = start
  for step in route {
    Crossing { from, to, .. } = crossings[step.edge]
    expect step.from == node and [(from, to), (to, from)].has((step.from, step.to))
    node = step.to
  }

  expect node == goal
}

test "the way from the entry is the shortest, wherever that's within 32 edges" {
  seed = each(0..30)
  crossings = draw_crossings(shortcuts: seed % 6, seed: u64(seed))
  vicinity = cleared(crossings)
  for node, steps in distances(crossings, 0) {
    expect vicinity.from_entry(node)?.size == if steps <= 32 { some(steps) } else { none }
    if vicinity.from_entry(node) is some(route) { expect_leads(crossings, route, 0, node) }
  }
}

test "nodes within eight edges share a district, and those that share one have a route" {
  crossings = draw_crossings(shortcuts: 0, seed: u64(each(0..4)))
  vicinity = cleared(crossings)
  for start in 0..node_count {
    for goal, steps in distances(crossings, start) {
      shares_one = vicinity.districts(start).any(district => vicinity.districts(goal).has(district))
      expect if shares_one { steps <= 32 } else { steps > 8 }
      expect vicinity.between(start, goal)?.size == if steps <= 32 { some(steps) } else { none }
      if vicinity.between(start, goal) is some(route) {
        expect_leads(crossings, route, start, goal)
      }
    }
  }
}
