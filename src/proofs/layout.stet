// Why the numbers of the nodes make no difference to a sweep.
part of layout

pub spec fn Layout.is_of(self, network: Network, entry: Int) -> Bool {
  @places.size == network.links.size
    and is_renumbered(network.edges, @network.edges, @places)
    and @names[@nodes[0]] == entry
}

spec fn renamed(numbers: [Size], node: Int) -> Int { numbers.get(node) else node }

spec fn renamed_move(numbers: [Size], move: Move) -> Move {
  Move { ..move, from: renamed(numbers, move.from), to: renamed(numbers, move.to) }
}

spec fn is_renamed_plan(plan: Plan, other: Plan, numbers: [Size]) -> Bool {
  other.entry == renamed(numbers, plan.entry)
    and other.team_size == plan.team_size
    and other.moves.size == plan.moves.size
    and every at, move in plan.moves { other.moves[at] == renamed_move(numbers, move) }
}

proof fn same_position(plan: Plan, other: Plan, numbers: [Size], done: Int, member: Int) {
  require is_renamed_plan(plan, other, numbers)
  claim position_after(other, done, member) == renamed(numbers, position_after(plan, done, member))

  if done > 0 { same_position(plan, other, numbers, done - 1, member) }
}

proof fn still_in_reach(edges: [Edge], others: [Edge], numbers: [Size], entry: Int, edge: Int) {
  require is_renumbered(edges, others, numbers), 0 <= edge < edges.size
  claim if can_reach(edges, entry, edges[edge]) {
    can_reach(others, renamed(numbers, entry), others[edge])
  }

  prove every path: List<Int> {
    if is_path(edges, entry, path) and touches(edges[edge], path[path.size - 1]) {
      can_reach(others, renamed(numbers, entry), others[edge])
    }
  } by {
    same = path.map(node => renamed(numbers, node))
    prove is_path(others, renamed(numbers, entry), same)
    prove touches(others[edge], same[same.size - 1])
  }
}

proof fn stays_clean(
  edges: [Edge],
  others: [Edge],
  numbers: [Size],
  back: [Size],
  plan: Plan,
  other: Plan,
) {
  require are_inverse(numbers, back), is_renumbered(edges, others, numbers)
  require is_renamed_plan(plan, other, numbers), is_clean_sweep(edges, plan)
  claim is_clean_sweep(others, other)

  prove every done: Int {
    every member: Int {
      position_after(other, done, member) == renamed(numbers, position_after(plan, done, member))
    }
  } by {
    same_position(plan, other, numbers, done, member)
  }

  prove every done: Int {
    every edge: Int { is_walked(other, done, edge) == is_walked(plan, done, edge) }
  }

  prove every number, edge in others {
    if can_reach(others, other.entry, edge) { can_reach(edges, plan.entry, edges[number]) }
  } by {
    still_in_reach(others, edges, back, other.entry, number)
  }
}

// A team that's the smallest for the copy is the smallest for the caller's network.
pub proof fn Layout.keeps_smallest_team(self, network: Network, entry: Int, team_size: Int) {
  require @is_of(network, entry), no_fewer_will_do(@network.edges, @nodes[0], team_size)
  claim no_fewer_will_do(network.edges, entry, team_size)

  prove every plan: Plan {
    if plan.entry == entry and is_clean_sweep(network.edges, plan) { plan.team_size >= team_size }
  } by {
    moves = plan.moves.map(move => renamed_move(@places, move))
    copied = Plan { ..plan, entry: @nodes[0], moves }
    stays_clean(network.edges, @network.edges, @places, @names, plan, copied)
  }
}
