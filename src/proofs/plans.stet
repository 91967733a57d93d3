// Anyone's clean sweep clears the edges in some order, so a team that no order suits has no plan.
part of stage

// The stage that a plan has come to after `done` moves, if none of them leaked.
spec fn stage_of(network: Network, plan: Plan, done: Int) -> Stage {
  claim identical(result.network, network) and result.entry == plan.entry
  claim result.is_clear.size == network.edges.size
  claim every edge, is_clear in result.is_clear { is_clear == is_walked(plan, done, edge) }

  is_clear = range_list(0, network.edges.size).map(edge => is_walked(plan, done, edge))
  Stage { network, entry: plan.entry, is_clear }
}

// Whether one of the members 0..count, other than `walker`, stands at the node.
spec fn is_occupied(plan: Plan, done: Int, count: Int, walker: Int, node: Int) -> Bool {
  any member in 0..count {
    member != walker and position_after(plan, done, member) == node
  }
}

proof fn one_member_for_each_node(plan: Plan, done: Int, count: Int, walker: Int, node_count: Int) {
  require count >= 0, node_count >= 0

  spec nodes = range_list(0, node_count)
  claim nodes.count(node => is_occupied(plan, done, count, walker, node))
    <= count - Int(0 <= walker < count)

  if count > 0 {
    one_member_for_each_node(plan, done, count - 1, walker, node_count)
  }
}

proof fn members_hold_the_front(network: Network, order: [Size], plan: Plan, done: Int) {
  require network.is_order(order), order[0] == plan.entry
  require is_clean_sweep(network.edges, plan), 0 <= done <= plan.moves.size

  spec stage = stage_of(network, plan, done)
  claim every member in 0..plan.team_size { stage.has_reached(position_after(plan, done, member)) }
  claim every node in 0..network.links.size {
    if stage.has_reached(node) { order.has(node) }
  }

  claim every node in 0..network.links.size {
    if stage.is_guarded(node) and plan.team_size > 0 {
      is_occupied(plan, done, plan.team_size, -1, node)
    }
  }

  if done > 0 {
    members_hold_the_front(network, order, plan, done - 1)
    move = plan.moves[done - 1]
    before = stage_of(network, plan, done - 1)
    prove is_legal(network.edges, plan, done - 1) and not leaks_at(network.edges, plan, done - 1)
    prove position_after(plan, done, move.member) == move.to
    prove every member in 0..plan.team_size {
      member == move.member
        or position_after(plan, done, member) == position_after(plan, done - 1, member)
    }

    prove before.has_reached(move.from) and network.are_neighbors(move.from, move.to)
    prove stage.is_clear[move.edge]
    prove every node in 0..network.links.size {
      stage.has_reached(node) == (before.has_reached(node) or node == move.to)
    }
  } else {
    prove position_after(plan, done, 0) == plan.entry
  }
}

// A move into a contaminated edge takes no fewer members than that crossing is said to.
proof fn move_takes_its_team(
  network: Network,
  order: [Size],
  plan: Plan,
  done: Int,
  crossing: Crossing,
) {
  require network.is_order(order), order[0] == plan.entry
  require is_clean_sweep(network.edges, plan), 0 <= done < plan.moves.size

  spec stage = stage_of(network, plan, done)
  spec move = plan.moves[done]

  require crossing.edge == move.edge, crossing.from == move.from, crossing.to == move.to
  require not is_walked(plan, done, move.edge)

  claim stage.can_cross(crossing) and stage.team_for(crossing) <= plan.team_size

  members_hold_the_front(network, order, plan, done)
  walker = if stage.dirty_ends(move.from) == 1 { -1 } else { move.member }
  crossing_changes(stage, crossing)
  prove walker == -1 or is_occupied(plan, done, plan.team_size, walker, move.from)

  prove every node in 0..network.links.size {
    if stage.is_guarded(node) { is_occupied(plan, done, plan.team_size, walker, node) }
  }

  // Each guard is a different member, and unless it's a slide, none of them is the walker.
  one_member_for_each_node(plan, done, plan.team_size, walker, network.links.size)
}

proof fn rest_of_the_plan_finishes(
  network: Network,
  order: [Size],
  plan: Plan,
  done: Int,
  team: Int,
) {
  require network.is_order(order), order.size <= 1 << 48, order[0] == plan.entry
  require is_clean_sweep(network.edges, plan), 0 <= done <= plan.moves.size, plan.team_size <= team

  spec stage = stage_of(network, plan, done)
  claim stage.can_finish(team)

  decreases plan.moves.size - done

  if done == plan.moves.size {
    members_hold_the_front(network, order, plan, done)
    prove every edge in network.edges {
      can_reach(network.edges, plan.entry, edge) == order.has(edge.a)
    } by {
      order_is_what_is_reachable(network, order, edge)
    }

    prove every edge in network.edges { order.has(edge.a) == order.has(edge.b) }
  } else {
    rest_of_the_plan_finishes(network, order, plan, done + 1, team)
    Move { edge, from, to, .. } = plan.moves[done]
    same_stage(stage_of(network, plan, done + 1), stage.with_clear(edge))
    if not is_walked(plan, done, edge) {
      move_takes_its_team(network, order, plan, done, Crossing { edge, from, to })
    }
  }
}

// If no order of the crossings suits a team, no plan for a team of that size or smaller is clean.
pub proof fn no_plan_beats_the_orders(network: Network, order: [Size], plan: Plan, team: Int) {
  require network.is_order(order), order.size <= 1 << 48
  claim if plan.entry == order[0]
      and is_clean_sweep(network.edges, plan)
      and plan.team_size <= team {
    stage_after(network, order[0], []).can_finish(team)
  }

  if plan.entry == order[0] and is_clean_sweep(network.edges, plan) and plan.team_size <= team {
    rest_of_the_plan_finishes(network, order, plan, 0, team)
  }
}
