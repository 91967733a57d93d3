// Why the moves that carry out a workable schedule keep the rules.
part of dispatch

spec fn Posts.spares_at(self, node: Int) -> Int {
  if not 0 <= node < min(@members.size, @dirty_ends.size) { return 0 }
  @members[node].size - Int(@dirty_ends[node] > 0)
}

// `recent_nodes` has every node with a spare member, apart from one who is passing `walker`.
spec fn Posts.list_spares(self, walker: Int) -> Bool {
  @dirty_ends.size == @members.size
    and (every node in @recent_nodes { node < @members.size })
    and every node in 0..@members.size {
      @spares_at(node) <= Int(node == walker) or @recent_nodes.has(node)
    }
}

// Someone stands at each node that needs a guard, and nobody is beyond the front.
spec fn Posts.guard(self, stage: Stage) -> Bool {
  stage.is_valid()
    and @members.size == stage.network.links.size
    and @dirty_ends.size == @members.size
    and every node, members in @members {
      @dirty_ends[node] == stage.dirty_ends(node)
        and if members.size > 0 { stage.has_reached(node) } else { not stage.is_guarded(node) }
    }
}

spec fn Posts.hold(self, stage: Stage, plan: Plan) -> Bool {
  @guard(stage) and is_under_way(@members, stage, plan)
}

// The plan has kept the rules so far, and has brought the sweep to this stage and these members to
// their nodes.
spec fn is_under_way(members: [List<Int>], stage: Stage, plan: Plan) -> Bool {
  stage.is_valid()
    and stage.entry == plan.entry
    and members.size == stage.network.links.size
    and members.sum(group => group.size) == plan.team_size
    and stand_as_planned(members, plan)
    and keeps_the_rules(stage, plan)
    and every edge, is_clear in stage.is_clear {
      is_clear == is_walked(plan, plan.moves.size, edge)
    }
}

spec fn keeps_the_rules(stage: Stage, plan: Plan) -> Bool {
  every at in 0..plan.moves.size {
    is_legal(stage.network.edges, plan, at) and not leaks_at(stage.network.edges, plan, at)
  }
}

spec fn stand_as_planned(members: [List<Int>], plan: Plan) -> Bool {
  every node, group in members {
    every at, member in group {
      0 <= member < plan.team_size
        and position_after(plan, plan.moves.size, member) == node
        and every earlier in 0..at { group[earlier] != member }
    }
  }
}

// The members start..end are at the entry, highest first, and nobody is anywhere else.
spec fn are_all_at(members: [List<Int>], entry: Int, start: Int, end: Int) -> Bool {
  members.sum(group => group.size) == end - start and every node, group in members {
    group.size == (if node == entry { end - start } else { 0 })
      and every at, member in group { member == end - 1 - at }
  }
}

// The routes use only clear edges, and have every node that has been reached.
spec fn are_open(routes: Routes, stage: Stage) -> Bool {
  routes.is_valid()
    and routes.clear_links.size == stage.network.links.size
    and every node, links in routes.clear_links {
      (every link in links {
        stage.is_clear.get(link.edge) == true
          and link.edge < stage.network.edges.size
          and has_ends(stage.network.edges[link.edge], node, link.to)
      }) and (not stage.has_reached(node) or routes.has_reached(node))
    }
}

spec fn is_clear_route(stage: Stage, route: [Step]) -> Bool {
  (every at in 1..route.size { route[at].from == route[at - 1].to }) and every step in route {
    stage.network.has_step(step) and stage.is_clear.get(step.edge) == true
  }
}

proof fn entry_has_its_guard(network: Network, schedule: Schedule) {
  require is_workable(network, schedule)

  spec start = stage_after(network, schedule.entry, schedule.crossings[..0])
  claim if start.is_guarded(schedule.entry) { schedule.team_size > 0 }
  claim every node, links in network.links { start.dirty_ends(node) == links.size }

  prove range_list(0, network.links.size)[schedule.entry] == schedule.entry
  prove if start.is_guarded(schedule.entry) { start.guard_count() > 0 }
  if schedule.crossings.size > 0 {
    one_more_crossing(network, schedule.entry, schedule.crossings, 0)
  }
}

proof fn one_more_is_open(before: Routes, stage: Stage, crossing: Crossing, after: Routes) {
  require stage.is_valid(), are_open(before, stage), stage.can_cross(crossing)
  require after.is_valid(), after.clear_links.size == before.clear_links.size
  require every node, links in after.clear_links {
    links == before.clear_links[node] + links_added(crossing, node)
      and after.has_reached(node) == (before.has_reached(node) or node == crossing.to)
  }

  claim are_open(after, stage.with_clear(crossing.edge))
}

// If nobody were spare, the team would be no larger than its guards.
proof fn someone_is_spare(posts: Posts, stage: Stage, plan: Plan) {
  require posts.hold(stage, plan), plan.team_size > stage.guard_count()
  claim any node in 0..posts.members.size { posts.spares_at(node) > 0 }
}

// A new move changes nothing about the earlier ones.
proof fn one_more_move(before: Plan, after: Plan) {
  require after.entry == before.entry, after.team_size == before.team_size
  require after.moves.size == before.moves.size + 1, before.moves.is_prefix_of(after.moves)
  claim every done in 0..=before.moves.size {
    every member in 0..before.team_size {
      position_after(after, done, member) == position_after(before, done, member)
    }
  }
}

// The last member at a node may leave it if another stays, or if it has no other contaminated end.
proof fn move_keeps_the_rules(members: [List<Int>], stage: Stage, before: Plan, after: Plan) {
  require is_under_way(members, stage, before)
  require after.entry == before.entry, after.team_size == before.team_size
  require after.moves.size == before.moves.size + 1, before.moves.is_prefix_of(after.moves)

  spec edges = stage.network.edges
  spec count = before.moves.size
  spec move = after.moves[count]

  require 0 <= move.edge < edges.size,
    has_ends(edges[move.edge], move.from, move.to),
    0 <= move.from < members.size
  require members[move.from].last() == move.member
  require members[move.from].size
    > Int(stage.dirty_ends(move.from) > Int(not stage.is_clear[move.edge]))

  claim keeps_the_rules(stage, after)
  claim every edge in 0..edges.size {
    is_walked(after, count + 1, edge) == (edge == move.edge or stage.is_clear[edge])
  }

  one_more_move(before, after)

  if members[move.from].size > 1 {
    prove position_after(after, count, members[move.from][0]) == move.from
  } else {
    one_edge_changes(
      edges,
      stage.is_clear,
      stage.is_clear.with_item_at(move.edge, true),
      edges.size,
      move.from,
      move.edge,
    )
  }
}

// With no guard left, no contaminated edge can be reached.
proof fn nothing_is_left(stage: Stage, plan: Plan) {
  require stage.is_valid(),
    stage.guard_count() == 0,
    stage.entry == plan.entry,
    keeps_the_rules(stage, plan)
  require every edge, is_clear in stage.is_clear {
    is_clear == is_walked(plan, plan.moves.size, edge)
  }

  claim is_clean_sweep(stage.network.edges, plan)

  every_reachable_edge_is_clear(stage)
}
