// Turns a schedule into moves, by choosing who clears each edge and how they get to it.
part proofs/dispatch

import ./ends { one_edge_changes }
import ./front { Crossing, Schedule }
import ./limits { too_large }
import ./network { Network, Step, has_ends }
import ./plan { Move, Plan }
import ./routes { Routes, first_search_links, links_added, search_links_per_step }
import ./rules { is_clean_sweep, is_legal, is_walked, leaks_at, position_after }
import ./stage {
  Stage, crossing_changes, every_reachable_edge_is_clear, is_workable, one_more_crossing,
  stage_after,
}

// Who is standing where, and who of them is free to leave.
type Posts {
  // The members at each node. The first to arrive is the one who stays as its guard.
  members: List<List<Int>>,
  // How many ends of contaminated edges meet at each node.
  dirty_ends: List<Int>,
  // Every node that has a spare member, among others that no longer do. The latest are last.
  recent_nodes: List<Size>,
}

pub fn assign_moves(network: Network, schedule: Schedule) -> Plan {
  proved require is_workable(network, schedule)
  claim never panics except [too_large]
  claim terminates
  claim result.entry == schedule.entry and result.team_size == schedule.team_size
  claim is_clean_sweep(network.edges, result)

  proof entry_has_its_guard(network, schedule)
  var posts = Posts(network, schedule), routes = Routes(network.node_count(), schedule.entry)
  var plan = Plan { entry: schedule.entry, team_size: schedule.team_size, moves: [] }
  for done, crossing in schedule.crossings {
    spec stage = stage_after(network, schedule.entry, schedule.crossings[..done])

    invariant posts.hold(stage, plan) and posts.list_spares(-1) and are_open(routes, stage)

    proof one_more_crossing(network, schedule.entry, schedule.crossings, done)
    is_slide = posts.dirty_ends[crossing.from] == 1
    if not is_slide and not posts.has_spare(crossing.from) {
      proof someone_is_spare(posts, stage, plan)
      route = route_for_spare(edit posts, edit routes, crossing.from, proof_only(stage))
      posts.walk_route(route, edit plan, proof_only(stage))
    }

    posts.clear(crossing, edit plan, proof_only(stage))
    spec routes_before = routes
    routes.add(crossing)
    proof one_more_is_open(routes_before, stage, crossing, routes)
  }

  proof nothing_is_left(stage_after(network, schedule.entry, schedule.crossings), plan)
  plan
}

// Returns a route that brings a spare member to `goal`.
fn route_for_spare(
  edit posts: Posts,
  edit routes: Routes,
  goal: Size,
  stage: ProofOnly<Stage>,
) -> List<Step> {
  proved require posts.guard(stage), posts.list_spares(-1), are_open(routes, stage)
  proved require goal < posts.members.size, stage.has_reached(goal), posts.spares_at(goal) <= 0
  proved require any node in 0..posts.members.size { posts.spares_at(node) > 0 }
  claim never panics except [too_large]
  claim terminates
  claim posts.members == old posts.members and posts.dirty_ends == old posts.dirty_ends
  claim posts.list_spares(-1) and are_open(routes, stage)
  claim result.size > 0
    and posts.spares_at(result[0].from) > 0
    and result[result.size - 1].to == goal
  claim is_clear_route(stage, result)

  if routes.from_nearest(goal, first_search_links, node => posts.has_spare(node)) is some(route) {
    return route
  }

  known = routes.along_tree(posts.latest_spare(), goal)
  max_links = search_links_per_step * known.size
  route = routes.from_nearest(goal, max_links, node => posts.has_spare(node)) else known

  // The moves earn some credit, so the tree is left alone while its cost is in proportion to them.
  routes.charge(known.size - search_links_per_step * route.size, goal)
  route
}

fn Posts.new(network: Network, schedule: Schedule) -> Posts {
  proved require schedule.entry < network.links.size
  claim never panics
  claim result.members.size == network.links.size and result.recent_nodes == [schedule.entry]
  claim result.dirty_ends == network.links.map(links => Int(links.size))
  claim are_all_at(result.members, schedule.entry, 0, schedule.team_size)

  var members = List.filled(network.node_count(), List<Int>())
  for member in reverse 0..schedule.team_size { members[schedule.entry].push(member) }

  Posts {
    members,
    dirty_ends: network.links.map(links => Int(links.size)),
    recent_nodes: [schedule.entry],
  }
}

fn Posts.has_spare(self, node: Size) -> Bool { @members[node].size > Int(@dirty_ends[node] > 0) }

fn Posts.latest_spare(edit self) -> Size {
  proved require @list_spares(-1), any node in 0..@members.size { @spares_at(node) > 0 }
  claim never panics
  claim terminates
  claim @members == old @members and @dirty_ends == old @dirty_ends and @list_spares(-1)
  claim @spares_at(result) > 0

  while @recent_nodes.last() is some(node) {
    if @has_spare(node) { return node }
    _ = @recent_nodes.pop()
  }

  panic("a schedule's team has a spare member for every crossing that isn't a slide")
}

// Sends a spare member along the whole of a route.
fn Posts.walk_route(edit self, route: [Step], edit plan: Plan, stage: ProofOnly<Stage>) {
  proved require @hold(stage, plan), @list_spares(-1), is_clear_route(stage, route)
  proved require route.size > 0, @spares_at(route[0].from) > 0
  claim never panics
  claim plan.entry == old plan.entry and plan.team_size == old plan.team_size
  claim @hold(stage, plan)
    and @spares_at(route[route.size - 1].to) > 0
    and @list_spares(route[route.size - 1].to)

  for at, step in route {
    spec walker = if at == 0 { route[0].from } else { route[at - 1].to }

    invariant @hold(stage, plan) and @spares_at(walker) > 0 and @list_spares(walker)

    @walk(step, edit plan, stage)
  }
}

// Makes a crossing. Whoever makes it is spare, or else has nothing more to guard.
fn Posts.clear(edit self, crossing: Crossing, edit plan: Plan, stage: ProofOnly<Stage>) {
  proved require @hold(stage, plan), @list_spares(crossing.from), stage.can_cross(crossing)
  proved require stage.dirty_ends(crossing.from) == 1 or @spares_at(crossing.from) > 0
  claim never panics
  claim plan.entry == old plan.entry and plan.team_size == old plan.team_size
  claim @hold(stage.with_clear(crossing.edge), plan) and @list_spares(-1)

  proof crossing_changes(stage, crossing)
  @walk(crossing.as_step(), edit plan, stage)
  for node in [crossing.from, crossing.to] {
    @dirty_ends[node] -= 1
    if @has_spare(node) { @recent_nodes.push(node) }
  }
}

// Sends the latest member to have come to the start of a step along it.
fn Posts.walk(edit self, step: Step, edit plan: Plan, stage: ProofOnly<Stage>) {
  proved require is_under_way(@members, stage, plan), stage.network.has_step(step)
  proved require @members[step.from].size
    > Int(stage.dirty_ends(step.from) > Int(not stage.is_clear[step.edge]))
  claim never panics
  claim plan.entry == old plan.entry and plan.team_size == old plan.team_size
  claim is_under_way(@members, stage.with_clear(step.edge), plan)
  claim @dirty_ends == old @dirty_ends and @recent_nodes == old @recent_nodes
  claim every node, members in @members {
    members.size == (old @members)[node].size - Int(node == step.from) + Int(node == step.to)
  }

  member = @members[step.from].pop() else panic("a step starts where a member is standing")
  @members[step.to].push(member)
  plan.moves.push(Move { member, edge: step.edge, from: step.from, to: step.to })
  proof one_more_move(old plan, plan)
  proof move_keeps_the_rules(old @members, stage, old plan, plan)
}
