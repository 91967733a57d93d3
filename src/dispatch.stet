// Turns a schedule into moves, by choosing who clears each edge and how they get to it.
import ./front { Crossing, Schedule }
import ./network { Network }
import ./plan { Move }
import ./routes { Routes }

// The search for a nearby spare member may look at this many links, and then at this many for each
// step of a route that's already known. That keeps the time in proportion to the routes' lengths.
// These numbers affect how far the members walk, but never the size of the team.
const first_search_links = 64
const search_links_per_step = 16

// Who is standing where, and who of them is free to leave.
type Posts {
  // The members at each node. The first to arrive is the one who stays as its guard.
  members: List<List<Int>>,
  // How many ends of contaminated edges meet at each node.
  dirty_ends: List<Int>,
  // Every node that has a spare member, among others that no longer do. The latest are last.
  recent_nodes: List<Size>,
}

pub fn assign_moves(network: Network, schedule: Schedule) -> List<Move> {
  var posts = Posts(network, schedule), routes = Routes(network.node_count()), moves = List<Move>()
  for crossing in schedule.crossings {
    is_slide = posts.dirty_ends[crossing.from] == 1
    if not is_slide and not posts.has_spare(crossing.from) {
      posts.walk(route_for_spare(edit posts, edit routes, crossing.from), edit moves)
    }

    posts.walk([crossing], edit moves)
    posts.note_cleared(crossing)
    routes.add(crossing)
  }

  moves
}

// Returns a route that brings a spare member to `goal`.
fn route_for_spare(edit posts: Posts, edit routes: Routes, goal: Size) -> List<Crossing> {
  if routes.from_nearest(goal, first_search_links, node => posts.has_spare(node)) is some(route) {
    return route
  }

  known = routes.along_tree(posts.latest_spare(), goal)
  routes.from_nearest(goal, search_links_per_step * known.size, node => posts.has_spare(node))
    else known
}

fn Posts.new(network: Network, schedule: Schedule) -> Posts {
  var members = List.filled(network.node_count(), List<Int>())
  for member in reverse 0..schedule.team_size { members[schedule.entry].push(member) }
  Posts {
    members,
    dirty_ends: network.links.map(links => Int(links.size)),
    recent_nodes: [schedule.entry],
  }
}

fn Posts.has_spare(self, node: Size) -> Bool { @members[node].size > Int(@dirty_ends[node] > 0) }

fn Posts.latest_spare(edit self) -> Size {
  while @recent_nodes.last() is some(node) {
    if @has_spare(node) { return node }
    _ = @recent_nodes.pop()
  }

  panic("a schedule's team has a spare member for every crossing that isn't a slide")
}

// Sends the latest member to have come to the start of a route along the whole of it.
fn Posts.walk(edit self, route: [Crossing], edit moves: List<Move>) {
  for step in route {
    member = @members[step.from].pop() else panic("a route starts where a member is standing")
    @members[step.to].push(member)
    moves.push(Move { member, edge: step.edge, from: step.from, to: step.to })
  }
}

fn Posts.note_cleared(edit self, crossing: Crossing) {
  for node in [crossing.from, crossing.to] {
    @dirty_ends[node] -= 1
    if @has_spare(node) { @recent_nodes.push(node) }
  }
}
