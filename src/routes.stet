// Finds short ways through the part of a network that has been cleared.
part proofs/routes

import ./front { Crossing }
import ./limits { add_counts, too_large }
import ./network { Link, Step }
import ./tree { Tree, is_chain }

// The search for a nearby spare member may look at this many links, and then at this many for each
// step of a route that's already known. That keeps the time in proportion to the routes' lengths.
// These numbers affect how far the members walk, but never the size of the team.
internal const first_search_links = 64
internal const search_links_per_step = 16

// The tree is left alone until its routes have cost this many steps, besides what a new one would.
const first_max_charged = 100_000

// Between regrowths, a node passes on this many shortcuts, which keeps that work in proportion to
// its links.
const max_shortcuts = 8

internal type Routes {
  internal readonly clear_links: List<List<Link>>,
  // It has every node that has been reached, and its root is at first the entry.
  tree: Tree,
  // How many more shortcuts each node may pass on to its neighbors. The first tree passes on none.
  shortcuts_left: List<u8>,
  // The steps that have been charged since the tree was last grown, and how many may be.
  charged: Int = 0,
  max_charged: Int,
  // The latest search that found each node, which saves resetting a flag for every node each time.
  found_in: List<Int>,
  search_count: Int = 0,
}

// A node that a search has found, and the edge that leads back from it to an earlier find.
type Find { node: Size, edge: Size, earlier: Size }

internal fn Routes.new(node_count: Size, entry: Size) -> Routes {
  require entry < node_count
  claim result.is_valid() and result.clear_links.size == node_count and result.has_reached(entry)
  claim every links in result.clear_links { links.is_empty() }

  Routes {
    clear_links: List.filled(node_count, List<Link>()),
    tree: Tree(node_count, entry),
    shortcuts_left: List.filled(node_count, 0),
    max_charged: first_max_charged + node_count,
    found_in: List.filled(node_count, 0),
  }
}

internal fn Routes.has_reached(self, node: Size) -> Bool { @tree.has(node) }

// Opens an edge that has just been cleared.
internal fn Routes.add(edit self, crossing: Crossing) {
  proved require @is_valid(), @has_reached(crossing.from), crossing.to < @clear_links.size
  claim never panics except [too_large]
  claim @is_valid() and @clear_links.size == old @clear_links.size
  claim every node, links in @clear_links {
    links == (old @clear_links)[node] + links_added(crossing, node)
      and @has_reached(node) == ((old self).has_reached(node) or node == crossing.to)
  }

  Crossing { edge, from, to } = crossing
  if from == to { return }

  var risen: Size? = none
  if not @has_reached(to) {
    @tree.hang(to, Link { edge, to: from })
  } else if @tree.depths[from] + 1 < @tree.depths[to] {
    @tree.hang(to, Link { edge, to: from })
    risen = to
  } else if @tree.depths[to] + 1 < @tree.depths[from] {
    @tree.hang(from, Link { edge, to })
    risen = from
  }

  @clear_links[from].push(Link { edge, to })
  @clear_links[to].push(Link { edge, to: from })
  @max_charged = add_counts(@max_charged, 1)
  if risen is some(node) { @pass_on_shortcut(node) }
}

// Hangs nodes from one whose depth has fallen, wherever that makes theirs fall too.
fn Routes.pass_on_shortcut(edit self, first: Size) {
  proved require @is_valid(), @has_reached(first)
  claim never panics except [too_large]
  claim terminates
  claim @is_valid() and @has_same_ground(old self)

  if @shortcuts_left[first] == 0 { return }
  var risen = Deque<Size>()
  risen.push_back(first)
  while risen.pop_front() is some(node) {
    invariant @is_valid() and @has_same_ground(old self)
    invariant every waiting in risen.items() { @has_reached(waiting) }
    decreases (@shortcuts_left.sum(), risen.size)

    if @shortcuts_left[node] == 0 { continue }
    @shortcuts_left[node] -= 1
    for at in 0..@clear_links[node].size {
      link = @clear_links[node][at]
      if @tree.depths[node] + 1 < @tree.depths[link.to] {
        @tree.hang(link.to, Link { edge: link.edge, to: node })
        risen.push_back(link.to)
      }
    }
  }
}

// Notes that a route to `goal` along the tree has cost `steps`. The tree can go a long way round
// between nodes that are close, as it can through a large junction that no search gets past. So
// once its routes have cost as much as a new tree would, one is grown from where the work is.
internal fn Routes.charge(edit self, steps: Int, goal: Size) {
  proved require @is_valid(), goal < @clear_links.size
  claim never panics except [too_large]
  claim terminates
  claim @is_valid() and @has_same_ground(old self)

  @charged = add_counts(@charged, steps)
  if @charged <= @max_charged or @tree.depths[goal] == 0 { return }
  @charged = 0
  @tree.move_root(goal)
  @shortcuts_left.fill(max_shortcuts)
  @pass_on_shortcut(goal)
}

// Returns the shortest route to `goal` from another node that passes `is_start`, or none if no such
// node turns up within `max_links` links.
internal fn Routes.from_nearest(
  edit self,
  goal: Size,
  max_links: Int,
  is_start: fn(Size) -> Bool,
) -> List<Step>? {
  proved require @is_valid(), goal < @clear_links.size, max_links <= 1 << 56
  claim terminates
  claim @is_valid() and @has_same_ground(old self)
  claim if result is some(route) {
    route.size > 0
      and is_route(@clear_links, route, route[0].from, goal)
      and is_start(route[0].from)
  }

  @search_count = add_counts(@search_count, 1)
  @found_in[goal] = @search_count
  var finds: List<Find> = [Find { node: goal, edge: 0, earlier: 0 }], done = 0, links_seen = 0
  while done < finds.size {
    invariant @found_in.size == @clear_links.size and lead_back(@clear_links, finds, goal)
    invariant done <= finds.size <= links_seen + 1 and links_seen <= max(max_links, 0)
    decreases max(max_links, 0) + 1 - done

    node = finds[done].node

    // The newest edges come first, since members are likeliest to be near those.
    for link in reverse @clear_links[node] {
      invariant @found_in.size == @clear_links.size and lead_back(@clear_links, finds, goal)
      invariant done < finds.size <= links_seen + 1 and links_seen <= max(max_links, 0)
      invariant finds[done].node == node

      links_seen += 1
      if links_seen > max_links { return none }
      if @found_in[link.to] == @search_count { continue }
      @found_in[link.to] = @search_count
      finds.push(Find { node: link.to, edge: link.edge, earlier: done })
      if is_start(link.to) { return route_back(finds, proof_only(@clear_links)) }
    }

    done += 1
  }

  none
}

// The route from the last find to the first.
fn route_back(finds: [Find], clear_links: ProofOnly<List<List<Link>>>) -> List<Step> {
  proved require finds.size > 1, lead_back(clear_links, finds, finds[0].node)
  claim never panics
  claim terminates
  claim result.size > 0 and is_route(clear_links, result, finds[finds.size - 1].node, finds[0].node)

  var route = List<Step>(), at = finds.size - 1
  while at > 0 {
    invariant is_route(clear_links, route, finds[finds.size - 1].node, finds[at].node)
    decreases at

    find = finds[at]
    route.push(Step { edge: find.edge, from: find.node, to: finds[find.earlier].node })
    at = find.earlier
  }

  route
}

// Returns a route between two reached nodes. It may not be the shortest, but finding it takes no
// longer than walking it.
internal fn Routes.along_tree(self, start: Size, goal: Size) -> List<Step> {
  proved require @is_valid(), @has_reached(start), @has_reached(goal)
  claim never panics
  claim terminates
  claim is_route(@clear_links, result, start, goal)

  @tree.route(start, goal) else panic("a route with no limit is always found")
}
