// What's always true of the routes.
part of routes

spec fn has_link(clear_links: [List<Link>], from: Int, edge: Int, to: Int) -> Bool {
  0 <= from < clear_links.size
    and 0 <= to < clear_links.size
    and any link in clear_links[from] { link.edge == edge and link.to == to }
}

// These steps follow clear links from `start` to `goal`.
internal spec fn is_route(clear_links: [List<Link>], steps: [Step], start: Int, goal: Int) -> Bool {
  is_chain(steps, start, goal)
    and every step in steps { has_link(clear_links, step.from, step.edge, step.to) }
}

// The same edges are clear, and the same nodes have been reached.
internal spec fn Routes.has_same_ground(self, other: Routes) -> Bool {
  @clear_links == other.clear_links
    and every node in 0..@clear_links.size { @has_reached(node) == other.has_reached(node) }
}

internal spec fn Routes.is_valid(self) -> Bool {
  @tree.depths.size == @clear_links.size
    and @shortcuts_left.size == @clear_links.size
    and @found_in.size == @clear_links.size
    and goes_both_ways(@clear_links)
    and spans(@tree, @clear_links)
}

spec fn goes_both_ways(clear_links: [List<Link>]) -> Bool {
  every node, links in clear_links {
    every link in links { has_link(clear_links, link.to, link.edge, node) }
  }
}

// The tree is made of clear links, and has every node that they lead to.
spec fn spans(tree: Tree, clear_links: [List<Link>]) -> Bool {
  every node, links in clear_links {
    (links.is_empty() or tree.has(node))
      and (tree.depths[node] == 0
        or (tree.uplinks[node] is some(link) and has_link(clear_links, node, link.edge, link.to)))
  }
}

// A loop is no use in a route, so it's left out.
internal spec fn links_added(crossing: Crossing, node: Int) -> [Link] {
  Crossing { edge, from, to } = crossing
  if from == to { return [] }
  if node == from { return [Link { edge, to }] }
  if node == to { return [Link { edge, to: from }] }
  []
}

// The first find is the goal, and each of the others has a clear link to an earlier one.
spec fn lead_back(clear_links: [List<Link>], finds: [Find], goal: Int) -> Bool {
  finds.size > 0
    and finds[0].node == goal
    and goal < clear_links.size
    and every at in 1..finds.size {
      finds[at].earlier < at
        and has_link(clear_links, finds[at].node, finds[at].edge, finds[finds[at].earlier].node)
    }
}
