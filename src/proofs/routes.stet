// What's always true of the routes.
part of routes

spec fn has_link(clear_links: [List<Link>], from: Int, edge: Int, to: Int) -> Bool {
  0 <= from < clear_links.size
    and 0 <= to < clear_links.size
    and any link in clear_links[from] { link.edge == edge and link.to == to }
}

// These steps follow clear links from `start` to `goal`.
internal spec fn is_route(clear_links: [List<Link>], steps: [Step], start: Int, goal: Int) -> Bool {
  if steps.is_empty() { return start == goal }

  steps[0].from == start
    and steps[steps.size - 1].to == goal
    and (every at in 1..steps.size { steps[at].from == steps[at - 1].to })
    and every step in steps { has_link(clear_links, step.from, step.edge, step.to) }
}

internal spec fn Routes.is_linked(self, node: Int) -> Bool {
  0 <= node < @clear_links.size and @clear_links[node].size > 0
}

internal spec fn Routes.is_empty(self) -> Bool {
  every links in @clear_links { links.size == 0 }
}

internal spec fn Routes.is_valid(self) -> Bool {
  @uplinks.size == @clear_links.size
    and @depths.size == @clear_links.size
    and @shortcuts_left.size == @clear_links.size
    and @found_in.size == @clear_links.size
    and goes_both_ways(@clear_links)
    and is_one_tree(@clear_links, @uplinks, @depths)
}

spec fn goes_both_ways(clear_links: [List<Link>]) -> Bool {
  every node, links in clear_links {
    every link in links { has_link(clear_links, link.to, link.edge, node) }
  }
}

// Going up from any linked node comes to the same one, whose depth is 0.
spec fn is_one_tree(clear_links: [List<Link>], uplinks: [Link?], depths: [Size]) -> Bool {
  uplinks.size == clear_links.size
    and depths.size == clear_links.size
    and every node, depth in depths {
      if depth > 0 {
        uplinks[node] is some(link)
          and has_link(clear_links, node, link.edge, link.to)
          and depths[link.to] < depth
      } else {
        clear_links[node].size == 0 or every other in 0..depths.size {
          other == node or depths[other] > 0 or clear_links[other].size == 0
        }
      }
    }
}

// A loop is no use in a route, so it's left out.
internal spec fn links_added(crossing: Crossing, node: Int) -> [Link] {
  Crossing { edge, from, to } = crossing
  if from == to { return [] }
  if node == from { return [Link { edge, to }] }
  if node == to { return [Link { edge, to: from }] }
  []
}

// The first find is the goal, and each of the others has a clear link to an earlier one.
spec fn lead_back(clear_links: [List<Link>], finds: [Find], goal: Int) -> Bool {
  finds.size > 0
    and finds[0].node == goal
    and goal < clear_links.size
    and every at in 1..finds.size {
      finds[at].earlier < at
        and has_link(clear_links, finds[at].node, finds[at].edge, finds[finds[at].earlier].node)
    }
}
