// A tree of cleared edges, which gives a route between any two of its nodes without a search.
//
// A timetable keeps two of these. The one in `Routes` is reshaped as the work goes on, to keep its
// routes short. The one in `Vicinity` only ever grows, because nodes are sorted into districts by
// their places in it, and members are filed under those districts for as long as they're spare.
import ./limits { too_large }
import ./network { Link, Step }

internal type Tree {
  internal readonly root: Size,
  // Each of the tree's other nodes has a link to one of smaller depth.
  internal readonly uplinks: List<Link?>,
  // This is 0 for the root, and for the nodes that aren't in the tree.
  internal readonly depths: List<Size>,
}
  claim leads_to_root(@root, @uplinks, @depths)

internal fn Tree.new(node_count: Size, root: Size) -> Tree {
  require root < node_count
  claim result.root == root and result.depths.size == node_count
  claim every depth in result.depths { depth == 0 }

  Tree { root, uplinks: List.filled(node_count, none), depths: List.filled(node_count, 0) }
}

internal fn Tree.has(self, node: Size) -> Bool {
  node == @root or (node < @depths.size and @depths[node] > 0)
}

// Adds a node, or moves one nearer to the root. The nodes below it keep their depths. Those may now
// be too large, but they still fall on the way up.
internal fn Tree.hang(edit self, node: Size, uplink: Link) {
  require node < @depths.size, @has(uplink.to)
  require not @has(node) or @depths[uplink.to] < @depths[node]

  @uplinks[node] = uplink
  @depths[node] = deeper(@depths[uplink.to], 1)
}

inline fn deeper(depth: Size, more: Int) -> Size {
  Size.of(depth + more) else too_large(:count(depth + more))
}

// Turns the tree to hang from `goal`, and leaves every other node deeper than it has to be.
internal fn Tree.move_root(edit self, goal: Size) {
  proved require @has(goal), goal != @root
  claim never panics except [too_large]
  claim terminates
  claim @depths.size == old @depths.size
  claim every node, depth in @depths {
    @has(node) == (old self).has(node) and (depth == 0 or (old self).has_link(node, @uplinks[node]))
  }

  route = @route(@root, goal) else panic("a route with no limit is always found")
  for node in 0..@depths.size {
    invariant @depths.size == old @depths.size and every other, before in old @depths {
      @depths[other] == before + if other < node and before > 0 { route.size + 1 } else { 0 }
    }

    if @depths[node] > 0 { @depths[node] = deeper(@depths[node], route.size + 1) }
  }

  for done, step in route {
    invariant @root == if done == 0 { old @root } else { route[done - 1].to }
    invariant every node, depth in @depths {
      (node == @root or depth > 0) == (old self).has(node)
        and (depth == 0
          or (depth > route.size + 1 - done and (old self).has_link(node, @uplinks[node])))
    }

    @uplinks[step.from] = Link { edge: step.edge, to: step.to }
    @depths[step.from] = deeper(route.size - done, 1)
    @depths[step.to] = 0
    @root = step.to
  }
}

// The route between two of the tree's nodes, or none if it has more than `max_steps`. Finding it
// takes no longer than walking it.
internal fn Tree.route(self, start: Size, goal: Size, max_steps: Size? = none) -> List<Step>? {
  require @has(start), @has(goal)
  claim never panics
  claim terminates
  claim if result is some(route) { @is_route(route, start, goal) } else { max_steps is not none }

  var up = List<Step>(), down = List<Step>(), from = start, to = goal
  while from != to {
    invariant @has(from) and @has(to)
    invariant @is_route(up, start, from) and @is_route(down.reversed(), to, goal)
    decreases (@depths.get(from) else 0) + (@depths.get(to) else 0)

    if max_steps is some(limit) and up.size + down.size >= limit { return none }
    if @depths[from] >= @depths[to] {
      link = @uplink(from)
      up.push(Step { edge: link.edge, from, to: link.to })
      from = link.to
    } else {
      link = @uplink(to)
      down.push(Step { edge: link.edge, from: link.to, to })
      to = link.to
    }
  }

  up + down.reversed()
}

fn Tree.uplink(self, node: Size) -> Link {
  @uplinks[node] else panic("the deeper of two nodes isn't the root")
}

// The rest is for the proofs, and is never compiled.

spec fn leads_to_root(root: Size, uplinks: [Link?], depths: [Size]) -> Bool {
  uplinks.size == depths.size
    and root < depths.size
    and depths[root] == 0
    and every node, depth in depths {
      depth == 0
        or (uplinks[node] is some(link)
          and link.to < depths.size
          and depths[link.to] < depth
          and (link.to == root or depths[link.to] > 0))
    }
}

spec fn Tree.hangs_by(self, node: Size, link: Link) -> Bool {
  node < @depths.size and @depths[node] > 0 and @uplinks[node] == link
}

// Whether a step is along an edge of the tree, up or down.
internal spec fn Tree.has_step(self, step: Step) -> Bool {
  @hangs_by(step.from, Link { edge: step.edge, to: step.to })
    or @hangs_by(step.to, Link { edge: step.edge, to: step.from })
}

internal spec fn Tree.has_link(self, node: Size, uplink: Link?) -> Bool {
  uplink is some(link) and @has_step(Step { edge: link.edge, from: node, to: link.to })
}

internal spec fn Tree.is_route(self, steps: [Step], start: Int, goal: Int) -> Bool {
  is_chain(steps, start, goal) and every step in steps { @has_step(step) }
}

// These steps lead from `start` to `goal`, and each starts where the one before it ends.
internal spec fn is_chain(steps: [Step], start: Int, goal: Int) -> Bool {
  if steps.is_empty() { return start == goal }

  steps[0].from == start
    and steps[steps.size - 1].to == goal
    and every at in 1..steps.size { steps[at].from == steps[at - 1].to }
}
