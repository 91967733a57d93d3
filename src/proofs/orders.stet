// Why each way of rearranging an order gives another.
part of orders

spec fn lists_places(order: [Size], places: [Size]) -> Bool {
  every place, node in order { node < places.size and places[node] == place }
}

// Where a node comes in a list, or the list's size if it doesn't.
spec fn position(nodes: [Size], node: Size) -> Int { nodes.find(node) else nodes.size }

// The same nodes, each once, with the same one first.
spec fn is_rearranged(order: [Size], nodes: [Size]) -> Bool {
  is_distinct(nodes)
    and order.size > 0
    and nodes.size > 0
    and nodes[0] == order[0]
    and (every node in nodes { order.has(node) })
    and every node in order { nodes.has(node) }
}

proof fn is_still_an_order(network: Network, order: [Size], nodes: [Size]) {
  require network.is_order(order), is_rearranged(order, nodes)
  require every place in 1..order.size {
    any other in order {
      network.are_neighbors(order[place], other)
        and position(nodes, other) < position(nodes, order[place])
    }
  }

  claim network.is_order(nodes)
}

// Trees, whose numbers are places in an order.

spec fn has_parent(children: [List<Size>], place: Int) -> Bool {
  any siblings in children {
    any child in siblings { child == place }
  }
}

// Each child comes after its parent, and is listed just once.
spec fn is_forest(children: [List<Size>]) -> Bool {
  every parent, siblings in children {
    is_distinct(siblings) and every child in siblings {
      parent < child < children.size
        and every other in 0..children.size { other == parent or not children[other].has(child) }
    }
  }
}

spec fn is_tree(children: [List<Size>]) -> Bool {
  children.size > 0
    and is_forest(children)
    and every place in 1..children.size { has_parent(children, place) }
}

proof fn one_more_child(children: [List<Size>], parent: Int, child: Size) {
  require is_forest(children), 0 <= parent < child < children.size, not has_parent(children, child)

  spec after = children.with_item_at(parent, children[parent] + [child])
  claim is_forest(after)
  claim every place in 0..children.size {
    has_parent(after, place) == (place == child or has_parent(children, place))
  }
}

spec fn keeps_parents_first(order: [Size], children: [List<Size>], nodes: [Size]) -> Bool {
  children.size == order.size and every parent, siblings in children {
    every child in siblings {
      child < order.size and position(nodes, order[parent]) < position(nodes, order[child])
    }
  }
}

// A depth-first walk has listed `nodes`. The places that are waiting are the root at first, and
// then just the unlisted children of listed parents.
spec fn is_partway_down(
  order: [Size],
  children: [List<Size>],
  nodes: [Size],
  waiting: [Size],
) -> Bool {
  children.size == order.size
    and order.size > 0
    and nodes.size <= order.size
    and is_distinct(nodes)
    and is_distinct(waiting)
    and (if nodes.is_empty() {
      waiting.size == 1 and waiting[0] == 0
    } else {
      nodes[0] == order[0]
    })
    and (every node in nodes { order.has(node) })
    and (every place in waiting { place < order.size and not nodes.has(order[place]) })
    and every parent, siblings in children {
      every child in siblings {
        child < order.size
          and nodes.has(order[parent]) == (nodes.has(order[child]) or waiting.has(child))
          and (not nodes.has(order[child])
            or position(nodes, order[parent]) < position(nodes, order[child]))
      }
    }
}

proof fn one_step_down(
  order: [Size],
  children: [List<Size>],
  nodes: [Size],
  rest: [Size],
  place: Size,
) {
  require is_distinct(order),
    is_forest(children),
    is_partway_down(order, children, nodes, rest + [place])
  claim place < order.size
    and is_partway_down(order, children, nodes + [order[place]], rest + children[place].reversed())

  spec listed = nodes + [order[place]]
  pigeonhole(listed, node => node, order)
}

proof fn reaches_the_bottom(order: [Size], children: [List<Size>], nodes: [Size], count: Int) {
  require is_tree(children), is_partway_down(order, children, nodes, []), count <= order.size
  claim every place in 0..count { nodes.has(order[place]) }

  if count > 0 { reaches_the_bottom(order, children, nodes, count - 1) }
}

// The branches of `easiest_branch_first`.

spec fn roots(joined: UnionFind, count: Int) -> [Int] {
  require count >= 0
  claim result.size == count and every at, root in result { root == joined.smallest_in_set(at) }

  range_list(0, count).map(place => joined.smallest_in_set(place))
}

// Any list that has parents before their children has `upper` no later than `lower`.
spec fn is_above(order: [Size], children: [List<Size>], upper: Int, lower: Int) -> Bool {
  0 <= upper < order.size and 0 <= lower < order.size and every nodes: List<Size> {
    if keeps_parents_first(order, children, nodes) {
      position(nodes, order[upper]) <= position(nodes, order[lower])
    }
  }
}

// The places from `start` on are joined into trees, and `roots` has the top of each one's tree.
spec fn are_branches(order: [Size], children: [List<Size>], roots: [Int], start: Int) -> Bool {
  children.size == order.size
    and roots.size == order.size
    and is_forest(children)
    and every place, root in roots {
      0 <= root <= place
        and (root == place or root >= start)
        and roots[root] == root
        and has_parent(children, place) == (root != place)
        and is_above(order, children, root, place)
    }
}

// Where these links lead to a later place, that's below `place` in its tree.
spec fn hangs_above(
  order: [Size],
  children: [List<Size>],
  place: Int,
  places: [Size],
  links: [Link],
) -> Bool {
  every link in links {
    places.get(link.to) is some(other)
      and (other <= place
        or (has_parent(children, other) and is_above(order, children, place, other)))
  }
}

proof fn joins_a_branch(
  order: [Size],
  before: [List<Size>],
  old_roots: [Int],
  place: Int,
  child: Size,
  after: [List<Size>],
  new_roots: [Int],
) {
  require are_branches(order, before, old_roots, place),
    0 <= place < child < order.size,
    old_roots[child] == child
  require after == before.with_item_at(place, before[place] + [child])
  require new_roots.size == order.size,
    every at, root in old_roots {
      new_roots[at] == if root == child { place } else { root }
    }

  claim are_branches(order, after, new_roots, place)
  claim every other in 0..order.size {
    if has_parent(before, other) { has_parent(after, other) }
  }

  claim every upper in 0..order.size {
    every lower in 0..order.size {
      if is_above(order, before, upper, lower) { is_above(order, after, upper, lower) }
    }
  }

  one_more_child(before, place, child)
}

proof fn siblings_may_swap(
  order: [Size],
  before: [List<Size>],
  roots: [Int],
  place: Int,
  after: [List<Size>],
) {
  require are_branches(order, before, roots, place),
    0 <= place < order.size,
    after.size == before.size
  require is_permutation(after[place], before[place]), is_distinct(after[place])
  require every other in 0..order.size { other == place or after[other] == before[other] }
  claim are_branches(order, after, roots, place)
  claim every other in 0..order.size { has_parent(after, other) == has_parent(before, other) }
  claim every upper in 0..order.size {
    every lower in 0..order.size {
      if is_above(order, before, upper, lower) { is_above(order, after, upper, lower) }
    }
  }

  prove every nodes: List<Size> {
    if keeps_parents_first(order, after, nodes) { keeps_parents_first(order, before, nodes) }
  }
}

proof fn branches_make_a_tree(
  network: Network,
  order: [Size],
  places: [Size],
  children: [List<Size>],
  roots: [Int],
) {
  require network.is_order(order),
    lists_places(order, places),
    are_branches(order, children, roots, 0)
  require every place, node in order {
    hangs_above(order, children, place, places, network.links[node])
  }

  claim is_tree(children)
  claim every place in 1..order.size {
    any earlier in 0..place {
      network.are_neighbors(order[place], order[earlier])
        and is_above(order, children, earlier, place)
    }
  }

  prove every place in 1..order.size {
    every earlier in 0..place {
      if network.are_neighbors(order[place], order[earlier]) {
        has_parent(children, place) and is_above(order, children, earlier, place)
      }
    }
  }
}

proof fn branches_keep_the_order(
  network: Network,
  order: [Size],
  children: [List<Size>],
  nodes: List<Size>,
) {
  require network.is_order(order), is_rearranged(order, nodes), nodes.size <= 1 << 48
  require keeps_parents_first(order, children, nodes)
  require every place in 1..order.size {
    any earlier in 0..place {
      network.are_neighbors(order[place], order[earlier])
        and is_above(order, children, earlier, place)
    }
  }

  claim network.is_order(nodes)

  is_still_an_order(network, order, nodes)
}

// The areas of `one_area_at_a_time`.

// Where these links lead to an earlier place from `start` on, that's in the same area as `place`.
spec fn shares_area<T: Exact + Equal>(
  areas: [T],
  places: [Size],
  start: Int,
  place: Int,
  links: [Link],
) -> Bool {
  0 <= place - start < areas.size and every link in links {
    places.get(link.to) is some(other)
      and (not start <= other < place or areas[other - start] == areas[place - start])
  }
}

// Splitting a span leaves less to do, even if its two halves together are as long.
spec fn splits_left(spans: [(Int, Int)]) -> Int { spans.sum(span => 2 * (span.1 - span.0) - 1) }

proof fn chunks_cover(nodes: [Size], areas: [Size], places: [Size], start: Int) {
  require every node in nodes {
    node < places.size and 0 <= places[node] - start < areas.size
  }

  spec chunks = nodes.chunks_by(node => areas[places[node] - start])
  claim chunks.sum(chunk => chunk.size) == nodes.size

  decreases nodes.size

  if nodes.size > 0 { chunks_cover(nodes[chunks[0].size..], areas, places, start) }
}

// A stable sort by area keeps each node after the neighbor that it came after.
proof fn areas_may_swap(
  network: Network,
  before: [Size],
  places: [Size],
  start: Int,
  end: Int,
  areas: [Size],
  after: [Size],
) {
  require network.is_order(before), lists_places(before, places), places.size == network.links.size
  require 0 <= start < end <= before.size,
    after.size == before.size,
    areas.size == end - start,
    areas[0] == 0
  require every place in start..end {
    shares_area(areas, places, start, place, network.links[before[place]])
  }

  require every place, node in before { start <= place < end or after[place] == node }
  require every place in start..end {
    after[place] < places.size
      and start <= places[after[place]] < end
      and before[places[after[place]]] == after[place]
  }

  require every place in start..end {
    any other in start..end { after[other] == before[place] }
  }

  require every j in start..end {
    every i in start..j {
      (areas[places[after[i]] - start], places[after[i]])
        < (areas[places[after[j]] - start], places[after[j]])
    }
  }

  claim network.is_order(after) and after[0] == before[0]

  prove every place in 1..before.size {
    every earlier in 0..place {
      if network.are_neighbors(before[place], before[earlier]) {
        position(after, before[earlier]) < position(after, before[place])
      }
    }
  }

  is_still_an_order(network, before, after)
}

// The heap of `narrowest_first`.

spec fn is_waiting(candidates: [Candidate], node: Int) -> Bool {
  any candidate in candidates { candidate.node == node }
}

spec fn are_beside(network: Network, order: [Size], candidates: [Candidate]) -> Bool {
  every candidate in candidates {
    candidate.node < network.links.size
      and any node in order { network.are_neighbors(node, candidate.node) }
  }
}
