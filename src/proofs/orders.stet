// Why each way of rearranging an order gives another.
part of orders

spec fn lists_places(order: [Size], places: [Size]) -> Bool {
  every place, node in order { node < places.size and places[node] == place }
}

// Where a node comes in a list, or the list's size if it doesn't.
spec fn position(nodes: [Size], node: Size) -> Int { nodes.find(node) else nodes.size }

// The same nodes, each once, with the same one first.
spec fn is_rearranged(order: [Size], nodes: [Size]) -> Bool {
  is_distinct(nodes)
    and order.size > 0
    and nodes.size > 0
    and nodes[0] == order[0]
    and (every node in nodes { order.has(node) })
    and every node in order { nodes.has(node) }
}

proof fn is_still_an_order(network: Network, order: [Size], nodes: [Size]) {
  require network.is_order(order), is_rearranged(order, nodes)
  require every place in 1..order.size {
    any other in order {
      network.are_neighbors(order[place], other)
        and position(nodes, other) < position(nodes, order[place])
    }
  }

  claim network.is_order(nodes)

  prove every at, node in nodes { position(nodes, node) == at }
  prove every place in 1..nodes.size {
    any earlier in 0..place { network.are_neighbors(nodes[place], nodes[earlier]) }
  } by {
    prove 0 < position(order, nodes[place]) < order.size
    if order.first_where(
      other => network.are_neighbors(nodes[place], other) and position(nodes, other) < place
    ) is some(other) {
      prove nodes[position(nodes, other)] == other
    }
  }
}

// Trees, whose numbers are places in an order.

spec fn has_parent(children: [List<Size>], place: Int) -> Bool {
  any siblings in children {
    any child in siblings { child == place }
  }
}

// Each child comes after its parent, and is listed just once.
spec fn is_forest(children: [List<Size>]) -> Bool {
  every parent, siblings in children {
    is_distinct(siblings) and every child in siblings {
      parent < child < children.size
        and every other in 0..children.size { other == parent or not children[other].has(child) }
    }
  }
}

spec fn is_tree(children: [List<Size>]) -> Bool {
  children.size > 0
    and is_forest(children)
    and every place in 1..children.size { has_parent(children, place) }
}

proof fn one_more_child(children: [List<Size>], parent: Int, child: Size) {
  require is_forest(children), 0 <= parent < child < children.size, not has_parent(children, child)

  spec after = children.with_item_at(parent, children[parent] + [child])
  claim is_forest(after)
  claim every place in 0..children.size {
    has_parent(after, place) == (place == child or has_parent(children, place))
  }

  prove after[parent][children[parent].size] == child
  prove every above in 0..children.size {
    every at in 0..children[above].size { after[above][at] == children[above][at] }
  }
}

spec fn keeps_parents_first(order: [Size], children: [List<Size>], nodes: [Size]) -> Bool {
  children.size == order.size and every parent, siblings in children {
    every child in siblings {
      child < order.size and position(nodes, order[parent]) < position(nodes, order[child])
    }
  }
}

// A depth-first walk has listed `nodes`. The places that are waiting are the root at first, and
// then just the unlisted children of listed parents.
spec fn is_partway_down(
  order: [Size],
  children: [List<Size>],
  nodes: [Size],
  waiting: [Size],
) -> Bool {
  children.size == order.size
    and order.size > 0
    and nodes.size <= order.size
    and is_distinct(nodes)
    and is_distinct(waiting)
    and (if nodes.is_empty() {
      waiting.size == 1 and waiting[0] == 0
    } else {
      nodes[0] == order[0]
    })
    and (every node in nodes { order.has(node) })
    and (every place in waiting { place < order.size and not nodes.has(order[place]) })
    and every parent, siblings in children {
      every child in siblings {
        child < order.size
          and nodes.has(order[parent]) == (nodes.has(order[child]) or waiting.has(child))
          and (not nodes.has(order[child])
            or position(nodes, order[parent]) < position(nodes, order[child]))
      }
    }
}

proof fn one_step_down(
  order: [Size],
  children: [List<Size>],
  nodes: [Size],
  rest: [Size],
  place: Size,
) {
  require is_distinct(order),
    is_forest(children),
    is_partway_down(order, children, nodes, rest + [place])
  claim place < order.size
    and is_partway_down(order, children, nodes + [order[place]], rest + children[place].reversed())

  prove (rest + [place])[rest.size] == place
  prove every at in 0..rest.size { (rest + [place])[at] == rest[at] }
  prove place < order.size and not nodes.has(order[place]) and not rest.has(place)

  spec listed = nodes + [order[place]]
  spec waiting = rest + children[place].reversed()
  prove is_distinct(listed)
  pigeonhole(listed, node => node, order)
  prove every child in children[place] { not rest.has(child) and not listed.has(order[child]) }
  prove is_distinct(waiting)
  prove every node in nodes { position(listed, node) == position(nodes, node) }
  prove position(listed, order[place]) == nodes.size
  prove every other in 0..order.size {
    listed.has(order[other]) == (other == place or nodes.has(order[other]))
  }

  prove every other: Size {
    waiting.has(other) == (rest.has(other) or children[place].has(other))
  }
}

proof fn reaches_the_bottom(order: [Size], children: [List<Size>], nodes: [Size], count: Int) {
  require is_tree(children), is_partway_down(order, children, nodes, []), count <= order.size
  claim every place in 0..count { nodes.has(order[place]) }

  if count > 0 { reaches_the_bottom(order, children, nodes, count - 1) }
  if count > 1 { prove has_parent(children, count - 1) }
}

// The heap of `narrowest_first`.

spec fn is_waiting(candidates: [Candidate], node: Int) -> Bool {
  any candidate in candidates { candidate.node == node }
}

spec fn are_beside(network: Network, order: [Size], candidates: [Candidate]) -> Bool {
  every candidate in candidates {
    candidate.node < network.links.size
      and any node in order { network.are_neighbors(node, candidate.node) }
  }
}
