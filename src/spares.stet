// Keeps track of the members who have nothing to guard, and of since when.

// A member who is at a node, and free to leave it, from `since` on.
internal data Stay { member: Int, node: Size, since: Int }

fn is_earlier(a: Stay, b: Stay) -> Bool { (a.since, a.member) < (b.since, b.member) }

internal type Spares {
  by_node: List<Heap<Stay>>,
  // Every stay in `by_node`, among others that have ended.
  all: Heap<Stay>,
  // The same, for the nodes of each district.
  by_district: List<Heap<Stay>>,
  // Every node that has a spare member, among others that no longer do. The latest are last.
  recent_nodes: List<Size> = [],
}

internal fn Spares.new(node_count: Size) -> Spares {
  by_node = List.filled(node_count, Heap<Stay>())
  Spares { by_district: by_node, by_node, all: Heap() }
}

// A node's `districts` have to be the same each time.
internal fn Spares.add(edit self, stay: Stay, districts: [Size]) {
  @by_node[stay.node].push(stay, is_earlier)
  @all.push(stay, is_earlier)
  @recent_nodes.push(stay.node)
  for district in districts { @by_district[district].push(stay, is_earlier) }
}

// Whoever is free first at this node.
internal fn Spares.first_at(self, node: Size) -> Stay? { @by_node[node].peek() }

internal fn Spares.remove_first_at(edit self, node: Size) { _ = @by_node[node].pop(is_earlier) }

// Whoever is free first anywhere.
internal fn Spares.first(edit self) -> Stay? { first_of(edit @all, @by_node) }

internal fn Spares.first_in(edit self, district: Size) -> Stay? {
  first_of(edit @by_district[district], @by_node)
}

fn first_of(edit stays: Heap<Stay>, by_node: [Heap<Stay>]) -> Stay? {
  while stays.peek() is some(stay) {
    if by_node[stay.node].peek() == stay { return stay }
    _ = stays.pop(is_earlier)
  }

  none
}

// Someone at the node that was last added to, of those that still have a spare member.
internal fn Spares.most_recent(edit self) -> Stay? {
  while @recent_nodes.last() is some(node) {
    if @first_at(node) is some(stay) { return stay }
    _ = @recent_nodes.pop()
  }

  none
}
