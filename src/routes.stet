// Finds short ways through the part of a network that has been cleared.
import ./front { Crossing }
import ./network { Link }

internal type Routes {
  clear_links: List<List<Link>>,
  // A tree of clear edges. Each reached node but the entry has a link to one of smaller depth.
  uplinks: List<Link?>,
  depths: List<Int>,
  // The latest search that found each node, which saves resetting a flag for every node each time.
  found_in: List<Int>,
  search_count: Int = 0,
}

// A node that a search has found, and the edge that leads back from it to an earlier find.
type Find { node: Size, edge: Size, earlier: Size }

internal fn Routes.new(node_count: Size) -> Routes {
  Routes {
    clear_links: List.filled(node_count, List<Link>()),
    uplinks: List.filled(node_count, none),
    depths: List.filled(node_count, 0),
    found_in: List.filled(node_count, 0),
  }
}

// Opens an edge that has just been cleared. The first one has to start at the entry.
internal fn Routes.add(edit self, crossing: Crossing) {
  Crossing { edge, from, to } = crossing
  if from == to { return }

  if @clear_links[to].is_empty() or @depths[from] + 1 < @depths[to] {
    @hang(to, Link { edge, to: from })
  } else if @depths[to] + 1 < @depths[from] {
    @hang(from, Link { edge, to })
  }

  @clear_links[from].push(Link { edge, to })
  @clear_links[to].push(Link { edge, to: from })
}

// The nodes below keep their depths. Those may now be too large, but they still fall on the way up.
fn Routes.hang(edit self, node: Size, uplink: Link) {
  @uplinks[node] = uplink
  @depths[node] = @depths[uplink.to] + 1
}

// Returns the shortest route to `goal` from another node that passes `is_start`, or none if no such
// node turns up within `max_links` links.
internal fn Routes.from_nearest(
  edit self,
  goal: Size,
  max_links: Int,
  is_start: fn(Size) -> Bool,
) -> List<Crossing>? {
  @search_count += 1
  @found_in[goal] = @search_count
  var finds: List<Find> = [Find { node: goal, edge: 0, earlier: 0 }], done = 0, links_seen = 0
  while done < finds.size {
    // The newest edges come first, since members are likeliest to be near those.
    for link in reverse @clear_links[finds[done].node] {
      links_seen += 1
      if links_seen > max_links { return none }
      if @found_in[link.to] == @search_count { continue }
      @found_in[link.to] = @search_count
      finds.push(Find { node: link.to, edge: link.edge, earlier: done })
      if is_start(link.to) { return route_back(finds) }
    }

    done += 1
  }

  none
}

// The route from the last find to the first.
fn route_back(finds: [Find]) -> List<Crossing> {
  var route = List<Crossing>(), at = finds.size - 1
  while at > 0 {
    find = finds[at]
    route.push(Crossing { edge: find.edge, from: find.node, to: finds[find.earlier].node })
    at = find.earlier
  }

  route
}

// Returns a route between two reached nodes. It may not be the shortest, but finding it takes no
// longer than walking it.
internal fn Routes.along_tree(self, start: Size, goal: Size) -> List<Crossing> {
  var up = List<Crossing>(), down = List<Crossing>(), from = start, to = goal
  while from != to {
    if @depths[from] >= @depths[to] {
      link = @uplink(from)
      up.push(Crossing { edge: link.edge, from, to: link.to })
      from = link.to
    } else {
      link = @uplink(to)
      down.push(Crossing { edge: link.edge, from: link.to, to })
      to = link.to
    }
  }

  up + down.reversed()
}

fn Routes.uplink(self, node: Size) -> Link {
  @uplinks[node] else panic("the deeper of two reached nodes isn't the entry")
}
