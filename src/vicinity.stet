// Tells which nodes are a few cleared edges apart. A search can't, since a junction on the way may
// have any number of edges.
import ./front { Crossing }
import ./network { Link, Step }

// The longest route that counts as near.
internal const max_near_steps = 32

// A district starts at every eighth level of the tree, and is named after the node at its top. Each
// node is in the two that start nearest above it. So any two nodes within eight edges of each other
// share one, and any two in the same one are near.
const district_levels = 8

// A node's place in the tree of the edges by which the nodes were first reached.
type Place { uplink: Link?, depth: Int, districts: [Size; 2] }

// The first link of the route with the fewest edges to the entry, and how many it has.
type WayIn { link: Link?, steps: Size }

internal type Vicinity {
  places: List<Place?>,
  // Only the nodes that are near the entry have one.
  ways_in: List<WayIn?>,
}

internal fn Vicinity.new(node_count: Size, entry: Size) -> Vicinity {
  var places = List<Place?>.filled(node_count, none)
  var ways_in = List<WayIn?>.filled(node_count, none)
  places[entry] = Place { uplink: none, depth: 0, districts: [entry, entry] }
  ways_in[entry] = WayIn { link: none, steps: 0 }
  Vicinity { places, ways_in }
}

// Adds an edge that has just been cleared. `clear_links` has to have it already.
internal fn Vicinity.add(edit self, crossing: Crossing, clear_links: [List<Link>]) {
  Crossing { edge, from, to } = crossing
  if @places[to] is none {
    Place { depth, districts, .. } = @place(from)
    @places[to] = Place {
      uplink: Link { edge, to: from },
      depth: depth + 1,
      districts: if (depth + 1) % district_levels == 0 { [to, districts[0]] } else { districts },
    }
  }

  // A node's way in only gets shorter, so its links are looked at no more than 32 times in all.
  var nearer = Deque<Size>()
  @offer_way_in(from, Link { edge, to }, edit nearer)
  @offer_way_in(to, Link { edge, to: from }, edit nearer)
  while nearer.pop_front() is some(node) {
    decreases nearer.size + offers_left(@ways_in)

    for link in clear_links[node] {
      @offer_way_in(link.to, Link { edge: link.edge, to: node }, edit nearer)
    }
  }
}

fn Vicinity.offer_way_in(edit self, node: Size, link: Link, edit nearer: Deque<Size>) {
  claim nearer.size + offers_left(@ways_in) <= old nearer.size + offers_left(old @ways_in)

  steps = (@ways_in[link.to] else return).steps + 1
  if steps > max_near_steps or (@ways_in[node] is some(known) and known.steps <= steps) { return }
  @ways_in[node] = WayIn { link, steps }
  nearer.push_back(node)
}

fn Vicinity.place(self, node: Size) -> Place {
  @places[node] else panic("the node has been reached")
}

internal fn Vicinity.districts(self, node: Size) -> [Size; 2] { @place(node).districts }

// The route with the fewest edges from the entry, if that's near.
internal fn Vicinity.from_entry(self, goal: Size) -> List<Step>? {
  var route = List<Step>(), to = goal
  for _ in 0..=max_near_steps {
    link = (try @ways_in[to]).link else return route.reversed()
    route.push(Step { edge: link.edge, from: link.to, to })
    to = link.to
  }

  panic("a way in gets shorter with each step")
}

// The route along the tree, if that's near.
internal fn Vicinity.between(self, start: Size, goal: Size) -> List<Step>? {
  var up = List<Step>(), down = List<Step>(), from = start, to = goal
  for _ in 0..=max_near_steps {
    if from == to { return up + down.reversed() }
    if @place(from).depth >= @place(to).depth {
      link = @uplink(from)
      up.push(Step { edge: link.edge, from, to: link.to })
      from = link.to
    } else {
      link = @uplink(to)
      down.push(Step { edge: link.edge, from: link.to, to })
      to = link.to
    }
  }

  none
}

fn Vicinity.uplink(self, node: Size) -> Link {
  @place(node).uplink else panic("the deeper of two nodes isn't the entry")
}

// How many more times the ways in could get shorter. This is for the proofs, and is never compiled.
spec fn offers_left(ways_in: [WayIn?]) -> Int {
  claim result >= 0

  ways_in.sum(way => way?.steps else max_near_steps + 1)
}
