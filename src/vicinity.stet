// Tells which nodes are a few cleared edges apart. A search can't, since a junction on the way may
// have any number of edges.
import ./front { Crossing }
import ./network { Link, Step }
import ./tree { Tree }

// The longest route that counts as near.
internal const max_near_steps = 32

// A district starts at every eighth level of the tree, and is named after the node at its top. Each
// node is in the two that start nearest above it. So any two nodes within eight edges of each other
// share one, and any two in the same one are near.
const district_levels = 8

// The first link of the route with the fewest edges to the entry, and how many it has.
type WayIn { link: Link?, steps: Size }

internal type Vicinity {
  // The edges by which the nodes were first reached, with the entry as its root.
  tree: Tree,
  // The two districts of each node that's in the tree.
  node_districts: List<[Size; 2]>,
  // Only the nodes that are near the entry have one.
  ways_in: List<WayIn?>,
}

internal fn Vicinity.new(node_count: Size, entry: Size) -> Vicinity {
  var ways_in = List<WayIn?>.filled(node_count, none)
  ways_in[entry] = WayIn { link: none, steps: 0 }
  Vicinity {
    tree: Tree(node_count, entry),
    node_districts: List.filled(node_count, [entry, entry]),
    ways_in,
  }
}

// Adds an edge that has just been cleared. `clear_links` has to have it already.
internal fn Vicinity.add(edit self, crossing: Crossing, clear_links: [List<Link>]) {
  Crossing { edge, from, to } = crossing
  if not @tree.has(to) {
    @tree.hang(to, Link { edge, to: from })
    above = @node_districts[from]
    @node_districts[to] = if @tree.depths[to] % district_levels == 0 {
      [to, above[0]]
    } else {
      above
    }
  }

  // A node's way in only gets shorter, so its links are looked at no more than 32 times in all.
  var nearer = Deque<Size>()
  @offer_way_in(from, Link { edge, to }, edit nearer)
  @offer_way_in(to, Link { edge, to: from }, edit nearer)
  while nearer.pop_front() is some(node) {
    decreases nearer.size + offers_left(@ways_in)

    for link in clear_links[node] {
      @offer_way_in(link.to, Link { edge: link.edge, to: node }, edit nearer)
    }
  }
}

fn Vicinity.offer_way_in(edit self, node: Size, link: Link, edit nearer: Deque<Size>) {
  claim nearer.size + offers_left(@ways_in) <= old nearer.size + offers_left(old @ways_in)

  steps = (@ways_in[link.to] else return).steps + 1
  if steps > max_near_steps or (@ways_in[node] is some(known) and known.steps <= steps) { return }
  @ways_in[node] = WayIn { link, steps }
  nearer.push_back(node)
}

internal fn Vicinity.districts(self, node: Size) -> [Size; 2] {
  require @tree.has(node)

  @node_districts[node]
}

// The route with the fewest edges from the entry, if that's near.
internal fn Vicinity.from_entry(self, goal: Size) -> List<Step>? {
  var route = List<Step>(), to = goal
  for _ in 0..=max_near_steps {
    link = (try @ways_in[to]).link else return route.reversed()
    route.push(Step { edge: link.edge, from: link.to, to })
    to = link.to
  }

  panic("a way in gets shorter with each step")
}

// The route along the tree, if that's near.
internal fn Vicinity.between(self, start: Size, goal: Size) -> List<Step>? {
  @tree.route(start, goal, max_near_steps)
}

// How many more times the ways in could get shorter. This is for the proofs, and is never compiled.
spec fn offers_left(ways_in: [WayIn?]) -> Int {
  claim result >= 0

  ways_in.sum(way => way?.steps else max_near_steps + 1)
}
