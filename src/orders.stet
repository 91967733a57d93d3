// Orders in which to visit the nodes. Each starts at the entry and has every reachable node once,
// and each node but the entry comes after one of its neighbors.
part proofs/orders

import graph { UnionFind }
import ./limits { add_counts, too_large }
import ./network { Link, Network, grows_by_a_neighbor, is_distinct, marks_just }

// A UnionFind holds no more numbers than this.
const max_joined = 1 << 32

// Goes depth first through a tree of shortest paths, which sweeps around the entry like the hand of
// a clock. `nodes` are the reachable ones, nearest first.
internal fn wedge_by_wedge(network: Network, nodes: [Size]) -> List<Size> {
  proved require network.is_order(nodes)
  claim never panics
  claim terminates
  claim network.is_order(result) and result[0] == nodes[0]

  places = places_in(network, nodes)
  var children = List.filled(nodes.size, List<Size>())
  for place in 1..nodes.size {
    invariant children.size == nodes.size and is_forest(children)
    invariant every other in 0..nodes.size { has_parent(children, other) == (0 < other < place) }
    invariant every above in 0..nodes.size {
      every child in children[above] { network.are_neighbors(nodes[child], nodes[above]) }
    }

    parent = network.links[nodes[place]].map(link => places[link.to]).min()
      else panic("a node that was reached has an edge")

    prove parent < place and network.are_neighbors(nodes[place], nodes[parent])
    proof one_more_child(children, parent, place)
    children[parent].push(place)
  }

  reordered = depth_first(nodes, children)
  proof is_still_an_order(network, nodes, reordered)
  reordered
}

// `growth` is how many more edges would lead out of the visited part if the node were visited.
type Candidate { growth: Int, turn: Int, node: Size }

// A tie goes to the longest wait. Taking the newest would run along one side of a wide corridor,
// and leave a guard at every step.
fn is_better(a: Candidate, b: Candidate) -> Bool { (a.growth, a.turn) < (b.growth, b.turn) }

// Always takes the node that leaves the fewest edges leading out of the visited part.
internal fn narrowest_first(network: Network, entry: Size) -> List<Size> {
  proved require entry < network.links.size
  claim never panics except [too_large]
  claim terminates
  claim network.is_order(result) and result[0] == entry

  var growths = network.links.map(links => Int(links.size))
  var is_visited = List.filled(network.node_count(), false), order = List<Size>()
  var candidates = Heap<Candidate>(), turn = 0
  candidates.push(Candidate { growth: 0, turn, node: entry }, is_better)
  while candidates.pop(is_better) is some(best) {
    invariant marks_just(is_visited, order)
    invariant if order.is_empty() {
      candidates.items().size == 1 and candidates.items()[0].node == entry
    } else {
      network.is_growing(order)
        and order[0] == entry
        and are_beside(network, order, candidates.items())
    }

    invariant every node in order {
      every link in network.links[node] {
        is_visited[link.to] or is_waiting(candidates.items(), link.to)
      }
    }

    decreases (is_visited.count_of(false), candidates.items().size)

    if is_visited[best.node] { continue }
    prove network.is_growing(order + [best.node]) by {
      if order.find_where(node => network.are_neighbors(node, best.node)) is some(place) {
        grows_by_a_neighbor(network, order, place, best.node)
      }
    }

    is_visited[best.node] = true
    order.push(best.node)
    for seen, link in network.links[best.node] {
      invariant are_beside(network, order, candidates.items())
      invariant every node in order[..order.size - 1] {
        every other in network.links[node] {
          is_visited[other.to] or is_waiting(candidates.items(), other.to)
        }
      }

      invariant every other in network.links[best.node][..seen] {
        is_visited[other.to] or is_waiting(candidates.items(), other.to)
      }

      if is_visited[link.to] { continue }
      growths[link.to] = add_counts(growths[link.to], -2)
      turn = add_counts(turn, 1)
      candidates.push(Candidate { growth: growths[link.to], turn, node: link.to }, is_better)
    }
  }

  order
}

// A node, and the later nodes that it's connected to through later nodes.
type Branch {
  // The places of the earlier nodes that lead into it. Each takes one guard, however many of its
  // edges do so.
  doors: Set<Size> = Set(),
  // An estimate of the team that it takes.
  width: Int = 0,
}

// Wherever the unvisited nodes fall apart into branches, this finishes one branch before it starts
// another. The hardest comes last, when the guards who held the others are free to join in. In a
// tree, that gives the smallest team (Barrière, Flocchini, Fraigniaud and Santoro, 2002).
internal fn easiest_branch_first(network: Network, order: [Size]) -> List<Size> {
  proved require network.is_order(order)

  // stet prove says that this `except` isn't needed, but the call of `too_large` below needs it.
  claim never panics except [too_large]
  claim terminates
  claim network.is_order(result) and result[0] == order[0]

  if order.size > max_joined { too_large(:nodes(order.size)) }
  places = places_in(network, order)
  var branches = List.filled(order.size, Branch {})
  var children = List.filled(order.size, List<Size>())

  // A set's root is its smallest number, which is the place where that branch starts.
  var joined = UnionFind()
  for place, node in reverse order {
    // The nodes that are done form branches.
    invariant branches.size == order.size
      and are_branches(order, children, roots(joined, order.size), place)

    for seen, link in network.links[node] {
      invariant are_branches(order, children, roots(joined, order.size), place)
      invariant every done in place + 1..order.size {
        hangs_above(order, children, done, places, network.links[order[done]])
      }

      invariant hangs_above(order, children, place, places, network.links[node][..seen])

      other = places[link.to]
      if other <= place { continue }
      spec roots_before = roots(joined, order.size)
      spec children_before = children
      child = joined.find(other)
      prove other < order.size and child == roots_before[other]
      prove roots(joined, order.size) == roots_before
      if joined.union(place, child) {
        children[place].push(child)
        proof joins_a_branch(
          order,
          children_before,
          roots_before,
          place,
          child,
          children,
          roots(joined, order.size),
        )
      }

      prove roots(joined, order.size)[other] == place
    }

    spec unsorted = children
    children[place].sort_by(child => branches[child].width)
    proof siblings_may_swap(order, unsorted, roots(joined, order.size), place, children)
    start_branch(edit branches, place, children[place], network.links[node], places)
  }

  proof branches_make_a_tree(network, order, places, children, roots(joined, order.size))
  reordered = depth_first(order, children)
  proof branches_keep_the_order(network, order, children, reordered)
  reordered
}

// Works out the branch that starts at `place`, from its node's links and its children, which are in
// the order that they'll be swept. It takes over their doors.
fn start_branch(
  edit branches: [Branch],
  place: Size,
  children: [Size],
  links: [Link],
  places: [Size],
) {
  proved require place < branches.size, every child in children { child < branches.size }
  proved require every link in links { link.to < places.size }
  claim never panics except [too_large]
  claim terminates

  var doors = Set<Size>(), width = 0
  for at, child in children {
    guard = if at == children.size - 1 { 0 } else { 1 }
    width = max(width, add_counts(branches[child].width, guard))

    // The smaller set is the one that's copied, or a long chain would take quadratic time.
    var more = replace(edit branches[child].doors, Set<Size>())
    if more.size > doors.size { swap(edit more, edit doors) }
    doors.add_all(more)
  }

  _ = doors.swap_remove(place)
  for link in links {
    if places[link.to] < place { _ = doors.add(places[link.to]) }
  }

  branches[place] = Branch { width: max(width, doors.size), doors }
}

// An area of this many nodes is left in its order. Splitting further costs time, and would save
// only a few switches.
const small_area = 8

// Regroups an order so that it doesn't keep switching between areas that are far apart, such as the
// two sides of a ring. Spare members would walk back and forth each time, and the number of moves
// would grow with the square of the network's size. This splits the order into connected areas, and
// then does the same to the first and second half of each.
internal fn one_area_at_a_time(network: Network, order: [Size]) -> List<Size> {
  proved require network.is_order(order)
  claim never panics except [too_large]
  claim terminates
  claim network.is_order(result) and result[0] == order[0]

  if order.size > max_joined { too_large(:nodes(order.size)) }
  var regrouped = copy order, places = places_in(network, order)
  var spans: List<(Int, Int)> = [(0, order.size)]
  while spans.pop() is some((start, end)) {
    invariant every span in spans { 0 <= span.0 < span.1 <= order.size }
    decreases splits_left(spans)

    spec before = regrouped
    areas = areas_in(network, regrouped, places, start, end)
    sort_by_area(edit regrouped[start..end], areas, places, start)
    proof areas_may_swap(network, before, places, start, end, areas, regrouped)
    add_halves(regrouped[start..end], areas, places, start, edit spans)
    for place in start..end {
      invariant every other, node in regrouped { place <= other < end or places[node] == other }

      places[regrouped[place]] = place
    }
  }

  regrouped
}

// For each place in start..end, where its connected area begins. Both are counted from `start`.
fn areas_in(network: Network, order: [Size], places: [Size], start: Int, end: Int) -> List<Size> {
  proved require network.is_order(order),
    places.size == network.links.size,
    lists_places(order, places)
  proved require 0 <= start < end <= order.size <= max_joined
  claim never panics
  claim terminates
  claim result.size == end - start and result[0] == 0
  claim every place in start..end {
    shares_area(result, places, start, place, network.links[order[place]])
  }

  var joined = UnionFind()
  for place in start..end {
    for seen, link in network.links[order[place]] {
      invariant every done in start..place {
        shares_area(roots(joined, end - start), places, start, done, network.links[order[done]])
      }

      invariant shares_area(
        roots(joined, end - start),
        places,
        start,
        place,
        network.links[order[place]][..seen],
      )

      other = places[link.to]
      if start <= other < place { _ = joined.union(place - start, other - start) }
    }
  }

  joined.labels(end - start)
}

// The span's nodes had the places from `start` on.
fn sort_by_area(edit span: [Size], areas: [Size], places: [Size], start: Size) {
  proved require areas.size == span.size
  proved require every at, node in span { places.get(node) == start + at }
  claim never panics
  claim terminates
  claim is_permutation(span, old span)
  claim every j in 0..span.size {
    every i in 0..j {
      (areas[places[span[i]] - start], places[span[i]])
        < (areas[places[span[j]] - start], places[span[j]])
    }
  }

  span.sort_by_int(node => areas[places[node] - start])
}

// Adds the two halves of each area that isn't small, in a span that's sorted by area.
fn add_halves(
  span: [Size],
  areas: [Size],
  places: [Size],
  start: Size,
  edit halves: List<(Int, Int)>,
) {
  proved require span.size > 0,
    every node in span {
      node < places.size and 0 <= places[node] - start < areas.size
    }

  claim never panics
  claim terminates
  claim every half in halves {
    (old halves).has(half) or start <= half.0 < half.1 <= start + span.size
  }

  claim splits_left(halves) < splits_left(old halves) + 2 * span.size - 1

  proof chunks_cover(span, areas, places, start)
  var from = Int(start)
  chunks = span.chunks_by(node => areas[places[node] - start])
  for at, area in chunks {
    invariant from == start + chunks[..at].sum(chunk => chunk.size)
      and start <= from <= start + span.size
    invariant every half in halves { (old halves).has(half) or start <= half.0 < half.1 <= from }
    invariant splits_left(halves) <= splits_left(old halves) + max(2 * (from - start) - 2, 0)

    middle = from + area.size / 2
    if area.size > small_area { halves.extend([(from, middle), (middle, from + area.size)]) }
    from += area.size
  }
}

// Each node's place in the order. It means nothing for a node that can't be reached.
fn places_in(network: Network, order: [Size]) -> List<Size> {
  proved require network.is_order(order)
  claim never panics
  claim result.size == network.links.size and lists_places(order, result)

  var places = List<Size>.filled(network.node_count(), 0)
  for place, node in order { places[node] = place }

  places
}

// Lists the nodes of a tree, each before its children. The tree's numbers are places in `order`.
fn depth_first(order: [Size], children: [List<Size>]) -> List<Size> {
  proved require is_distinct(order), children.size == order.size, is_tree(children)
  claim never panics
  claim terminates
  claim is_rearranged(order, result) and keeps_parents_first(order, children, result)

  var nodes = List<Size>(), waiting: List<Size> = [0]
  while waiting.pop() is some(place) {
    invariant is_partway_down(order, children, nodes, waiting)
    decreases order.size - nodes.size

    spec rest = waiting
    proof one_step_down(order, children, nodes, rest, place)
    nodes.push(order[place])
    for at, child in reverse children[place] {
      invariant waiting == rest + children[place][at..].reversed()

      waiting.push(child)
    }
  }

  proof reaches_the_bottom(order, children, nodes, order.size)
  nodes
}
