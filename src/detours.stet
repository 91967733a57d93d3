// Finds ways round the slow edges of a route.
import ./network { Network, Step }
import ./openings { Openings }

// One search looks at no more than this many links.
const max_links = 1000

// When a search gets to a node, and the step that it comes by.
type Arrival { time: Int, step: Step }

fn is_sooner(a: Arrival, b: Arrival) -> Bool { (a.time, a.step.edge) < (b.time, b.step.edge) }

internal type Detours {
  network: read Network,
  // The soonest arrival at each node that the latest search has found, and which nodes have one.
  // Its start has none.
  arrivals: List<Arrival?>,
  found: List<Size> = [],
}

internal fn Detours.new(network: Network) -> Detours {
  Detours { network, arrivals: List.filled(network.node_count(), none) }
}

// Returns a quicker route between the same nodes, for a member who can set out at `since`. A step
// is skipped if there's another way to any later node of the route, in less time than that step
// takes.
internal fn Detours.quicker(
  edit self,
  route: [Step],
  since: Int,
  openings: Openings,
) -> List<Step>? {
  var steps_to = Map<Size, Size>(), steps = List<Step>(), has_way_round = false
  var now = since, done = 0
  for at, step in route {
    if at < done { continue }

    var way: List<Step>? = none
    end = openings.soonest_walk(step.edge, now).1
    if openings.might_beat(step.to, now, end) {
      if steps_to.is_empty() {
        for place, later in route { steps_to[later.to] = place + 1 }
      }

      way = @search(step.from, now, end, openings, node => (steps_to.get(node) else 0) > at)
    }

    if way is some(round) {
      has_way_round = true
      steps.extend(round)
      now = openings.arrival(round, now)
      done = steps_to.get(round[round.size - 1].to) else panic("a way round ends on the route")
    } else {
      steps.push(step)
      now = end
    }
  }

  if has_way_round { without_loops(steps) } else { none }
}

// Dijkstra's search for the soonest way to a node that passes `is_goal`, if that's before
// `deadline`.
fn Detours.search(
  edit self,
  start: Size,
  now: Int,
  deadline: Int,
  openings: Openings,
  is_goal: fn(Size) -> Bool,
) -> List<Step>? {
  for node in @found { @arrivals[node] = none }
  @found.clear()

  var waiting = Heap<Arrival>(), links_left = max_links, node = start, reached_at = now
  loop {
    decreases (links_left, waiting.size)

    // A junction that's too large is passed over, since there may be a way that avoids it.
    links = @network.links[node]
    if 0 < links.size <= links_left {
      links_left -= links.size
      for link in links {
        if link.to == start or not openings.has(link.edge) { continue }
        time = openings.soonest_walk(link.edge, reached_at).1
        step = Step { edge: link.edge, from: node, to: link.to }
        if time < deadline { @offer(Arrival { time, step }, edit waiting) }
      }
    }

    // An arrival is skipped if a sooner one at the same node has replaced it.
    var next = try waiting.pop(is_sooner)
    while @arrivals[next.step.to] != next { next = try waiting.pop(is_sooner) }

    if is_goal(next.step.to) { return @way_to(next.step.to, start) }
    node = next.step.to
    reached_at = next.time
  }
}

fn Detours.offer(edit self, arrival: Arrival, edit waiting: Heap<Arrival>) {
  node = arrival.step.to
  match @arrivals[node] {
    some(known) if known.time <= arrival.time => return
    some(_) => {}
    none => @found.push(node)
  }

  @arrivals[node] = arrival
  waiting.push(arrival, is_sooner)
}

fn Detours.way_to(self, goal: Size, start: Size) -> List<Step> {
  var steps = List<Step>(), node = goal
  for _ in @found {
    if node == start { break }
    step = (@arrivals[node] else panic("each step starts at a node that was found")).step
    steps.push(step)
    node = step.from
  }

  steps.reversed()
}

// A way round may begin by going back the way that the member came.
fn without_loops(steps: [Step]) -> List<Step> {
  var last_from = Map<Size, Size>(), kept = List<Step>()
  for at, step in steps { last_from[step.from] = at }
  for at, step in steps {
    if at == last_from.get(step.from) and (kept.last()?.to else steps[0].from) == step.from {
      kept.push(step)
    }
  }

  kept
}
