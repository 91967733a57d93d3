// Finds ways round the slow edges of a route.
import ./front { Crossing }
import ./network { Network }
import ./openings { Openings }

// One search looks at no more than this many links.
const max_links = 1000

// When a search gets to a node, and the step that it comes by.
type Arrival { time: Int, step: Crossing }

fn is_sooner(a: Arrival, b: Arrival) -> Bool { (a.time, a.step.edge) < (b.time, b.step.edge) }

internal type Detours {
  network: read Network,
  // The soonest arrival at each node that the latest search has found, and which nodes have one.
  arrivals: List<Arrival?>,
  found: List<Size> = [],
}

internal fn Detours.new(network: Network) -> Detours {
  Detours { network, arrivals: List.filled(network.node_count(), none) }
}

// Returns a quicker route between the same nodes, for a member who can set out at `since`. A step
// is skipped if there's another way to any later node of the route, in less time than that step
// takes.
internal fn Detours.quicker(
  edit self,
  route: [Crossing],
  since: Int,
  openings: Openings,
) -> List<Crossing>? {
  var steps_to = Map<Size, Size>(), steps = List<Crossing>(), has_way_round = false
  var now = since, done = 0
  for at, step in route {
    if at < done { continue }

    var way: List<Crossing>? = none
    end = openings.soonest_walk(step.edge, now).1
    if openings.might_beat(step.to, now, end) {
      if steps_to.is_empty() {
        for place, later in route { steps_to[later.to] = place + 1 }
      }

      way = @search(step.from, now, end, openings, node => (steps_to.get(node) else 0) > at)
    }

    if way is some(round) {
      has_way_round = true
      steps.extend(round)
      now = openings.arrival(round, now)
      done = steps_to.get(round[round.size - 1].to) else panic("a way round ends on the route")
    } else {
      steps.push(step)
      now = end
    }
  }

  if has_way_round { without_loops(steps) } else { none }
}

// Dijkstra's search for the soonest way to a node that passes `is_goal`, if that's before
// `deadline`.
fn Detours.search(
  edit self,
  start: Size,
  now: Int,
  deadline: Int,
  openings: Openings,
  is_goal: fn(Size) -> Bool,
) -> List<Crossing>? {
  for node in @found { @arrivals[node] = none }
  @found.clear()

  var waiting = Heap<Arrival>(), links_left = max_links
  @offer(Arrival { time: now, step: Crossing { edge: 0, from: start, to: start } }, edit waiting)
  while waiting.pop(is_sooner) is some(arrival) {
    decreases (links_left, waiting.size)

    node = arrival.step.to
    if @arrivals[node] != arrival { continue }
    if is_goal(node) { return @way_to(node, start) }

    // A junction that's too large is passed over, since there may be a way that avoids it.
    links = @network.links[node]
    if links.size > links_left { continue }
    links_left -= links.size
    for link in links {
      if not openings.has(link.edge) { continue }
      time = openings.soonest_walk(link.edge, arrival.time).1
      if time < deadline {
        @offer(
          Arrival { time, step: Crossing { edge: link.edge, from: node, to: link.to } },
          edit waiting,
        )
      }
    }
  }

  none
}

fn Detours.offer(edit self, arrival: Arrival, edit waiting: Heap<Arrival>) {
  node = arrival.step.to
  match @arrivals[node] {
    some(known) if known.time <= arrival.time => return
    some(_) => {}
    none => @found.push(node)
  }

  @arrivals[node] = arrival
  waiting.push(arrival, is_sooner)
}

fn Detours.way_to(self, goal: Size, start: Size) -> List<Crossing> {
  var steps = List<Crossing>(), node = goal
  for _ in @found {
    if node == start { break }
    step = (@arrivals[node] else panic("each step starts at a node that was found")).step
    steps.push(step)
    node = step.from
  }

  steps.reversed()
}

// A way round may begin by going back the way that the member came.
fn without_loops(steps: [Crossing]) -> List<Crossing> {
  var last_from = Map<Size, Size>(), kept = List<Crossing>()
  for at, step in steps { last_from[step.from] = at }
  for at, step in steps {
    if at == last_from.get(step.from) and (kept.last()?.to else steps[0].from) == step.from {
      kept.push(step)
    }
  }

  kept
}
