// Turns a schedule into timed moves, with the members working at once.
//
// The crossings are handed out one by one, as they are for a plan, so the schedule's team always
// has someone for the next. But each member keeps their own clock, and waits only for what they
// depend on. So a crossing that's handed out late can start early.
import ./crew { Crew, Job, Trip }
import ./front { Crossing, Schedule }
import ./network { Network }
import ./spares { Stay }
import ./times { EdgeTime }
import ./timetable { TimedMove }

type Post {
  // The first member to arrive, until the node's last crossing has been handed out.
  guard: Stay? = none,
  // How many ends of edges here haven't been handed out.
  dirty_ends: Int,
  // When the edges that have been handed out stop threatening the node.
  threatened_until: Int = 0,
}

// A guard with one edge left, who can walk down it from `time` on.
type Slide { time: Int, node: Size }

fn is_sooner(a: Slide, b: Slide) -> Bool { (a.time, a.node) < (b.time, b.node) }

type Roster {
  network: read Network,
  crew: Crew,
  posts: List<Post>,
  slides: Heap<Slide>,
  moves: List<TimedMove> = [],
}

// How many steps of routes the crew may need, for a network and plan of this many edges and moves.
fn max_needed_steps(size: Int) -> Int { 1_000_000 + 8 * size }

// The moves come in the order that they were handed out. Returns none if fetching the members takes
// far more work than the plan does. `count_plan_moves` is only called if that's in doubt. The team
// mustn't be smaller than the schedule's.
pub fn timed_moves(
  network: Network,
  times: [EdgeTime],
  schedule: Schedule,
  team_size: Size,
  count_plan_moves: fn() -> Size,
) -> List<TimedMove>? {
  var roster = Roster {
    network,
    crew: Crew(network, times, schedule, team_size),
    posts: network.links.map(links => Post { dirty_ends: links.size }),
    slides: Heap(),
  }

  roster.arrive(Stay { member: 0, node: schedule.entry, since: 0 })
  roster.relieve_guard(schedule.entry)
  var plan_moves: Size? = none
  for crossing in schedule.crossings {
    if roster.crew.needed_steps > max_needed_steps(schedule.crossings.size + (plan_moves else 0)) {
      if plan_moves is not none { return none }
      plan_moves = count_plan_moves()
    }

    roster.make_slides()
    if not roster.crew.trails.has(crossing.edge) { roster.clear(roster.from_earlier_end(crossing)) }
  }

  take roster.moves
}

// In any order, the slides clear the same edges as the schedule's do. Taking the soonest first has
// the guards at the two ends of a line meet partway, where the schedule has one walk all of it.
fn Roster.make_slides(edit self) {
  while @slides.pop(is_sooner) is some(slide) {
    decreases (@crew.trails.openings.clearing_starts.count(start => start is none), @slides.size)

    if @posts[slide.node].dirty_ends != 1 { continue }
    link = @network.links[slide.node].first_where(link => not @crew.trails.has(link.edge))
      else panic("a node with a contaminated end has a contaminated edge")

    @clear(Crossing { edge: link.edge, from: slide.node, to: link.to })
  }
}

fn Roster.from_earlier_end(self, crossing: Crossing) -> Crossing {
  Crossing { edge, from, to } = crossing
  is_backward = @posts[to].guard is some(far) and far.since < @guard_at(from).since
  if is_backward { Crossing { edge, from: to, to: from } } else { crossing }
}

fn Roster.guard_at(self, node: Size) -> Stay {
  @posts[node].guard else panic("a crossing starts at a guarded node")
}

fn Roster.clear(edit self, crossing: Crossing) {
  guard = @guard_at(crossing.from)
  post = @posts[crossing.from]
  slide: Trip? = if post.dirty_ends == 1 {
    Trip { origin: guard, route: [], arrival: post.threatened_until }
  } else {
    none
  }

  clearing = @crew.trails.openings.times[crossing.edge].clearing
  trip = @crew.send(Job { node: crossing.from, ready: guard.since, clearing }, slide)
  member = trip.origin.member
  if member == guard.member { @posts[crossing.from].guard = none }

  @crew.trails.openings.add_walk(member, trip.route, trip.origin.since, edit @moves)
  start = max(trip.arrival, guard.since)
  end = @crew.trails.add(crossing, start)
  Crossing { edge, from, to } = crossing
  @moves.push(TimedMove { member, edge, from, to, start, end })
  @arrive(Stay { member, node: crossing.to, since: end })
  for (node, until) in [(crossing.from, start), (crossing.to, end)] {
    @posts[node].dirty_ends -= 1
    @posts[node].threatened_until = max(@posts[node].threatened_until, until)
    @relieve_guard(node)
  }
}

// Whoever gets to a node first is its guard, even if they were sent later. So anyone else who comes
// or goes finds it guarded, for as long as it's threatened.
fn Roster.arrive(edit self, stay: Stay) {
  edit post = @posts[stay.node]
  match post.guard {
    some(guard) if guard.since <= stay.since => @crew.release(stay)
    some(guard) => {
      @crew.release(guard)
      post.guard = stay
    }
    none => post.guard = stay
  }
}

// A guard with one edge left can slide, and one with none becomes spare.
fn Roster.relieve_guard(edit self, node: Size) {
  edit post = @posts[node]
  if post.dirty_ends == 1 {
    @slides.push(Slide { time: post.threatened_until, node }, is_sooner)
  }

  if post.dirty_ends == 0 and post.guard.take() is some(guard) {
    @crew.release(Stay { ..guard, since: post.threatened_until })
  }
}
