// Turns a schedule into timed moves, with the members working at once.
//
// The crossings are handed out one by one, as they are for a plan, so the schedule's team always
// has someone for the next. But each member keeps their own clock, and waits only for what they
// depend on. So a crossing that's handed out late can start early.
import ./crew { Crew }
import ./draft { Draft }
import ./front { Crossing, Schedule }
import ./network { Network }
import ./spares { Stay }
import ./times { EdgeTime }
import ./timetable { TimedMove }

// A member who got to a node at `arrival`, and can't leave while it's threatened.
type Guard { member: Int, arrival: Int }

type Post {
  // The first member to arrive, until the node's last crossing has been handed out.
  guard: Guard? = none,
  // How many ends of edges here haven't been handed out.
  dirty_ends: Int,
  // When the edges that have been handed out stop threatening the node.
  threatened_until: Int = 0,
}

// A guard with one edge left, who can walk down it from `time` on.
type Slide { time: Int, node: Size }

fn is_sooner(a: Slide, b: Slide) -> Bool { (a.time, a.node) < (b.time, b.node) }

internal type Roster {
  network: read Network,
  // The schedule's crossings, and how many of them have been handed out.
  crossings: List<Crossing>,
  done: Size = 0,
  crew: Crew,
  posts: List<Post>,
  slides: Heap<Slide>,
  moves: List<TimedMove> = [],
}

// The team mustn't be smaller than the schedule's.
internal fn Roster.new(
  network: Network,
  times: [EdgeTime],
  take schedule: Schedule,
  team_size: Size,
) -> Roster {
  from network, times

  entry = schedule.entry
  var roster = Roster {
    network,
    crew: Crew(network, times, schedule, team_size),
    crossings: take schedule.crossings,
    posts: network.links.map(links => Post { dirty_ends: links.size }),
    slides: Heap(),
  }

  roster.arrive(0, entry, arrival: 0)
  roster.relieve_guard(entry)
  roster
}

// Hands out crossings, and stops after one that leaves the crew with more than `max_forced_steps`.
// A later call carries on from there.
internal fn Roster.work(edit self, max_forced_steps: Int) {
  for at in @done..@crossings.size {
    crossing = @crossings[at]
    @make_slides()
    if not @crew.has_taken(crossing.edge) { @clear(@from_earlier_end(crossing)) }
    @done = at + 1
    if @crew.forced_steps > max_forced_steps { return }
  }
}

internal fn Roster.is_finished(self) -> Bool { @done == @crossings.size }

internal fn Roster.into_draft(take self) -> Draft {
  require @is_finished()

  Draft { moves: take @moves }
}

// In any order, the slides clear the same edges as the schedule's do. Taking the soonest first has
// the guards at the two ends of a line meet partway, where the schedule has one walk all of it.
fn Roster.make_slides(edit self) {
  while @slides.pop(is_sooner) is some(slide) {
    decreases (@crew.edges_left(), @slides.size)

    if @posts[slide.node].dirty_ends != 1 { continue }
    link = @network.links[slide.node].first_where(link => not @crew.has_taken(link.edge))
      else panic("a node with a contaminated end has a contaminated edge")

    @clear(Crossing { edge: link.edge, from: slide.node, to: link.to })
  }
}

fn Roster.from_earlier_end(self, crossing: Crossing) -> Crossing {
  Crossing { edge, from, to } = crossing
  is_backward = @posts[to].guard is some(far) and far.arrival < @guard_at(from).arrival
  if is_backward { Crossing { edge, from: to, to: from } } else { crossing }
}

fn Roster.guard_at(self, node: Size) -> Guard {
  @posts[node].guard else panic("a crossing starts at a guarded node")
}

fn Roster.clear(edit self, crossing: Crossing) {
  Crossing { from, to, .. } = crossing
  guard = @guard_at(from)
  post = @posts[from]
  slider: Stay? = if post.dirty_ends == 1 {
    Stay { member: guard.member, node: from, since: post.threatened_until }
  } else {
    none
  }

  TimedMove { member, start, end, .. } = @crew.send(crossing, guard.arrival, slider, edit @moves)
  if member == guard.member { @posts[from].guard = none }
  @arrive(member, to, end)
  for (node, until) in [(from, start), (to, end)] {
    @posts[node].dirty_ends -= 1
    @posts[node].threatened_until = max(@posts[node].threatened_until, until)
    @relieve_guard(node)
  }
}

// Whoever gets to a node first is its guard, even if they were sent later. So anyone else who comes
// or goes finds it guarded, for as long as it's threatened.
fn Roster.arrive(edit self, member: Int, node: Size, arrival: Int) {
  edit post = @posts[node]
  match post.guard {
    some(guard) if guard.arrival <= arrival => @crew.release(Stay { member, node, since: arrival })
    some(guard) => {
      @crew.release(Stay { member: guard.member, node, since: guard.arrival })
      post.guard = Guard { member, arrival }
    }
    none => post.guard = Guard { member, arrival }
  }
}

// A guard with one edge left can slide, and one with none becomes spare.
fn Roster.relieve_guard(edit self, node: Size) {
  edit post = @posts[node]
  if post.dirty_ends == 1 {
    @slides.push(Slide { time: post.threatened_until, node }, is_sooner)
  }

  if post.dirty_ends == 0 and post.guard.take() is some(guard) {
    @crew.release(Stay { member: guard.member, node, since: post.threatened_until })
  }
}
