// Chooses who goes to clear an edge, and how they get to it. `choose` has the steps.
//
// Long routes are what can make that slow, so three budgets count their steps:
// - The `Ration` pays for routes that might get a job started sooner. Once it's spent, only the
//   members who are near are tried.
// - `forced_steps` counts the routes that had to be tried, because nobody was near. Those can't be
//   rationed. If they grow too many, timed_sweep.stet gives up working at once.
// - `Routes` is charged for those same forced routes, and grows its tree again once they've cost as
//   much as that would. That usually shortens the later ones, so that it never comes to giving up.
import ./detours { Detours }
import ./front { Crossing, Schedule }
import ./limits { add_counts }
import ./network { Network, Step }
import ./openings { Openings }
import ./ration { Ration }
import ./routes { Routes, first_search_links, search_links_per_step }
import ./spares { Spares, Stay }
import ./times { EdgeTime }
import ./timetable { TimedMove }
import ./vicinity { Vicinity }

// A way for a member to come to a node.
type Trip { origin: Stay, route: List<Step>, arrival: Int }

// An edge that's waiting at `node` from `ready` on, and the time that it takes to clear.
type Job { node: Size, ready: Int, clearing: Int }

// On a tie, this keeps the trip that was found first, which is the nearer.
fn sooner(take best: Trip, take other: Trip) -> Trip {
  if other.arrival < best.arrival { other } else { best }
}

internal type Crew {
  // The edges that someone has been sent to clear: when they open, and the ways along them.
  openings: Openings,
  routes: Routes,
  vicinity: Vicinity,
  detours: Detours,
  spares: Spares,
  entry: Size,
  team_size: Size,
  // The members from this one on haven't left the entry, and nothing is kept about them. Member 0
  // starts as its guard.
  next_member: Int = 1,
  ration: Ration,
  // All of the crew's other work is rationed, or limited for each crossing.
  internal readonly forced_steps: Int = 0,
}
  claim @routes.is_valid()

internal fn Crew.new(
  network: Network,
  times: [EdgeTime],
  schedule: Schedule,
  team_size: Size,
) -> Crew {
  from network, times

  Crew {
    openings: Openings(network.node_count(), times),
    routes: Routes(network.node_count(), schedule.entry),
    vicinity: Vicinity(network.node_count(), schedule.entry),
    detours: Detours(network),
    spares: Spares(network.node_count()),
    entry: schedule.entry,
    team_size,
    ration: Ration(schedule.crossings.sum(crossing => times[crossing.edge].clearing)),
  }
}

internal fn Crew.release(edit self, stay: Stay) {
  @spares.add(stay, @vicinity.districts(stay.node))
}

// Whether someone has been sent to clear this edge.
internal fn Crew.has_taken(self, edge: Size) -> Bool { @openings.has(edge) }

// Sends someone to make a crossing, no sooner than `ready`. That may be the node's `guard`, if it's
// their last edge. Adds the member's moves, and returns the one that clears the edge.
internal fn Crew.send(
  edit self,
  crossing: Crossing,
  ready: Int,
  guard: Stay?,
  edit moves: List<TimedMove>,
) -> TimedMove {
  Crossing { edge, from, to } = crossing
  trip = @choose(Job { node: from, ready, clearing: @openings.times[edge].clearing }, guard)
  member = trip.origin.member
  @openings.add_walk(member, trip.route, trip.origin.since, edit moves)

  start = max(trip.arrival, ready)
  move = TimedMove { member, edge, from, to, start, end: @open(crossing, start) }
  moves.push(move)
  move
}

// Lets later routes use a crossing that begins at `start`, and returns when it ends.
fn Crew.open(edit self, crossing: Crossing, start: Int) -> Int {
  require @routes.has_reached(crossing.from), crossing.to < @routes.clear_links.size

  @routes.add(crossing)
  @vicinity.add(crossing, @routes.clear_links)
  @openings.add(crossing, start)
}

// Takes whoever is found that can start a job soonest, and returns their trip.
fn Crew.choose(edit self, job: Job, guard: Stay?) -> Trip {
  first = if guard is some(stay) { @trip(stay, []) } else { @find_anyone(job) }
  best = @find_someone_sooner(job, first)
  if best.origin.member == @next_member {
    @next_member = add_counts(@next_member, 1)
  } else if best.origin != guard {
    @spares.remove_first_at(best.origin.node)
  }

  // Only this trip is searched for ways round, since doing that for all who are tried takes too
  // long.
  round = @detours.quicker(best.route, best.origin.since, @openings) else return best
  @trip(best.origin, round)
}

// Finds a member who can do the job, however late. A schedule's team has a spare member for every
// crossing that isn't a slide. So if nobody who has been called out is spare, there's a newcomer.
fn Crew.find_anyone(edit self, job: Job) -> Trip {
  require job.node < @routes.clear_links.size

  if @spares.first_at(job.node) is some(stay) { return @trip(stay, []) }
  if @nearest_trip(job, first_search_links, Int.max_value()) is some(trip) { return trip }
  forced = @trip_along_tree(@spares.most_recent() else @newcomer(), job)
  @forced_steps = add_counts(@forced_steps, forced.route.size)
  @routes.charge(forced.route.size, job.node)
  @or_nearer_member(job, forced)
}

// Tries others, until someone can be there when the job is ready: those who turn up in a short
// search, then those far away while the ration lasts, and then the rest of those who are near.
fn Crew.find_someone_sooner(edit self, job: Job, take first: Trip) -> Trip {
  var best = first
  if @spares.first_at(job.node) is some(stay) { best = sooner(best, @trip(stay, [])) }

  // Someone who is further away can only be sooner if they're free earlier.
  var free_before = best.arrival
  while best.arrival > job.ready
      and @nearest_trip(job, first_search_links, free_before) is some(trip) {
    decreases free_before - Int.min_value()

    free_before = trip.origin.since
    best = sooner(best, trip)
  }

  @ration.top_up(job.clearing)

  // This may be someone who was just tried. That route favored the newest edges, which may still be
  // being cleared, so the older way is worth a try too.
  if @spares.first() is some(stay) and stay.since <= free_before {
    best = @or_on_the_ration(job, best, stay)
  }

  if @next_member < @team_size { best = @or_on_the_ration(job, best, @newcomer()) }
  @or_from_vicinity(job, best)
}

// Tries one member, however far away they are, unless the ration is spent.
fn Crew.or_on_the_ration(edit self, job: Job, take best: Trip, origin: Stay) -> Trip {
  if best.arrival <= job.ready or @ration.is_spent() { return best }
  far = @trip_along_tree(origin, job)
  @ration.spend(far.route.size)
  sooner(best, @or_nearer_member(job, far))
}

// Tries those who are near, whom the ration never holds back. Their steps still count against it,
// but they're no more than the job has added.
fn Crew.or_from_vicinity(edit self, job: Job, take first: Trip) -> Trip {
  if first.arrival <= job.ready { return first }

  late = first.arrival
  var stays = @vicinity.districts(job.node).filter_map(district => @spares.first_in(district))
  if @spares.first() is some(stay) { stays.push_unique(stay) }

  var best = first
  for stay in stays {
    route = @vicinity.between(stay.node, job.node) else continue
    best = sooner(best, @trip(stay, route))
  }

  if best.arrival > job.ready
      and @next_member < @team_size
      and @vicinity.from_entry(job.node) is some(route) {
    best = sooner(best, @trip(@newcomer(), route))
  }

  if best.arrival < late { @ration.spend(best.route.size) }
  best
}

// Searches in proportion to a far trip's length, for a nearer one that starts the job no later.
fn Crew.or_nearer_member(edit self, job: Job, take far: Trip) -> Trip {
  max_links = search_links_per_step * far.route.size
  free_before = add_counts(max(far.origin.since, job.ready), 1)
  nearer = @nearest_trip(job, max_links, free_before) else return far
  if nearer.arrival <= max(far.arrival, job.ready) { nearer } else { far }
}

fn Crew.nearest_trip(edit self, job: Job, max_links: Size, free_before: Int) -> Trip? {
  require job.node < @routes.clear_links.size
  claim if result is some(trip) { trip.origin.since < free_before }

  route = try @routes.from_nearest(job.node, max_links, node => {
    @spares.first_at(node) is some(stay) and stay.since < free_before
  })

  @trip(@spares.first_at(route[0].from) else panic("the route starts at a spare member"), route)
}

fn Crew.newcomer(self) -> Stay { Stay { member: @next_member, node: @entry, since: 0 } }

fn Crew.trip_along_tree(self, origin: Stay, job: Job) -> Trip {
  require @routes.has_reached(origin.node), @routes.has_reached(job.node)

  @trip(origin, @routes.along_tree(origin.node, job.node))
}

fn Crew.trip(self, origin: Stay, take route: List<Step>) -> Trip {
  Trip { origin, arrival: @openings.arrival(route, origin.since), route }
}

// This is for the proofs, and is never compiled.
internal spec fn Crew.edges_left(self) -> Int {
  @openings.clearing_starts.count(start => start is none)
}
