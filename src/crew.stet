// Chooses who goes to clear an edge, and how they get to it.
import ./dispatch { first_search_links, search_links_per_step }
import ./front { Crossing }
import ./spares { Spares, Stay }
import ./times { EdgeTime }
import ./trails { Trails }

// A way for a member to come to a node.
internal data Trip { origin: Stay, route: List<Crossing>, arrival: Int }

internal type Crew {
  internal trails: Trails,
  internal spares: Spares,
  entry: Size,
  // The members from this one on haven't left the entry, and nothing is kept about them. Member 0
  // starts as its guard.
  next_member: Int = 1,
}

internal fn Crew.new(node_count: Size, times: [EdgeTime], entry: Size) -> Crew {
  Crew { trails: Trails(node_count, times), spares: Spares(node_count), entry }
}

// Takes a spare member, and returns their trip to `goal`.
internal fn Crew.send(edit self, goal: Size) -> Trip {
  trip = if @spares.first_at(goal) is some(stay) {
    @trip(stay, [])
  } else {
    @nearest_trip(goal, first_search_links)
      else @distant_trip(@spares.most_recent() else @newcomer(), goal)
  }

  if trip.origin.member == @next_member {
    @next_member += 1
  } else {
    @spares.remove_first_at(trip.origin.node)
  }

  trip
}

fn Crew.newcomer(self) -> Stay { Stay { member: @next_member, node: @entry, since: 0 } }

fn Crew.nearest_trip(edit self, goal: Size, max_links: Size) -> Trip? {
  route = try @trails.from_nearest(goal, max_links, node => @spares.first_at(node) is not none)
  @trip(@spares.first_at(route[0].from) else panic("the route starts at a spare member"), route)
}

// The trip from `origin`, unless a search in proportion to its length turns up a nearer one.
fn Crew.distant_trip(edit self, origin: Stay, goal: Size) -> Trip {
  known = @trip(origin, @trails.between(origin.node, goal))
  @nearest_trip(goal, search_links_per_step * known.route.size) else known
}

fn Crew.trip(self, origin: Stay, take route: List<Crossing>) -> Trip {
  var arrival = origin.since
  for step in route { arrival = @trails.soonest_walk(step.edge, arrival).1 }

  Trip { origin, route, arrival }
}
