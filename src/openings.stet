// When a timetable clears each edge, and how soon a member can get along one.
import ./front { Crossing }
import ./limits { add_counts }
import ./network { Step }
import ./times { EdgeTime, max_edge_time }
import ./timetable { TimedMove }

internal type Openings {
  internal readonly times: [EdgeTime],
  // When someone sets out to clear each edge.
  internal readonly clearing_starts: List<Int?>,
  // When someone first gets to each node, or leaves it.
  reached_at: List<Int>,
  least_walking: Int = max_edge_time,
}

internal fn Openings.new(node_count: Size, times: [EdgeTime]) -> Openings {
  Openings {
    times,
    clearing_starts: List.filled(times.size, none),
    reached_at: List.filled(node_count, Int.max_value()),
  }
}

internal fn Openings.has(self, edge: Size) -> Bool { @clearing_starts[edge] is not none }

// Adds a crossing that begins at `start`, and returns when it ends.
internal fn Openings.add(edit self, crossing: Crossing, start: Int) -> Int {
  EdgeTime { clearing, walking } = @times[crossing.edge]
  end = add_counts(start, clearing)
  @clearing_starts[crossing.edge] = start
  @reached_at[crossing.from] = min(@reached_at[crossing.from], start)
  @reached_at[crossing.to] = min(@reached_at[crossing.to], end)
  @least_walking = min(@least_walking, walking)
  end
}

// The start and end of the soonest walk along an edge, for a member who is beside it at `now`. They
// go in with whoever clears it, or just behind, unless it's quicker to wait until it's clear. So
// they never get out first, and the edge is clear when `add` said that it would be.
internal fn Openings.soonest_walk(self, edge: Size, now: Int) -> (Int, Int) {
  opened = @clearing_starts[edge] else panic("a route keeps to the trails")
  EdgeTime { clearing, walking } = @times[edge]
  (earliest, needed) = if now - opened < walking {
    (opened, clearing)
  } else {
    (add_counts(opened, clearing), walking)
  }

  start = max(now, earliest)
  (start, add_counts(start, needed))
}

// When a member who can set out at `since` gets to the end of a route.
internal fn Openings.arrival(self, route: [Step], since: Int) -> Int {
  var now = since
  for step in route { now = @soonest_walk(step.edge, now).1 }
  now
}

// Adds the moves of that walk.
internal fn Openings.add_walk(
  self,
  member: Int,
  route: [Step],
  since: Int,
  edit moves: List<TimedMove>,
) {
  var now = since
  for step in route {
    (start, end) = @soonest_walk(step.edge, now)
    moves.push(TimedMove { member, edge: step.edge, from: step.from, to: step.to, start, end })
    now = end
  }
}

// If this is false, nobody who sets out from another node at `now` can be at `node` before `end`.
internal fn Openings.might_beat(self, node: Size, now: Int, end: Int) -> Bool {
  end - now > @least_walking and end > @reached_at[node]
}
