// The edges that a timetable has cleared so far, and the routes along them.
import ./front { Crossing }
import ./network { Step }
import ./openings { Openings }
import ./routes { Routes }
import ./times { EdgeTime }
import ./vicinity { Vicinity }

internal type Trails {
  internal readonly openings: Openings,
  routes: Routes,
  internal readonly vicinity: Vicinity,
}
  claim @routes.is_valid()

internal fn Trails.new(node_count: Size, times: [EdgeTime], entry: Size) -> Trails {
  Trails {
    openings: Openings(node_count, times),
    routes: Routes(node_count, entry),
    vicinity: Vicinity(node_count, entry),
  }
}

internal fn Trails.has(self, edge: Size) -> Bool { @openings.has(edge) }

// Adds a crossing that begins at `start`, and returns when it ends.
internal fn Trails.add(edit self, crossing: Crossing, start: Int) -> Int {
  require @routes.has_reached(crossing.from), crossing.to < @routes.clear_links.size

  @routes.add(crossing)
  @vicinity.add(crossing, @routes.clear_links)
  @openings.add(crossing, start)
}

// The route with the fewest edges to `goal` from another node that passes `is_start`, or none if no
// such node turns up within `max_links` links.
internal fn Trails.from_nearest(
  edit self,
  goal: Size,
  max_links: Size,
  is_start: fn(Size) -> Bool,
) -> List<Step>? {
  require goal < @routes.clear_links.size

  @routes.from_nearest(goal, max_links, is_start)
}

// A route that takes no longer to find than to walk.
internal fn Trails.between(self, start: Size, goal: Size) -> List<Step> {
  require @routes.has_reached(start), @routes.has_reached(goal)

  @routes.along_tree(start, goal)
}

// Notes that a route from `between` had to be used, so that later ones can be made shorter.
internal fn Trails.charge(edit self, steps: Size, goal: Size) {
  require goal < @routes.clear_links.size

  @routes.charge(steps, goal)
}
