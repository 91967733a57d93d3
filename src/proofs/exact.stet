// What's always true of the exact search.
part of exact

// The front can be rewound to the fork, and none of its choices has been reached there.
spec fn Fork.lies_behind(self, front: Front) -> Bool {
  @mark.crossing_count <= front.crossings.size
    and @mark.node_count <= front.reached.size
    and @untried <= @choices.size
    and every node in @choices {
      node < front.network.links.size
        and not stage_after(front.network, front.entry, front.crossings[..@mark.crossing_count])
          .has_reached(node)
    }
}

// Rewinding the front to any of the forks leaves the earlier ones behind it.
spec fn lie_behind(forks: [Fork], front: Front) -> Bool {
  every at, fork in forks {
    fork.lies_behind(front) and every earlier in 0..at {
      forks[earlier].mark.crossing_count <= fork.mark.crossing_count
        and forks[earlier].mark.node_count <= fork.mark.node_count
    }
  }
}
