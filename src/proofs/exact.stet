// Why the exact search misses no schedule that its limit allows.
part of exact

spec fn is_choice(stage: Stage, node: Int) -> Bool {
  0 <= node < stage.network.links.size
    and not stage.has_reached(node)
    and any link in stage.network.links[node] { stage.has_reached(link.to) }
}

spec fn lists_choices(stage: Stage, choices: [Size]) -> Bool {
  (every node in choices { node < stage.network.links.size })
    and every node in 0..stage.network.links.size { choices.has(node) == is_choice(stage, node) }
}

spec fn is_good_way_in(stage: Stage, link: Link, limit: Int) -> Bool {
  stage.has_reached(link.to) and stage.with_clear(link.edge).can_finish(limit)
}

spec fn is_good_choice(stage: Stage, node: Int, limit: Int) -> Bool {
  0 <= node < stage.network.links.size
    and any link in stage.network.links[node] { is_good_way_in(stage, link, limit) }
}

// The nodes that `next_fork` lists, given the earlier choices and how many nodes were reached then.
spec fn is_candidate(front: Front, earlier: [Size], node_count: Size, node: Size) -> Bool {
  not front.stage().has_reached(node)
    and (earlier.has(node) or any at in node_count..front.reached.size {
      front.network.are_neighbors(front.reached[at], node)
    })
}

spec fn Fork.stage(self, network: Network, entry: Int) -> Stage {
  stage_after(network, entry, @crossings)
}

// The team can get to the fork, where there's nothing to do but make one of its choices.
spec fn Fork.is_sound(self, network: Network, entry: Int, limit: Int) -> Bool {
  stage = @stage(network, entry)
  stage.is_valid()
    and can_cross_all(network, entry, @crossings)
    and team_for_all(network, entry, @crossings) <= limit
    and stage.is_settled()
    and stage.guard_count() > 0
    and lists_choices(stage, @choices)
    and @untried <= @choices.size
    and @mark.crossing_count == @crossings.size
}

// The front can be rewound to any of the forks, which leaves the earlier ones behind it.
spec fn lie_behind(forks: [Fork], front: Front) -> Bool {
  every at, fork in forks {
    fork.crossings.is_prefix_of(front.crossings)
      and fork.mark.node_count <= front.reached.size
      and every earlier in 0..at {
        forks[earlier].crossings.size <= fork.crossings.size
          and forks[earlier].mark.node_count <= fork.mark.node_count
      }
  }
}

// The team can finish from here, by a choice that's yet to be tried.
spec fn Fork.has_hope(self, network: Network, entry: Int, limit: Int) -> Bool {
  stage = @stage(network, entry)
  stage.can_finish(limit)
    and any at, node in @choices { at < @untried and is_good_choice(stage, node, limit) }
}

spec fn has_hope_from(
  network: Network,
  entry: Int,
  limit: Int,
  forks: [Fork],
  start: Size,
) -> Bool {
  any at in start..forks.size { forks[at].has_hope(network, entry, limit) }
}

// If the team can finish from a fork, a way to do so is still waiting there or at a later one.
spec fn keep_hope(network: Network, entry: Int, limit: Int, forks: [Fork]) -> Bool {
  every at, fork in forks {
    if fork.stage(network, entry).can_finish(limit) {
      any later in at..forks.size { forks[later].has_hope(network, entry, limit) }
    }
  }
}

// The team can't finish from any fork that has these choices.
spec fn is_hopeless(network: Network, entry: Int, limit: Int, choices: [Size]) -> Bool {
  every crossings: List<Crossing> {
    stage = stage_after(network, entry, crossings)
    if can_cross_all(network, entry, crossings)
        and stage.is_settled()
        and lists_choices(stage, choices) {
      not stage.can_finish(limit)
    }
  }
}

// Choices that have been seen are still being tried, or have all failed.
spec fn is_accounted_for(
  network: Network,
  entry: Int,
  limit: Int,
  forks: [Fork],
  choices: [Size],
) -> Bool {
  is_hopeless(network, entry, limit, choices) or any fork in forks { fork.choices[..] == choices }
}

proof fn all_neighbors_are_mutual(network: Network) {
  claim every node in 0..network.links.size {
    every other in 0..network.links.size {
      network.are_neighbors(node, other) == network.are_neighbors(other, node)
    }
  }
}

proof fn first_choices(front: Front) {
  require front.is_valid(),
    every node in 0..front.network.links.size {
      front.stage().has_reached(node) == front.reached.has(node)
    }

  claim every node in 0..front.network.links.size {
    is_candidate(front, [], 0, node) == is_choice(front.stage(), node)
  }

  all_neighbors_are_mutual(front.network)
}

proof fn next_choices(earlier: Front, choices: [Size], front: Front) {
  require front.is_valid(), front.continues(earlier), lists_choices(earlier.stage(), choices)
  claim every node in 0..front.network.links.size {
    is_candidate(front, choices, earlier.reached.size, node) == is_choice(front.stage(), node)
  }

  all_neighbors_are_mutual(front.network)
}

// If some edge into a node lets the team finish, it can finish from where any of them leads.
proof fn any_way_in_will_do(stage: Stage, node: Size, taken: Link, limit: Int) {
  require stage.is_valid(), node < stage.network.links.size, not stage.has_reached(node)
  require stage.network.links[node].has(taken), stage.has_reached(taken.to)
  claim if is_good_choice(stage, node, limit) {
    stage.with_clear(taken.edge).settled().can_finish(limit)
  }

  if stage.network.links[node].first_where(link => is_good_way_in(stage, link, limit))
      is some(good) {
    settling_only_helps(stage.with_clear(good.edge), limit)
    any_way_in_settles_alike(
      stage,
      Crossing { edge: good.edge, from: good.to, to: node },
      Crossing { edge: taken.edge, from: taken.to, to: node },
    )
  }
}

// With no chord left, the next crossing has to enter one of the choices.
proof fn has_hope_if_it_can_finish(network: Network, entry: Int, limit: Int, fork: Fork) {
  require fork.is_sound(network, entry, limit), fork.untried == fork.choices.size

  spec stage = fork.stage(network, entry)
  claim if stage.can_finish(limit) { fork.has_hope(network, entry, limit) }

  prove every crossing: Crossing {
    if stage.can_cross(crossing) and stage.with_clear(crossing.edge).can_finish(limit) {
      is_choice(stage, crossing.to)
        and is_good_choice(stage, crossing.to, limit)
        and fork.choices.has(crossing.to)
    }
  }
}

// The choices wall in the cleared part, so no crossing gets past those of a settled stage.
proof fn choices_wall_in(stage: Stage, crossings: [Crossing], choices: [Size]) {
  require stage.is_valid(), stage.is_settled(), lists_choices(stage, choices)
  require can_cross_all(stage.network, stage.entry, crossings)

  spec other = stage_after(stage.network, stage.entry, crossings)

  require every node in choices { not other.has_reached(node) }

  claim other.is_within(stage)

  if crossings.last() is some(last) {
    before = crossings[..crossings.size - 1]
    crossing_changes(stage_after(stage.network, stage.entry, before), last)
    choices_wall_in(stage, before, choices)
    prove stage.has_reached(last.from) and not is_choice(stage, last.to)
  }
}

proof fn dead_end(network: Network, entry: Int, limit: Int, fork: Fork) {
  require fork.is_sound(network, entry, limit)

  spec stage = fork.stage(network, entry)
  claim stage.can_finish(limit) or is_hopeless(network, entry, limit, fork.choices)

  prove every crossings: List<Crossing> {
    if can_cross_all(network, entry, crossings)
        and stage_after(network, entry, crossings).is_settled()
        and lists_choices(stage_after(network, entry, crossings), fork.choices) {
      identical(stage_after(network, entry, crossings), stage)
    }
  } by {
    choices_wall_in(stage, crossings, fork.choices)
    choices_wall_in(stage_after(network, entry, crossings), fork.crossings, fork.choices)
  }
}

// A fork that has reached a new node since `crossings` isn't one of those on the way there.
proof fn choices_differ(
  network: Network,
  entry: Int,
  limit: Int,
  earlier: Fork,
  crossings: [Crossing],
  next: Fork,
) {
  require earlier.is_sound(network, entry, limit), next.is_sound(network, entry, limit)
  require earlier.crossings.is_prefix_of(crossings)
  require any node in 0..network.links.size {
    next.stage(network, entry).has_reached(node)
      and not stage_after(network, entry, crossings).has_reached(node)
  }

  claim earlier.choices != next.choices

  if earlier.choices == next.choices {
    choices_wall_in(earlier.stage(network, entry), next.crossings, next.choices)
  }
}
