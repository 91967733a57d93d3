// When a team can finish a sweep, and why the front's and the exact search's shortcuts never spoil
// that.
part of stage

// Whether some order of the remaining crossings takes no more than this team.
internal spec fn Stage.can_finish(self, team: Int) -> Bool {
  opaque

  decreases @is_clear.count_of(false)

  @guard_count() == 0 or any crossing: Crossing {
    @can_cross(crossing)
      and @team_for(crossing) <= team
      and @with_clear(crossing.edge).can_finish(team)
  }
}

// The other is a stage of the same sweep, at which all that's clear here is clear too.
internal spec fn Stage.is_within(self, other: Stage) -> Bool {
  @is_valid()
    and identical(other.network, @network)
    and other.entry == @entry
    and other.is_clear.size == @is_clear.size
    and every edge, is_clear in @is_clear {
      if is_clear { other.is_clear[edge] }
    }
}

// Whether the edge is a chord, or the last contaminated one at a node that has been reached.
internal spec fn Stage.is_free(self, edge: Int) -> Bool {
  ends = @network.edges.get(edge) else return false
  @is_chord(edge)
    or (@is_clear.get(edge) == false and (@has_slide_at(ends.a) or @has_slide_at(ends.b)))
}

internal proof fn later_stage(stage: Stage, later: Stage) {
  require stage.is_within(later)
  claim every node in 0..stage.network.links.size {
    later.dirty_ends(node) <= stage.dirty_ends(node)
  }

  claim every node in 0..stage.network.links.size {
    if stage.has_reached(node) { later.has_reached(node) }
  }
}

internal proof fn guards_are_counted(stage: Stage) {
  claim (stage.guard_count() == 0)
    == every node in 0..stage.network.links.size { not stage.is_guarded(node) }
}

// Being further on can only help, if it leaves no guard at a node that wasn't reached before.
internal proof fn no_new_guard_only_helps(stage: Stage, later: Stage, team: Int) {
  require stage.is_within(later)
  require every node in 0..stage.network.links.size {
    if later.is_guarded(node) { stage.has_reached(node) }
  }

  claim if stage.can_finish(team) { later.can_finish(team) }
  decreases stage.is_clear.count_of(false)

  later_stage(stage, later)

  // With no more guards, the later stage can afford any crossing that the earlier one can.
  prove later.guard_count() <= stage.guard_count()
  prove every crossing: Crossing {
    if stage.can_cross(crossing)
        and stage.team_for(crossing) <= team
        and stage.with_clear(crossing.edge).can_finish(team) {
      later.can_finish(team)
    }
  } by {
    if later.is_clear[crossing.edge] {
      no_new_guard_only_helps(stage.with_clear(crossing.edge), later, team)
    } else {
      no_new_guard_only_helps(
        stage.with_clear(crossing.edge),
        later.with_clear(crossing.edge),
        team,
      )
    }
  }
}

proof fn slide_adds_no_guard(stage: Stage, slide: Crossing) {
  require stage.is_valid(), stage.can_cross(slide), stage.dirty_ends(slide.from) == 1

  spec next = stage.with_clear(slide.edge)
  claim next.guard_count() <= stage.guard_count()

  crossing_changes(stage, slide)
  spec nodes = range_list(0, stage.network.links.size)
  count_differs_at(
    nodes,
    slide.from,
    node => stage.is_guarded(node),
    node => node != slide.from and stage.is_guarded(node),
  )
  count_differs_at(
    nodes,
    slide.to,
    node => next.is_guarded(node),
    node => node != slide.to and next.is_guarded(node),
  )
  prove nodes.count(node => node != slide.to and next.is_guarded(node))
    <= nodes.count(node => node != slide.from and stage.is_guarded(node))
}

// Whatever crossing would have come first can be made after the slide instead.
proof fn slide_only_helps(stage: Stage, slide: Crossing, team: Int) {
  require stage.is_valid(), stage.can_cross(slide), stage.dirty_ends(slide.from) == 1

  spec next = stage.with_clear(slide.edge)
  claim if stage.can_finish(team) { next.can_finish(team) }

  decreases stage.is_clear.count_of(false)

  slide_adds_no_guard(stage, slide)
  crossing_changes(stage, slide)
  prove every crossing: Crossing {
    if stage.can_cross(crossing)
        and stage.team_for(crossing) <= team
        and stage.with_clear(crossing.edge).can_finish(team) {
      next.can_finish(team)
    }
  } by {
    if crossing.edge != slide.edge {
      spec other = stage.with_clear(crossing.edge)
      crossing_changes(stage, crossing)
      slide_only_helps(other, slide, team)
      prove identical(other.with_clear(slide.edge), next.with_clear(crossing.edge))
    }
  }
}

internal proof fn free_edge_only_helps(stage: Stage, edge: Size, team: Int) {
  require stage.is_valid(), stage.is_free(edge)
  claim if stage.can_finish(team) { stage.with_clear(edge).can_finish(team) }

  Edge { a, b } = stage.network.edges[edge]
  if stage.is_chord(edge) {
    no_new_guard_only_helps(stage, stage.with_clear(edge), team)
  } else if stage.has_slide_at(a) {
    slide_only_helps(stage, Crossing { edge, from: a, to: b }, team)
  } else {
    slide_only_helps(stage, Crossing { edge, from: b, to: a }, team)
  }
}

// The next crossing takes every guard, and a spare member too if there's no slide.
internal proof fn next_crossing_takes(stage: Stage, team: Int) {
  require stage.is_valid()
  claim if stage.can_finish(team) and stage.guard_count() > 0 {
    stage.guard_count()
        + Int(every node in 0..stage.network.links.size { not stage.has_slide_at(node) })
      <= team
  }
}

// Entering a node adds a guard. If that leaves no slide at either end, the next crossing takes a
// spare member as well.
internal proof fn busy_ends_take_two_more(stage: Stage, crossing: Crossing, team: Int) {
  require stage.is_valid(), stage.can_cross(crossing), not stage.has_reached(crossing.to)

  spec next = stage.with_clear(crossing.edge)
  spec is_busy = stage.dirty_ends(crossing.from) > 2 and stage.dirty_ends(crossing.to) > 2
  claim if stage.is_settled() and is_busy and next.can_finish(team) {
    stage.guard_count() + 2 <= team
  }

  crossing_changes(stage, crossing)
  if is_busy {
    count_differs_at(
      range_list(0, stage.network.links.size),
      crossing.to,
      node => next.is_guarded(node),
      node => stage.is_guarded(node),
    )
  }
}

// Where a stage ends up once every slide and chord has been made, in whatever order.
internal spec fn Stage.settled(self) -> Stage {
  opaque

  claim if @is_valid() { @is_within(result) }
  claim every edge in 0..result.network.edges.size { not result.is_free(edge) }
  decreases @is_clear.count_of(false)

  edge = range_list(0, @network.edges.size).find_where(number => @is_free(number)) else return self
  @with_clear(edge).settled()
}

proof fn free_edge_gets_cleared(stage: Stage, edge: Int, later: Stage) {
  require stage.is_within(later), stage.is_free(edge), not later.is_free(edge)
  claim later.is_clear[edge]

  later_stage(stage, later)
}

// Any later stage that has nothing free has all that settling would clear.
proof fn settling_is_forced(stage: Stage, later: Stage) {
  require stage.is_within(later),
    every edge in 0..later.network.edges.size { not later.is_free(edge) }
  claim stage.settled().is_within(later)
  decreases stage.is_clear.count_of(false)

  if range_list(0, stage.network.edges.size).find_where(number => stage.is_free(number))
      is some(edge) {
    free_edge_gets_cleared(stage, edge, later)
    settling_is_forced(stage.with_clear(edge), later)
  }
}

internal proof fn same_stage(one: Stage, other: Stage) {
  require one.is_within(other), other.is_within(one)
  claim identical(one, other)
}

internal proof fn free_edge_settles_alike(stage: Stage, edge: Int) {
  require stage.is_valid(), stage.is_free(edge)
  claim identical(stage.with_clear(edge).settled(), stage.settled())

  next = stage.with_clear(edge)
  free_edge_gets_cleared(stage, edge, stage.settled())
  settling_is_forced(next, stage.settled())
  settling_is_forced(stage, next.settled())
}

internal proof fn settled_stays(stage: Stage) {
  require stage.is_valid(), stage.is_settled()
  claim identical(stage.settled(), stage)
}

internal proof fn settling_only_helps(stage: Stage, team: Int) {
  require stage.is_valid()
  claim if stage.can_finish(team) { stage.settled().can_finish(team) }
  decreases stage.is_clear.count_of(false)

  if range_list(0, stage.network.edges.size).find_where(number => stage.is_free(number))
      is some(edge) {
    free_edge_only_helps(stage, edge, team)
    settling_only_helps(stage.with_clear(edge), team)
  }
}

// Either edge into a node makes the other a chord, so both lead to the same stage.
internal proof fn any_way_in_settles_alike(stage: Stage, one: Crossing, other: Crossing) {
  require stage.is_valid(), stage.can_cross(one), stage.can_cross(other), one.to == other.to
  claim identical(stage.with_clear(one.edge).settled(), stage.with_clear(other.edge).settled())

  if one.edge != other.edge {
    free_edge_settles_alike(stage.with_clear(one.edge), other.edge)
    free_edge_settles_alike(stage.with_clear(other.edge), one.edge)
  }
}
