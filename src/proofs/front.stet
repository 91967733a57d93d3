// What's always true of a front.
part of front

internal spec fn Front.stage(self) -> Stage {
  Stage { network: @network, entry: @entry, is_clear: @is_clear }
}

// Whether a node needs a guard, by the counts alone. That still has a meaning halfway through a
// crossing, when only one of its ends has been counted.
spec fn counts_as_guarded(network: Network, entry: Int, dirty_ends: [Int], node: Int) -> Bool {
  0 <= node < min(dirty_ends.size, network.links.size)
    and dirty_ends[node] > 0
    and (node == entry or dirty_ends[node] < network.links[node].size)
}

spec fn count_guards(network: Network, entry: Int, dirty_ends: [Int]) -> Int {
  claim 0 <= result <= network.links.size

  range_list(0, network.links.size)
    .count(node => counts_as_guarded(network, entry, dirty_ends, node))
}

spec fn Front.has_right_guard_count(self) -> Bool {
  @dirty_ends.size == @network.links.size
    and @guard_count == count_guards(@network, @entry, @dirty_ends)
}

spec fn Front.has_right_counts(self) -> Bool {
  @stage().is_valid()
    and @has_right_guard_count()
    and every node, count in @dirty_ends { count == @stage().dirty_ends(node) }
}

spec fn has_right_team_sizes(
  network: Network,
  entry: Int,
  crossings: [Crossing],
  sizes: [Size],
) -> Bool {
  sizes.size == crossings.size
    and every at, size in sizes { size == team_for_all(network, entry, crossings[..at + 1]) }
}

internal spec fn Front.is_valid(self) -> Bool {
  @has_right_counts()
    and can_cross_all(@network, @entry, @crossings)
    and identical(@stage(), stage_after(@network, @entry, @crossings))
    and has_right_team_sizes(@network, @entry, @crossings, @team_sizes)
    and @links_seen >= 0
    and (every node in @reached { node < @network.links.size })
    and (every node in @sliding_nodes { node < @network.links.size and @stage().has_reached(node) })
    and every chord in @chords {
      is_along_edge(@network, chord)
        and @stage().has_reached(chord.from)
        and @stage().has_reached(chord.to)
    }
}

// It's between two calls from outside, so `settle` has nothing to do.
internal spec fn Front.is_at_rest(self) -> Bool {
  @is_valid() and @sliding_nodes.is_empty() and @chords.is_empty()
}

spec fn lists_edge(chords: [Crossing], edge: Int) -> Bool {
  any chord in chords { chord.edge == edge }
}

// Every slide and chord is waiting for `settle`, but for the one that it has just taken.
spec fn Front.lists_work_except(self, taken_node: Int, taken_edge: Int) -> Bool {
  (every node in 0..@network.links.size {
    if @stage().has_slide_at(node) { node == taken_node or @sliding_nodes.has(node) }
  })
    and every edge in 0..@network.edges.size {
      if @stage().is_chord(edge) { edge == taken_edge or lists_edge(@chords, edge) }
    }
}

spec fn Front.lists_all_work(self) -> Bool { @lists_work_except(-1, -1) }

internal spec fn Front.team_so_far(self) -> Int { team_for_all(@network, @entry, @crossings) }

// This team is enough for the crossings so far, and for some order of the rest.
internal spec fn Front.can_finish(self, team: Int) -> Bool {
  @team_so_far() <= team and @stage().can_finish(team)
}

// It's the earlier front, with more done.
internal spec fn Front.continues(self, earlier: Front) -> Bool {
  identical(@network, earlier.network)
    and @entry == earlier.entry
    and earlier.crossings.is_prefix_of(@crossings)
    and earlier.reached.is_prefix_of(@reached)
    and @links_seen >= earlier.links_seen
    and earlier.stage().is_within(@stage())
    and every node in 0..@network.links.size {
      @stage().has_reached(node)
        == (earlier.stage().has_reached(node)
          or is_listed_since(@reached, earlier.reached.size, node))
    }
}

internal spec fn is_listed_since(nodes: [Size], start: Size, node: Int) -> Bool {
  any at in start..nodes.size { nodes[at] == node }
}

// A slide costs no team anything, and nor does a chord when there's no slide to make.
proof fn free_crossing(stage: Stage, crossing: Crossing) {
  require stage.is_valid(), stage.can_cross(crossing), stage.is_free(crossing.edge)

  spec next = stage.with_clear(crossing.edge)
  spec has_no_slide = every node in 0..stage.network.links.size { not stage.has_slide_at(node) }
  claim identical(next.settled(), stage.settled())
  claim every team: Int {
    if stage.can_finish(team) and (has_no_slide or stage.has_slide_at(crossing.from)) {
      next.can_finish(team) and stage.team_for(crossing) <= team
    }
  } by {
    free_edge_only_helps(stage, crossing.edge, team)
    guards_are_counted(stage)
  }

  free_edge_settles_alike(stage, crossing.edge)
}

// What the front reads from its counts is true of its stage.
internal proof fn counts_agree(front: Front) {
  require front.has_right_counts()
  claim front.guard_count == front.stage().guard_count()
  claim every node, links in front.network.links {
    0 <= front.dirty_ends[node] <= links.size
      and front.stage().has_reached(node)
        == (node == front.entry or front.dirty_ends[node] < links.size)
  }

  reached_by_count(front.stage())
  count_same(
    range_list(0, front.network.links.size),
    node => counts_as_guarded(front.network, front.entry, front.dirty_ends, node),
    node => front.stage().is_guarded(node),
  )
}

proof fn only_the_entry_is_guarded(network: Network, entry: Int, dirty_ends: [Int]) {
  require 0 <= entry < network.links.size, dirty_ends.size == network.links.size
  require every node, count in dirty_ends { count == network.links[node].size }
  claim count_guards(network, entry, dirty_ends) == Int(dirty_ends[entry] > 0)

  count_differs_at(
    range_list(0, network.links.size),
    entry,
    node => counts_as_guarded(network, entry, dirty_ends, node),
    _ => false,
  )
}
