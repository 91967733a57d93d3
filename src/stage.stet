// What a schedule means. The front is proved to write only such schedules, and the dispatcher to
// carry out any of them. This is for the proofs, and is never compiled.
part proofs/finishing, proofs/plans

import ./ends { dirty_ends_at, one_edge_changes, some_end_is_clear }
import ./front { Crossing, Schedule }
import ./network {
  Edge, Network, can_reach, has_ends, is_path, order_is_what_is_reachable, touches,
}
import ./plan { Move, Plan }
import ./rules { is_clean_sweep, is_legal, is_walked, leaks_at, position_after }

// How far a sweep has got.
internal spec data Stage { network: Network, entry: Int, is_clear: List<Bool> }

internal spec fn Stage.is_valid(self) -> Bool {
  0 <= @entry < @network.links.size and @is_clear.size == @network.edges.size
}

internal spec fn Stage.dirty_ends(self, node: Int) -> Int {
  dirty_ends_at(@network.edges, @is_clear, min(@network.edges.size, @is_clear.size), node)
}

internal spec fn Stage.has_reached(self, node: Int) -> Bool {
  node == @entry or any edge, is_clear in @is_clear {
    is_clear and edge < @network.edges.size and touches(@network.edges[edge], node)
  }
}

internal spec fn Stage.is_guarded(self, node: Int) -> Bool {
  @has_reached(node) and @dirty_ends(node) > 0
}

internal spec fn Stage.guard_count(self) -> Int {
  range_list(0, @network.links.size).count(node => @is_guarded(node))
}

// The crossing takes a contaminated edge, from a node that has been reached.
internal spec fn Stage.can_cross(self, crossing: Crossing) -> Bool {
  is_along_edge(@network, crossing)
    and crossing.edge < @is_clear.size
    and not @is_clear[crossing.edge]
    and @has_reached(crossing.from)
}

// A crossing takes every guard, and a spare member too unless it's a slide.
internal spec fn Stage.team_for(self, crossing: Crossing) -> Int {
  @guard_count() + Int(@dirty_ends(crossing.from) != 1)
}

internal spec fn Stage.has_slide_at(self, node: Int) -> Bool {
  @has_reached(node) and @dirty_ends(node) == 1
}

internal spec fn Stage.is_chord(self, edge: Int) -> Bool {
  ends = @network.edges.get(edge) else return false
  @is_clear.get(edge) == false and @has_reached(ends.a) and @has_reached(ends.b)
}

// There's no crossing left that needs no choice.
internal spec fn Stage.is_settled(self) -> Bool {
  (every node in 0..@network.links.size { not @has_slide_at(node) })
    and every edge in 0..@network.edges.size { not @is_chord(edge) }
}

internal spec fn Stage.with_clear(self, edge: Int) -> Stage {
  if 0 <= edge < @is_clear.size {
    Stage { ..self, is_clear: @is_clear.with_item_at(edge, true) }
  } else {
    self
  }
}

internal spec fn is_along_edge(network: Network, crossing: Crossing) -> Bool {
  network.has_step(crossing.as_step())
}

internal spec fn stage_after(network: Network, entry: Int, crossings: [Crossing]) -> Stage {
  claim identical(result.network, network) and result.entry == entry
  claim result.is_clear.size == network.edges.size
  claim every edge, is_clear in result.is_clear {
    is_clear == any crossing in crossings { crossing.edge == edge }
  }

  last = crossings.last()
    else return Stage { network, entry, is_clear: network.edges.map(_ => false) }

  stage_after(network, entry, crossings[..crossings.size - 1]).with_clear(last.edge)
}

// Whether each crossing can be made after those before it.
internal spec fn can_cross_all(network: Network, entry: Int, crossings: [Crossing]) -> Bool {
  last = crossings.last() else return true
  before = crossings[..crossings.size - 1]
  can_cross_all(network, entry, before) and stage_after(network, entry, before).can_cross(last)
}

internal spec fn team_for_all(network: Network, entry: Int, crossings: [Crossing]) -> Int {
  last = crossings.last() else return 0
  before = crossings[..crossings.size - 1]
  max(team_for_all(network, entry, before), stage_after(network, entry, before).team_for(last))
}

// The team can make the crossings in this order, and then there's nothing left to guard.
pub spec fn is_workable(network: Network, schedule: Schedule) -> Bool {
  Schedule { entry, team_size, crossings } = schedule
  entry < network.links.size
    and can_cross_all(network, entry, crossings)
    and team_for_all(network, entry, crossings) <= team_size
    and stage_after(network, entry, crossings).guard_count() == 0
}

internal proof fn first_crossings(network: Network, entry: Int, crossings: [Crossing], count: Int) {
  require can_cross_all(network, entry, crossings), 0 <= count <= crossings.size
  claim can_cross_all(network, entry, crossings[..count])
  claim team_for_all(network, entry, crossings[..count]) <= team_for_all(network, entry, crossings)

  if count < crossings.size {
    first_crossings(network, entry, crossings[..crossings.size - 1], count)
  }
}

internal proof fn one_more_crossing(network: Network, entry: Int, crossings: [Crossing], at: Int) {
  require can_cross_all(network, entry, crossings), 0 <= at < crossings.size

  spec before = stage_after(network, entry, crossings[..at])
  claim before.can_cross(crossings[at])
  claim before.team_for(crossings[at]) <= team_for_all(network, entry, crossings)
  claim identical(
    stage_after(network, entry, crossings[..at + 1]),
    before.with_clear(crossings[at].edge),
  )
}

// What a crossing does to each node.
internal proof fn crossing_changes(stage: Stage, crossing: Crossing) {
  require stage.is_valid(), stage.can_cross(crossing)

  spec next = stage.with_clear(crossing.edge)
  claim every node in 0..stage.network.links.size {
    next.dirty_ends(node)
      == stage.dirty_ends(node) - Int(node == crossing.from) - Int(node == crossing.to)
  } by {
    one_edge_changes(
      stage.network.edges, stage.is_clear, next.is_clear, next.is_clear.size, node, crossing.edge,
    )
  }

  claim every node in 0..stage.network.links.size {
    next.has_reached(node) == (stage.has_reached(node) or node == crossing.to)
  }
}

// The code tells whether a node has been reached by counting its ends.
internal proof fn reached_by_count(stage: Stage) {
  require stage.is_valid()
  claim every node, links in stage.network.links {
    0 <= stage.dirty_ends(node) <= links.size
      and stage.has_reached(node) == (node == stage.entry or stage.dirty_ends(node) < links.size)
  } by {
    some_end_is_clear(stage.network.edges, stage.is_clear, stage.is_clear.size, node)
  }
}

// Crossings never lead out of an order that starts at the entry.
proof fn stays_in_order(network: Network, order: [Size], crossings: [Crossing]) {
  require network.is_order(order), can_cross_all(network, order[0], crossings)
  claim every node in 0..network.links.size {
    if stage_after(network, order[0], crossings).has_reached(node) { order.has(node) }
  }

  if crossings.last() is some(last) {
    before = crossings[..crossings.size - 1]
    stays_in_order(network, order, before)
    crossing_changes(stage_after(network, order[0], before), last)
    prove network.are_neighbors(last.from, last.to)
  }
}

// Once a whole order has been reached, any edge that's left would be a chord.
internal proof fn nothing_is_left_to_guard(network: Network, order: [Size], crossings: [Crossing]) {
  require network.is_order(order), can_cross_all(network, order[0], crossings)

  spec stage = stage_after(network, order[0], crossings)

  require stage.is_settled(), every node in order { stage.has_reached(node) }

  claim stage.guard_count() == 0

  stays_in_order(network, order, crossings)
  prove every edge in network.edges { order.has(edge.a) == order.has(edge.b) }
}

// With no guard left, no path gets to a contaminated edge.
internal proof fn every_reachable_edge_is_clear(stage: Stage) {
  require stage.is_valid(), stage.guard_count() == 0
  claim every number, edge in stage.network.edges {
    if can_reach(stage.network.edges, stage.entry, edge) { stage.is_clear[number] }
  }

  prove every node in 0..stage.network.links.size { not stage.is_guarded(node) }

  prove every path: List<Int> {
    if is_path(stage.network.edges, stage.entry, path) { stage.has_reached(path[path.size - 1]) }
  } by {
    path_has_been_reached(stage, path, path.size - 1)
  }
}

proof fn path_has_been_reached(stage: Stage, path: [Int], at: Int) {
  require stage.is_valid(), is_path(stage.network.edges, stage.entry, path), 0 <= at < path.size
  require every node in 0..stage.network.links.size { not stage.is_guarded(node) }
  claim stage.has_reached(path[at])

  if at > 0 { path_has_been_reached(stage, path, at - 1) }
}
