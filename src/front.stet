// The front of a sweep that never leaks: which edges are behind it, and how many guards hold it.
//
// Nobody's position matters here. A spare member can walk anywhere in the cleared part, so the
// order in which the edges are cleared decides the size of the team.
//
// Two kinds of crossing can never make the rest of a sweep need more members, because they leave
// no more guards at any later point. So the front makes them by itself:
// - A slide is a guard's walk down the last contaminated edge at their node. It needs nobody else.
// - A chord is an edge between two nodes that have both been reached. It needs a spare member, but
//   when there's no slide to make, so does every other crossing.
// That leaves a planner just one kind of choice, which is the new node to enter next.
part proofs/front

import ./limits { add_counts, too_large }
import ./network { Network, Step }
import ./stage {
  Stage, busy_ends_take_two_more, can_cross_all, crossing_changes, first_crossings,
  free_edge_only_helps, free_edge_settles_alike, guards_are_counted, is_along_edge, is_workable,
  one_more_crossing, reached_by_count, settled_stays, stage_after, team_for_all,
}

// The first walk along an edge, which clears it.
pub data Crossing { edge: Size, from: Size, to: Size }

internal fn Crossing.as_step(self) -> Step { Step { edge: @edge, from: @from, to: @to } }

// An order in which to clear every reachable edge, and the team that it takes.
pub data Schedule { entry: Size, team_size: Size, crossings: List<Crossing> }

// A point in a sweep, as the numbers of crossings made and of nodes reached.
internal data Mark { crossing_count: Size = 0, node_count: Size = 0 }

internal type Front {
  internal readonly network: read Network,
  internal readonly entry: Size,
  is_clear: List<Bool>,
  // How many ends of contaminated edges meet at each node.
  internal readonly dirty_ends: List<Int>,
  // How many of the reached nodes still have a contaminated edge.
  guard_count: Size,
  internal readonly crossings: List<Crossing> = [],
  // The nodes in the order that they were reached.
  internal readonly reached: List<Size> = [],
  // The team that's needed up to and including each crossing.
  team_sizes: List<Size> = [],
  // Work for `settle`, which may be out of date by the time that it's looked at.
  sliding_nodes: List<Size> = [],
  chords: List<Crossing> = [],
  // How many links have been looked at, even in work that was later rewound.
  internal readonly links_seen: Int = 0,
}

// Starts at the entry, and goes on until there's a choice to make.
internal fn Front.new(network: Network, entry: Size) -> Front {
  proved require entry < network.links.size
  claim never panics except [too_large]
  claim terminates
  claim result.is_at_rest() and identical(result.network, network) and result.entry == entry
  claim result.stage().is_settled()
  claim every node in 0..network.links.size {
    result.stage().has_reached(node) == result.reached.has(node)
  }

  claim every team: Int {
    if team >= 0 and stage_after(network, entry, []).can_finish(team) { result.can_finish(team) }
  }

  var front = Front {
    network,
    entry,
    is_clear: List.filled(network.edges.size, false),
    dirty_ends: network.links.map(links => Int(links.size)),
    guard_count: 0,
  }

  prove identical(front.stage(), stage_after(network, entry, []))
  proof reached_by_count(front.stage())
  proof only_the_entry_is_guarded(network, entry, front.dirty_ends)
  front.guard_count = Int(front.is_guarded(entry))
  front.note_reached(entry)
  front.sliding_nodes.push(entry)
  front.settle()
  front
}

internal fn Front.has_reached(self, node: Size) -> Bool {
  node == @entry or @dirty_ends[node] < @network.links[node].size
}

internal fn Front.is_guarded(self, node: Size) -> Bool {
  @dirty_ends[node] > 0 and @has_reached(node)
}

internal fn Front.is_finished(self) -> Bool { @guard_count == 0 }

// The team that's needed so far, including the spare member that any next choice will take.
internal fn Front.team_size(self) -> Size {
  proved require @is_valid()
  claim never panics
  claim result == max(@team_so_far(), if @is_finished() { 0 } else { @stage().guard_count() + 1 })

  proof counts_agree(self)
  so_far = @team_sizes.last() else 0
  if @is_finished() { so_far } else { max(so_far, @guard_count + 1) }
}

// Whether a crossing to a new node would leave this team with no spare member and no slide to make.
internal fn Front.would_get_stuck(self, crossing: Crossing, team: Int) -> Bool {
  proved require @is_valid(), is_along_edge(@network, crossing)
  proved require @stage().has_reached(crossing.from), not @stage().has_reached(crossing.to)
  claim never panics
  claim if result and @stage().is_settled() {
    not @stage().with_clear(crossing.edge).can_finish(team)
  }

  proof counts_agree(self)
  proof busy_ends_take_two_more(@stage(), crossing, team)
  @guard_count + 1 >= team and @dirty_ends[crossing.from] > 2 and @dirty_ends[crossing.to] > 2
}

// Crosses from a guarded node to a new one, and goes on until there's another choice to make.
internal fn Front.advance(edit self, crossing: Crossing) {
  require @is_guarded(crossing.from) and not @has_reached(crossing.to)
  proved require @is_at_rest(), is_along_edge(@network, crossing)
  claim never panics except [too_large]
  claim terminates
  claim @is_at_rest() and @continues(old self) and @stage().has_reached(crossing.to)
  claim if (old self).stage().is_settled() { @stage().is_settled() }

  spec entered = (old self).stage().with_clear(crossing.edge)
  claim if (old self).stage().is_settled() { identical(@stage(), entered.settled()) }
  claim every team: Int {
    if (old self).stage().is_settled()
        and (old self).can_finish(team)
        and entered.can_finish(team) {
      @can_finish(team)
    }
  }

  proof counts_agree(self)
  prove every team: Int {
    if @stage().is_settled() and @can_finish(team) { @stage().team_for(crossing) <= team }
  } by {
    guards_are_counted(@stage())
  }

  @cross(crossing)
  @settle()
}

// Advances to a new node beside the front, from whichever guard is closest to being free.
internal fn Front.enter(edit self, node: Size) {
  proved require @is_at_rest(), node < @network.links.size, not @stage().has_reached(node)
  proved require any link in @network.links[node] { @stage().has_reached(link.to) }
  claim never panics except [too_large]
  claim terminates
  claim @is_at_rest() and @continues(old self) and @stage().has_reached(node)
  claim if (old self).stage().is_settled() { @stage().is_settled() }

  proof counts_agree(self)
  link = @network.links[node]
      .filter(link => @has_reached(link.to))
      .min_by(link => @dirty_ends[link.to])
    else panic("the node has to be beside the front")

  @advance(Crossing { edge: link.edge, from: link.to, to: node })
}

internal fn Front.mark(self) -> Mark {
  Mark { crossing_count: @crossings.size, node_count: @reached.size }
}

internal fn Front.reached_since(self, mark: Mark) -> [Size] { @reached[mark.node_count..] }

// Takes back everything that was done since the mark was made.
internal fn Front.rewind(edit self, mark: Mark) {
  proved require @is_at_rest(),
    mark.crossing_count <= @crossings.size,
    mark.node_count <= @reached.size
  claim never panics
  claim terminates
  claim @is_at_rest() and identical(@network, old @network) and @entry == old @entry
  claim @crossings == (old @crossings)[..mark.crossing_count]
    and @reached == (old @reached)[..mark.node_count]

  for at in reverse mark.crossing_count..@crossings.size {
    invariant identical(@stage(), stage_after(@network, @entry, @crossings[..at]))
      and @has_right_counts()

    proof one_more_crossing(@network, @entry, @crossings, at)
    proof crossing_changes(stage_after(@network, @entry, @crossings[..at]), @crossings[at])
    proof reached_by_count(@stage())
    crossing = @crossings[at]
    @is_clear[crossing.edge] = false
    for node in [crossing.from, crossing.to] { @change_dirty_ends(node, 1) }
  }

  proof first_crossings(@network, @entry, @crossings, mark.crossing_count)
  @crossings.truncate(mark.crossing_count)
  @team_sizes.truncate(mark.crossing_count)
  @reached.truncate(mark.node_count)
}

internal fn Front.schedule(self) -> Schedule {
  require @is_finished()
  proved require @is_valid()
  claim never panics
  claim is_workable(@network, result)
    and result.entry == @entry
    and result.team_size == @team_size()

  proof counts_agree(self)
  Schedule { entry: @entry, team_size: @team_size(), crossings: @crossings }
}

// Slides come first, since one may free the member that a chord needs.
fn Front.settle(edit self) {
  proved require @is_valid()
  claim never panics except [too_large]
  claim terminates
  claim @is_at_rest() and @continues(old self)
  claim if (old self).lists_all_work() {
    @stage().is_settled() and identical(@stage(), (old self).stage().settled())
  }

  claim every team: Int {
    if (old self).lists_all_work() and (old self).can_finish(team) { @can_finish(team) }
  }

  loop {
    invariant @is_valid() and @continues(old self)
    invariant if (old self).lists_all_work() { @lists_all_work() }
    invariant identical(@stage().settled(), (old self).stage().settled())
    invariant every team: Int {
      if (old self).lists_all_work() and (old self).can_finish(team) { @can_finish(team) }
    }

    decreases (@is_clear.count_of(false), @sliding_nodes.size + @chords.size)

    if @sliding_nodes.pop() is some(node) {
      if @dirty_ends[node] == 1 { @slide_from(node) }
    } else if @chords.pop() is some(chord) {
      if not @is_clear[chord.edge] {
        proof free_crossing(@stage(), chord)
        @cross(chord)
      }
    } else {
      proof if (old self).lists_all_work() { settled_stays(@stage()) }
      return
    }
  }
}

fn Front.slide_from(edit self, node: Size) {
  proved require @is_valid(),
    node < @network.links.size,
    @stage().has_reached(node),
    @dirty_ends[node] == 1
  claim never panics except [too_large]
  claim terminates
  claim @is_valid()
    and @continues(old self)
    and @is_clear.count_of(false) < (old @is_clear).count_of(false)
  claim if (old self).lists_work_except(node, -1) { @lists_all_work() }
  claim identical(@stage().settled(), (old self).stage().settled())
  claim every team: Int {
    if (old self).can_finish(team) { @can_finish(team) }
  }

  @links_seen = add_counts(@links_seen, @network.links[node].size)
  link = @network.links[node].first_where(link => not @is_clear[link.edge])
    else panic("a node with a contaminated end has a contaminated edge")

  slide = Crossing { edge: link.edge, from: node, to: link.to }
  proof free_crossing(@stage(), slide)
  @cross(slide)
}

fn Front.cross(edit self, crossing: Crossing) {
  proved require @is_valid(), @stage().can_cross(crossing)
  claim never panics except [too_large]
  claim terminates
  claim @is_valid() and @continues(old self)
  claim @crossings == old @crossings + [crossing]
    and @is_clear == (old @is_clear).with_item_at(crossing.edge, true)
  claim identical(@stage(), (old self).stage().with_clear(crossing.edge))
  claim @team_so_far() == max((old self).team_so_far(), (old self).stage().team_for(crossing))
  claim if (old self).lists_work_except(crossing.from, crossing.edge) { @lists_all_work() }

  proof counts_agree(self)
  proof crossing_changes(@stage(), crossing)
  is_slide = @dirty_ends[crossing.from] == 1
  is_new_node = not @has_reached(crossing.to)
  @team_sizes.push(max(@team_sizes.last() else 0, @guard_count + Int(not is_slide)))
  @crossings.push(crossing)

  @is_clear[crossing.edge] = true
  for node in [crossing.from, crossing.to] {
    @change_dirty_ends(node, -1)
    if @dirty_ends[node] == 1 { @sliding_nodes.push(node) }
  }

  if is_new_node { @note_reached(crossing.to) }
}

fn Front.change_dirty_ends(edit self, node: Size, change: Int) {
  proved require @has_right_guard_count(), node < @dirty_ends.size
  proved require -1 <= change <= 1, 0 <= @dirty_ends[node] <= 1 << 57
  claim never panics
  claim identical(self, Front { ..old self, dirty_ends: @dirty_ends, guard_count: @guard_count })
  claim @dirty_ends == (old @dirty_ends).with_item_at(node, (old @dirty_ends)[node] + change)
  claim @has_right_guard_count()

  was_guarded = @is_guarded(node)
  @dirty_ends[node] += change
  @guard_count += Int(@is_guarded(node)) - Int(was_guarded)
}

fn Front.note_reached(edit self, node: Size) {
  proved require @is_valid(), node < @network.links.size, @stage().has_reached(node)
  claim never panics except [too_large]
  claim terminates
  claim identical(self, Front {
    ..old self,
    reached: @reached,
    links_seen: @links_seen,
    chords: @chords,
  })

  claim @is_valid() and @reached == old @reached + [node] and @links_seen >= old @links_seen
  claim (old @chords).is_prefix_of(@chords)
  claim every link in @network.links[node] {
    if @stage().is_chord(link.edge) { lists_edge(@chords, link.edge) }
  }

  @reached.push(node)
  @links_seen = add_counts(@links_seen, @network.links[node].size)
  proof counts_agree(self)
  for seen, link in @network.links[node] {
    invariant every earlier in @network.links[node][..seen] {
      if @stage().is_chord(earlier.edge) { lists_edge(@chords, earlier.edge) }
    }

    invariant every chord in @chords {
      is_along_edge(@network, chord)
        and @stage().has_reached(chord.from)
        and @stage().has_reached(chord.to)
    }

    if not @is_clear[link.edge] and @has_reached(link.to) {
      @chords.push(Crossing { edge: link.edge, from: node, to: link.to })
    }
  }
}
