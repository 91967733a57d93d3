// Finds a schedule with the smallest team, by trying every choice that could beat a known one.
part proofs/exact

import ./front { Crossing, Front, Mark, Schedule, counts_agree }
import ./limits { too_large }
import ./network { Link, Network }
import ./stage {
  Stage, any_way_in_settles_alike, can_cross_all, crossing_changes, is_workable,
  next_crossing_takes, no_new_guard_only_helps, settling_only_helps, stage_after, team_for_all,
}

// The exact search used up its steps. It had found a way to sweep with `team_size` members, but
// couldn't tell whether fewer would do.
pub data TooHard { max_steps: Int, team_size: Size }

TooHard is Shown {
  fn text(self) -> Text {
    "the exact search couldn't tell within max_steps ({@max_steps}) whether a team of "
      + "{@team_size} is the smallest"
  }
}

// A step is one look at an edge, or one byte that's kept, so they limit memory as well as time.
type Budget { steps_left: Int, steps_per_look: Int = 1 } where 1 <= steps_per_look <= 3

// The front's looks count as more on a large network, which doesn't fit in the processor's caches.
fn Budget.new(max_steps: Int, reachable_edges: Size) -> Budget {
  Budget { steps_left: max_steps, steps_per_look: min(1 + reachable_edges / 200_000, 3) }
}

type OutOfSteps {}

fn Budget.spend(edit self, steps: Int) fails OutOfSteps {
  proved require steps >= 0

  if steps > @steps_left { fail OutOfSteps {} }
  @steps_left -= steps
}

fn Budget.spend_on_front(edit self, looks: Int) fails OutOfSteps {
  proved require looks >= 0

  // A product that's too large for an Int is more than any budget has.
  @spend(looks.checked_mul(@steps_per_look) else fail OutOfSteps {})
}

// What all the rounds of one search share. The network is a layout's copy, and `names` has the
// caller's number for each of its nodes.
type Search { network: read Network, names: [Size], budget: Budget }
  claim @names.size == @network.links.size

// A point at which the front has a choice to make.
type Fork {
  mark: Mark = Mark {},
  // The new nodes that are beside the front, lowest name first. They wall in the cleared part, so
  // two forks with the same choices have cleared the same edges. The search remembers them by
  // sharing this list, since a second copy would take more memory than `bytes_kept` allows.
  choices: Frozen<List<Size>> = Frozen.of([]),
  // How many of the choices are yet to be tried.
  untried: Size = 0,
  // The crossings that lead here, which only the proofs need.
  crossings: ProofOnly<List<Crossing>> = proof_only([]),
}

// A generous estimate of the memory that the search needs for a fork, and to remember it afterward.
fn Fork.bytes_kept(self) -> Size { 64 + 16 * @choices.size }

// The best schedule that a search found, and whether it showed that no smaller team will do.
pub data Outcome { best: Schedule, is_smallest: Bool }

// Improves on a schedule until no smaller team can do the job, or the steps run out. The nodes are
// tried in the order of their `names`, highest first.
pub fn improve(network: Network, names: [Size], take known: Schedule, max_steps: Int) -> Outcome {
  proved require is_workable(network, known), names.size == network.links.size
  claim never panics except [too_large]
  claim terminates
  claim is_workable(network, result.best) and result.best.entry == known.entry
  claim result.best.team_size < known.team_size or result.best == known
  claim if result.is_smallest and result.best.team_size > 0 {
    not stage_after(network, known.entry, []).can_finish(result.best.team_size - 1)
  }

  var search = Search { network, names, budget: Budget(max_steps, known.crossings.size) }
  var best = known
  loop {
    decreases best.team_size

    better = search.within(best.entry, best.team_size - 1) catch _ {
      return Outcome { best, is_smallest: false }
    }

    best = better else return Outcome { best, is_smallest: true }
  }
}

// Returns a schedule for a team of at most `limit`, or none if there isn't one.
fn Search.within(edit self, entry: Size, limit: Int) -> Schedule? {
  proved require entry < @network.links.size
  claim never panics except [too_large]
  claim terminates
  claim if succeeds and result is some(found) {
    is_workable(@network, found) and found.entry == entry and found.team_size <= limit
  }

  spec has_way = limit >= 0 and stage_after(old @network, entry, []).can_finish(limit)
  claim if succeeds and has_way { result is not none }

  var front = Front(@network, entry)
  proof counts_agree(front)
  proof next_crossing_takes(front.stage(), limit)
  if front.team_size() > limit { return none }
  if front.is_finished() { return front.schedule() }

  proof first_choices(front)
  var forks: List<Fork> = [@next_fork(front, Fork {})]
  proof has_hope_if_it_can_finish(@network, entry, limit, forks[0])
  var seen = Set<Frozen<List<Size>>>()
  while edit forks.last() is some(fork) {
    invariant front.is_at_rest() and identical(front.network, @network) and front.entry == entry
    invariant lie_behind(forks, front)
      and every open in forks { open.is_sound(@network, entry, limit) }

    // If there's a way to finish, an untried choice leads to one, and no `seen` entry hides it.
    invariant keep_hope(@network, entry, limit, forks)
      and (not has_way or has_hope_from(@network, entry, limit, forks, 0))
    invariant every choices in seen { is_accounted_for(@network, entry, limit, forks, choices) }

    // Every new fork costs steps.
    decreases (max(@budget.steps_left, 0), forks.size, forks.last()?.untried else 0)

    if fork.untried == 0 {
      proof dead_end(@network, entry, limit, fork)
      _ = forks.pop()
      continue
    }

    fork.untried -= 1
    front.rewind(fork.mark)
    spec at_fork = front
    prove front.crossings == fork.crossings
    if not @try_entering(edit front, fork.choices[fork.untried], limit) { continue }

    if front.is_finished() { return front.schedule() }

    // Clearing a pocket without leaving a guard in it can only help, so no other choice is better.
    proof counts_agree(front)
    if not front.reached_since(fork.mark).any(node => front.is_guarded(node)) {
      proof no_new_guard_only_helps(at_fork.stage(), front.stage(), limit)
      fork.untried = 0
    }

    proof next_choices(at_fork, fork.choices, front)
    next = @next_fork(front, fork)
    proof has_hope_if_it_can_finish(@network, entry, limit, next)
    prove every earlier in forks { earlier.choices != next.choices } by {
      choices_differ(@network, entry, limit, earlier, at_fork.crossings, next)
    }

    if seen.add(next.choices) {
      @budget.spend(next.bytes_kept())
      forks.push(next)
    }
  }

  none
}

// Advances the front to `node`, if a team of `limit` can do that and carry on. The edge that it's
// entered by can matter to the size of the team, but not to where the front ends up.
fn Search.try_entering(edit self, edit front: Front, node: Size, limit: Int) -> Bool {
  proved require front.is_at_rest(), identical(front.network, @network)
  proved require node < @network.links.size,
    not front.stage().has_reached(node),
    front.stage().is_settled()
  claim never panics except [too_large]
  claim terminates
  claim @budget.steps_left <= old @budget.steps_left
  claim if succeeds { front.is_at_rest() and front.continues(old front) }
  claim if succeeds and result { front.team_size() <= limit }

  spec stage = (old front).stage()
  spec is_good = (old front).can_finish(limit) and is_good_choice(stage, node, limit)
  claim if succeeds and result {
    front.stage().is_settled() and front.stage().has_reached(node)
  }

  claim if succeeds and is_good { result and front.stage().can_finish(limit) }

  mark = front.mark()
  @budget.spend(@network.links[node].size)
  for tried, link in @network.links[node] {
    invariant if (old front).can_finish(limit) {
      every at in 0..tried { not is_good_way_in(stage, @network.links[node][at], limit) }
    }

    invariant front.is_at_rest() and front.continues(old front) and front.mark() == mark
    invariant front.crossings == old front.crossings
      and @budget.steps_left <= old @budget.steps_left

    proof counts_agree(front)
    if not front.has_reached(link.to) { continue }
    way_in = Crossing { edge: link.edge, from: link.to, to: node }

    // Otherwise each of a node's edges would be tried by clearing all the others too.
    if front.would_get_stuck(way_in, limit) { continue }

    links_seen = front.links_seen
    front.advance(way_in)
    @budget.spend_on_front(front.links_seen - links_seen)
    proof counts_agree(front)
    proof next_crossing_takes(front.stage(), limit)
    proof any_way_in_will_do(stage, node, link, limit)
    if front.team_size() <= limit { return true }
    front.rewind(mark)
  }

  false
}

// Returns the fork that the front has come to since it was at `previous`.
fn Search.next_fork(edit self, front: Front, previous: Fork) -> Fork {
  proved require front.is_at_rest(), identical(front.network, @network)
  proved require previous.mark.node_count <= front.reached.size
  proved require every node in previous.choices { node < @network.links.size }
  claim never panics
  claim terminates
  claim @budget.steps_left <= old @budget.steps_left
  claim if succeeds {
    result.mark == front.mark()
      and result.crossings == front.crossings
      and result.untried == result.choices.size
  }

  claim if succeeds {
    every node in result.choices { node < @network.links.size }
  }

  claim if succeeds {
    every node in 0..@network.links.size {
      result.choices.has(node)
        == is_candidate(front, previous.choices, previous.mark.node_count, node)
    }
  }

  proof counts_agree(front)
  var choices = copy previous.choices[..]
  new_nodes = front.reached_since(previous.mark)
  for done, node in new_nodes {
    invariant every choice in choices { choice < @network.links.size }
    invariant every other in 0..@network.links.size {
      choices.has(other)
        == (previous.choices.has(other)
          or any at in 0..done { @network.are_neighbors(new_nodes[at], other) })
    }

    spec before = choices
    for seen, link in @network.links[node] {
      invariant choices == before + @network.links[node][..seen].map(earlier => earlier.to)

      choices.push(link.to)
    }
  }

  @budget.spend(choices.size)
  choices.retain(node => not front.has_reached(node))

  // Sorting lets `dedup` and `seen` match up the same nodes, and any fixed order would do for that.
  // But it's also the order in which they're tried, which decides the schedule that's found and the
  // steps that it takes. Going by the caller's numbers keeps the layout from changing either.
  choices.sort_by_int(node => @names[node])
  choices.dedup()
  choices.shrink_to_fit()
  Fork {
    mark: front.mark(),
    untried: choices.size,
    choices: Frozen.of(choices),
    crossings: proof_only(front.crossings),
  }
}
