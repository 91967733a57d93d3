// Finds a schedule with the smallest team, by trying every choice that could beat a known one.
import ./front { Crossing, Front, Mark, Schedule }
import ./network { Network }

// The exact search used up its steps. It had found a way to sweep with `team_size` members, but
// couldn't tell whether fewer would do.
pub data TooHard { max_steps: Int, team_size: Size }

TooHard is Shown {
  fn text(self) -> Text {
    "the exact search couldn't tell within max_steps ({@max_steps}) whether a team of "
      + "{@team_size} is the smallest"
  }
}

// A step is one look at an edge, or one byte that's kept, so they limit memory as well as time.
type Budget { steps_left: Int }

type OutOfSteps {}

fn Budget.spend(edit self, steps: Size) fails OutOfSteps {
  if steps > @steps_left { fail OutOfSteps {} }
  @steps_left -= steps
}

// A point at which the front has a choice to make.
type Fork {
  mark: Mark = Mark {},
  // The new nodes that are beside the front, lowest first. They wall in the cleared part, so two
  // forks with the same choices have cleared the same edges. The search remembers them by sharing
  // this list, since a second copy would take more memory than `bytes_kept` allows.
  choices: Frozen<List<Size>> = Frozen.of([]),
  // How many of the choices are yet to be tried.
  untried: Size = 0,
}

// A generous estimate of the memory that the search needs for a fork, and to remember it afterward.
fn Fork.bytes_kept(self) -> Size { 64 + 16 * @choices.size }

// Improves on a schedule until no smaller team can do the job.
pub fn smallest(network: Network, take known: Schedule, max_steps: Int) -> Schedule fails TooHard {
  var best = known, budget = Budget { steps_left: max_steps }
  loop {
    better = within(network, best.entry, best.team_size - 1, edit budget) catch _ {
      fail TooHard { max_steps, team_size: best.team_size }
    }

    best = better else return best
  }
}

// Returns a schedule for a team of at most `limit`, or none if there isn't one.
fn within(network: Network, entry: Size, limit: Int, edit budget: Budget) -> Schedule? {
  var front = Front(network, entry)
  if front.team_size() > limit { return none }
  if front.is_finished() { return front.schedule() }

  var forks: List<Fork> = [next_fork(network, front, Fork {}, edit budget)]
  var seen = Set<Frozen<List<Size>>>()
  while edit forks.last() is some(fork) {
    if fork.untried == 0 {
      _ = forks.pop()
      continue
    }

    fork.untried -= 1
    front.rewind(fork.mark)
    if not try_entering(network, edit front, fork.choices[fork.untried], limit, edit budget) {
      continue
    }

    if front.is_finished() { return front.schedule() }

    // Clearing a pocket without leaving a guard in it can only help, so no other choice is better.
    if not front.reached_since(fork.mark).any(node => front.is_guarded(node)) { fork.untried = 0 }

    next = next_fork(network, front, fork, edit budget)
    if seen.add(next.choices) {
      budget.spend(next.bytes_kept())
      forks.push(next)
    }
  }

  none
}

// Advances the front to `node`, if a team of `limit` can do that and carry on. The edge that it's
// entered by can matter to the size of the team, but not to where the front ends up.
fn try_entering(
  network: Network,
  edit front: Front,
  node: Size,
  limit: Int,
  edit budget: Budget,
) -> Bool {
  mark = front.mark()
  budget.spend(network.links[node].size)
  for link in network.links[node] {
    if not front.has_reached(link.to) { continue }
    links_seen = front.links_seen
    front.advance(Crossing { edge: link.edge, from: link.to, to: node })
    budget.spend(front.links_seen - links_seen)
    if front.team_size() <= limit { return true }
    front.rewind(mark)
  }

  false
}

// Returns the fork that the front has come to since it was at `previous`.
fn next_fork(network: Network, front: Front, previous: Fork, edit budget: Budget) -> Fork {
  var choices = copy previous.choices[..]
  for node in front.reached_since(previous.mark) {
    for link in network.links[node] { choices.push(link.to) }
  }

  budget.spend(choices.size)
  choices.retain(node => not front.has_reached(node))
  choices.sort()
  choices.dedup()
  choices.shrink_to_fit()
  Fork { mark: front.mark(), untried: choices.size, choices: Frozen.of(choices) }
}
