// Runs the exact search until it gives up, in `plan` and in `plan_exact`, and checks that it took
// at most a byte for each step.
import sweep { Network, TooHard }
import ../tests/peak_memory { peak_bytes }
import ../tests/samples

const node_count = 20_000

// The peak never falls, so the calls have to come in the order of their limits.
fn check(shape: Str, network: Network, max_steps: Int, baseline: Int) {
  _ = sweep.plan(network, 0, max_steps)
  _ = sweep.plan_exact(network, 0, max_steps) catch TooHard(_) {
    used = peak_bytes() - baseline
    Console.print("{shape}: {used.with_commas()} bytes for {max_steps.with_commas()} steps")
    if used > max_steps {
      panic("{shape}: the search took more memory than its steps allow")
    }

    return
  }

  panic("{shape}: the search finished, so this check needs a harder network")
}

fn main() {
  // The search remembers a great many forks, each with a few choices.
  around = samples.ring(node_count)
  ring = Network(node_count, around + around + samples.complete(6, first: node_count / 2))

  // It's inside thousands of forks at once, each with thousands of choices.
  star = Network(node_count, samples.star(node_count) + samples.complete(3, first: 1))

  baseline = peak_bytes()
  check("ring", ring, 100_000_000, baseline)
  check("star", star, 100_000_000, baseline)
  check("star", star, sweep.default_max_steps, baseline)
}
