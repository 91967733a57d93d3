// Times the greedy search and the default steps on many shapes of half a million edges, in order
// and shuffled. README.md's times come from here. It takes a few minutes, so run it by hand:
//
//     stet build slow/search_time.stet -o tmp/search_time && tmp/search_time
import random
import sweep
import ../tests/pipes
import ../tests/samples
import ../tests/shapes { Shape }

const edge_count = 500_000

fn is_in_time(name: Str, shape: Shape) -> Bool {
  network = shape.network()
  start = Clock.monotonic()
  quick = sweep.plan_greedy(network, shape.entry).team_size
  middle = Clock.monotonic()
  best = sweep.plan(network, shape.entry).team_size
  (greedy, default) = (middle - start, Clock.monotonic() - middle)
  Console.print("{name}: greedy {quick} in {greedy.ms()} ms, default {best} in {default.ms()} ms")
  default <= 15s
}

fn main() {
  var rng = random.new(1), all = List<(Text, Shape)>()
  all.push(("streets", shapes.sorted_grid(20, 20).cut_into(600)))
  all.push(("grid", shapes.sorted_grid(500, 500)))
  all.push(("corridor", shapes.sorted_grid(10, 26_000)))
  all.push(
    ("pipes", Shape { node_count: 420_002, edges: pipes.between_two_nodes(60_000), entry: 6 })
  )
  for pieces in [1, 3, 10, 100, 3000] {
    joins = edge_count / pieces
    width = (joins / 2).isqrt() / (1 + rng.below(3))
    junctions = joins * (4 + rng.below(4)) / 10
    all.push(
      ("grid cut in {pieces}", shapes.sorted_grid(width, joins / 2 / width).cut_into(pieces))
    )
    edges = samples.draw_connected(junctions, joins, edit rng)
    all.push(("tangle cut in {pieces}", Shape { node_count: junctions, edges }.cut_into(pieces)))
  }

  var late = 0
  for (name, shape) in all {
    late += Int(not is_in_time(name, shape))
      + Int(not is_in_time("{name}, shuffled", shape.shuffled()))
  }

  if late > 0 { panic("{late} of {2 * all.size} networks took too long") }
}
