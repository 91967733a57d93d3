// Times the greedy search and the default steps on many shapes of half a million edges, in order
// and shuffled. README.md's times come from here. It takes a few minutes, so run it by hand:
//
//     stet build slow/search_time.stet -o tmp/search_time && tmp/search_time
import random
import sweep
import ../tests/pipes
import ../tests/shapes { Shape }

const edge_count = 500_000

// A random tree of junctions, with more edges between any of them.
fn tangle(junctions: Size, joins: Size, edit rng: random.Rng) -> Shape {
  var edges = List.filled_by(junctions - 1, at => (Int(rng.below(at + 1)), at + 1))
  while edges.size < joins { edges.push((rng.below(junctions), rng.below(junctions))) }

  Shape { node_count: junctions, edges }
}

fn is_in_time(name: Str, shape: Shape) -> Bool {
  network = shape.network()
  start = Clock.monotonic()
  quick = sweep.plan_greedy(network, shape.entry).team_size
  middle = Clock.monotonic()
  best = sweep.plan(network, shape.entry).team_size
  (greedy, default) = (middle - start, Clock.monotonic() - middle)
  Console.print("{name}: greedy {quick} in {greedy.ms()} ms, default {best} in {default.ms()} ms")
  default <= 15s
}

fn main() {
  var rng = random.new(1), all = List<(Text, Shape)>()
  all.push(("streets", shapes.grid(20, 20).cut_into(600)))
  all.push(("grid", shapes.grid(500, 500)))
  all.push(("corridor", shapes.grid(10, 26_000)))
  all.push(
    ("pipes", Shape { node_count: 420_002, edges: pipes.between_two_nodes(60_000), entry: 6 })
  )
  for pieces in [1, 3, 10, 100, 3000] {
    joins = edge_count / pieces
    width = (joins / 2).isqrt() / (1 + rng.below(3))
    junctions = joins * (4 + rng.below(4)) / 10
    all.push(("grid cut in {pieces}", shapes.grid(width, joins / 2 / width).cut_into(pieces)))
    all.push(("tangle cut in {pieces}", tangle(junctions, joins, edit rng).cut_into(pieces)))
  }

  var late = 0
  for (name, shape) in all {
    late += Int(not is_in_time(name, shape))
      + Int(not is_in_time("{name}, shuffled", shape.shuffled()))
  }

  if late > 0 { panic("{late} of {2 * all.size} networks took too long") }
}
