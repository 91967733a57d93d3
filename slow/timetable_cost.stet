// Draws large networks of one repeated piece, and checks that each timetable takes time and memory
// in proportion to its network, the plan and its own moves. It takes some minutes, so run it by
// hand:
//
//     stet build slow/timetable_cost.stet -o tmp/timetable_cost && tmp/timetable_cost
import random
import sweep { EdgeTime }
import ../tests/peak_memory { peak_bytes }
import ../tests/samples { usual }
import ../tests/shapes

// All alike, or all at random, or alike but for one slow edge in twenty.
fn draw_times(edge_count: Size, seed: u64) -> List<EdgeTime> {
  var rng = random.new(seed)
  kind = rng.below(4)
  List.filled_by(edge_count, _ => {
    clearing = 1 + rng.below(100)
    if kind == 0 {
      return EdgeTime { clearing, walking: 1 + rng.below(clearing) }
    }

    if kind == 1 and clearing <= 5 { return EdgeTime { clearing: 1000, walking: 1000 } }
    usual
  })
}

fn main() {
  var tried = 0, costly = 0
  for seed in 0..700 {
    // A plan whose own moves grow with the square would only make this slow.
    sample = shapes.repeated_piece(300, u64(seed))
    if sweep.plan_greedy(sample.network(), sample.entry).moves.size > 8 * sample.edges.size {
      continue
    }

    shape = shapes.repeated_piece(10_000, u64(seed))
    (network, times) = (shape.network(), draw_times(shape.edges.size, u64(seed)))
    plan = sweep.plan_greedy(network, shape.entry)
    for extra in [0, 2, 30] {
      (start, peak) = (Clock.monotonic(), peak_bytes())
      timetable = sweep.plan_timetable(network, times, shape.entry, plan.team_size + extra, 0)
      taken = Clock.monotonic() - start
      size = shape.edges.size + plan.moves.size + timetable.moves.size
      tried += 1
      if taken > 500ms + 3us * size or peak_bytes() > max(peak, 200_000_000 + 500 * size) {
        Console.print("seed {seed}, {extra} more: {taken} and {peak_bytes()} bytes, for {size}")
        costly += 1
      }
    }
  }

  Console.print("{costly} of {tried} timetables cost too much")
  if costly > 0 { panic("some timetables cost too much") }
}
