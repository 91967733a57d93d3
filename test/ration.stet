// Uses up the ration on fetching members from far away, and checks that those who are near some
// slow work still do it side by side.
import random
import sweep { EdgeTime }
import ../tests/shapes { Shape }

const slow = 100_000

// The shape's last `slow_count` edges are slow to clear. Returns the timetable's finish and moves.
fn outcome(shape: Shape, slow_count: Int, team_size: Size) -> (Int, Int) {
  network = shape.network()
  times = List.filled_by(shape.edges.size, edge => {
    EdgeTime { clearing: if edge < shape.edges.size - slow_count { 10 } else { slow }, walking: 2 }
  })

  timetable = sweep.plan_timetable(network, times, shape.entry, team_size, max_steps: 0)
  if not sweep.replay_timetable(network, times, timetable).is_clean() { panic("it isn't clean") }
  (timetable.finish(), timetable.moves.size)
}

fn check_slow_edges_beside_the_entry() {
  var shape = shapes.comb(1500)
  junction = shape.add_branch(0)
  for _ in 0..30 { _ = shape.add_branch(junction) }

  for team_size in [200, 1000, 1_000_000_000] {
    (finish, moves) = outcome(shape, 30, team_size)
    Console.print("a team of {team_size} finishes at {finish}, in {moves} moves")
    if finish > 120_000 { panic("that's too late") }
    if moves > 1_200_000 { panic("that's too many moves") }
  }
}

// The members wait at the entry, which may be a large junction. The slow edges are a few edges from
// it, perhaps by a shortcut to a place that also has a long way to it.
fn beside_the_entry(slow_count: Int, edit rng: random.Rng) -> Shape {
  var shape = shapes.comb(1500 + rng.below(1000))
  var start = 0
  if rng.below(2) == 0 {
    start = shape.add_line(0, 200)
    shape.edges.push((start, 0))
    start -= rng.below(4)
  }

  for _ in 0..[0, 1000][rng.below(2)] { _ = shape.add_branch(0) }
  junction = shape.add_line(start, rng.below(20))
  for _ in 0..slow_count { _ = shape.add_branch(junction) }
  shape
}

// The ration goes on bringing members to the dead ends of a large junction that's far from the
// entry. The slow edges are a few edges from them. Others are left behind, and are free before
// them.
fn far_from_the_entry(slow_count: Int, edit rng: random.Rng) -> Shape {
  var shape = Shape { node_count: 1, edges: [] }
  for _ in 0..2000 { _ = shape.add_branch(0) }
  junction = shape.add_line(0, 1000 + rng.below(500))
  for _ in 0..2000 { _ = shape.add_branch(junction) }
  site = shape.add_line(junction, rng.below(8))
  for _ in 0..slow_count { _ = shape.add_branch(site) }
  shape
}

// Two slow edges in turn would take twice as long as one, and all the rest takes far less.
fn check_drawn_networks() {
  var late = 0
  for seed in 0..16 {
    var rng = random.new(u64(seed))
    slow_count = 100 + rng.below(200)
    shape = if seed % 2 == 0 {
      beside_the_entry(slow_count, edit rng)
    } else {
      far_from_the_entry(slow_count, edit rng)
    }

    (finish, _) = outcome(shape, slow_count, 1_000_000_000)
    if finish >= 2 * slow { late += 1 }
  }

  if late > 0 { panic("members were held back on {late} of 16 networks") }
}

fn main() {
  check_drawn_networks()
  check_slow_edges_beside_the_entry()
}
