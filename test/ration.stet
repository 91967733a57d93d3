// Uses up the ration on fetching members from far away, and checks that those who are near some
// slow work still do it side by side.
import sweep { EdgeTime }
import ../tests/shapes { Shape }

const slow = 100_000

// The shape's last `slow_count` edges are slow to clear. Returns the timetable's finish and moves.
fn outcome(shape: Shape, slow_count: Int, team_size: Size) -> (Int, Int) {
  network = shape.network()
  times = List.filled_by(shape.edges.size, edge => {
    EdgeTime { clearing: if edge < shape.edges.size - slow_count { 10 } else { slow }, walking: 2 }
  })

  timetable = sweep.plan_timetable(network, times, shape.entry, team_size, max_steps: 0)
  if not sweep.replay_timetable(network, times, timetable).is_clean() { panic("it isn't clean") }
  (timetable.finish(), timetable.moves.size)
}

fn check_slow_edges_beside_the_entry() {
  var shape = shapes.comb(1500)
  junction = shape.add_branch(0)
  for _ in 0..30 { _ = shape.add_branch(junction) }

  for team_size in [200, 1000, 1_000_000_000] {
    (finish, moves) = outcome(shape, 30, team_size)
    Console.print("a team of {team_size} finishes at {finish}, in {moves} moves")
    if finish > 120_000 { panic("that's too late") }
    if moves > 1_200_000 { panic("that's too many moves") }
  }
}

fn main() { check_slow_edges_beside_the_entry() }
