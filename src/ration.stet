// The ration on fetching members from far away, for a job that someone nearer could do later.
//
// Without it, a huge team would send a member from the entry for every little gain, and the moves
// would grow with the square of the network. Its numbers affect the finish, but never whether a
// timetable is found.
import ./limits { add_counts }

// The routes may have this many steps in all, and this many more for each job.
const first_steps = 900_000
const steps_per_job = 32

// This many more are shared out by clearing time, so that quick edges can't use up what slow ones
// will need.
const steps_by_time = 100_000

internal type Ration {
  // The clearing time of all the jobs together.
  total_clearing: Int,
  // This can fall below 0, since a route is paid for once it has been found.
  steps_left: Int = first_steps,
}

internal fn Ration.new(total_clearing: Int) -> Ration { Ration { total_clearing } }

// Adds the share of a job that takes this long to clear.
internal fn Ration.top_up(edit self, clearing: Int) {
  @steps_left = add_counts(@steps_left, steps_per_job + steps_by_time * clearing / @total_clearing)
}

internal fn Ration.spend(edit self, steps: Size) { @steps_left -= steps }

internal fn Ration.is_spent(self) -> Bool { @steps_left <= 0 }
