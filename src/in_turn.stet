// Times a plan as it's written, with one member walking at a time.
import ./front { Crossing }
import ./limits { add_counts }
import ./plan { Plan }
import ./times { EdgeTime }
import ./timetable { TimedMove }

// Each move starts as the one before it ends, and takes just the time that it needs.
pub fn timed_moves(plan: Plan, times: [EdgeTime]) -> List<TimedMove> {
  var moves = List<TimedMove>(), is_clear = List.filled(times.size, false), start = 0
  for move in plan.moves {
    time = times[move.edge]
    end = add_counts(start, if is_clear[move.edge] { time.walking } else { time.clearing })
    moves.push(TimedMove {
      member: move.member,
      edge: move.edge,
      from: move.from,
      to: move.to,
      start,
      end,
    })

    is_clear[move.edge] = true
    start = end
  }

  moves
}

// The time that these crossings take one after another, with no walking in between.
pub fn clearing_time(crossings: [Crossing], times: [EdgeTime]) -> i128 {
  crossings.sum(crossing => i128(times[crossing.edge].clearing))
}
