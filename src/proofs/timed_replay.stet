// Why the state that the timed replay keeps says what the rules do.
part of timed_replay

// Each member is where the first `done` moves leave them by `now`, or else is due to arrive there.
spec fn Walkers.have_followed(self, timetable: Timetable, done: Int, now: Int) -> Bool {
  @team.size == timetable.team_size
    and @team.headcounts.size == @under_way + 1
    and is_heap(@arrivals.items(), is_sooner)
    and (every arrival in @arrivals.items() {
      arrival.member < timetable.team_size
        and arrival.node < @under_way
        and arrival.node == destination(timetable, done, arrival.member)
        and arrival.time == arrival_time(timetable, done, arrival.member)
    })
    and every member in 0..timetable.team_size {
      @team.position(member) is some(node)
        and if node == @under_way {
          any arrival in @arrivals.items() { arrival.member == member }
        } else {
          stands_at(timetable, done, now, member, node)
        }
    }
}

spec fn Walkers.are_up_to(self, now: Int) -> Bool {
  every arrival in @arrivals.items() { arrival.time > now }
}

proof fn same_company(walkers: Walkers, timetable: Timetable, at: Int) {
  require 0 <= at < timetable.moves.size

  spec now = timetable.moves[at].start

  require walkers.have_followed(timetable, at, now), walkers.are_up_to(now)

  claim every member in 0..timetable.team_size {
    every node in 0..walkers.under_way {
      (walkers.team.position(member) == node) == stands_at(timetable, at, now, member, node)
    }
  }
}

// The earliest end among the first `done` moves along an edge.
spec fn first_end(timetable: Timetable, done: Int, edge: Int) -> Int? {
  claim (result is none) == every at, move in timetable.moves { at >= done or move.edge != edge }
  claim if result is some(end) {
    is_clear_by(timetable, done, end, edge) and not is_clear_by(timetable, done, end - 1, edge)
  }

  if done <= 0 { return none }
  before = first_end(timetable, done - 1, edge)
  last = timetable.moves.get(done - 1) else return before
  if last.edge == edge { min(before else last.end, last.end) } else { before }
}

spec fn Threats.have_followed(self, timetable: Timetable, done: Int) -> Bool {
  every edge, use in @uses {
    ends = @network.edges[edge]
    use.clear_at == first_end(timetable, done, edge)
      and use.is_entered_at_a == is_entered_from(timetable, done, edge, ends.a)
      and (ends.a == ends.b
        or use.is_entered_at_b == is_entered_from(timetable, done, edge, ends.b))
  }
}

spec fn Threats.are_safe(self, now: Int) -> Bool {
  every node, is_safe in @is_safe {
    every edge in 0..@uses.size { not (is_safe and @threatens(edge, node, now)) }
  }
}

proof fn same_threats(threats: Threats, timetable: Timetable, done: Int, now: Int) {
  require threats.have_followed(timetable, done)
  claim every edge in 0..threats.uses.size {
    every node in 0..threats.is_safe.size {
      threats.threatens(edge, node, now)
        == threatens(threats.network.edges, timetable, done, now, edge, node)
    }
  }
}
