// The rules with a clock, in terms of nothing but the edges, their times and the timetable. The
// claims are written with these definitions, which are never compiled. `done` counts the moves that
// have started.
import ./network { Edge, can_reach, has_ends, is_rising, touches }
import ./timed_report { Finished, TimedLeak, TimedReport }
import ./times { EdgeTime }
import ./timetable { Timetable }

// Where a member is standing, or else heading.
pub spec fn destination(timetable: Timetable, done: Int, member: Int) -> Int {
  if not 0 < done <= timetable.moves.size { return timetable.entry }
  last = timetable.moves[done - 1]
  if last.member == member { last.to } else { destination(timetable, done - 1, member) }
}

// When they get there.
pub spec fn arrival_time(timetable: Timetable, done: Int, member: Int) -> Int {
  if not 0 < done <= timetable.moves.size { return 0 }
  last = timetable.moves[done - 1]
  if last.member == member { last.end } else { arrival_time(timetable, done - 1, member) }
}

pub spec fn stands_at(timetable: Timetable, done: Int, time: Int, member: Int, node: Int) -> Bool {
  destination(timetable, done, member) == node and arrival_time(timetable, done, member) <= time
}

pub spec fn is_clear_by(timetable: Timetable, done: Int, time: Int, edge: Int) -> Bool {
  any at, move in timetable.moves { at < done and move.edge == edge and move.end <= time }
}

pub spec fn is_entered_from(timetable: Timetable, done: Int, edge: Int, node: Int) -> Bool {
  any at, move in timetable.moves { at < done and move.edge == edge and move.from == node }
}

pub spec fn threatens(
  edges: [Edge],
  timetable: Timetable,
  done: Int,
  time: Int,
  edge: Int,
  node: Int,
) -> Bool {
  ends = edges.get(edge) else return false
  touches(ends, node)
    and not is_clear_by(timetable, done, time, edge)
    and (ends.a == ends.b or not is_entered_from(timetable, done, edge, node))
}

pub spec fn latest_start(timetable: Timetable, done: Int) -> Int {
  if 0 < done <= timetable.moves.size { timetable.moves[done - 1].start } else { 0 }
}

// In its turn, one of the team walks from where they stand to the other end of an edge, and takes
// long enough over it.
pub spec fn is_legal(edges: [Edge], times: [EdgeTime], timetable: Timetable, at: Int) -> Bool {
  move = timetable.moves.get(at) else return false
  ends = edges.get(move.edge) else return false
  time = times.get(move.edge) else return false
  needed = if is_clear_by(timetable, at, move.start, move.edge) {
    time.walking
  } else {
    time.clearing
  }

  move.start >= max(0, latest_start(timetable, at))
    and 0 <= move.member < timetable.team_size
    and stands_at(timetable, at, move.start, move.member, move.from)
    and has_ends(ends, move.from, move.to)
    and move.end - move.start >= needed
}

// The move leaves its node empty while an edge threatens it.
pub spec fn leaks_at(edges: [Edge], timetable: Timetable, at: Int) -> Bool {
  move = timetable.moves.get(at) else return false
  leaves_nobody = every other in 0..timetable.team_size {
    other == move.member or not stands_at(timetable, at, move.start, other, move.from)
  }

  leaves_nobody and any edge in 0..edges.size {
    threatens(edges, timetable, at + 1, move.start, edge, move.from)
  }
}

// Each of the first `done` moves is legal, and doesn't leak.
pub spec fn is_sound(edges: [Edge], times: [EdgeTime], timetable: Timetable, done: Int) -> Bool {
  every at in 0..done {
    is_legal(edges, times, timetable, at) and not leaks_at(edges, timetable, at)
  }
}

// The edge can be reached, and no move walks it.
pub spec fn is_missed(edges: [Edge], timetable: Timetable, edge: Int) -> Bool {
  ends = edges.get(edge) else return false
  can_reach(edges, timetable.entry, ends) and every move in timetable.moves { move.edge != edge }
}

pub spec fn is_clean_timetable(edges: [Edge], times: [EdgeTime], timetable: Timetable) -> Bool {
  is_sound(edges, times, timetable, timetable.moves.size)
    and every edge in 0..edges.size { not is_missed(edges, timetable, edge) }
}

// The report names the first move that leaks or is illegal, or else rightly says that none does.
pub spec fn is_true_report(
  edges: [Edge],
  times: [EdgeTime],
  timetable: Timetable,
  report: TimedReport,
) -> Bool {
  match report {
    :leaked(leak) => is_sound(edges, times, timetable, leak.move_index)
      and is_legal(edges, times, timetable, leak.move_index)
      and leaks_at(edges, timetable, leak.move_index)
      and describes_leak(edges, timetable, leak)
    :illegal(illegal) => is_sound(edges, times, timetable, illegal.move_index)
      and illegal.move_index < timetable.moves.size
      and not is_legal(edges, times, timetable, illegal.move_index)
    :finished(finished) => is_sound(edges, times, timetable, timetable.moves.size)
      and describes_finish(edges, timetable, finished)
  }
}

spec fn describes_leak(edges: [Edge], timetable: Timetable, leak: TimedLeak) -> Bool {
  move = timetable.moves.get(leak.move_index) else return false
  leak.time == move.start
    and leak.node == move.from
    and is_rising(leak.edges)
    and (every edge in leak.edges { edge < edges.size })
    and every edge in 0..edges.size {
      leak.edges.has(edge)
        == threatens(edges, timetable, leak.move_index + 1, move.start, edge, move.from)
    }
}

spec fn describes_finish(edges: [Edge], timetable: Timetable, finished: Finished) -> Bool {
  finished.finish == timetable.finish()
    and is_rising(finished.dirty_edges)
    and (every edge in finished.dirty_edges { edge < edges.size })
    and every edge in 0..edges.size {
      finished.dirty_edges.has(edge) == is_missed(edges, timetable, edge)
    }
}
