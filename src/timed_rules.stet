// The rules with a clock, in terms of nothing but the edges, their times and the timetable. The
// claims are written with these definitions, which are never compiled. `done` counts the moves that
// have started.
import ./network { Edge, can_reach, has_ends, is_rising, touches }
import ./plan { Move, Plan }
import ./rules
import ./timed_report { Finished, TimedLeak, TimedReport }
import ./times { EdgeTime }
import ./timetable { Timetable }

// Where a member is standing, or else heading.
pub spec fn destination(timetable: Timetable, done: Int, member: Int) -> Int {
  if not 0 < done <= timetable.moves.size { return timetable.entry }
  last = timetable.moves[done - 1]
  if last.member == member { last.to } else { destination(timetable, done - 1, member) }
}

// When they get there.
pub spec fn arrival_time(timetable: Timetable, done: Int, member: Int) -> Int {
  if not 0 < done <= timetable.moves.size { return 0 }
  last = timetable.moves[done - 1]
  if last.member == member { last.end } else { arrival_time(timetable, done - 1, member) }
}

pub spec fn stands_at(timetable: Timetable, done: Int, time: Int, member: Int, node: Int) -> Bool {
  destination(timetable, done, member) == node and arrival_time(timetable, done, member) <= time
}

pub spec fn is_clear_by(timetable: Timetable, done: Int, time: Int, edge: Int) -> Bool {
  any at, move in timetable.moves { at < done and move.edge == edge and move.end <= time }
}

pub spec fn is_entered_from(timetable: Timetable, done: Int, edge: Int, node: Int) -> Bool {
  any at, move in timetable.moves { at < done and move.edge == edge and move.from == node }
}

pub spec fn threatens(
  edges: [Edge],
  timetable: Timetable,
  done: Int,
  time: Int,
  edge: Int,
  node: Int,
) -> Bool {
  ends = edges.get(edge) else return false
  touches(ends, node)
    and not is_clear_by(timetable, done, time, edge)
    and (ends.a == ends.b or not is_entered_from(timetable, done, edge, node))
}

pub spec fn latest_start(timetable: Timetable, done: Int) -> Int {
  if 0 < done <= timetable.moves.size { timetable.moves[done - 1].start } else { 0 }
}

// In its turn, one of the team walks from where they stand to the other end of an edge, and takes
// long enough over it.
pub spec fn is_legal(edges: [Edge], times: [EdgeTime], timetable: Timetable, at: Int) -> Bool {
  move = timetable.moves.get(at) else return false
  ends = edges.get(move.edge) else return false
  time = times.get(move.edge) else return false
  needed = if is_clear_by(timetable, at, move.start, move.edge) {
    time.walking
  } else {
    time.clearing
  }

  move.start >= max(0, latest_start(timetable, at))
    and 0 <= move.member < timetable.team_size
    and stands_at(timetable, at, move.start, move.member, move.from)
    and has_ends(ends, move.from, move.to)
    and move.end - move.start >= needed
}

// The move leaves its node empty while an edge threatens it.
pub spec fn leaks_at(edges: [Edge], timetable: Timetable, at: Int) -> Bool {
  move = timetable.moves.get(at) else return false
  leaves_nobody = every other in 0..timetable.team_size {
    other == move.member or not stands_at(timetable, at, move.start, other, move.from)
  }

  leaves_nobody and any edge in 0..edges.size {
    threatens(edges, timetable, at + 1, move.start, edge, move.from)
  }
}

// Each of the first `done` moves is legal, and doesn't leak.
pub spec fn is_sound(edges: [Edge], times: [EdgeTime], timetable: Timetable, done: Int) -> Bool {
  every at in 0..done {
    is_legal(edges, times, timetable, at) and not leaks_at(edges, timetable, at)
  }
}

// The edge can be reached, and no move walks it.
pub spec fn is_missed(edges: [Edge], timetable: Timetable, edge: Int) -> Bool {
  ends = edges.get(edge) else return false
  can_reach(edges, timetable.entry, ends) and every move in timetable.moves { move.edge != edge }
}

pub spec fn is_clean_timetable(edges: [Edge], times: [EdgeTime], timetable: Timetable) -> Bool {
  is_sound(edges, times, timetable, timetable.moves.size)
    and every edge in 0..edges.size { not is_missed(edges, timetable, edge) }
}

pub spec fn ends_at_entry(timetable: Timetable) -> Bool {
  every member in 0..timetable.team_size {
    destination(timetable, timetable.moves.size, member) == timetable.entry
  }
}

// `whole` has each move of `sweep`, as often and in the same order.
pub spec fn keeps_moves(sweep: Timetable, whole: Timetable) -> Bool {
  whole.moves.filter(move => sweep.moves.has(move)) == sweep.moves
}

// The report names the first move that leaks or is illegal, or else rightly says that none does.
pub spec fn is_true_report(
  edges: [Edge],
  times: [EdgeTime],
  timetable: Timetable,
  report: TimedReport,
) -> Bool {
  match report {
    :leaked(leak) => is_sound(edges, times, timetable, leak.move_index)
      and is_legal(edges, times, timetable, leak.move_index)
      and leaks_at(edges, timetable, leak.move_index)
      and describes_leak(edges, timetable, leak)
    :illegal(illegal) => is_sound(edges, times, timetable, illegal.move_index)
      and illegal.move_index < timetable.moves.size
      and not is_legal(edges, times, timetable, illegal.move_index)
    :finished(finished) => is_sound(edges, times, timetable, timetable.moves.size)
      and describes_finish(edges, timetable, finished)
  }
}

spec fn describes_leak(edges: [Edge], timetable: Timetable, leak: TimedLeak) -> Bool {
  move = timetable.moves.get(leak.move_index) else return false
  leak.time == move.start
    and leak.node == move.from
    and is_rising(leak.edges)
    and (every edge in leak.edges { edge < edges.size })
    and every edge in 0..edges.size {
      leak.edges.has(edge)
        == threatens(edges, timetable, leak.move_index + 1, move.start, edge, move.from)
    }
}

spec fn describes_finish(edges: [Edge], timetable: Timetable, finished: Finished) -> Bool {
  finished.finish == timetable.finish()
    and is_rising(finished.dirty_edges)
    and (every edge in finished.dirty_edges { edge < edges.size })
    and every edge in 0..edges.size {
      finished.dirty_edges.has(edge) == is_missed(edges, timetable, edge)
    }
}

// The harm that those rules are there to prevent: at no time, even between moves, does a clear edge
// meet a threatening one at a node where nobody stands.
pub proof fn no_gap_is_ever_left(
  edges: [Edge],
  times: [EdgeTime],
  timetable: Timetable,
  done: Int,
  time: Int,
  node: Int,
  cleared: Int,
  dirty: Int,
) {
  require 0 <= done <= timetable.moves.size, is_sound(edges, times, timetable, done)
  require time >= latest_start(timetable, done)
  require 0 <= cleared < edges.size
    and touches(edges[cleared], node)
    and is_clear_by(timetable, done, time, cleared)
  require threatens(edges, timetable, done, time, dirty, node)
  claim any member in 0..timetable.team_size { stands_at(timetable, done, time, member, node) }

  move = timetable.moves[done - 1]
  if node == move.from {
    // The threat was there when the move started. It didn't leak, so someone stayed behind.
    prove threatens(edges, timetable, done, move.start, dirty, node)
  } else if node == move.to and move.end <= time {
    prove stands_at(timetable, done, time, move.member, node)
  } else {
    no_gap_is_ever_left(edges, times, timetable, done - 1, time, node, cleared, dirty)
  }
}

// The plan is the timetable without its times.
spec fn has_same_moves(plan: Plan, timetable: Timetable) -> Bool {
  plan.entry == timetable.entry
    and plan.team_size == timetable.team_size
    and plan.moves.size == timetable.moves.size
    and every at, move in timetable.moves {
      plan.moves[at] == Move { member: move.member, edge: move.edge, from: move.from, to: move.to }
    }
}

// A move that starts after all the earlier ones have ended leaks just when it would in a plan.
pub proof fn clock_only_matters_to_overlaps(
  edges: [Edge],
  plan: Plan,
  timetable: Timetable,
  at: Int,
) {
  require has_same_moves(plan, timetable), rules.is_legal(edges, plan, at)

  spec move = timetable.moves[at]

  require 0 <= move.start < move.end,
    every earlier in 0..at { timetable.moves[earlier].end <= move.start }

  claim leaks_at(edges, timetable, at) == rules.leaks_at(edges, plan, at)

  prove every member in 0..plan.team_size {
    stands_at(timetable, at, move.start, member, rules.position_after(plan, at, member))
  }
}
