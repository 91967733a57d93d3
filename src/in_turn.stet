// Times a plan as it's written, with one member walking at a time.
import ./draft { Draft }
import ./limits { add_counts }
import ./network { Network, NoSuchNode, is_rising }
import ./plan { Plan }
import ./rules { is_clean_sweep, is_walked }
import ./times { EdgeTime }
import ./timetable { TimedMove }

// Each move starts as the one before it ends, and takes just the time that it needs.
pub fn draft(plan: Plan, times: [EdgeTime]) -> Draft {
  proved require every time in times { 0 <= time.walking <= time.clearing }
  claim every move in result.moves { move.end <= time_in_turn(times, plan, plan.moves.size) }

  var moves = List<TimedMove>(), is_clear = List.filled(times.size, false), start = 0
  for done, move in plan.moves {
    // The clock shows how long the moves so far have taken.
    invariant start == time_in_turn(times, plan, done)
    invariant every edge, flag in is_clear { flag == is_walked(plan, done, edge) }

    end = add_counts(start, walk(move.edge, times, edit is_clear))
    moves.push(TimedMove {
      member: move.member,
      edge: move.edge,
      from: move.from,
      to: move.to,
      start,
      end,
    })

    start = end
  }

  Draft { moves }
}

// When those moves would finish, without the memory that they'd take.
pub fn finish(plan: Plan, times: [EdgeTime]) -> Int {
  claim result == time_in_turn(times, plan, plan.moves.size)

  var is_clear = List.filled(times.size, false), now = 0
  for done, move in plan.moves {
    invariant every edge, flag in is_clear { flag == is_walked(plan, done, edge) }

    now = add_counts(now, walk(move.edge, times, edit is_clear))
  }

  now
}

// Returns the time that an edge needs, and marks it as clear.
fn walk(edge: Size, times: [EdgeTime], edit is_clear: [Bool]) -> Int {
  if replace(edit is_clear[edge], true) { times[edge].walking } else { times[edge].clearing }
}

// No clean plan finishes sooner than this, since it has to clear each reachable edge in turn.
pub fn soonest_finish(network: Network, times: [EdgeTime], entry: Int) -> i128 fails NoSuchNode {
  proved require every time in times { 0 <= time.walking <= time.clearing }
  claim every plan: Plan {
    if succeeds and plan.entry == entry and is_clean_sweep(network.edges, plan) {
      result <= time_in_turn(times, plan, plan.moves.size)
    }
  }

  reachable = network.reachable_edges(entry)
  total = clearing_time(reachable, times)
  prove every plan: Plan {
    if plan.entry == entry and is_clean_sweep(network.edges, plan) {
      total <= time_in_turn(times, plan, plan.moves.size)
    }
  } by {
    no_plan_is_quicker(times, plan, reachable)
  }

  total
}

// The time that these edges take to clear one after another, with no walking in between.
fn clearing_time(edges: [Size], times: [EdgeTime]) -> i128 {
  claim result == edges.sum(edge => clearing_of(times, edge))

  edges.sum(edge => i128(times[edge].clearing))
}

// The rest is for the proofs, and is never compiled.

// How long a plan's first `done` moves take, one at a time.
pub spec fn time_in_turn(times: [EdgeTime], plan: Plan, done: Int) -> Int {
  claim if every time in times { 0 <= time.walking <= time.clearing } { result >= 0 }

  if not 0 < done <= plan.moves.size { return 0 }
  edge = plan.moves[done - 1].edge
  time = times.get(edge) else return time_in_turn(times, plan, done - 1)
  time_in_turn(times, plan, done - 1)
    + if is_walked(plan, done - 1, edge) { time.walking } else { time.clearing }
}

spec fn clearing_of(times: [EdgeTime], edge: Int) -> Int { times.get(edge)?.clearing else 0 }

spec fn spent_clearing(times: [EdgeTime], plan: Plan, done: Int, edge: Int) -> Int {
  if is_walked(plan, done, edge) { clearing_of(times, edge) } else { 0 }
}

proof fn at_least_what_was_cleared(times: [EdgeTime], plan: Plan, done: Int, edges: [Size]) {
  require 0 <= done <= plan.moves.size, is_rising(edges)
  require every time in times { 0 <= time.walking <= time.clearing }
  claim edges.sum(edge => spent_clearing(times, plan, done, edge))
    <= time_in_turn(times, plan, done)

  if done > 0 { at_least_what_was_cleared(times, plan, done - 1, edges) }
}

// A plan takes at least as long as it takes to clear any of the edges that it walks.
proof fn no_plan_is_quicker(times: [EdgeTime], plan: Plan, edges: [Size]) {
  require is_rising(edges), every edge in edges { is_walked(plan, plan.moves.size, edge) }
  require every time in times { 0 <= time.walking <= time.clearing }
  claim edges.sum(edge => clearing_of(times, edge)) <= time_in_turn(times, plan, plan.moves.size)

  at_least_what_was_cleared(times, plan, plan.moves.size, edges)
}
