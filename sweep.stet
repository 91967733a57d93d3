// Plans how a small team can clear every edge of a network, when contamination creeps back through
// any node that's left unguarded.

pub module

import ./src/exact { Outcome }
import ./src/front { Schedule }
import ./src/greedy
import ./src/in_turn { time_in_turn }
import ./src/layout { Layout }
import ./src/limits { too_large }
import ./src/network as networks { can_reach, is_rising }
import ./src/plan as plans
import ./src/replay as replays
import ./src/report as reports
import ./src/rules { is_clean_sweep, is_legal, is_walked, leaks_at, no_fewer_will_do }
import ./src/stage { is_workable, no_plan_beats_the_orders }
import ./src/timed_replay
import ./src/timed_report
import ./src/timed_rules { ends_at_entry, is_clean_timetable, is_true_report, keeps_moves }
import ./src/timed_sweep { timed_sweep }
import ./src/times as edge_times { are_valid }
import ./src/timetable as timetables
import ./src/walk_back { with_walk_back }

pub type Network = networks.Network
pub type Edge = networks.Edge
pub type NoSuchNode = networks.NoSuchNode

pub type Move = plans.Move
pub type Plan = plans.Plan
pub type TooHard = exact.TooHard

pub type Report = reports.Report
pub type Replay = replays.Replay
pub type Leak = replays.Leak
pub type IllegalMove = replays.IllegalMove
pub type Fault = replays.Fault

pub type EdgeTime = edge_times.EdgeTime
pub type WrongTimeCount = edge_times.WrongTimeCount
pub type BadTime = edge_times.BadTime

pub type TimedMove = timetables.TimedMove
pub type Timetable = timetables.Timetable
pub type TeamTooSmall = timetables.TeamTooSmall

pub type TimedReport = timed_report.TimedReport
pub type TimedLeak = timed_report.TimedLeak
pub type IllegalTimedMove = timed_report.IllegalTimedMove
pub type TimedFault = timed_report.TimedFault
pub type Finished = timed_report.Finished

// Within these limits, the exact search takes a few seconds at worst, and usually milliseconds.
pub const max_small_nodes = 20
pub const max_small_edges = 200

// Whether `plan` always gives the smallest team. Only what can be reached from the entry counts.
pub fn is_small(network: Network, entry: Int) -> Bool fails NoSuchNode {
  claim never panics
  claim terminates
  claim succeeds == (0 <= entry < network.node_count())

  // These are the README's numbers. With the constants here, lowering one would go unnoticed.
  claim if succeeds and network.node_count() <= 20 and network.edges.size <= 200 { result }

  network.reachable_nodes(entry).size <= max_small_nodes
    and network.reachable_edges(entry).size <= max_small_edges
}

// This many steps take about 15 seconds at most on half a million edges, and less than a gigabyte
// of memory.
pub const default_max_steps = 1_000_000_000

// Plans a sweep with the smallest team that the exact search finds within `max_steps`, which can
// take some seconds. With 0 steps, that's the greedy plan. A small network always gets the smallest
// team, however many steps that takes.
pub fn plan(network: Network, entry: Int, max_steps: Int = default_max_steps) -> Plan
    fails NoSuchNode {
  claim never panics except [too_large]
  claim terminates
  claim succeeds == (0 <= entry < network.node_count())
  claim if succeeds {
    result.entry == entry and is_clean_sweep(network.edges, result)
  }

  claim if succeeds and is_small(network, entry) {
    no_fewer_will_do(network.edges, entry, result.team_size)
  }

  claim if succeeds and plan_greedy(network, entry) returns quick {
    result.team_size < quick.team_size or result == quick
  }

  // A tree isn't searched, and it's only tested that its greedy team can't be beaten.
  spec is_searched = succeeds
    and not is_small(network, entry)
    and not greedy.is_tree(network, network.reachable_nodes(entry))
  claim if is_searched and plan_exact(network, entry, max_steps) returns smallest {
    result == smallest
  }

  claim if is_searched and plan_exact(network, entry, max_steps) fails TooHard(e) {
    result.team_size == e.team_size
  }

  layout = Layout(network, entry)
  checked_plan(network, entry, layout, best_schedule(network, entry, layout, max_steps))
}

// Like the other schedules here, this is for the layout's copy of the network.
fn best_schedule(network: Network, entry: Int, layout: Layout, max_steps: Int) -> Schedule
    fails NoSuchNode {
  proved require layout.is_of(network, entry)

  if is_small(network, entry) {
    return exact_schedule(network, entry, layout, Int.max_value()) catch TooHard(e) {
      too_large(:count(i128(e.max_steps) + 1))
    }
  }

  quick = greedy.schedule(layout.network, layout.nodes)
  if greedy.is_tree(network, network.reachable_nodes(entry)) { return quick }
  exact.improve(layout.network, layout.names, quick, max_steps).best
}

// Plans a sweep quickly, for a network of any size. The team may be larger than it has to be.
pub fn plan_greedy(network: Network, entry: Int) -> Plan fails NoSuchNode {
  claim never panics except [too_large]
  claim terminates
  claim succeeds == (0 <= entry < network.node_count())
  claim if succeeds {
    result.entry == entry and is_clean_sweep(network.edges, result)
  }

  layout = Layout(network, entry)
  checked_plan(network, entry, layout, greedy.schedule(layout.network, layout.nodes))
}

// Plans a sweep with the smallest possible team. The work can double with each extra node, so the
// search gives up after `max_steps` steps. A step is one look at an edge, or one byte that's kept.
// On a large network, a look can count as up to three.
pub fn plan_exact(network: Network, entry: Int, max_steps: Int = default_max_steps) -> Plan
    fails NoSuchNode | TooHard {
  claim never panics except [too_large]
  claim terminates
  claim (fails NoSuchNode) == not (0 <= entry < network.node_count())
  claim if fails TooHard(e) { e.max_steps == max_steps }
  claim if succeeds {
    result.entry == entry and is_clean_sweep(network.edges, result)
  }

  claim if succeeds { no_fewer_will_do(network.edges, entry, result.team_size) }

  layout = Layout(network, entry)
  checked_plan(network, entry, layout, exact_schedule(network, entry, layout, max_steps))
}

fn exact_schedule(network: Network, entry: Int, layout: Layout, max_steps: Int) -> Schedule
    fails TooHard {
  proved require layout.is_of(network, entry)
  claim if succeeds { no_fewer_will_do(network.edges, entry, result.team_size) }

  quick = greedy.schedule(layout.network, layout.nodes)
  Outcome { best, is_smallest } = exact.improve(layout.network, layout.names, quick, max_steps)
  if not is_smallest { fail TooHard { max_steps, team_size: best.team_size } }

  prove every other: Plan {
    if other.entry == layout.nodes[0] and is_clean_sweep(layout.network.edges, other) {
      other.team_size >= best.team_size
    }
  } by {
    no_plan_beats_the_orders(layout.network, layout.nodes, other, best.team_size - 1)
  }

  proof layout.keeps_smallest_team(network, entry, best.team_size)
  best
}

// Every plan is replayed before it's returned, so a bug in a planner can't send out a bad one.
fn checked_plan(network: Network, entry: Int, layout: Layout, schedule: Schedule) -> Plan {
  proved require layout.is_of(network, entry)
  proved require is_workable(layout.network, schedule), schedule.entry == layout.nodes[0]
  claim never panics except [too_large]
  claim terminates
  claim result.entry == entry and is_clean_sweep(network.edges, result)
  claim result.team_size == schedule.team_size

  proposed = layout.plan_for(schedule, proof_only(network.edges))
  report = replay(network, proposed) catch e { panic("a planner lost its entry: {e}") }
  if not report.is_clean() { panic("a planner made a bad plan: {report}") }
  proposed
}

// Replays a plan to its end, or up to its first illegal move. It carries on after a leak. It fails
// only if the plan's entry isn't a node.
pub fn replay(network: Network, plan: Plan) -> Report fails NoSuchNode {
  claim never panics
  claim terminates
  claim succeeds == (0 <= plan.entry < network.node_count())
  claim if succeeds {
    names_first_illegal_move(network.edges, plan, result.illegal_move)
  }

  claim if succeeds {
    names_first_leak(network.edges, plan, result.leaks, legal_count(plan, result.illegal_move))
  }

  claim if succeeds { result.is_clean() == is_clean_sweep(network.edges, plan) }
  claim if succeeds {
    lists_reachable_edges(network.edges, plan.entry, result.dirty_edges)
  }

  // Unless something leaked, what's left is just the reachable edges that no legal move walked.
  claim if succeeds and result.leaks.is_empty() {
    lists_unwalked_edges(
      network.edges,
      plan,
      legal_count(plan, result.illegal_move),
      result.dirty_edges,
    )
  }

  var sweep = Replay(network, plan.entry, plan.team_size)
  var leaks = List<Leak>(), illegal_move: IllegalMove? = none
  for at, move in plan.moves {
    invariant illegal_move is none and sweep.has_followed(network.edges, plan, at)
    invariant every earlier in 0..at { is_legal(network.edges, plan, earlier) }
    invariant names_first_leak(network.edges, plan, leaks, at)
    invariant if leaks.is_empty() { sweep.has_lost_nothing(plan) }

    outcome = sweep.step(move) catch illegal {
      illegal_move = illegal
      break
    }

    if outcome is some(leak) { leaks.push(leak) }
  }

  dirty_edges = network.reachable_edges(plan.entry).filter(edge => not sweep.is_clear(edge))
  Report { leaks, illegal_move, dirty_edges }
}

// Makes a timetable for a team of `team_size`, which defaults to the team that `plan` finds within
// `max_steps` and can't be smaller. `times` has an item for each edge. The timetable needn't be the
// shortest, but its sweep never finishes later than `plan`'s plan would, walked one move at a time.
// With `walk_back`, moves are added to that sweep, which take every member back to the entry.
pub fn plan_timetable(
  network: Network,
  times: [EdgeTime],
  entry: Int,
  team_size: Size? = none,
  max_steps: Int = default_max_steps,
  walk_back: Bool = false,
) -> Timetable fails WrongTimeCount | BadTime | NoSuchNode | TeamTooSmall {
  claim terminates
  claim if succeeds {
    result.entry == entry and is_clean_timetable(network.edges, times, result)
  }

  claim if succeeds and walk_back { ends_at_entry(result) }
  claim if not are_valid(network.edges, times) or not 0 <= entry < network.node_count() { fails }
  claim if are_valid(network.edges, times) and plan(network, entry, max_steps) returns untimed {
    team = team_size else untimed.team_size
    if team < untimed.team_size {
      fails TeamTooSmall(e) and e.needed == untimed.team_size
    } else {
      succeeds
        and result.team_size == team
        and (walk_back or result.finish() <= time_in_turn(times, untimed, untimed.moves.size))
    }
  }

  edge_times.check_times(network, times)
  layout = Layout(network, entry)
  schedule = best_schedule(network, entry, layout, max_steps)
  team = team_for(schedule, team_size)
  sweep = checked_timetable(network, times, timed_sweep(network, times, layout, schedule, team))
  if walk_back {
    checked_timetable(network, times, with_walk_back(network, times, sweep))
  } else {
    sweep
  }
}

// Asking for the walk back only adds moves. The sweep's own are all still there, in the same order.
pub proof fn walk_back_keeps_the_sweep(
  network: Network,
  times: [EdgeTime],
  entry: Int,
  team_size: Size?,
  max_steps: Int,
) {
  claim if plan_timetable(network, times, entry, team_size, max_steps) returns sweep
      and plan_timetable(
        network,
        times,
        entry,
        team_size,
        max_steps,
        walk_back: true,
      ) returns whole {
    keeps_moves(sweep, whole)
  }
}

// The team that was asked for, or else the schedule's own.
fn team_for(schedule: Schedule, asked_for: Size?) -> Size fails TeamTooSmall {
  team_size = asked_for else schedule.team_size
  if team_size < schedule.team_size { fail TeamTooSmall { team_size, needed: schedule.team_size } }
  team_size
}

// Unlike a plan, a timetable isn't proved to pass. So this is what keeps a bad one from going out.
fn checked_timetable(network: Network, times: [EdgeTime], take proposed: Timetable) -> Timetable
    fails WrongTimeCount | BadTime | NoSuchNode {
  report = replay_timetable(network, times, proposed)
  if not report.is_clean() { panic("the planner made a bad timetable: {report}") }
  proposed
}

// Replays a timetable to its end, or up to its first leak or illegal move. `times` has an item for
// each edge.
pub fn replay_timetable(network: Network, times: [EdgeTime], timetable: Timetable) -> TimedReport
    fails WrongTimeCount | BadTime | NoSuchNode {
  claim never panics
  claim terminates
  claim succeeds
    == (are_valid(network.edges, times) and 0 <= timetable.entry < network.node_count())
  claim if succeeds { is_true_report(network.edges, times, timetable, result) }
  claim if succeeds {
    result.is_clean() == is_clean_timetable(network.edges, times, timetable)
  }

  timed_replay.follow(network, times, timetable)
}

// The claims on `replay` are written with these definitions, which are never compiled.

spec fn legal_count(plan: Plan, illegal_move: IllegalMove?) -> Int {
  if illegal_move is some(illegal) { illegal.move_index } else { plan.moves.size }
}

spec fn names_first_illegal_move(edges: [Edge], plan: Plan, illegal_move: IllegalMove?) -> Bool {
  count = legal_count(plan, illegal_move)
  (every at in 0..count { is_legal(edges, plan, at) })
    and (illegal_move is none or (count < plan.moves.size and not is_legal(edges, plan, count)))
}

// Among the first `count` moves, none leaks before the one that's named, and that one does.
spec fn names_first_leak(edges: [Edge], plan: Plan, leaks: [Leak], count: Int) -> Bool {
  first = leaks.first() else return every at in 0..count { not leaks_at(edges, plan, at) }
  first.move_index < count
    and leaks_at(edges, plan, first.move_index)
    and first.node == plan.moves[first.move_index].from
    and every at in 0..first.move_index { not leaks_at(edges, plan, at) }
}

// Each is an edge that can be reached, and they come lowest first, with none twice.
spec fn lists_reachable_edges(edges: [Edge], entry: Int, numbers: [Size]) -> Bool {
  is_rising(numbers) and every number in numbers {
    number < edges.size and can_reach(edges, entry, edges[number])
  }
}

spec fn lists_unwalked_edges(edges: [Edge], plan: Plan, count: Int, numbers: [Size]) -> Bool {
  every number, edge in edges {
    numbers.has(number)
      == (can_reach(edges, plan.entry, edge) and not is_walked(plan, count, number))
  }
}
