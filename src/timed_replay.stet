// Follows any timetable a move at a time, up to its first leak or illegal move.
part proofs/timed_replay

import ./network { Network, NoSuchNode, has_ends, is_rising }
import ./team { Team }
import ./timed_report { Finished, IllegalTimedMove, TimedFault, TimedLeak, TimedReport }
import ./timed_rules {
  arrival_time, destination, is_clear_by, is_entered_from, is_legal, is_sound, is_true_report,
  latest_start, leaks_at, stands_at, threatens,
}
import ./times { BadTime, EdgeTime, WrongTimeCount, are_valid, check_times }
import ./timetable { TimedMove, Timetable }

pub fn follow(network: Network, times: [EdgeTime], timetable: Timetable) -> TimedReport
    fails WrongTimeCount | BadTime | NoSuchNode {
  claim never panics
  claim terminates
  claim succeeds
    == (are_valid(network.edges, times) and 0 <= timetable.entry < network.node_count())
  claim if succeeds { is_true_report(network.edges, times, timetable, result) }

  check_times(network, times)
  reachable = network.reachable_edges(timetable.entry)

  var walkers = Walkers(timetable.team_size, timetable.entry, network.node_count())
  var threats = Threats(network), now = 0
  for move_index, move in timetable.moves {
    invariant now == latest_start(timetable, move_index) and now >= 0
    invariant is_sound(network.edges, times, timetable, move_index)
    invariant walkers.under_way == network.node_count() and identical(threats.network, network)
    invariant walkers.have_followed(timetable, move_index, now)
    invariant threats.have_followed(timetable, move_index) and threats.are_safe(now)

    if move.start < now {
      return :illegal(IllegalTimedMove { move_index, fault: :out_of_order })
    }

    now = move.start
    walkers.arrive_by(now, proof_only(timetable), proof_only(move_index))
    if fault_in(move, times, walkers, threats) is some(fault) {
      return :illegal(IllegalTimedMove { move_index, fault })
    }

    prove is_legal(network.edges, times, timetable, move_index)
    threats.set_out(move, proof_only(timetable), proof_only(move_index))
    proof same_threats(threats, timetable, move_index + 1, now)
    proof same_company(walkers, timetable, move_index)
    if walkers.team.is_alone(move.member) and not threats.can_leave_empty(move.from, now) {
      edges = threats.against(move.from, now)
      return :leaked(TimedLeak { move_index, time: now, node: move.from, edges })
    }

    walkers.set_out(move, proof_only(timetable), proof_only(move_index))
  }

  dirty_edges = reachable.filter(edge => threats.uses[edge].clear_at is none)
  :finished(Finished { finish: timetable.finish(), dirty_edges })
}

// The move doesn't start before time 0, and everyone who arrives by its start has done so.
fn fault_in(move: TimedMove, times: [EdgeTime], walkers: Walkers, threats: Threats) -> TimedFault? {
  position = walkers.team.position(move.member) else return :untimed(:no_such_member)
  if position == walkers.under_way { return :still_walking }
  if position != move.from { return :untimed(:member_elsewhere) }
  edge = threats.network.edges.get(move.edge) else return :untimed(:no_such_edge)
  if not edge.joins(move.from, move.to) { return :untimed(:not_along_edge) }

  time = times[move.edge]
  needed = if threats.is_clear(move.edge, move.start) { time.walking } else { time.clearing }
  if move.end < move.start or move.end - move.start < needed { :too_quick } else { none }
}

type Arrival { time: Int, member: Size, node: Size }

fn is_sooner(a: Arrival, b: Arrival) -> Bool { a.time < b.time }

// Who is standing where, and who is inside an edge.
type Walkers {
  team: Team,
  // One past the last node. The team has a member here while they're inside any edge.
  under_way: Size,
  arrivals: Heap<Arrival>,
}

fn Walkers.new(team_size: Size, entry: Size, node_count: Size) -> Walkers {
  Walkers { team: Team(team_size, entry, node_count + 1), under_way: node_count, arrivals: Heap() }
}

fn Walkers.set_out(
  edit self,
  move: TimedMove,
  timetable: ProofOnly<Timetable>,
  done: ProofOnly<Size>,
) {
  proved require timetable.moves.get(done) == move, 0 <= move.member < timetable.team_size
  proved require 0 <= move.to < @under_way, move.start < move.end
  proved require @have_followed(timetable, done, move.start), @are_up_to(move.start)
  proved require arrival_time(timetable, done, move.member) <= move.start
  claim never panics
  claim @under_way == old @under_way and @have_followed(timetable, done + 1, move.start)

  @team.move(move.member, @under_way)
  @arrivals.push(Arrival { time: move.end, member: move.member, node: move.to }, is_sooner)
}

fn Walkers.arrive_by(edit self, now: Int, timetable: ProofOnly<Timetable>, done: ProofOnly<Size>) {
  proved require @have_followed(timetable, done, now)
  claim never panics
  claim terminates
  claim @under_way == old @under_way and @have_followed(timetable, done, now) and @are_up_to(now)

  while @arrivals.peek() is some(next) and next.time <= now {
    invariant @under_way == old @under_way and @have_followed(timetable, done, now)
    decreases @arrivals.size

    @team.move(next.member, next.node)
    _ = @arrivals.pop(is_sooner)
  }
}

// What the moves so far have done to an edge, or will have done when they end.
type EdgeUse { clear_at: Int? = none, is_entered_at_a: Bool = false, is_entered_at_b: Bool = false }

// Which edges threaten which nodes.
type Threats {
  network: read Network,
  uses: List<EdgeUse>,
  // A threat never comes back, so a node's edges are only looked at the first time that it's left
  // empty. Otherwise each walk through a large junction would cost as much as all its edges.
  is_safe: List<Bool>,
}
  claim @uses.size == @network.edges.size and @is_safe.size == @network.links.size

fn Threats.new(network: Network) -> Threats {
  Threats {
    network,
    uses: List.filled(network.edges.size, EdgeUse {}),
    is_safe: List.filled(network.node_count(), false),
  }
}

fn Threats.is_clear(self, edge: Size, now: Int) -> Bool {
  @uses[edge].clear_at is some(time) and time <= now
}

fn Threats.threatens(self, edge: Size, node: Size, now: Int) -> Bool {
  if @is_clear(edge, now) { return false }
  ends = @network.edges[edge]
  if ends.a == ends.b { return ends.a == node }
  (ends.a == node and not @uses[edge].is_entered_at_a)
    or (ends.b == node and not @uses[edge].is_entered_at_b)
}

fn Threats.set_out(
  edit self,
  move: TimedMove,
  timetable: ProofOnly<Timetable>,
  done: ProofOnly<Size>,
) {
  proved require timetable.moves.get(done) == move, 0 <= move.edge < @uses.size
  proved require has_ends(@network.edges[move.edge], move.from, move.to)
  proved require @have_followed(timetable, done), @are_safe(move.start)
  claim never panics
  claim identical(@network, old @network)
  claim @have_followed(timetable, done + 1) and @are_safe(move.start)

  ends = @network.edges[move.edge]
  edit use = @uses[move.edge]
  use.clear_at = min(use.clear_at else move.end, move.end)
  if move.from == ends.a { use.is_entered_at_a = true } else { use.is_entered_at_b = true }
}

fn Threats.can_leave_empty(edit self, node: Size, now: Int) -> Bool {
  proved require node < @is_safe.size, @are_safe(now)
  claim never panics
  claim identical(@network, old @network) and @uses == old @uses and @are_safe(now)
  claim result == every edge in 0..@uses.size { not @threatens(edge, node, now) }

  if @is_safe[node] { return true }
  if @network.links[node].any(link => @threatens(link.edge, node, now)) { return false }
  @is_safe[node] = true
  true
}

// The edges that threaten a node, lowest first.
fn Threats.against(self, node: Size, now: Int) -> List<Size> {
  claim is_rising(result) and every edge in result { edge < @uses.size }
  claim every edge in 0..@uses.size { result.has(edge) == @threatens(edge, node, now) }

  var edges = List<Size>()
  for edge in 0..@uses.size {
    invariant is_rising(edges) and every earlier in edges { earlier < edge }

    if @threatens(edge, node, now) { edges.push(edge) }
  }

  edges
}
