// A slow and obvious version of the rules with a clock. It keeps no state, and answers each
// question by reading the moves from the start. It uses nothing from the package but its plain
// data.
import sweep {
  EdgeTime, Finished, IllegalTimedMove, Move, Plan, Timetable, TimedFault, TimedLeak, TimedMove,
  TimedReport,
}
import ./model { World }

pub data Site { edges: List<(Int, Int)>, times: List<EdgeTime>, entry: Int }

// Where and when a member's last move ends.
pub fn Site.last_stop(self, moves: [TimedMove], member: Int) -> (Int, Int) {
  last = moves.last_where(move => move.member == member) else return (@entry, 0)
  (last.to, last.end)
}

fn is_clear(moves: [TimedMove], edge: Int, time: Int) -> Bool {
  moves.any(move => move.edge == edge and move.end <= time)
}

pub fn Site.time_needed(self, moves: [TimedMove], edge: Int, start: Int) -> Int {
  if is_clear(moves, edge, start) { @times[edge].walking } else { @times[edge].clearing }
}

fn Site.fault_in(self, team_size: Size, before: [TimedMove], move: TimedMove) -> TimedFault? {
  TimedMove { member, edge, from, to, start, end } = move
  (node, arrival) = @last_stop(before, member)
  if start < 0 or before.any(earlier => earlier.start > start) { return :out_of_order }
  if not 0 <= member < team_size { return :untimed(:no_such_member) }
  if arrival > start { return :still_walking }
  if node != from { return :untimed(:member_elsewhere) }
  if not 0 <= edge < @edges.size { return :untimed(:no_such_edge) }
  if @edges[edge] != (from, to) and @edges[edge] != (to, from) { return :untimed(:not_along_edge) }
  if end - start < @time_needed(before, edge, start) { :too_quick } else { none }
}

fn Site.threatens(self, moves: [TimedMove], edge: Int, node: Int, time: Int) -> Bool {
  (a, b) = @edges[edge]
  is_blocked = a != b and moves.any(move => move.edge == edge and move.from == node)
  (a == node or b == node) and not is_clear(moves, edge, time) and not is_blocked
}

pub fn Site.report_on(self, team_size: Size, moves: [TimedMove]) -> TimedReport {
  for move_index, move in moves {
    if @fault_in(team_size, moves[..move_index], move) is some(fault) {
      return :illegal(IllegalTimedMove { move_index, fault })
    }

    so_far = moves[..move_index + 1]
    stops = List.filled_by(team_size, member => @last_stop(so_far, member))
    if stops.any(((node, arrival)) => node == move.from and arrival <= move.start) { continue }

    edges = List
      .filled_by(@edges.size, edge => Size(edge))
      .filter(edge => @threatens(so_far, edge, move.from, move.start))
    if edges.size > 0 {
      return :leaked(TimedLeak { move_index, time: move.start, node: move.from, edges })
    }
  }

  reachable = World(@edges, @entry, 0).dirty_edges(@edges, @entry)
  left = reachable.filter(edge => not moves.any(move => move.edge == edge))
  finish = moves.map(move => move.end).max() else 0
  :finished(Finished { finish, dirty_edges: left.map(edge => Size(edge)) })
}

// Gives each move the time that it needs, and starts it when the one before it ends.
pub fn Site.one_at_a_time(self, plan: Plan) -> Timetable {
  var moves = List<TimedMove>()
  for move in plan.moves {
    Move { member, edge, from, to } = move
    start = moves.last()?.end else 0
    end = start + @time_needed(moves, edge, start)
    moves.push(TimedMove { member, edge, from, to, start, end })
  }

  Timetable { entry: plan.entry, team_size: plan.team_size, moves }
}

// The least walking time from each node to `goal`, over the edges that are open. Each round tries
// every edge both ways.
fn Site.times_to(self, goal: Int, is_open: [Bool]) -> Map<Int, Int> {
  var least = Map.of_pairs([(goal, 0)])
  for _ in @edges {
    for edge, (a, b) in @edges {
      if not is_open[edge] { continue }
      for (near, far) in [(a, b), (b, a)] {
        through = (least.get(near) else continue) + @times[edge].walking
        least[far] = min(least.get(far) else through, through)
      }
    }
  }

  least
}

// Whether a move is along a clear edge, and the other clear edges have a quicker way to its end.
pub fn Site.has_quicker_way(self, moves: [TimedMove], move: TimedMove) -> Bool {
  if not is_clear(moves, move.edge, move.start) { return false }
  is_open = List.filled_by(@edges.size, edge => is_clear(moves, edge, move.start))
  @times_to(move.to, is_open).get(move.from) is some(least) and least < move.end - move.start
}

// The lowest edge at a node that begins a quickest route to the entry, and its other end.
fn Site.first_step(self, least: Map<Int, Int>, node: Int) -> (Int, Int) {
  for edge, (a, b) in @edges {
    if a != node and b != node { continue }
    other = if a == node { b } else { a }
    if least.get(node) == (least.get(other) else continue) + @times[edge].walking {
      return (edge, other)
    }
  }

  panic("node {node} has no route to the entry")
}

// Adds the walk back to a sweep's moves, with each member setting out at their time in `sets_out`.
pub fn Site.with_walk_back(self, moves: [TimedMove], sets_out: [Int]) -> List<TimedMove> {
  least = @times_to(@entry, @edges.map(_ => true))
  var ranked = List.filled_by(moves.size, at => ((moves[at].start, 0, Int(at)), moves[at]))
  for member, time in sets_out {
    var from = @last_stop(moves, member).0, now = time
    while from != @entry {
      (edge, to) = @first_step(least, from)
      clear_at = moves.filter(move => move.edge == edge).map(move => move.end).min()
      start = max(now, clear_at else panic("edge {edge} is never clear"))
      end = start + @times[edge].walking
      ranked.push(((start, 1, Int(member)), TimedMove { member, edge, from, to, start, end }))
      from = to
      now = end
    }
  }

  ranked.sorted_by(((rank, _)) => rank).map(((_, move)) => move)
}
