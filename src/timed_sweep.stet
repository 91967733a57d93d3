// Makes the timetable for a schedule. It has two rivals to choose from: the members working at
// once, which is nearly always sooner, and the schedule's plan walked one move at a time.
import ./draft { Draft }
import ./front { Schedule }
import ./in_turn { time_in_turn }
import ./layout { Layout }
import ./network { Network, NoSuchNode }
import ./plan { Plan }
import ./rerouting { with_ways_round }
import ./roster { Roster }
import ./stage { is_workable }
import ./times { EdgeTime, are_valid }
import ./timetable { Timetable }

// The schedule is for the layout's copy of the network, and the team mustn't be smaller than its
// own. Both are taken, so that their memory is free again before the timetable is replayed.
pub fn timed_sweep(
  network: Network,
  times: [EdgeTime],
  take layout: Layout,
  take schedule: Schedule,
  team_size: Size,
) -> Timetable fails NoSuchNode {
  proved require are_valid(network.edges, times), layout.is_of(network, layout.entry())
  proved require is_workable(layout.network, schedule), schedule.entry == layout.nodes[0]
  claim terminates
  claim succeeds and result.entry == layout.entry() and result.team_size == team_size
  claim if succeeds and layout.plan_for(schedule, proof_only(network.edges)) returns plan {
    result.finish() <= time_in_turn(times, plan, plan.moves.size)
  }

  best = sooner_rival(network, times, layout, schedule, team_size)
  moves = with_ways_round(network, times, best).sorted_without_gaps()
  Timetable { entry: layout.entry(), team_size, moves }
}

// A plan can have far more moves than the other rival, so it's only made if it's needed.
fn sooner_rival(
  network: Network,
  times: [EdgeTime],
  layout: Layout,
  schedule: Schedule,
  team_size: Size,
) -> Draft fails NoSuchNode {
  proved require are_valid(network.edges, times), layout.is_of(network, layout.entry())
  proved require is_workable(layout.network, schedule), schedule.entry == layout.nodes[0]
  claim succeeds
  claim if succeeds and layout.plan_for(schedule, proof_only(network.edges)) returns plan {
    result.finish() <= time_in_turn(times, plan, plan.moves.size)
  }

  var roster = Roster(network, times, layout.named_schedule(schedule), team_size)
  roster.work(max_forced_steps(schedule.crossings.size))
  if roster.is_finished() {
    at_once = roster.into_draft()
    if at_once.finish() <= in_turn.soonest_finish(network, times, layout.entry()) { return at_once }
    return sooner_of(at_once, layout.plan_for(schedule, proof_only(network.edges)), times)
  }

  // Fetching the members is taking long, but that's in proportion if the plan walks as far.
  plan = layout.plan_for(schedule, proof_only(network.edges))
  roster.work(max_forced_steps(schedule.crossings.size + plan.moves.size))
  if roster.is_finished() { return sooner_of(roster.into_draft(), plan, times) }

  // Working at once would take far longer to work out than the plan did, so it's given up.
  drop(roster)
  in_turn.draft(plan, times)
}

// How many steps of routes the crew may be forced to try, for this many edges and plan's moves.
fn max_forced_steps(size: Int) -> Int { 1_000_000 + 8 * size }

// On a tie, the members work at once.
fn sooner_of(take at_once: Draft, plan: Plan, times: [EdgeTime]) -> Draft {
  proved require every time in times { 0 <= time.walking <= time.clearing }

  if at_once.finish() <= in_turn.finish(plan, times) { at_once } else { in_turn.draft(plan, times) }
}
