# Notes

## Open questions about the spec
None.

## Rules that must always hold
1. Every returned plan is clean. A plan is called clean if, and only if, it clears every edge that
   can be reached from the entry, never lets contamination back, and moves only its own team's
   members, from the entry and along edges. So its cleared part stays connected.
2. The replay of a plan or of a timetable names the first move that leaks, and never blames one that
   doesn't. Timed moves that never overlap have just the first leak that they have without times.
3. If a `Replay` says that a member's node needs no guard, no legal move from that node leaks.
4. When the exact search reports a team size, no smaller team could do the job.
5. Wherever its steps run out, `plan` returns a plan, and more steps never give it a larger team. It
   never asks for more members than `plan_greedy` does, or than `plan_exact` returns or names for
   the same steps.
6. Every call of a planner or of `replay` ends, and doesn't panic on a network of up to 2^32 nodes,
   unless a count of its work overflows. No start or end makes the replay of a timetable panic.
7. On half a million edges, the default steps take about 15 seconds at most, however the nodes and
   edges are numbered. Listing the moves of a plan that has many millions can take longer.
8. The exact search takes at most a byte of memory for each of its `max_steps`, besides what's in
   proportion to the network's size. That goes for `plan` too, except on a small network, where it
   ignores `max_steps`. In the calls that return plans, a plan that isn't returned takes no memory
   for its moves.
9. A returned timetable clears every reachable edge, with legal moves by the caller's team alone,
   and never leaks. Each of its moves takes just the time that it needs, and the same call always
   gives the same timetable.
10. A timetable's sweep, which leaves out any walk back, never finishes later than `plan`'s plan for
    the same steps would, walked one move at a time.
11. A timetable doesn't take far more time or memory than its network, the plan and its own moves
    call for, though making it may briefly take the plan's memory too. Members whom it doesn't need
    stay at the entry, and cost no memory.
12. The ration on fetching members never holds back someone who's near the work, as README.md
    defines that.
13. No move of a timetable takes a clear edge when other clear edges have a quicker way to its end,
    unless the search for that runs into its limit.
14. The walk back brings every member to the entry, and changes none of the sweep's own moves. A
    member sets out when their last move of the sweep ends, and takes the route with the least
    walking time. They wait only beside an edge that isn't clear yet, or as a guard whose leaving
    would cause a leak.

## Other rules
- Contamination is faster than any member. It spreads while they're still inside the edge, so the
  node that they're heading for isn't guarded by them yet. That never changes which move is the
  first to leak, only how far a leak spreads.
- The exact search makes the team smallest, among plans that start at the entry and never leak. It
  doesn't make the number of moves smallest.
- An illegal move is refused before it changes anything. It isn't counted as a leak.
- An entry that has no edges gets a plan with no moves and a team of 0.
- Times are checked for every edge, even one that can't be reached, and before the entry or the
  team.
- A timed move with several faults is given the first of these: out of order, no such member, still
  walking, the other faults of an untimed move, too quick. A move that ends before it starts is too
  quick.
- A member is called from the entry when they could start an edge sooner than the others who were
  tried, even if that turns out not to change the finish.
- A tenth of the million moves in the ration on fetching members is shared out among the edges by
  clearing time, so slow edges get some of it however late they come.
- During the sweep, a route is found by counting edges, and then changed wherever one step takes
  longer than another way to a later node of it. So it needn't be the quickest as a whole. Any
  route, or way round, can include an edge that's still being cleared.
- A way round that only turns up once the whole sweep is timed gets its member there early. The
  later moves are only brought forward if nobody at all would be moving.
- If a node needs a guard to stay behind for the walk back, it's the first to arrive of those whose
  sweep ends there, or on a tie the highest-numbered. They aren't relieved by others who are walking
  back.
