# Notes

## Open questions about the spec
- **Is it a leak if contamination follows a member into the edge that they're walking?** It's taken
  to be one, even if nothing else was clear yet, since the problem has slipped in behind the team.
  So a path that's entered in its middle takes two members. Otherwise one could walk to an end and
  start from there.
- **Can contamination outrun a member?** It's taken to be faster than anyone. It spreads while the
  member is still inside the edge, so the node that they're heading for isn't guarded by them yet.
  That never changes which move is the first to leak, only how far a leak spreads.
- **What does the exact search make smallest?** The team, among plans that start at the entry and
  never leak. A smaller team can sometimes succeed by letting edges be contaminated again, but the
  spec rules that out. The number of moves is kept low, but isn't the least possible.
- **How small does a large network's team have to be?** The spec sets no bound, so `plan` returns
  the greedy team, which on some shapes grows with the network although a few members would do
  (README.md has one). `plan` could instead spend some seconds on the exact search for every
  network, and keep the best team that it finds.

## Rules that must always hold
1. When a returned plan ends, every edge that can be reached from the entry is clear.
2. A returned plan never lets contamination back into an edge that was cleared.
3. Members start at the entry and only move along edges, so the cleared part stays connected.
4. A plan never uses more members than the team size that it reports.
5. The replay names the first move that leaks, and never blames a move that doesn't.
6. When the exact search reports a team size, no smaller team could do the job.
7. A plan that keeps rules 1 to 4 is called clean, and no other is.
8. The exact search takes at most a byte of memory for each of its `max_steps`, besides what's in
   proportion to the network's size.
9. Every call of a planner or of `replay` ends, and doesn't panic on a network of up to 2^32 nodes,
   unless a count of its work overflows.

## Other rules
- An illegal move is refused before it changes anything. It isn't counted as a leak.
- The replay of a whole plan carries on after a leak, and stops at an illegal move. A plan that
  leaked isn't clean, even if it goes on to clear everything.
- An entry that has no edges gets a plan with no moves and a team of 0.
- `needs_guard` is false at a node that has no clear edge yet, such as the entry before the first
  move. The last member to leave such a node can still cause a leak.
