# Notes

## Open questions about the spec
- **Is a smaller team worth any number of moves?** It's taken to be, so `plan` returns the smallest
  team that it finds. On some shapes the exact search sends a spare member back and forth, and the
  moves grow with the square of the network. With 20 pipes that lead to a ring of 8,000 nodes,
  numbered alternately down its two sides and with each edge tripled, `plan` has 4 members make 64
  million moves, in 2 GB. The greedy plan has 21 make 64,000. `max_steps` doesn't limit that memory.

## Rules that must always hold
1. When a returned plan ends, every edge that can be reached from the entry is clear.
2. A returned plan never lets contamination back into an edge that was cleared.
3. Members start at the entry and only move along edges, so the cleared part stays connected.
4. A plan never uses more members than the team size that it reports.
5. The replay names the first move that leaks, and never blames a move that doesn't.
6. When the exact search reports a team size, no smaller team could do the job.
7. A plan that keeps rules 1 to 4 is called clean, and no other is.
8. The exact search takes at most a byte of memory for each of its `max_steps`, besides what's in
   proportion to the network's size. That goes for `plan` too, except on a small network, where it
   ignores `max_steps`. A plan that isn't returned takes no memory for its moves.
9. Every call of a planner or of `replay` ends, and doesn't panic on a network of up to 2^32 nodes,
   unless a count of its work overflows.
10. `plan` never asks for more members than `plan_greedy` does, or than `plan_exact` returns or
    names for the same steps.
11. Giving `plan` more steps never gives a larger team.
12. Wherever its steps run out, `plan` returns a clean plan.

## Other rules
- It's a leak if contamination follows a member into the edge that they're walking, even if nothing
  else was clear yet. So a path that's entered in its middle takes two members.
- Contamination is faster than any member. It spreads while they're still inside the edge, so the
  node that they're heading for isn't guarded by them yet. That never changes which move is the
  first to leak, only how far a leak spreads.
- The exact search makes the team smallest, among plans that start at the entry and never leak. It
  doesn't make the number of moves smallest.
- An illegal move is refused before it changes anything. It isn't counted as a leak.
- The replay of a whole plan carries on after a leak, and stops at an illegal move. A plan that
  leaked isn't clean, even if it goes on to clear everything.
- An entry that has no edges gets a plan with no moves and a team of 0.
- `needs_guard` is false at a node that has no clear edge yet, such as the entry before the first
  move. The last member to leave such a node can still cause a leak.
