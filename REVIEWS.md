# Reviews

## 2027-01-09, after the walk back was added
One bug was found, in the memory and time that a timetable takes. No wrong answer or panic was found.

### Bug: `plan_timetable` takes gigabytes to return a small timetable
The network is a strip of `k` triangles, whose tips are each joined to two depots, nodes 0 and 1.
It's entered halfway along, and every edge takes 10 to clear and 2 to walk.

```stet
import sweep { EdgeTime, Network }

fn main() {
  k = 32_000
  var edges = List<(Int, Int)>()
  for i in 0..k {
    (a, b) = (2 + 2 * i, 3 + 2 * i)
    edges.push((a, b))
    if i + 1 < k { edges.extend([(b, a + 2), (b, b + 2)]) }
    edges.extend([(a, 0), (a, 1)])
  }

  times = edges.map(_ => EdgeTime { clearing: 10, walking: 2 })
  timetable = sweep.plan_timetable(Network(2 + 2 * k, edges), times, entry: 2 + k, max_steps: 0)
  Console.print("{timetable.team_size} members, {timetable.moves.size} moves")
}
```

**The right answer** is a timetable for 6, in memory and time like those of `plan`. README.md warns
that a timetable can take gigabytes "like a plan", which does so because it lists every move, and
rule 8 in NOTES.md allows it the plan's memory too. But here the plan and the timetable are both
small, at two moves for each edge.

**What it did:** it returned a clean timetable, but each doubling of the network took four times the
memory. The default steps make no difference to that.

| `k` | Edges | Moves, in both | `plan` with 0 steps | `plan_timetable` with 0 steps |
|-|-|-|-|-|
| 8,000 | 39,998 | 79,988 | 0.02 s, 21 MB | 0.4 s, 281 MB |
| 16,000 | 79,998 | 159,988 | 0.04 s, 29 MB | 1.3 s, 1.1 GB |
| 32,000 | 159,998 | 319,988 | 0.08 s, 54 MB | 7 s, 4.3 GB |
| 64,000 | 319,998 | 639,988 | 0.2 s, 109 MB | 39 s, 17 GB |

These are worth trying on any fix:
- With `team_size: 8` the memory is modest, but the time still grows with the square. It took 20 s
  for `k` = 100,000, and 101 s for `k` = 200,000, which `plan_greedy` does in 0.8 s.
- A ring does it too. For each `i` below `k`, with `a` and `b` as above, the edges are (a, b),
  (b, b), (b, 3 + 2 * ((i + 2) % k)), (a, 0), (a, 1), and the entry is node 2. With `k` = 32,000 and 0
  steps, it took 12 GB to return 447,965 moves. With `k` = 50,000 I stopped it at 16 GB, where
  `plan_greedy` takes 92 MB.

It's rare. Among some thousands of large networks made of one repeated piece, ten stood out for
their time, memory or moves, and each had a junction with thousands of edges. No grid, town or tree
did.

### Known gaps that could hurt a user, for the owner to decide
README.md or NOTES.md names each of these, so they aren't counted as bugs. Unless it says otherwise,
the entry is node 0, and an edge takes 10 to clear and 2 to walk.

1. **A team that would do can be refused.** On the 10,000 pipes of tests/pipes.stet, entered at node
   6, `plan` asks for 10,001 members, and a timetable for 4 fails, naming 10,001. With 5,000 pipes it
   finds 4. The default steps ran out in 0.3 s, and a plan doesn't say that they did.
2. **One more member can make the job much longer,** which "now and then finishes later" doesn't
   convey. Take the edges (0, 1), (1, 2), (2, 3), (2, 4), which take 100 to clear or walk, and then
   (4, 0), (0, 2), (1, 4). A team of 4 finishes at 220, and one of 5 at 300. On a network of 297
   edges, 4 finished at 36,303 and 5 at 103,587, and the worst that I saw was five times as long.
3. **A member may take a slow edge when a quick detour is clear.** Take the edges (0, 1), (1, 2),
   (2, 3), (3, 4), (4, 5), (4, 6), (3, 7), (0, 4), where (3, 4) takes 1,000 to clear or walk. Member 2
   walks back along it from 1,010 to 2,010, though the way round takes 8. So the job takes 2,020,
   where the same team could do it in 1,028.
4. **The smaller team can cost gigabytes on a modest network.** On the pipes and ring of
   test/timetables.stet, with 24,161 edges, the default timetable has 64 million moves and takes
   5.9 GB. A greedy plan can grow with the square too: on a ring of 60,000 edges with one hub, it
   had 18 million moves, where the timetable for the same team had 138,000.
5. **A guard sets out late on the walk back,** against the ticket's wording, in half of my random
   networks. This is the open question in NOTES.md. In each one, the ticket's wording would leak.

### What else was tried
The calls were made from a built program, and the answers checked by a separate model in Python.
- 120,000 random networks of up to 80 nodes, with loops, repeated edges, tied and huge times, and
  teams from the smallest to a billion more. Each timetable was clean, had exact times, and was no
  later than the plan. Each walk back had the right routes, ties, waits and order.
- 30,000 random plans, for every leak and how far it spreads. The greedy team against the exact one
  on 20,000 trees, and rising steps on 1,000 networks.
- Times at the ends of Int, members, edges and nodes that don't exist, an empty network, and teams
  of 0 and 2^56 - 1.
- Time and memory on 28 shapes of up to 100,000 nodes, entered at different places and renumbered.
  `plan` took at most 5 s on those, and 2.7 s on networks at the limits of `is_small`.
