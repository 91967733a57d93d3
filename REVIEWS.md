# Reviews

Since these reviews, both bugs have been fixed, and so have gap 3 of the first and both gaps of the
second. The owner has accepted gap 5. Gaps 1, 2 and 4 of the first stay as they are.

## 2027-01-09, after the walk back was added
One bug was found, in the memory and time that a timetable takes. No wrong answer or panic was found.

### Bug: `plan_timetable` takes gigabytes to return a small timetable
The network is a strip of `k` triangles, whose tips are each joined to two depots, nodes 0 and 1.
It's entered halfway along, and every edge takes 10 to clear and 2 to walk.

```stet
import sweep { EdgeTime, Network }

fn main() {
  k = 32_000
  var edges = List<(Int, Int)>()
  for i in 0..k {
    (a, b) = (2 + 2 * i, 3 + 2 * i)
    edges.push((a, b))
    if i + 1 < k { edges.extend([(b, a + 2), (b, b + 2)]) }
    edges.extend([(a, 0), (a, 1)])
  }

  times = edges.map(_ => EdgeTime { clearing: 10, walking: 2 })
  timetable = sweep.plan_timetable(Network(2 + 2 * k, edges), times, entry: 2 + k, max_steps: 0)
  Console.print("{timetable.team_size} members, {timetable.moves.size} moves")
}
```

**The right answer** is a timetable for 6, in memory and time like those of `plan`. README.md warns
that a timetable can take gigabytes "like a plan", which does so because it lists every move, and
rule 8 in NOTES.md allows it the plan's memory too. But here the plan and the timetable are both
small, at two moves for each edge.

**What it did:** it returned a clean timetable, but each doubling of the network took four times the
memory. The default steps make no difference to that.

| `k` | Edges | Moves, in both | `plan` with 0 steps | `plan_timetable` with 0 steps |
|-|-|-|-|-|
| 8,000 | 39,998 | 79,988 | 0.02 s, 21 MB | 0.4 s, 281 MB |
| 16,000 | 79,998 | 159,988 | 0.04 s, 29 MB | 1.3 s, 1.1 GB |
| 32,000 | 159,998 | 319,988 | 0.08 s, 54 MB | 7 s, 4.3 GB |
| 64,000 | 319,998 | 639,988 | 0.2 s, 109 MB | 39 s, 17 GB |

These are worth trying on any fix:
- With `team_size: 8` the memory is modest, but the time still grows with the square. It took 20 s
  for `k` = 100,000, and 101 s for `k` = 200,000, which `plan_greedy` does in 0.8 s.
- A ring does it too. For each `i` below `k`, with `a` and `b` as above, the edges are (a, b),
  (b, b), (b, 3 + 2 * ((i + 2) % k)), (a, 0), (a, 1), and the entry is node 2. With `k` = 32,000 and 0
  steps, it took 12 GB to return 447,965 moves. With `k` = 50,000 I stopped it at 16 GB, where
  `plan_greedy` takes 92 MB.

It's rare. Among some thousands of large networks made of one repeated piece, ten stood out for
their time, memory or moves, and each had a junction with thousands of edges. No grid, town or tree
did.

### Known gaps that could hurt a user, for the owner to decide
README.md or NOTES.md names each of these, so they aren't counted as bugs. Unless it says otherwise,
the entry is node 0, and an edge takes 10 to clear and 2 to walk.

1. **A team that would do can be refused.** On the 10,000 pipes of tests/pipes.stet, entered at node
   6, `plan` asks for 10,001 members, and a timetable for 4 fails, naming 10,001. With 5,000 pipes it
   finds 4. The default steps ran out in 0.3 s, and a plan doesn't say that they did.
2. **One more member can make the job much longer,** which "now and then finishes later" doesn't
   convey. Take the edges (0, 1), (1, 2), (2, 3), (2, 4), which take 100 to clear or walk, and then
   (4, 0), (0, 2), (1, 4). A team of 4 finishes at 220, and one of 5 at 300. On a network of 297
   edges, 4 finished at 36,303 and 5 at 103,587, and the worst that I saw was five times as long.
3. **A member may take a slow edge when a quick detour is clear.** Take the edges (0, 1), (1, 2),
   (2, 3), (3, 4), (4, 5), (4, 6), (3, 7), (0, 4), where (3, 4) takes 1,000 to clear or walk. Member 2
   walks back along it from 1,010 to 2,010, though the way round takes 8. So the job takes 2,020,
   where the same team could do it in 1,028.
4. **The smaller team can cost gigabytes on a modest network.** On the pipes and ring of
   test/timetables.stet, with 24,161 edges, the default timetable has 64 million moves and takes
   5.9 GB. A greedy plan can grow with the square too: on a ring of 60,000 edges with one hub, it
   had 18 million moves, where the timetable for the same team had 138,000.
5. **A guard sets out late on the walk back,** against the ticket's wording, in half of my random
   networks. This is the open question in NOTES.md. In each one, the ticket's wording would leak.

### What else was tried
The calls were made from a built program, and the answers checked by a separate model in Python.
- 120,000 random networks of up to 80 nodes, with loops, repeated edges, tied and huge times, and
  teams from the smallest to a billion more. Each timetable was clean, had exact times, and was no
  later than the plan. Each walk back had the right routes, ties, waits and order.
- 30,000 random plans, for every leak and how far it spreads. The greedy team against the exact one
  on 20,000 trees, and rising steps on 1,000 networks.
- Times at the ends of Int, members, edges and nodes that don't exist, an empty network, and teams
  of 0 and 2^56 - 1.
- Time and memory on 28 shapes of up to 100,000 nodes, entered at different places and renumbered.
  `plan` took at most 5 s on those, and 2.7 s on networks at the limits of `is_small`.

## 2027-01-09, a second look at the same code
One more bug was found, in the time that `plan` takes. No wrong answer or panic was found.

### Bug: `plan`'s default steps take minutes on a large network that's numbered in no order
The network is a grid of 20 by 20 junctions, whose streets are each cut into `pieces` edges. Its
nodes and edges are shuffled, as they might be in an export from a database.

```stet
import random
import sweep { Network }

fn main() {
  pieces = 2_600
  var edges = List<(Int, Int)>(), count = 400
  for from in 0..400 {
    for to in [from + 1, from + 20] {
      if to >= 400 or (to == from + 1 and to % 20 == 0) { continue }
      var last = from
      for _ in 1..pieces {
        edges.push((last, count))
        last = count
        count += 1
      }

      edges.push((last, to))
    }
  }

  var names = List.filled_by(count, node => Int(node)), rng = random.new(1)
  rng.shuffle(edit names)
  rng.shuffle(edit edges)
  plan = sweep.plan(Network(count, edges.map(((a, b)) => (names[a], names[b]))), names[0])
  Console.print("{plan.team_size} members, {plan.moves.size} moves")
}
```

**The right answer** is a plan for 21, in seconds. README.md says that the default steps allow
"several seconds", and that `plan` can take "some seconds". Without the two shuffles, the same network
gets the same team in about that time.

**What it did:** it returned a clean plan for 21, after one to three minutes on the larger networks.
The machine's times varied between runs, so a range is given where a call was run more than once.

| `pieces` | Edges | Not shuffled | Shuffled | Shuffled, with 0 steps |
|-|-|-|-|-|
| 600 | 456,000 | 5 to 10 s | 31 to 65 s | 4 to 8 s |
| 1,300 | 988,000 | 11 s | 87 s | 14 s |
| 2,600 | 1,976,000 | 14 s | 100 to 157 s | 35 s |

These are worth trying on any fix:
- With 0 steps, that's the greedy search. It's also over README.md's "one to three seconds for half
  a million edges". Without the shuffles, the first row takes 1 to 2 s.
- A plain grid of 500 by 500 took 7 to 26 s in order, and 25 to 86 s shuffled. The search found
  nothing better than the greedy plan, which takes 1 to 2 s.
- On 120 junctions joined at random by 180 pipes of 2,000 edges each, `plan_exact` gave up after 6 s
  in order, and after 92 s shuffled.

### More known gaps that could hurt a user, for the owner to decide
NOTES.md names both, so they aren't counted as bugs.

1. **The ration on fetching members can make the job 25 times as long.** NOTES.md speaks of members
   "far away", but it also holds back those who are one edge from the work. The entry is node 0, and
   the edges are, in this order: (i, i + 1) for each i below 1,500; (i + 1, 1,501 + i) for the same
   i; (0, 3,001); and (3,001, 3,002 + j) for each j below 30. Those last 30 take 100,000 to clear.
   The rest take 10, and every edge takes 2 to walk.
   - A team of 200 finishes at 115,890, one of 1,000 at 2,901,198, and one of a billion at 2,900,370.
   - With the billion, two members clear all 30 slow edges between them, while all but 1,034 never
     leave the entry.
   - With the last 31 edges listed first, each of those teams finishes at 100,010.
2. **`needs_guard` says no where leaving leaks.** On the edges (0, 1), (0, 2), with a team of 1 at
   node 0, `needs_guard(0)` is false, and then walking edge 0 leaks. A caller who steers a crew by it
   could be misled, and README.md doesn't mention it.

### What else was tried
The calls were made from built programs, one of them in a separate project that used `stet add`.
- README.md's three examples print just what it shows, and the demo runs.
- 2,000 trees of 200 to 5,000 nodes, shuffled and entered anywhere, with a part that can't be reached.
  Each team, of up to 8, matched a separate formula for the smallest.
- 10,000 random timetables, half with the walk back. Multiplying the times by ten million only
  multiplied the finish. Turning the edges round and adding some that can't be reached changed
  neither the finish nor the number of moves. For the same team, searching could make the finish 2.5
  times what it is with 0 steps, which README.md allows.
- A search for the slowest network within the limits of `is_small` got to 6 s.
- 8,000 networks of one repeated piece, for a search that improves its team hundreds of times. With
  500,000 more edges on the way in, `plan_exact` gave up in 8 s on one of the worst. Plans for such
  networks can take over 20 GB, as README.md warns when a large team has far to go.
- The search took under 800 MB, with the network, on six more shapes of 300,000 to 500,000 edges.
