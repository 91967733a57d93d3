# sweep

This package plans how a small team can clear every edge of a network, such as pipes to flush or
tunnels to search, when contamination creeps back through any node that's left unguarded. You give
it the network and an entry, and it returns the size of the team and their moves. It can also replay
anyone's plan and show where contamination returns, and make timetables in which the members work at
once.

## Planning a sweep
Add the package to a Stet project with `stet add PATH/TO/THIS/FOLDER local/sweep`. This program
plans a sweep, and then replays a plan in which one member goes in alone:

```stet
import local/sweep { Move, Network, Plan }

fn main() {
  // Nodes are numbered from 0, and an edge's number is its place in the list.
  network = Network(4, [(0, 1), (1, 2), (1, 3)])

  plan = sweep.plan(network, entry: 0)
  Console.print("a team of {plan.team_size}")
  for move in plan.moves { Console.print("{move}") }

  alone = Plan {
    entry: 0,
    team_size: 1,
    moves: [
      Move { member: 0, edge: 0, from: 0, to: 1 },
      Move { member: 0, edge: 1, from: 1, to: 2 },
    ],
  }

  report = sweep.replay(network, alone)
  if not report.is_clean() { Console.print("{report}") }
}
```
```text
a team of 2
member 0 walks edge 0 from node 0 to node 1
member 1 walks edge 0 from node 0 to node 1
member 1 walks edge 1 from node 1 to node 2
member 0 walks edge 2 from node 1 to node 3
move 1 leaks at node 1, into edges [1, 0]
```

`plan` always finds the smallest team for a network of up to 20 nodes and 200 edges. On a larger
one, it returns the best that it finds in [some seconds](#team-size-time-and-memory).

[demo/main.stet](demo/main.stet) is a longer example, which prints who guards what. In this folder,
`stet build demo/main.stet -o tmp/demo && tmp/demo` runs it.

### The rules
- Every edge starts out contaminated, and the whole team starts at the entry. Edges have no
  direction, and loops and repeated edges are allowed.
- In each move, one member walks the length of one edge, which clears it. The others guard the
  nodes where they stand. Members and moves are numbered from 0.
- A move *leaks* if it leaves a node empty while contamination touches that node from anywhere but
  straight ahead of the walker. Contamination then follows the walker, and spreads at once through
  every node where nobody stands. That counts even if nothing else was clear yet, so a path that's
  entered in its middle takes two members.
- A plan is *clean* if its moves are legal, none of them leaks, and it clears every edge that can be
  reached from the entry. A legal move takes one of the team along an edge from where they stand.

## Making a timetable
If you know how long each edge takes to clear, and to walk once it's clear, you can ask for a
timetable. A larger team usually finishes sooner, [but not always](#how-soon-a-timetable-finishes).

```stet
import local/sweep { EdgeTime, Network, TimedMove }

fn main() {
  network = Network(4, [(0, 1), (0, 2), (0, 3)])
  times = List.filled(3, EdgeTime { clearing: 10, walking: 2 })  // One for each edge.

  var timetable = sweep.plan_timetable(network, times, entry: 0)
  for move in timetable.moves { Console.print("{move}") }
  Console.print("{sweep.replay_timetable(network, times, timetable)}")

  three = sweep.plan_timetable(network, times, entry: 0, team_size: 3)
  Console.print("a team of 3 finishes at {three.finish()}")

  // In the crew's log, the guard didn't wait for the other member to come back.
  timetable.moves[2] = TimedMove { member: 0, edge: 1, from: 0, to: 2, start: 11, end: 21 }
  Console.print("{sweep.replay_timetable(network, times, timetable)}")
}
```
```text
member 1 walks edge 0 from node 0 to node 1, from time 0 to 10
member 1 walks edge 0 from node 1 to node 0, from time 10 to 12
member 1 walks edge 1 from node 0 to node 2, from time 12 to 22
member 0 walks edge 2 from node 0 to node 3, from time 12 to 22
every reachable edge is clear, nothing leaked, and the timetable finishes at 22
a team of 3 finishes at 10
move 2 leaks at time 11, at node 0, from edge 2
```

## What's proved, and what's only tested
It's proved that every returned plan is clean, that the exact search's team is the smallest, and
that both replays name the first move that leaks. A timetable is replayed before it's returned, so a
bad one would cause a panic, and it's only tested that this never happens. Time and memory are only
tested too, and so is how good a greedy team or a timetable is.
[The full list](#the-proofs-and-tests-in-full) is at the end.

## Calls
| Call | What it does |
|-|-|
| `Network(node_count, edges)` | Builds a network from pairs of nodes. |
| `plan(network, entry, max_steps)` | Plans for the smallest team that it finds within `max_steps`. A small network always gets the smallest team, whatever `max_steps` is. |
| `is_small(network, entry)` | Says whether the entry reaches at most 20 nodes and 200 edges. |
| `plan_exact(network, entry, max_steps)` | Finds the smallest team, or fails with `TooHard` after `max_steps`. The default is often enough well past 20 nodes. |
| `plan_greedy(network, entry)` | Plans quickly. The team is the smallest if the network is a tree, and may be larger otherwise. |
| `replay(network, plan)` | Returns a `Report`, with `is_clean()`, `first_leak()`, all the `leaks`, any `illegal_move`, and the reachable `dirty_edges` that are left. It carries on after a leak, and stops at an illegal move. |
| `Replay(network, entry, team_size)` | Replays by `step(move)`. Between moves, ask for `position(member)`, `is_clear(edge)` and `needs_guard(node)`. |
| `plan_timetable(network, times, entry, team_size, max_steps, walk_back)` | Makes a clean `Timetable` for your team, which defaults to the one that `plan` finds in the same steps. If yours is smaller, it fails with `TeamTooSmall`, which names that one. With `walk_back: true`, everyone also [walks back](#the-walk-back) to the entry. |
| `replay_timetable(network, times, timetable)` | Returns a `TimedReport`, with `is_clean()`. It's `:leaked` or `:illegal`, for the first such move, or else `:finished`, with the `finish` and the reachable `dirty_edges` that were never walked. |

`max_steps` limits the search for a smaller team, and defaults to a billion. A call fails with
`NoSuchNode` if the entry or an edge's end isn't a node. `is_clear` and `needs_guard` panic if
they're given an edge or a node that the network doesn't have.

## Limits and fine print

### Team size, time and memory
**A large network's team needn't be the smallest.** `plan` starts from the greedy plan, and improves
on it until no smaller team will do or its steps run out. It doesn't say which happened, so to learn
whether a team is the smallest, call `plan_exact`. More steps never give a larger team.

**So `TeamTooSmall` can refuse a team that would do,** if the search's steps ran out. Say that many
long pipes with dead ends run between the same two nodes, and the entry is partway along one. Four
members can sweep them. With 2,000 pipes, the greedy team is 2,001, and `plan` finds the 4. With
10,000, the default steps find nothing better than 10,001, and a timetable for 4 is refused. On
random networks of 20 nodes, greedy teams were only about a tenth larger than the smallest.

**The search can take some seconds,** even on a few dozen nodes, and up to a gigabyte. For a quick
answer, pass fewer steps. With `max_steps: 0`, a network that isn't small gets the greedy plan. A
tree is always quick. On half a million edges, numbered in any order,
[slow/search_time.stet](slow/search_time.stet) measured up to 4 seconds for the greedy search, and
up to 10 for the default steps, which should take about 15 at most.

A step is one look at an edge, or one byte that the search keeps. So the search takes at most a byte
for each step, besides what's in proportion to the network's size. Most looks count as two steps if
the entry reaches 200,000 edges, and three from 400,000.

**A plan or a timetable can take gigabytes,** since it lists every move. A greedy plan usually has
two to five for each edge. But `plan` takes a smaller team however far it has to walk, and on one
network of 24,000 edges that comes to 64 million moves. A large team that has far to go makes many
too.

Besides its search, `plan_timetable` takes time and memory roughly in proportion to the network, the
plan and its own moves. With no steps, a grid of 200 by 200 takes about a second for a team of 400.
Members who aren't needed stay at the entry and cost no memory, so the team can be huge.

### When a node needs a guard
`needs_guard` says yes where a clear edge meets a contaminated one, and also where a member stands
and two or more ends of contaminated edges meet. A loop has two ends. A guard may still leave by
their node's last contaminated edge, unless that's a loop.

### The rules of a timetable
Times are whole numbers in any unit, with 1 ≤ walking ≤ clearing ≤ 1,000,000,000. Both calls fail
with `WrongTimeCount` unless each edge has one `EdgeTime`, and with `BadTime` for the first edge
whose times are out of range.

- Everyone is at the entry at time 0, and moves are listed in order of start. A timetable finishes
  at its latest end, or at 0 if it has no moves.
- An edge is clear from the moment that someone first finishes walking it. A move needs the walking
  time if its edge is clear at its start, and else the clearing time. It may take longer.
- A member who's inside an edge guards neither end. Members may share an edge, and pass each other.
- An edge *threatens* each of its ends until it's clear, or someone sets out along it from that end.
  A loop threatens its node until it's clear.
- A move *leaks* if it leaves a node empty while an edge threatens that node.
- At any one moment, arrivals come first, and then departures in the order listed.
- A move is illegal if it has an `:untimed` fault, as a move in a plan can, or if it's
  `:out_of_order`, its member is `:still_walking`, or it's `:too_quick`.
- A timetable is *clean* if its moves are legal, none leaks, and it walks every reachable edge.

In a timetable from `plan_timetable`, each move takes just the time that it needs, and the same call
always gives the same moves.

### How soon a timetable finishes
**A timetable needn't be the shortest possible.** Its sweep never finishes later than `plan`'s plan
for the same steps would, walked one move at a time. With 10 to clear an edge and 2 to walk it, a
town of 957 edges takes 12,464 that way. Its smallest team of 4 takes about 11,000, a team of 8
about 3,000, and one of 16 about 1,400. On a rare network, working at once would take far too long
to work out, and you get the plan walked one move at a time.

**Now and then a larger team finishes later, and it can be much later.** Take the edges (0, 1),
(1, 2), (2, 3) and (2, 4), which take 100 to clear or walk, and then (4, 0), (0, 2) and (1, 4),
which take 10 to clear and 2 to walk. From node 0, a team of 4 finishes at 220, one of 5 at 300, and
one of 6 at 200. On small networks with a few very slow edges, one more member has doubled the time,
and the worst that has been seen on any network is five times as long. So if the finish matters, try
a few sizes of team.

A member goes round a slow edge when cleared edges offer a quicker way. Each search for one looks at
up to 1,000 ends of edges, nearest first, and can't go through or set out from a junction that has
more. Who goes is decided before that search, so it may not be whoever could get there soonest.

Fetching members from far away is rationed, if someone nearer could do the job later. The ration is
about a million moves, and 32 more for each edge, so on a long network part of a huge team may stay
behind. It never holds back those who are *near*. An edge that would have to wait is always offered
to:
- those who haven't left the entry, if that's within 32 cleared edges.
- whoever has been free longest of those within 8 edges, or else someone within 32 who has been free
  longer. These edges are counted along the ways by which the nodes were first reached.
- those who turn up in a search of the nearest 64 ends of cleared edges.

### The walk back
A timetable leaves each member where their last move ends, unless you ask for the walk back:

```stet
import local/sweep { EdgeTime, Network }

fn main() {
  network = Network(4, [(0, 1), (0, 2), (0, 3)])
  times = List.filled(3, EdgeTime { clearing: 10, walking: 2 })

  timetable = sweep.plan_timetable(network, times, entry: 0, walk_back: true)
  for move in timetable.moves[4..] { Console.print("{move}") }
  Console.print("everyone is out at {timetable.finish()}")
}
```
```text
member 0 walks edge 2 from node 3 to node 0, from time 22 to 24
member 1 walks edge 1 from node 2 to node 0, from time 22 to 24
everyone is out at 24
```

- The sweep's own moves, the team size and the failures are the same as without it.
- A member sets out when their last move of the sweep ends, unless they're at the entry.
- **A guard sets out later if leaving would leak,** as it would while someone else is still clearing
  an edge towards their node. One member stays there, until the node is no longer threatened or
  those who are still at work will guard it for as long as it is.
- They take the route with the least walking time in all, and on a tie the lowest edge at each node.
  They wait beside any edge of it that isn't clear yet, so each move takes just its walking time.
- Among moves with the same start, the sweep's come first, and then the moves back, lowest member
  first.
- The finish includes the walk back, so it can be later than the plan's.

`replay_timetable` doesn't mind where the members end, so a log without a walk back can be clean.

### The proofs and tests in full
**These are proved of `plan`, `plan_exact` and `plan_greedy`:**
- A returned plan is clean.
- No clean plan has a smaller team than one from `plan_exact`, or from `plan` on a small network.
- `plan` returns the greedy plan, or else one for a smaller team. Unless the network is small or a
  tree, it returns what `plan_exact` does for the same steps, or has the team that `TooHard` names.
- Every call ends. It fails only with `TooHard` from `plan_exact`, or if the entry isn't a node. It
  can only panic if the entry reaches more than 2^32 nodes, or if a count of its work overflows.

**These are proved of `replay` and `replay_timetable`:**
- They end, never panic, and fail only for bad times or an entry that isn't a node.
- They call a plan or a timetable clean if, and only if, it is.
- They name the first move that leaks and its node, and name none if no move leaks. A timed leak
  also has its time, and just the edges that threaten the node, lowest first.
- `replay` stops at the first illegal move, and `replay_timetable` at that or the first leak. They
  stop nowhere else, and a timetable that gets to its end is given the right finish.
- `dirty_edges` has only reachable edges, lowest first and none twice. If nothing leaked, it has
  exactly those that weren't walked.

**These are proved of `plan_timetable`:**
- Every call ends. It fails only for bad times, an entry that isn't a node, or a team that's smaller
  than `plan`'s for the same steps, which `TeamTooSmall` names.
- A timetable has your entry and team size, or `plan`'s team if you gave none.
- Without the walk back, it finishes no later than `plan`'s plan would, walked one move at a time.
- With it, every member ends at the entry, and the sweep keeps its moves and their order.

That a timetable is clean, with any walk back, is **checked on every call.**

**These are proved of the rules themselves:**
- No legal move leaks from a node where `needs_guard` says no.
- In a clean plan, someone always stands wherever a clear edge meets a contaminated one, and each
  move starts at the entry or at a clear edge.
- Until a timed move leaks or is illegal, someone always stands wherever a clear edge meets one that
  threatens the node. If a legal move starts after all the earlier ones have ended, it leaks just
  when it would without times.

The claims use the definitions in [src/rules.stet](src/rules.stet) and
[src/timed_rules.stet](src/timed_rules.stet). The proofs rely on the claims of Stet's own libraries,
and suppose that memory doesn't run out. `stet doc FILE --code` prints the code without them.

**The rest is only tested:**
- Scripts in test/ and slow/ set limits on the time and memory of the search and of timetables. They
  print the greedy search's times, but set no limit on them.
- Tests of the planners check that more steps never give a larger team, that the exact search gives
  up only when its steps are spent, and that the greedy team is the smallest on trees. They also
  cover where `is_small` says no, the greedy team on other shapes, and how many moves a plan has.
- A slow model checks how far a leak spreads, the later leaks, and what a `Replay` shows between
  moves. Another checks the time of each timed move, the ways round slow edges on small networks,
  and the routes, times and order of the moves back.
- Tests of timetables check that none panics, how soon a larger team finishes, who stays behind,
  that the ration doesn't hold back those who are near, and that a call is repeatable.
- Tests also check which fault an illegal move is given, and the wording of the messages.
