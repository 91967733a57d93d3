# sweep

Plans how a small team can clear every edge of a network, such as pipes to flush or tunnels to
search, when contamination creeps back through any node that's left unguarded. It can also replay
anyone's plan, and show where contamination returns. Given the time that each edge takes, it makes
and checks [timetables](#timetables), in which the members work at once.

Add it to a Stet project with `stet add PATH/TO/THIS/FOLDER local/sweep`, and then:

```stet
import local/sweep { Move, Network, Plan }

fn main() {
  // Nodes are numbered from 0, and an edge's number is its place in the list.
  network = Network(4, [(0, 1), (1, 2), (1, 3)])

  plan = sweep.plan(network, entry: 0)
  Console.print("a team of {plan.team_size}")
  for move in plan.moves { Console.print("{move}") }

  alone = Plan {
    entry: 0,
    team_size: 1,
    moves: [
      Move { member: 0, edge: 0, from: 0, to: 1 },
      Move { member: 0, edge: 1, from: 1, to: 2 },
    ],
  }

  report = sweep.replay(network, alone)
  if not report.is_clean() { Console.print("{report}") }
}
```
```text
a team of 2
member 0 walks edge 0 from node 0 to node 1
member 1 walks edge 0 from node 0 to node 1
member 1 walks edge 1 from node 1 to node 2
member 0 walks edge 2 from node 1 to node 3
move 1 leaks at node 1, into edges [1, 0]
```

[demo/main.stet](demo/main.stet) is a longer example, which names its rooms and prints who guards
what. `stet build demo/main.stet -o tmp/demo && tmp/demo` runs it.

## The rules of a sweep
- Every edge starts out contaminated, and the whole team starts at the entry. Edges have no
  direction. Loops and repeated edges are allowed.
- In each move, one member walks the length of one edge, which clears it. The others guard the
  nodes where they stand. Members and moves are numbered from 0.
- A move *leaks* if it leaves a node empty while contamination touches that node from anywhere but
  straight ahead of the walker. Contamination then follows the walker, and spreads at once through
  every node where nobody stands. That counts even if nothing else was clear yet, so a path that's
  entered in its middle takes two members.
- The replay of a plan carries on after a leak, and stops at an illegal move. A plan that leaked
  isn't clean, even if it goes on to clear everything.

## Calls
| Call | What it does |
|-|-|
| `Network(node_count, edges)` | Builds a network from pairs of nodes. |
| `plan(network, entry, max_steps)` | Plans for the smallest team that it finds within `max_steps`, which has the same meaning and default as in `plan_exact`. That can take some seconds. If it finds no team smaller than the greedy one, it returns the greedy plan. A small network always gets the smallest team, whatever `max_steps` is. |
| `is_small(network, entry)` | Says whether the entry reaches at most 20 nodes and 200 edges. |
| `plan_exact(network, entry, max_steps)` | Finds the smallest team, or fails with `TooHard` after `max_steps`. The default takes [up to about 15 seconds](#team-size-and-time), and is often enough well past 20 nodes. The search takes at most a byte of memory for each step, besides what's in proportion to the network's size. |
| `plan_greedy(network, entry)` | Plans quickly. The team is the smallest if the network is a tree, and may be larger otherwise. |
| `replay(network, plan)` | Returns a `Report`, with `is_clean()`, `first_leak()`, all the `leaks`, any `illegal_move`, and the reachable `dirty_edges` that are left. |
| `Replay(network, entry, team_size)` | Replays by `step(move)`. Between moves, ask for `position(member)`, `is_clear(edge)` and `needs_guard(node)`. |
| `plan_timetable(network, times, entry, team_size, max_steps, walk_back)` | Makes a clean `Timetable` for your team. `max_steps` is as in `plan`, and the team defaults to the one that `plan` finds. If yours is smaller, it fails with `TeamTooSmall`, which names that one. With `walk_back: true`, everyone also [walks back](#the-walk-back) to the entry. |
| `replay_timetable(network, times, timetable)` | Returns a `TimedReport`, with `is_clean()`. It's `:leaked` or `:illegal`, for the first such move, or else `:finished`, with the `finish` and the reachable `dirty_edges` that were never walked. |

A call fails with `NoSuchNode` if the entry or an edge's end isn't a node. `is_clear` and
`needs_guard` panic if they're given an edge or a node that the network doesn't have.

A node *needs a guard* where a clear edge meets a contaminated one, and also where a member stands
and two or more ends of contaminated edges meet. A loop has two ends. If a member's node needs no
guard, no legal move from it leaks. If it needs one, its guard may still leave by its last
contaminated edge, unless that's a loop.

## Team size and time
**A large network's team needn't be the smallest.** `plan` starts from the greedy team, and improves
on it until no smaller one will do or its steps run out. More steps never give a larger team. To
learn whether a team is the smallest, call `plan_exact`, which fails if it can't tell.

**`plan` can take some seconds,** even on a network of a few dozen nodes, and its search can take up
to a gigabyte. For a quick answer, pass fewer steps. With `max_steps: 0`, a network that isn't small
gets the greedy plan, and `plan_greedy` gives that for any network. A tree is always quick, since
its greedy team is already the smallest.

These times were measured on about half a million edges, by
[slow/search_time.stet](slow/search_time.stet). A shuffled network has its nodes and edges in no
order, as in an export from a database. The ranges are from several runs on a busy machine.

| Network | Greedy, in order | Greedy, shuffled | Default steps, in order | Default steps, shuffled |
|-|-|-|-|-|
| 20 by 20 junctions, with streets of 600 edges | 1 to 2 s | 1 to 2 s | 2 to 4 s | 3 to 6 s |
| A grid of 500 by 500 | 1 s | 1 to 2 s | 4 to 10 s | 7 to 10 s |
| Twelve other shapes | 0.5 to 3 s | 1 to 4 s | 0.5 to 4 s | 1 to 8 s |

A step of the search is one look at an edge, or one byte that it keeps. Looks are slower on a large
network, so most count as two steps if the entry reaches 200,000 edges, and three from 400,000.

The greedy search usually makes two to five moves for each edge. On random networks of 20 nodes, its
teams were about a tenth larger than the smallest. On some shapes they're far larger, and grow with
the network. If 2,000 long pipes with dead ends run between the same two nodes, and the entry is
partway along one, the greedy team can be 2,001 where `plan` finds 4. With 10,000 such pipes, the
default steps find nothing better.

A plan lists every move, so it can take gigabytes if a large team has to go far from the entry, or
if a small one has to walk back and forth. `plan` takes a smaller team however far it has to walk.

## Timetables
```stet
import local/sweep { EdgeTime, Network, TimedMove }

fn main() {
  network = Network(4, [(0, 1), (0, 2), (0, 3)])
  times = List.filled(3, EdgeTime { clearing: 10, walking: 2 })  // One for each edge.

  var timetable = sweep.plan_timetable(network, times, entry: 0)
  for move in timetable.moves { Console.print("{move}") }
  Console.print("{sweep.replay_timetable(network, times, timetable)}")

  three = sweep.plan_timetable(network, times, entry: 0, team_size: 3)
  Console.print("a team of 3 finishes at {three.finish()}")

  // In the crew's log, the guard didn't wait for the other member to come back.
  timetable.moves[2] = TimedMove { member: 0, edge: 1, from: 0, to: 2, start: 11, end: 21 }
  Console.print("{sweep.replay_timetable(network, times, timetable)}")
}
```
```text
member 1 walks edge 0 from node 0 to node 1, from time 0 to 10
member 1 walks edge 0 from node 1 to node 0, from time 10 to 12
member 1 walks edge 1 from node 0 to node 2, from time 12 to 22
member 0 walks edge 2 from node 0 to node 3, from time 12 to 22
every reachable edge is clear, nothing leaked, and the timetable finishes at 22
a team of 3 finishes at 10
move 2 leaks at time 11, at node 0, from edge 2
```

Times are whole numbers in any unit, with 1 ≤ walking ≤ clearing ≤ 1,000,000,000. Both calls fail
with `WrongTimeCount` unless each edge has one `EdgeTime`, and with `BadTime` for the first edge
whose times are out of range.

- Everyone is at the entry at time 0, and moves are listed in order of start. A timetable finishes
  at its latest end, or at 0 if it has no moves.
- An edge is clear from the moment that someone first finishes walking it. A move needs the walking
  time if its edge is clear at its start, and else the clearing time. It may take longer.
- A member who's inside an edge guards neither end. Members may share an edge, and pass each other.
- An edge *threatens* each of its ends until it's clear, or someone sets out along it from that end.
  A loop threatens its node until it's clear.
- A move *leaks* if it leaves a node empty while an edge threatens that node.
- At any one moment, arrivals come first, and then departures in the order listed.
- A move is illegal if it has an `:untimed` fault, as a move in a plan can, or if it's
  `:out_of_order`, its member is `:still_walking`, or it's `:too_quick`.

**A timetable needn't be the shortest possible.** Its sweep never finishes later than `plan`'s plan
for the same steps would, walked one move at a time. Members beyond the smallest team are used to
finish sooner, though now and then a larger team finishes later than a smaller one. With 10 to clear
an edge and 2 to walk it, a town of 957 edges takes 12,464 one move at a time. Its smallest team of 4
takes about 11,000, a team of 8 about 3,000, and one of 16 about 1,400.

**Fetching members from far away is rationed,** if someone nearer could do the job later. The ration
is about a million moves, and 32 more for each edge. So on a long network, part of a huge team may
stay behind although it could have helped. **It never holds back those who are near.** However much
has been spent, an edge that would have to wait is offered to:
- those who haven't left the entry, if that's within 32 cleared edges.
- whoever has been free longest of those within 8 edges, or else someone within 32 who has been free
  longer. These edges are counted along the ways by which the nodes were first reached.
- those who turn up in a search of the nearest 64 ends of cleared edges.

**A member goes round a slow edge** when that's quicker, over edges that have been cleared. Each
search for a way round looks at up to 1,000 ends of edges, nearest first, and can't go through or
set out from a junction that has more. Who goes is decided before that search, so it may not be
whoever could get there soonest.

Members who aren't needed stay at the entry and cost no memory, so the team can be huge. Each move
takes just the time that it needs, and the same call always gives the same timetable.

`plan_timetable` searches as `plan` does, so pass fewer steps for a quick answer. With none, a grid
of 200 by 200 takes about a second for a team of 400, and has a million moves. Besides the search,
its time and memory are roughly in proportion to the network, the plan and its own moves. So like a
plan, a timetable of many millions of moves can take gigabytes. On a rare network, working at once
would take far longer than that to work out, and you get the plan walked one move at a time.

### The walk back
A timetable leaves each member where their last move ends, unless you ask for the walk back:
```stet
import local/sweep { EdgeTime, Network }

fn main() {
  network = Network(4, [(0, 1), (0, 2), (0, 3)])
  times = List.filled(3, EdgeTime { clearing: 10, walking: 2 })

  timetable = sweep.plan_timetable(network, times, entry: 0, walk_back: true)
  for move in timetable.moves[4..] { Console.print("{move}") }
  Console.print("everyone is out at {timetable.finish()}")
}
```
```text
member 0 walks edge 2 from node 3 to node 0, from time 22 to 24
member 1 walks edge 1 from node 2 to node 0, from time 22 to 24
everyone is out at 24
```

- The sweep's own moves, the team size and the failures are the same as without it.
- A member sets out when their last move of the sweep ends, unless they're at the entry.
- **A guard sets out later if leaving would leak,** as it would while someone else is still clearing
  an edge towards their node. One member stays there, until the node is no longer threatened or
  those who are still at work will guard it for as long as it is.
- They take the route with the least walking time in all, and on a tie the lowest edge at each node.
  They wait beside any edge of it that isn't clear yet, so each move takes just its walking time.
- Among moves with the same start, the sweep's come first, and then the moves back, lowest member
  first.
- The finish includes the walk back, so it can be later than the plan's.

`replay_timetable` doesn't mind where the members end, so a log without a walk back can be clean.

## How sure it is
**Proved of `plan`, `plan_exact` and `plan_greedy`,** for every network, entry and number of steps:
- A returned plan clears every edge that can be reached, never leaks, and moves only its own team's
  members, each along an edge from where they stand.
- No plan that keeps those rules has a smaller team than one from `plan_exact`. The same is true of
  `plan` whenever `is_small` says yes, as it does for any network of up to 20 nodes and 200 edges.
- `plan` returns just what `plan_greedy` does, or else a plan for a smaller team.
- On a network that's neither small nor a tree, `plan` returns just what `plan_exact` does for the
  same steps. If that gives up, `plan` has the team that its `TooHard` names.
- `plan` and `plan_greedy` fail only if the entry isn't a node. `plan_exact` can also give up with
  `TooHard`.
- Every call ends. It can only panic if the entry reaches more than 2^32 nodes, or if a count of its
  work, such as the search's steps, overflows ([src/limits.stet](src/limits.stet)).

**Proved of `replay`,** for every network and plan:
- It ends, never panics, and fails only if the entry isn't a node.
- It names the first move that leaks and the node where it does, and names none if no move leaks.
  It stops at the first illegal move, and only there.
- It calls a plan clean if, and only if, each move takes one of the team along an edge from where
  they stand, no move leaks, and every edge that can be reached from the entry is walked.
- `dirty_edges` has only edges that can be reached, lowest first and none twice. If nothing leaked,
  it has exactly those of them that weren't walked.

**Proved of a `Replay`:** no legal move leaks from a node that `needs_guard` says needs none.

**Proved of any clean plan:** someone always stands wherever a cleared edge meets a contaminated
one, and each move starts at the entry or at an edge that's already clear.

**Proved of `plan_timetable`:**
- Every call ends. It fails only for bad times, an entry that isn't a node, or a team that's smaller
  than `plan`'s for the same steps. `TeamTooSmall` names that team.
- A returned timetable has your entry and team size, or `plan`'s team if you gave none.
- Without the walk back, it finishes no later than `plan`'s plan would, walked one move at a time.
- With the walk back, every member ends at the entry. The timetable has each move that it would have
  without the walk back, unchanged and in the same order.

**Checked on every call of `plan_timetable`:** the timetable clears every reachable edge, with legal
moves by your team alone, and never leaks. That includes any walk back. The call replays it, and would
panic rather than return one that isn't clean. That it never does panic is only tested.

**Proved of `replay_timetable`,** for every network, times and timetable:
- It ends, never panics, and fails only for bad times or an entry that isn't a node.
- It stops at the first move that leaks or is illegal, and only there, and says which of the two it
  is. For a leak, it gives the time, the node, and just the edges that threaten it, lowest first.
- If it doesn't stop, it gives the finish, and just the reachable edges that were never walked,
  lowest first.
- It calls a timetable clean if, and only if, every move is legal, none leaks, and every edge that
  can be reached is walked.

**Proved of any timetable:** until a move leaks or is illegal, someone always stands wherever a clear
edge meets one that threatens the node. If a legal move starts after all the earlier ones have ended,
it leaks if, and only if, it would in a plan without times.

[src/rules.stet](src/rules.stet) and [src/timed_rules.stet](src/timed_rules.stet) have the
definitions that those claims use. The proofs rely on the claims of Stet's own libraries, and
suppose that memory doesn't run out. They don't say how much time or memory a call takes. To read the
code without them, run `stet doc FILE --code`.

**Only tested:**
- That the greedy search is quick. Scripts print its times on large networks, but set no limit on
  them. They do set one for the default steps on half a million edges, in order and shuffled.
- That the exact search gives up only when its steps are spent, and that the default is enough for
  sample networks, including some at both limits of `is_small`.
- That more steps never give `plan` a larger team, and that with none it returns the greedy plan for
  a network that isn't small.
- That `max_steps` limits the search's memory. A script measures that on two shapes of network.
  Another checks that `plan` takes no memory for the moves of a greedy plan that it improves on.
- That `plan` tells trees from other networks, and doesn't search a large one.
- That the greedy team is the smallest on trees, so that `plan_exact` can't beat `plan` there.
- How large the greedy team is on other shapes, and how many moves a plan has.
- That `is_small` leaves out what can't be reached, and says no above its limits.
- How far a leak spreads, the leaks after the first, which edges are left contaminated after a
  leak, and what else a `Replay` shows between moves. These are compared with a slow model.
- That each move of a returned timetable takes just the time that it needs, how soon a larger team
  finishes, that the members who aren't needed stay behind, and that a call is repeatable.
- The routes, times and order of the moves back, that those who end at the entry get none, and that
  a guard stays behind no longer than it takes to prevent a leak. These are compared with a slow
  model.
- That no move takes a clear edge when a quicker way is clear, on networks too small to reach the
  search's limit. That's compared with a slow model.
- That the ration doesn't hold back members who are near the work.
- The time and memory that `plan_timetable` takes, and how many moves a huge team makes. Scripts set
  limits on those for a few shapes of network, and
  [slow/timetable_cost.stet](slow/timetable_cost.stet) on the first two for hundreds more.
- Which fault an illegal move is given, and the wording of the messages.
