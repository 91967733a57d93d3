// Plans a search of some tunnels, and then shows what goes wrong with a plan that was made by hand.
//
//     gate --- hall --- well
//               |        |
//             cellar --- crypt --- vault
import sweep { Move, Network, Plan, Replay }

const rooms: List<Text> = ["gate", "hall", "well", "cellar", "crypt", "vault"]
const tunnels: List<(Int, Int)> = [(0, 1), (1, 2), (1, 3), (2, 4), (3, 4), (4, 5)]

// Prints each move, and who is standing guard while it's made.
fn print_plan(network: Network, plan: Plan) {
  var replay = Replay(network, plan.entry, plan.team_size)
  for move in plan.moves {
    _ = replay.step(move)
    var line = "  member {move.member} walks from the {rooms[move.from]} to the {rooms[move.to]}"
    for member in 0..plan.team_size {
      room = replay.position(member) else panic("the member is in the team")
      if member != move.member and replay.needs_guard(room) {
        line.add(", while {member} guards the {rooms[room]}")
      }
    }

    Console.print(line)
  }
}

fn tunnel_name(edge: Size) -> Text { "{rooms[tunnels[edge].0]}-{rooms[tunnels[edge].1]}" }

fn main() {
  network = Network(rooms.size, tunnels)
  plan = sweep.plan(network, 0)
  Console.print("A team of {plan.team_size} can clear the tunnels:")
  print_plan(network, plan)

  alone = Plan {
    entry: 0,
    team_size: 1,
    moves: [
      Move { member: 0, edge: 0, from: 0, to: 1 },
      Move { member: 0, edge: 1, from: 1, to: 2 },
    ],
  }

  if sweep.replay(network, alone).first_leak() is some(leak) {
    Console.print("Going in alone leaks at move {leak.move_index}, through the {rooms[leak.node]}.")
    Console.print("  lost again: {leak.edges.map(tunnel_name).join(", ")}")
  }
}
