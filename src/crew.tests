import /tests/samples { usual }

// Node 0 leads along a line to node 100, which has the dead ends 101 to 399.
fn broom() -> Network {
  Network(400, List.filled_by(399, edge => (min(Int(edge), 100), edge + 1)))
}

// All of the broom is clear by time 10, and the ration is far overdrawn.
fn with_spent_ration(network: Network, times: [EdgeTime], team_size: Size) -> Crew {
  crossings = List.filled_by(399, edge => Crossing { edge, from: min(edge, 100), to: edge + 1 })
  var crew = Crew(network, times, Schedule { entry: 0, team_size, crossings }, team_size)
  for crossing in crossings { _ = crew.open(crossing, 0) }

  crew.ration.spend(1_000_000_000)
  crew
}

// Sends someone to a job whose guard could only start it very late.
fn Crew.member_sent_to(edit self, node: Size) -> Int {
  guard = Stay { member: 0, node, since: 1_000_000 }
  @choose(Job { node, ready: 100, clearing: 10 }, guard).origin.member
}

test "with the ration spent, a member still comes from the entry if that's within 32 edges" {
  (network, times) = (broom(), List.filled(399, usual))
  var crew = with_spent_ration(network, times, team_size: 9)
  expect crew.member_sent_to(32) == 1 and crew.member_sent_to(33) == 0
}

test "with the ration spent, a member still comes from the far side of a large junction" {
  (network, times) = (broom(), List.filled(399, usual))
  var crew = with_spent_ration(network, times, team_size: 3)
  crew.next_member = 3
  crew.release(Stay { member: 1, node: 1, since: 10 })
  crew.release(Stay { member: 2, node: 101, since: 20 })
  expect crew.member_sent_to(each(93..=100)) == 2 and crew.member_sent_to(100) == 0
}
