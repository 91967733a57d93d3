const slow = TimedMove { member: 0, edge: 1, from: 2, to: 3, start: 4, end: 50 }

test "a timetable finishes at its latest end, which needn't be its last move's" {
  quick = TimedMove { ..slow, member: 1, start: 5, end: 15 }
  expect Timetable { entry: 2, team_size: 2, moves: [slow, quick] }.finish() == 50
}

expect Timetable { entry: 0, team_size: 2, moves: [] }.finish() == 0
expect "{slow}" == "member 0 walks edge 1 from node 2 to node 3, from time 4 to 50"
