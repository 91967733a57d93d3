// A network whose smallest team is known, but takes a long search to find.

pub data Haystack { node_count: Size, edges: List<(Int, Int)>, entry: Int }

// The entry leads to a side room, and through `decoys` nodes to a hall. Both rooms have an edge
// between every two of their nodes, so each takes a member for every node. The hall takes the whole
// team, and the side room all but the entry's guard.
//
// So the side room has to come first. Any decoy that's entered before it ties up a guard, but the
// search only learns that by trying the decoys in every combination.
pub fn Haystack.new(team_size: Size, decoys: Size) -> Haystack {
  require team_size >= 5

  (side_room, hall, first_decoy) = (1, team_size, 2 * team_size)
  var edges: List<(Int, Int)> = [(0, side_room)]
  for (start, end) in [(side_room, hall), (hall, first_decoy)] {
    for b in start..end {
      for a in start..b { edges.push((a, b)) }
    }
  }

  for decoy in first_decoy..first_decoy + decoys {
    edges.extend([(0, decoy), (decoy, hall), (decoy, hall + 1)])
  }

  Haystack { node_count: first_decoy + decoys, edges, entry: 0 }
}

// The same network with its nodes numbered from the other end. Whichever end a search starts from,
// one of the two has it try the side room last.
pub fn Haystack.mirrored(self) -> Haystack {
  last = @node_count - 1
  edges = @edges.map(((a, b)) => (last - a, last - b))
  Haystack { node_count: @node_count, edges, entry: last - @entry }
}
