// Keeps track of where the members of a team are standing.

internal type Team {
  internal readonly size: Size,
  entry: Size,
  // Only the members who have moved are listed, so a plan that names a huge team costs nothing.
  moved: Map<Int, Size>,
  // How many members are at each node.
  internal readonly headcounts: List<Int>,
}

internal fn Team.new(size: Size, entry: Size, node_count: Size) -> Team {
  require entry < node_count

  var headcounts = List.filled(node_count, 0)
  headcounts[entry] = size
  Team { size, entry, moved: Map(), headcounts }
}

// Returns none if the team has no such member.
internal fn Team.position(self, member: Int) -> Size? {
  if 0 <= member < @size { @moved.get(member) else @entry } else { none }
}

// Moves a member. On the way, `while_walking` is given the headcounts, which leave that member out.
internal fn Team.walk<T: Owned>(
  edit self,
  member: Int,
  to: Size,
  while_walking: fn([Int]) -> T,
) -> T {
  from = @position(member) else panic("only a member of the team can walk")
  @headcounts[from] -= 1
  outcome = while_walking(@headcounts)
  @headcounts[to] += 1
  @moved[member] = to
  outcome
}
