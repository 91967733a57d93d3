// Keeps track of where the members of a team are standing.

internal type Team {
  internal readonly size: Size,
  entry: Size,
  // Only the members who have moved are listed, so a plan that names a huge team costs nothing.
  moved: Map<Int, Size>,
  // How many members are at each node.
  internal readonly headcounts: List<Int>,
}
  claim @entry < @headcounts.size and every _, node in @moved { node < @headcounts.size }
  claim every node, count in @headcounts { count == headcount(@moved, @entry, @size, node) }

internal fn Team.new(size: Size, entry: Size, node_count: Size) -> Team {
  require entry < node_count
  claim result.size == size and result.headcounts.size == node_count
  claim every member in 0..size { result.position(member) == entry }

  var headcounts = List.filled(node_count, 0)
  headcounts[entry] = size
  Team { size, entry, moved: Map(), headcounts }
}

// Returns none if the team has no such member.
internal fn Team.position(self, member: Int) -> Size? {
  if 0 <= member < @size { @moved.get(member) else @entry } else { none }
}

// Whether no other member is at the same node.
internal fn Team.is_alone(self, member: Int) -> Bool {
  require 0 <= member < @size
  claim result
    == every other in 0..@size { other == member or @position(other) != @position(member) }

  node = @moved.get(member) else @entry
  proof alone_counts_one(@moved, @entry, @size, member)
  @headcounts[node] == 1
}

internal fn Team.move(edit self, member: Int, to: Size) {
  require 0 <= member < @size, to < @headcounts.size
  claim @size == old @size and @headcounts.size == old @headcounts.size
  claim every other in 0..@size {
    @position(other) == if other == member { some(to) } else { (old self).position(other) }
  }

  spec before = @moved
  from = @moved.get(member) else @entry
  @headcounts[from] -= 1
  @headcounts[to] += 1
  @moved[member] = to
  prove every node, count in @headcounts { count == headcount(@moved, @entry, @size, node) } by {
    one_member_moves(before, @moved, @entry, @size, member, node)
  }
}

// The rest is for the proofs, and is never compiled.

spec fn place(moved: Map<Int, Size>, entry: Int, member: Int) -> Int {
  moved.get(member) else entry
}

// How many of the members 0..size are at the node.
spec fn headcount(moved: Map<Int, Size>, entry: Int, size: Int, node: Int) -> Int {
  claim result >= 0
  claim (result == 0) == every member in 0..size { place(moved, entry, member) != node }

  if size <= 0 { return 0 }
  headcount(moved, entry, size - 1, node) + Int(place(moved, entry, size - 1) == node)
}

proof fn alone_counts_one(moved: Map<Int, Size>, entry: Int, size: Int, member: Int) {
  require 0 <= member < size

  spec node = place(moved, entry, member)
  claim (headcount(moved, entry, size, node) == 1)
    == every other in 0..size { other == member or place(moved, entry, other) != node }

  if member < size - 1 { alone_counts_one(moved, entry, size - 1, member) }
}

proof fn one_member_moves(
  before: Map<Int, Size>,
  after: Map<Int, Size>,
  entry: Int,
  size: Int,
  member: Int,
  node: Int,
) {
  require every other in 0..size { other == member or after.get(other) == before.get(other) }

  spec change = Int(place(after, entry, member) == node) - Int(place(before, entry, member) == node)
  claim headcount(after, entry, size, node)
    == headcount(before, entry, size, node) + if 0 <= member < size { change } else { 0 }

  if size > 0 {
    one_member_moves(before, after, entry, size - 1, member, node)
  }
}
