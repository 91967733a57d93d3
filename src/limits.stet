// The one way in which a planner may panic: the entry reaches more than 2^32 nodes, or a count of
// the work done outgrows its type.

pub type Excess = nodes(Size) | count(i128)

// The claims allow any call of this, so each call has to prove that its number really is too large.
pub fn too_large(excess: Excess) -> never {
  proved require match excess {
    :nodes(reached) => reached > 1 << 32
    :count(count) => not -(1 << 56) <= count <= 1 << 56
  }

  panic("the network is too large for the planner: {excess}")
}

internal inline fn add_counts(a: Int, b: Int) -> Int {
  a.checked_add(b) else too_large(:count(i128(a) + b))
}
