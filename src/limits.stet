// The one way in which a planner may panic. No network that fits in today's memory gets here in a
// lifetime, but the proofs can't know that.

pub fn too_large() -> never { panic("the network is too large for the planner's counts") }

internal inline fn add_counts(a: Int, b: Int) -> Int { a.checked_add(b) else too_large() }

internal inline fn subtract_counts(a: Int, b: Int) -> Int { a.checked_sub(b) else too_large() }
