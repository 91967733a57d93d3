// The one way in which a planner may panic: the entry reaches more than 2^32 nodes, or a count of
// the work done outgrows its type. The claims allow any call of `too_large`, so add no other use.

pub fn too_large() -> never { panic("the network is too large for the planner's counts") }

internal inline fn add_counts(a: Int, b: Int) -> Int { a.checked_add(b) else too_large() }

internal inline fn subtract_counts(a: Int, b: Int) -> Int { a.checked_sub(b) else too_large() }
