// Reads the memory that a script has taken.
import unix

// The most that the process has held so far. This never falls, so a script has to make its checks
// in the order of their limits.
pub fn peak_bytes() -> Int {
  :ok(_, _, bytes) = Process.resource_usage() else panic("the peak memory can't be read")
  bytes
}
