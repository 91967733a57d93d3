// How long each edge takes.
import ./network { Edge, Network }

pub const max_edge_time = 1_000_000_000

// The time to get along an edge while it's contaminated, and once it's clear. Any unit will do.
pub data EdgeTime { clearing: Int, walking: Int }

pub data WrongTimeCount { time_count: Size, edge_count: Size }

// The first edge whose times are out of range.
pub data BadTime { edge: Size }

WrongTimeCount is Shown {
  fn text(self) -> Text {
    "the network has {@edge_count.with_noun("edge", "edges")}, but times were given for "
      + "{@time_count}"
  }
}

BadTime is Shown {
  fn text(self) -> Text {
    "edge {@edge} needs a walking time of at least 1, and a clearing time from that up to "
      + max_edge_time.with_commas()
  }
}

pub fn check_times(network: Network, times: [EdgeTime]) fails WrongTimeCount | BadTime {
  claim succeeds == are_valid(network.edges, times)
  claim (fails WrongTimeCount) == (times.size != network.edges.size)
  claim if fails BadTime(e) { times.find_where(time => not is_in_range(time)) == e.edge }

  if times.size != network.edges.size {
    fail WrongTimeCount { time_count: times.size, edge_count: network.edges.size }
  }

  for edge, time in times {
    if not 1 <= time.walking <= time.clearing <= max_edge_time { fail BadTime { edge } }
  }
}

// The claims are written in terms of these definitions, which are never compiled.

spec fn is_in_range(time: EdgeTime) -> Bool { 1 <= time.walking <= time.clearing <= 1_000_000_000 }

pub spec fn are_valid(edges: [Edge], times: [EdgeTime]) -> Bool {
  times.size == edges.size and every time in times { is_in_range(time) }
}
