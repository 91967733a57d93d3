import /tests/samples
import ./front { Crossing }
import ./times { EdgeTime }

// Everyone sets out long after a ring has been cleared. Its `slow` edges take a long time to walk.
// Returns the nodes of the quicker route, if there's one, for a walk along its first `length`
// edges.
fn way_round(size: Size, slow: [Size], length: Size) -> List<Size>? {
  network = Network(size, samples.ring(size))
  times = List.filled_by(size, edge => {
    EdgeTime { clearing: 10_000, walking: if slow.has(edge) { 10_000 } else { 1 } }
  })

  ring = List.filled_by(size, edge => Crossing { edge, from: edge, to: (edge + 1) % size })
  var openings = Openings(size, times), detours = Detours(network)
  for crossing in ring { _ = openings.add(crossing, 0) }

  route = try detours.quicker(ring[..length].map(crossing => crossing.as_step()), 10_000, openings)
  [route[0].from] + route.map(step => step.to)
}

test "a member doesn't walk up to a slow edge and back, to go round it" {
  expect way_round(7, slow: [2], length: 4) == [0, 6, 5, 4]
}

test "a member goes round two slow edges, though neither has a way round of its own" {
  expect way_round(7, slow: [0, 2], length: 4) == [0, 6, 5, 4]
}

test "a member keeps to a slow edge if the way round is no quicker" {
  expect way_round(7, slow: [0, 5], length: 1) is none
}

test "a search looks at a thousand links, and no more" {
  expect way_round(501, slow: [0], length: 1)?.size == 501
  expect way_round(502, slow: [0], length: 1) is none
}
