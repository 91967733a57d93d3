// Two branches from node 1, which hangs from node 0. Edge `n` leads up from node `n`.
fn forked() -> Tree {
  var tree = Tree(6, root: 0)
  for (node, above) in [(1, 0), (2, 1), (3, 2), (4, 1)] {
    tree.hang(node, Link { edge: node, to: above })
  }

  tree
}

fn edges_between(tree: Tree, start: Size, goal: Size, max_steps: Size?) -> List<Size>? {
  require tree.has(start), tree.has(goal)

  tree.route(start, goal, max_steps).map(route => route.map(step => step.edge))
}

test "a route may have as many steps as its limit, and no more" {
  expect edges_between(forked(), 3, 4, each(none, some(3))) == [3, 2, 4]
  expect edges_between(forked(), 3, 4, 2) is none
  expect edges_between(forked(), 3, 3, 0)?.size == 0
}

test "moving the root changes neither the nodes nor the routes" {
  var turned = forked()
  turned.move_root(3)
  expect turned.root == 3 and turned.has(0) and not turned.has(5)

  (start, goal) = (each(0..5), each(0..5))
  expect turned.route(start, goal) == forked().route(start, goal)
}
