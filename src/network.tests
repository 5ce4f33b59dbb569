type SmallNode = Int where 0 <= it < 6

test "the answer satisfies every node's equation" (
  drawn: List<(SmallNode, SmallNode, u8)>,
  terms: [(u8, i8); 6],
) {
  edges = drawn.filter(((a, b, _)) => a != b)
  nodes = terms.map(((grounding, supply)) => Node {
    grounding: F64(grounding) + 0.5,
    supply: F64(supply),
  })

  network = Network.new(6, edges.map(((a, b, _)) => (Int(a), Int(b))))
  x = network.solve(nodes, edges.map(edge => F64(edge.2)))

  var sums = List.filled_by(6, n => nodes[n].grounding * x[n])
  for (a, b, weight) in edges {
    sums[a] += F64(weight) * (x[a] - x[b])
    sums[b] += F64(weight) * (x[b] - x[a])
  }

  for n, node in nodes { expect sums[n].is_near(node.supply, 1e-8) }
}

test "a tiny grounding isn't lost beside huge weights" {
  ring = Network.new(3, [(0, 1), (1, 2), (2, 0)])
  x = ring.solve(List.filled(3, Node { grounding: 1e-15, supply: 2e-15 }), [1e15, 1e15, 1e15])
  expect x.all(value => value.is_near(2.0, 1e-12))
}

test "a manifold with many branches needs no extra links" {
  expect Network.new(101, List.filled_by(100, branch => (0, branch + 1))).link_count == 100
}
