// Solves the linear equations of a network, in which for each node n
//
//     grounding[n] * x[n] + (the sum of weight * (x[n] - x[m]) over its edges to each m) = supply[n]
//
// It removes the nodes one at a time, and joins each one's neighbors directly in its place (the
// star-mesh transform). That's Gaussian elimination with no subtraction among the weights, so it
// stays accurate with a wide tube beside a pinhole. An edge whose weight is 0 passes on exactly
// nothing. The order depends only on the network's shape, so it's planned once.

pub type Network {
  link_of_edge: List<Int>,  // Parallel edges share a link, and a removal may add links.
  link_count: Int,
  removals: List<Removal>,
}

type Removal { node: Int, arms: List<Arm>, bypasses: List<Bypass> }
type Arm { neighbor: Int, link: Int }

// A link that takes over from two arms of a removed node.
type Bypass { link: Int, first_arm: Int, second_arm: Int }

// A node's own part of its equation. The grounding has to be above zero.
pub data Node { grounding: F64, supply: F64 }

// Each edge has to join two different nodes.
pub fn Network.new(node_count: Int, edges: [(Int, Int)]) -> Network {
  var planner = Planner { links: List.filled(node_count, Map<Int, Int>()) }
  link_of_edge = edges.map(((a, b)) => planner.link(a, b))

  // Taking the node with the fewest neighbors first adds no link to a tree, and few to a ring.
  var left = List.filled_by(node_count, node => node), removals = List<Removal>()
  while left.find_min_by(node => planner.links[node].size) is some(at) {
    removals.push(planner.remove(left.remove(at)))
  }

  Network { link_of_edge, link_count: planner.link_count, removals }
}

pub fn Network.edge_count(self) -> Int { @link_of_edge.size }

// Returns x. The weights are in the order of the edges that the network was made with.
pub fn Network.solve(self, take nodes: List<Node>, edge_weights: [F64]) -> List<F64> {
  var weights = List.filled(@link_count, 0.0)
  for edge, link in @link_of_edge { weights[link] += edge_weights[edge] }

  var totals = List.filled(nodes.size, 0.0)
  for removal in @removals {
    removed = nodes[removal.node]
    total = removed.grounding + removal.arms.sum(arm => weights[arm.link])
    totals[removal.node] = total

    for arm in removal.arms {
      share = weights[arm.link] / total
      nodes[arm.neighbor].grounding += share * removed.grounding
      nodes[arm.neighbor].supply += share * removed.supply
    }

    for bypass in removal.bypasses {
      weights[bypass.link] += weights[bypass.first_arm] * weights[bypass.second_arm] / total
    }
  }

  var x = List.filled(nodes.size, 0.0)
  for removal in reverse @removals {
    pull = removal.arms.sum(arm => weights[arm.link] * x[arm.neighbor])
    x[removal.node] = (nodes[removal.node].supply + pull) / totals[removal.node]
  }

  x
}

// For each node that's left, `links` maps each neighbor to the link between them.
type Planner { links: List<Map<Int, Int>>, link_count: Int = 0 }

// Returns the link between two nodes, and adds one if they have none.
fn Planner.link(edit self, a: Int, b: Int) -> Int {
  if @links[a].get(b) is some(known) { return known }
  @links[a][b] = @link_count
  @links[b][a] = @link_count
  @link_count += 1
  @link_count - 1
}

fn Planner.remove(edit self, node: Int) -> Removal {
  arms = @links[node].map((neighbor, link) => Arm { neighbor, link })
  var bypasses = List<Bypass>()
  for at, arm in arms {
    _ = @links[arm.neighbor].swap_remove(node)
    for other in arms[..at] {
      link = @link(arm.neighbor, other.neighbor)
      bypasses.push(Bypass { link, first_arm: arm.link, second_arm: other.link })
    }
  }

  Removal { node, arms, bypasses }
}
