// Finds the edges by which a node could be had for the first time. Unpacking a block is a way to
// an ingot, but it isn't an entrance if every block is made of ingots.
import parallel
import ./network { EdgeId, Network, NodeId, Reach }

// Cutting all of `edges` puts the node out of reach, and cutting fewer doesn't.
pub data Entrances {
  node: NodeId,
  edges: List<EdgeId>,
  is_vital: Bool,  // One of the goals can't be had without the node.
}

// An edge from something that was had sooner is an entrance, with no need to search.
pub fn is_plain(network: Network, reach: Reach, edge: EdgeId) -> Bool {
  reach.takes(network, edge) and reach.place(edge.source) < reach.place(edge.target)
}

// Whether each edge is an entrance. Every edge to an action that's in reach is one.
pub fn all(network: Network, reach: Reach) -> SideTable<EdgeId, Bool> {
  var is_entrance = SideTable<EdgeId, Bool>.filled(network.edges, false)
  var to_search = List<NodeId>()
  tiers = network.tiers(edge => reach.takes(network, edge))
  for node in reach.order {
    // An edge that's in no loop can't need the node that it leads to.
    for edge in node.edges_in {
      is_entrance[edge] = is_plain(network, reach, edge)
        or (reach.takes(network, edge) and tiers[edge.source] < tiers[node])
    }

    if node.edges_in.any(edge => reach.takes(network, edge) and not is_entrance[edge]) {
      to_search.push(node)
    }
  }

  for found in find(network, reach, to_search, []) {
    for edge in found.edges { is_entrance[edge] = true }
  }

  is_entrance
}

// The nodes and the goals have to be in reach, and none can be an action.
pub fn find(network: Network, reach: Reach, nodes: [NodeId], goals: [NodeId]) -> List<Entrances> {
  parallel
    .map(nodes.chunks(64).list(), batch => find_at_once(network, reach, batch, goals))
    .join([])
}

fn find_at_once(
  network: Network,
  reach: Reach,
  batch: [NodeId],
  goals: [NodeId],
) -> List<Entrances> {
  had = had_without_each(network, reach, batch)
  var all_goals = ~u64(0), found = List<Entrances>()
  for goal in goals { all_goals &= had[goal] }
  for at, node in batch {
    bit = u64(1) << at
    edges = node.edges_in.filter(edge => reach.is_open[edge] and (had[edge.source] & bit) != 0)
    found.push(Entrances { node, edges, is_vital: (all_goals & bit) == 0 })
  }

  found
}

// Plays 64 times at once. A node has bit n if it can be had without the batch's nth node.
fn had_without_each(network: Network, reach: Reach, batch: [NodeId]) -> SideTable<NodeId, u64> {
  var had = SideTable<NodeId, u64>.filled(network.nodes, 0)
  var wanted = SideTable<NodeId, u64>.filled(network.nodes, 0)
  var left_out = copy wanted, stale = List<NodeId>()
  for at, node in batch { left_out[node] = u64(1) << at }

  // Nodes join in the order that they were reached, so most are only worked out once.
  for next in reach.order {
    wanted[next] = ~left_out[next]
    stale.push(next)
    while stale.pop() is some(node) {
      gained = arriving(network, reach, had, node) & wanted[node]
      if gained == 0 { continue }

      had[node] |= gained
      wanted[node] &= ~gained
      for edge in node.edges_out {
        if (gained & wanted[edge.target]) != 0 and reach.is_open[edge] { stale.push(edge.target) }
      }
    }
  }

  had
}

fn arriving(network: Network, reach: Reach, had: SideTable<NodeId, u64>, node: NodeId) -> u64 {
  var by_all = ~u64(0), by_any = u64(0)
  for edge in node.edges_in {
    bits = if reach.is_open[edge] { had[edge.source] } else { 0 }
    by_all &= bits
    by_any |= bits
  }

  if node.part is :action(_) { by_all } else { by_any }
}
