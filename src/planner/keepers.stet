// Finds cuts that only close an item together, as when it leaks in several ways.
//
// Each thing and need can still be had if it keeps one entrance, and those never go in a circle. So
// the nodes are settled one at a time, each after a source of its own. If a settled source is
// closed to the player who skips the stage, the node keeps that one, and is closed by cutting its
// open ways.
//
// Where nothing helps to obtain itself, a node is settled after all of its sources, so this closes
// all that any cuts could. In a loop, it may have to guess which node to leave open.
import ./entrances
import ./network { EdgeId, Network, NodeId, Reach }

pub type Choices { pub readonly can_keep: SideTable<EdgeId, Bool>, tiers: SideTable<NodeId, u32> }

// `reliable` goes along the edges that a player can count on.
pub fn Choices.of(network: Network, reliable: Reach) -> Choices {
  can_keep = entrances.all(network, reliable)
  tiers = network.tiers(edge => {
    // An edge that can't be counted on still holds a node open, if it can't be cut.
    holds_open = edge.cut is none and not reliable.is_open[edge] and reliable.has(edge.source)
    can_keep[edge] or holds_open
  })

  Choices { can_keep, tiers }
}

type State = unsettled | open | closed

// Of two nodes in a tier, the one with less to gain by waiting is settled first.
data Turn { tier: u32, hope: Int, node: Int }

Turn is Ordered

// Returns cuts that leave everything obtainable, with many that are needless. They may hold up a
// stage. `reach` is the skipping player's.
pub fn propose(
  network: Network,
  choices: Choices,
  is_cut: SideTable<EdgeId, Bool>,
  reach: Reach,
  is_early: fn(NodeId) -> Bool,
  may_cut: fn(EdgeId) -> Bool,
) -> List<EdgeId> {
  var can_keep = copy choices.can_keep
  for edge: EdgeId, _ in network.edges {
    if is_cut[edge] { can_keep[edge] = false }
  }

  var states = SideTable<NodeId, State>.filled(network.nodes, :unsettled)
  var awaited = SideTable<NodeId, Int>.new(), hopes = SideTable<NodeId, Int>.new()
  var turns = Heap<Turn>(), cuts = List<EdgeId>()
  for id: NodeId, node in network.nodes {
    // An early item is the worst one to leave open, and then a node with a way that's closed.
    has_closed_way = node.edges_in.any(edge => can_keep[edge] and not reach.takes(network, edge))
    hopes.push(1 + Int(has_closed_way) + 2 * Int(is_early(id)))
    awaited.push(node.edges_in.count(edge => can_keep[edge]))
    if node.part is :action(_) and node.edges_in.is_empty() {
      turns.push(Turn { tier: choices.tiers[id], hope: 0, node: Int(id) }, (a, b) => a < b)
    }
  }

  while turns.pop((a, b) => a < b) is some(turn) {
    node = NodeId(turn.node)
    if states[node] is not :unsettled { continue }

    leaks = node.edges_in.filter(edge => is_leak(network, reach, states, edge))
    has_keeper = node.edges_in.any(edge => {
      can_keep[edge]
        and states[edge.source] is not :unsettled
        and not is_leak(network, reach, states, edge)
    })

    is_closed = has_keeper
      and (node.part is :action(_)
        or leaks.all(edge => may_cut(edge) or states[edge.source] is :unsettled))
    states[node] = if is_closed { :closed } else { :open }
    if is_closed { cuts += leaks.filter(edge => may_cut(edge)) }

    for edge in node.edges_out {
      if not can_keep[edge] { continue }
      next = edge.target
      awaited[next] -= 1
      if next.part is :action(_) and awaited[next] > 0 { continue }

      is_decided =
        awaited[next] == 0 or not may_cut(edge) or not is_leak(network, reach, states, edge)
      hope = if is_decided { 0 } else { hopes[next] }
      turns.push(Turn { tier: choices.tiers[next], hope, node: Int(next) }, (a, b) => a < b)
    }
  }

  cuts
}

// The skipping player can take the edge, for all that's settled so far.
fn is_leak(network: Network, reach: Reach, states: SideTable<NodeId, State>, edge: EdgeId) -> Bool {
  reach.takes(network, edge) and states[edge.source] is not :closed
}
