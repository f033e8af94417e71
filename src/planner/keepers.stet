// Finds cuts that only close an item together, as when it leaks in several ways.
//
// Each thing and need can still be had if it keeps one entrance, and those never go in a circle. So
// the nodes are settled one at a time, each after a source of its own. If a settled source is
// closed to the player who skips the stage, the node keeps that one, and is closed by cutting its
// open ways.
//
// A node is settled after all of its sources where it can be, so this closes all that any cuts
// could without loss, with README.md's two limits. In a loop, it may have to guess which node to
// leave open. And a proposal only keeps everything obtainable, so it may make a stage wait. Those
// cuts are given up, and the next few proposals go around them, but may not find the best way to.
import ../pack { Pack, StageId }
import ./draft { Draft }
import ./duties
import ./entrances
import ./network { EdgeId, Network, NodeId, Reach }

// `can_keep` has the entrances that a player can count on. Nodes are settled in order of `tiers`.
pub type Choices { pub readonly can_keep: SideTable<EdgeId, Bool>, tiers: SideTable<NodeId, u32> }

pub fn Choices.of(pack: Pack, network: Network) -> Choices {
  reliable = reliable_reach(pack, network)
  can_keep = entrances.all(network, reliable)
  tiers = network.tiers(edge => {
    // An edge that can't be counted on still holds a node open, if it can't be cut.
    holds_open = edge.cut is none and not reliable.is_open[edge] and reliable.has(edge.source)
    can_keep[edge] or holds_open
  })

  Choices { can_keep, tiers }
}

// Goes along the edges that a player can count on. What can be had without item rewards has to stay
// that way, and anything else may rely on them.
fn reliable_reach(pack: Pack, network: Network) -> Reach {
  unrewarded = Reach.of(network, edge => not network.is_reward(pack, edge))
  Reach.of(network, edge => unrewarded.takes(network, edge) or not unrewarded.has(edge.target))
}

// In a large pack with loops, each proposal can run into a new way to hold up a stage.
const max_proposals = 5

// Returns whether it closed anything. It only cuts the basics if sparing them leaves an item early.
pub fn close(edit draft: Draft, stage: StageId, choices: Choices) -> Bool {
  var has_closed = false
  for spares_basics in [true, false] {
    var spared = Set<EdgeId>()
    if spares_basics {
      spared = basic_edges(draft.pack, draft.network, draft.reach_past(stage), stage)
    }

    for _ in 0..max_proposals {
      reach = draft.reach_past(stage)
      if not reach.has_early_item(draft.pack, draft.network, stage) { return has_closed }

      edges = propose(
        draft.network,
        choices,
        draft.is_cut,
        reach,
        node => draft.is_later(node, stage),
        edge => draft.network.edges[edge].cut is not none and not spared.has(edge),
      )

      // If some of that would hold up a stage, the next proposal spares a way to what it needs.
      outcome = draft.try_cuts(edges, stage)
      if outcome.has_closed { has_closed = true }
      if outcome.ways_back.is_empty() { break }
      spared.extend(outcome.ways_back)
    }
  }

  has_closed
}

// The quickest ways to the items that are due before the next stage, and what takes nothing. That
// takes in this stage's own items, which a plan may put off but would sooner not.
fn basic_edges(pack: Pack, network: Network, reach: Reach, stage: StageId) -> Set<EdgeId> {
  due = duties.due_before(pack, StageId(Int(stage) + 1))
  items = due.filter(node => node.part is :thing(thing) and thing.kind is :item and reach.has(node))
  var edges = Set.of(reach.ways_in(network, reach.route(network, items)))
  for node in reach.order {
    if node.edges_in.is_empty() { edges.extend(node.edges_out) }
  }

  edges
}

type State = unsettled | open | closed

// Of two nodes in a tier, the one with less to gain by waiting is settled first.
data Turn { tier: u32, hope: Int, node: Int }

Turn is Ordered

// Returns cuts that leave everything obtainable, with many that are needless. They may hold up a
// stage. `reach` is the skipping player's.
fn propose(
  network: Network,
  choices: Choices,
  is_cut: SideTable<EdgeId, Bool>,
  reach: Reach,
  is_early: fn(NodeId) -> Bool,
  may_cut: fn(EdgeId) -> Bool,
) -> List<EdgeId> {
  var can_keep = copy choices.can_keep
  for edge: EdgeId, _ in network.edges {
    if is_cut[edge] { can_keep[edge] = false }
  }

  var states = SideTable<NodeId, State>.filled(network.nodes, :unsettled)
  var awaited = SideTable<NodeId, Int>.new(), hopes = SideTable<NodeId, Int>.new()
  var turns = Heap<Turn>(), cuts = List<EdgeId>()
  for id: NodeId, node in network.nodes {
    // An early item is the worst one to leave open, and then a node with a way that's closed.
    has_closed_way = node.edges_in.any(edge => can_keep[edge] and not reach.takes(network, edge))
    hopes.push(1 + Int(has_closed_way) + 2 * Int(is_early(id)))
    awaited.push(node.edges_in.count(edge => can_keep[edge]))
    if node.part is :action(_) and node.edges_in.is_empty() {
      turns.push(Turn { tier: choices.tiers[id], hope: 0, node: Int(id) }, (a, b) => a < b)
    }
  }

  while turns.pop((a, b) => a < b) is some(turn) {
    node = NodeId(turn.node)
    if states[node] is not :unsettled { continue }

    leaks = node.edges_in.filter(edge => is_leak(network, reach, states, edge))
    has_keeper = node.edges_in.any(edge => {
      can_keep[edge]
        and states[edge.source] is not :unsettled
        and not is_leak(network, reach, states, edge)
    })

    is_closed = has_keeper
      and (node.part is :action(_)
        or leaks.all(edge => may_cut(edge) or states[edge.source] is :unsettled))
    states[node] = if is_closed { :closed } else { :open }
    if is_closed { cuts += leaks.filter(edge => may_cut(edge)) }

    for edge in node.edges_out {
      if not can_keep[edge] { continue }
      next = edge.target
      awaited[next] -= 1
      if next.part is :action(_) and awaited[next] > 0 { continue }

      is_decided =
        awaited[next] == 0 or not may_cut(edge) or not is_leak(network, reach, states, edge)
      hope = if is_decided { 0 } else { hopes[next] }
      turns.push(Turn { tier: choices.tiers[next], hope, node: Int(next) }, (a, b) => a < b)
    }
  }

  cuts
}

// The skipping player can take the edge, for all that's settled so far.
fn is_leak(network: Network, reach: Reach, states: SideTable<NodeId, State>, edge: EdgeId) -> Bool {
  reach.takes(network, edge) and states[edge.source] is not :closed
}
