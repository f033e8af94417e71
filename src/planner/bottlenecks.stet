// Closes an early item at one node that it can't do without, by cutting the entrances to that node
// which a player who skips the stage can take. Any single cut that would close an item without loss
// is of this kind.
import ../pack { StageId }
import ./draft { Draft }
import ./entrances { Entrances }
import ./network { EdgeId, NodeId }

// Returns whether it closed anything. A node has to be left with one of the edges in `can_keep`.
pub fn close(edit draft: Draft, stage: StageId, can_keep: SideTable<EdgeId, Bool>) -> Bool {
  var has_closed = false
  for edges in find(draft, stage, can_keep) {
    if draft.try_cuts(edges, stage).has_closed { has_closed = true }
  }

  has_closed
}

// The edges that would close each bottleneck, with the last to be reached first.
fn find(draft: Draft, stage: StageId, can_keep: SideTable<EdgeId, Bool>) -> List<List<EdgeId>> {
  network = draft.network
  reach = draft.reach_past(stage)
  early = reach.order.filter(node => draft.is_later(node, stage))
  suspects = reach.route(network, early).filter(node => {
    edges_in = network.nodes[node].edges_in
    edges_in.any(edge => can_keep[edge] and not entrances.is_plain(network, reach, edge))
  })

  var closures = Map<NodeId, List<EdgeId>>()
  for Entrances { node, edges, is_vital } in entrances.find(network, reach, suspects, early) {
    has_spare = network.nodes[node].edges_in.any(edge => can_keep[edge] and not edges.has(edge))
    may_cut = edges.all(edge => network.edges[edge].cut is not none)
    if is_vital and has_spare and may_cut { closures[node] = edges }
  }

  retain_harmless(draft, edit closures)
  suspects.filter_map(node => closures.swap_remove(node))
}

// Leaves just the nodes that could each lose those edges, with no further loss.
fn retain_harmless(draft: Draft, edit closures: Map<NodeId, List<EdgeId>>) {
  network = draft.network
  for duty in draft.duties {
    if closures.is_empty() { return }

    reach = duty.reach(network, draft.is_cut)
    nodes = closures.keys().filter(node => reach.has(node))
    for Entrances { node, edges, is_vital } in entrances.find(network, reach, nodes, duty.goals) {
      if is_vital and edges.all(edge => closures[node].has(edge)) { _ = closures.swap_remove(node) }
    }
  }
}
