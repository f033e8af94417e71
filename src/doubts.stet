// Finds what a plan might put off until a stage has been played. It's no use cutting a way to
// anything else, and in a deep pack that's nearly all of the way to an early item.
import ./network { NodeId, Network, Reach, node_of }
import ./pack { Pack, StageId }

// If cuts lose nothing, they only take nodes that are marked here from a player who skips the
// stage. Such a node can still be had, so it has a way from the stage, through nothing that has to
// stay.
pub fn may_be_put_off(pack: Pack, network: Network, stage: StageId) -> SideTable<NodeId, Bool> {
  reach = Reach.of(network, edge => network.may_take(pack, edge, stage))
  earlier = pack.things_before(stage).map(thing => node_of(pack, :thing(thing)))
  must_stay = needed_for(network, reach, earlier.filter(node => reach.has(node)))

  var may_wait = SideTable<NodeId, Bool>.filled(network.nodes, false)
  var due = network.edges_where(edge => not reach.is_open[edge])
  while due.pop() is some(edge) {
    node = edge.target
    if must_stay[node] or may_wait[node] { continue }

    may_wait[node] = true
    due.extend(node.edges_out)
  }

  may_wait
}

// The goals, and what they plainly can't do without. It looks no further where there's a choice.
fn needed_for(network: Network, reach: Reach, take goals: List<NodeId>) -> SideTable<NodeId, Bool> {
  var is_needed = SideTable<NodeId, Bool>.filled(network.nodes, false)
  while goals.pop() is some(node) {
    if is_needed[node] { continue }

    is_needed[node] = true
    ways = node.edges_in.filter(edge => reach.takes(network, edge))
    if ways.size == 1 or node.part is :action(_) { goals += ways.map(edge => edge.source) }
  }

  is_needed
}
