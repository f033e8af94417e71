// What a plan has to leave within reach, and so what it might put off, in the network's terms.
import bitset { BitSet }
import ../pack { Pack, StageId }
import ./network { EdgeId, Network, NodeId, Reach, node_of }

// A player who never takes the edges in `shut` gets to all of `goals`, and still has to after the
// cuts.
pub type Duty { shut: BitSet, pub readonly goals: List<NodeId> }

// The earlier stages' quests and named items, which a plan can't make wait for this stage.
pub fn due_before(pack: Pack, stage: StageId) -> List<NodeId> {
  pack.things_before(stage).map(thing => node_of(pack, :thing(thing)))
}

// A player who skips nothing keeps everything, and one who skips a stage keeps what's due before
// it. That goes with item rewards, and without them.
pub fn all(pack: Pack, network: Network) -> List<Duty> {
  rewards = network.edges_where(edge => network.is_reward(pack, edge))
  everything = network.nodes_where(node => node.part is not :action(_))
  var duties = Duty.each(network, [], rewards, everything)
  for stage in pack.skippable_stages() {
    shut = network.edges_where(edge => not network.may_take(pack, edge, stage))
    earlier = due_before(pack, stage)
    if not earlier.is_empty() { duties += Duty.each(network, shut, rewards, earlier) }
  }

  duties
}

fn Duty.each(network: Network, shut: [EdgeId], rewards: [EdgeId], wanted: [NodeId]) -> List<Duty> {
  var duties: List<Duty> = [Duty.of(network, shut, wanted)]
  if not rewards.is_empty() { duties.push(Duty.of(network, shut + rewards, wanted)) }
  duties
}

fn Duty.of(network: Network, edges: [EdgeId], wanted: [NodeId]) -> Duty {
  shut = BitSet.of(edges.map(edge => Size(Int(edge))))
  reach = Reach.of(network, edge => not shut.has(Int(edge)))
  Duty { shut, goals: wanted.filter(node => reach.has(node)) }
}

pub fn Duty.reach(self, network: Network, is_cut: SideTable<EdgeId, Bool>) -> Reach {
  Reach.of(network, edge => not is_cut[edge] and not @shut.has(Int(edge)))
}

// Returns no edges if the cuts leave all of the goals in reach. Otherwise it returns a way back to
// those that are lost, by putting back `latest` in order. The other cuts have to lose nothing.
pub fn Duty.way_back(
  self,
  network: Network,
  is_cut: SideTable<EdgeId, Bool>,
  latest: [EdgeId],
) -> List<EdgeId> {
  var reach = @reach(network, is_cut)
  lost = @goals.filter(goal => not reach.has(goal))
  if lost.is_empty() { return [] }

  kept = reach.order.size
  for edge in latest {
    if is_cut[edge] and not @shut.has(Int(edge)) and not reach.has(edge.target) {
      reach.open(network, edge)
    }
  }

  reach.ways_in(network, reach.route(network, lost).filter(node => reach.place(node) >= kept))
}

// Marks all that cuts which lose nothing could take from a player who skips the stage. Such a node
// can still be had, so it has a way from the stage, through nothing that has to stay.
pub fn may_be_put_off(pack: Pack, network: Network, stage: StageId) -> SideTable<NodeId, Bool> {
  reach = Reach.of(network, edge => network.may_take(pack, edge, stage))
  must_stay = needed_for(network, reach, due_before(pack, stage).filter(node => reach.has(node)))

  var may_wait = SideTable<NodeId, Bool>.filled(network.nodes, false)
  var pending = network.edges_where(edge => not reach.is_open[edge])
  while pending.pop() is some(edge) {
    node = edge.target
    if must_stay[node] or may_wait[node] { continue }

    may_wait[node] = true
    pending.extend(node.edges_out)
  }

  may_wait
}

// The goals, and what they plainly can't do without. It looks no further where there's a choice.
fn needed_for(network: Network, reach: Reach, take goals: List<NodeId>) -> SideTable<NodeId, Bool> {
  var is_needed = SideTable<NodeId, Bool>.filled(network.nodes, false)
  while goals.pop() is some(node) {
    if is_needed[node] { continue }

    is_needed[node] = true
    ways = node.edges_in.filter(edge => reach.takes(network, edge))
    if ways.size == 1 or node.part is :action(_) { goals += ways.map(edge => edge.source) }
  }

  is_needed
}
