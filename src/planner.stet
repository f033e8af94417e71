// Searches for cuts that close early items and lose nothing.
//
// It closes what it can, puts back each cut that has become needless, and starts again, since a way
// that was put back may let it close more. Each time around leaves fewer items early, so it ends.
import ./cuts { Cut }
import ./entrances
import ./network { EdgeId, Network, NodeId, Reach }
import ./pack { Pack, StageId, ThingId }

// `reopens` has the items that putting the cut back would reopen past some stage.
pub data Fix { cut: Cut, reopens: List<ThingId> }

// `stages` has each stage that some item can be had past, in order.
pub fn search(pack: Pack, stages: [StageId]) -> List<Fix> {
  network = Network.of(pack)
  var planner = Planner.new(pack, network)
  while planner.close_more(stages) { planner.put_back_needless(planner.cut_edges(), stages) }

  planner.fixes(stages)
}

type Planner {
  pack: read Pack,
  network: read Network,
  is_cut: SideTable<EdgeId, Bool>,

  // The edges that a player can count on. Nothing is lost while they still lead to `node_count`.
  is_reliable: SideTable<EdgeId, Bool>,
  node_count: Int,
}

fn Planner.new(pack: read Pack, network: read Network) -> Planner {
  // What can be had without item rewards has to stay that way. Anything else may rely on them.
  unrewarded = Reach.of(network, edge => not network.is_reward(pack, edge))
  reliable =
    Reach.of(network, edge => unrewarded.takes(network, edge) or not unrewarded.has(edge.target))

  Planner {
    pack,
    network,
    is_cut: SideTable.filled(network.edges, false),
    is_reliable: reliable.is_open,
    node_count: reliable.order.size,
  }
}

fn Planner.cut_edges(self) -> List<EdgeId> {
  List.filled_by(@network.edges.size, at => EdgeId(at)).filter(edge => @is_cut[edge])
}

fn Planner.reliable_reach(self) -> Reach {
  Reach.of(@network, edge => @is_reliable[edge] and not @is_cut[edge])
}

fn Planner.reach_past(self, stage: StageId) -> Reach {
  Reach.of(@network, edge => not @is_cut[edge] and @network.keeps_out(@pack, edge, stage))
}

fn Planner.later_item(self, node: NodeId, stage: StageId) -> ThingId? {
  thing = try @network.thing(node)
  if @pack.comes_after(thing, stage) { thing } else { none }
}

// Returns whether it closed anything. Later stages go first, since the way that's left for one of
// them tends to go through the earlier ones too.
fn Planner.close_more(edit self, stages: [StageId]) -> Bool {
  can_keep = entrances.all(@network, @reliable_reach())
  var has_closed = false
  for _, stage in reverse stages {
    if @close_bottlenecks(stage, can_keep) { has_closed = true }
  }

  has_closed
}

// Cuts off a node that an early item can't do without, if it has an entrance that goes through the
// stage. Any single cut that would close an item without loss is of this kind.
fn Planner.close_bottlenecks(edit self, stage: StageId, can_keep: SideTable<EdgeId, Bool>) -> Bool {
  reach = @reach_past(stage)
  early = reach.order.filter(node => @later_item(node, stage) is not none)
  suspects = reach.route(@network, early).filter(node => {
    node.edges_in.any(edge => can_keep[edge] and not entrances.is_plain(@network, reach, edge))
  })

  var has_closed = false
  for found in entrances.find(@network, reach, suspects, early) {
    has_spare = found.node.edges_in.any(edge => can_keep[edge] and not found.edges.has(edge))
    may_cut = found.edges.all(edge => edge.cut is not none and not @is_cut[edge])
    if found.is_vital and has_spare and may_cut and @try_cuts(found.edges, stage) {
      has_closed = true
    }
  }

  has_closed
}

// Makes those of the cuts that close an item past the stage, unless together they lose something.
// Returns whether it made any.
fn Planner.try_cuts(edit self, edges: [EdgeId], stage: StageId) -> Bool {
  for edge in edges { @is_cut[edge] = true }
  if @reliable_reach().order.size == @node_count {
    @put_back_needless(edges, [stage])
  } else {
    for edge in edges { @is_cut[edge] = false }
  }

  edges.any(edge => @is_cut[edge])
}

// Going through them once is enough, since putting one back never makes another needless.
fn Planner.put_back_needless(edit self, edges: [EdgeId], stages: [StageId]) {
  var reaches = stages.map(stage => @reach_past(stage))
  for edge in edges {
    if not @reopened_by(edge, stages, edit reaches).is_empty() { continue }

    @is_cut[edge] = false
    for at, stage in stages {
      if @network.keeps_out(@pack, edge, stage) { reaches[at].open(@network, edge) }
    }
  }
}

fn Planner.reopened_by(
  self,
  edge: EdgeId,
  stages: [StageId],
  edit reaches: [Reach],
) -> Set<ThingId> {
  var items = Set<ThingId>()
  for at, stage in stages {
    if not @network.keeps_out(@pack, edge, stage) { continue }
    items.extend(reaches[at].gains_by(@network, edge).filter_map(node => @later_item(node, stage)))
  }

  items
}

fn Planner.fixes(self, stages: [StageId]) -> List<Fix> {
  var reaches = stages.map(stage => @reach_past(stage))
  @cut_edges().map(edge => Fix {
    cut: @network.edges[edge].cut else panic("only an edge with a cut is cut"),
    reopens: @reopened_by(edge, stages, edit reaches).keys(),
  })
}
