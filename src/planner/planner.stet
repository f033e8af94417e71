// Searches for cuts that close early items and lose nothing.
//
// It starts with the few cuts that many shortcuts have in common, which are often enough. Then it
// closes what it can, puts back each cut that has become needless, and starts again, since a way
// that was put back may let it close more. Each time around leaves fewer items early, so it ends.
import parallel
import ./culprits
import ../cuts { Cut }
import ./duties { Duty }
import ./entrances
import ./keepers { Choices }
import ./network { EdgeId, Network, NodeId, Reach }
import ../pack { Pack, StageId, ThingId }

// `reopens` has the items that putting the cut back would reopen past some stage.
pub data Fix { cut: Cut, reopens: List<ThingId> }

// `stages` has each stage that some item can be had past, in order.
pub fn search(pack: Pack, stages: [StageId]) -> List<Fix> {
  network = Network.of(pack)
  var planner = Planner.new(pack, network)
  planner.cut_culprits(stages)
  if stages.any(stage => planner.reach_past(stage).has_early_item(pack, network, stage)) {
    // These are slow to find. They're for the pack with no cuts, since any cut may be put back.
    choices = Choices.of(network, reliable_reach(pack, network))
    while planner.close_more(stages, choices) {
      planner.put_back_needless(planner.cut_edges(), stages)
    }
  }

  planner.fixes(stages)
}

// Goes along the edges that a player can count on. What can be had without item rewards has to stay
// that way, and anything else may rely on them.
fn reliable_reach(pack: Pack, network: Network) -> Reach {
  unrewarded = Reach.of(network, edge => not network.is_reward(pack, edge))
  Reach.of(network, edge => unrewarded.takes(network, edge) or not unrewarded.has(edge.target))
}

type Planner {
  pack: read Pack,
  network: read Network,
  is_cut: SideTable<EdgeId, Bool>,
  duties: List<Duty>,
}

fn Planner.new(pack: read Pack, network: read Network) -> Planner {
  is_cut = SideTable<EdgeId, Bool>.filled(network.edges, false)
  Planner { pack, network, is_cut, duties: duties.all(pack, network) }
}

fn Planner.cut_edges(self) -> List<EdgeId> { @network.edges_where(edge => @is_cut[edge]) }

fn Planner.reach_past(self, stage: StageId) -> Reach { Reach.past(@pack, @network, stage, @is_cut) }

fn Planner.is_later(self, node: NodeId, stage: StageId) -> Bool {
  @network.is_later(@pack, node, stage)
}

fn Planner.cut_culprits(edit self, stages: [StageId]) {
  edges = culprits.find(@pack, @network, @duties, stages)
  for edge in edges { @is_cut[edge] = true }
  @put_back_needless(edges.reversed(), stages)
}

// Returns whether it closed anything. Later stages go first, since the way that's left for one of
// them tends to go through the earlier ones too.
fn Planner.close_more(edit self, stages: [StageId], choices: Choices) -> Bool {
  var has_closed = false
  for _, stage in reverse stages {
    if @close_together(stage, choices) { has_closed = true }
  }

  if has_closed { return true }

  // This is slower, and only finds what a wrong guess has missed.
  for _, stage in reverse stages {
    if @close_bottlenecks(stage, choices.can_keep) { has_closed = true }
  }

  has_closed
}

// In a large pack with loops, each proposal can run into a new way to hold up a stage.
const max_proposals = 5

// Any early item could be closed at its very first ingredient, if a later machine also makes that.
// A curator would sooner hear of the faulty recipe, so the first try spares the basics.
fn Planner.close_together(edit self, stage: StageId, choices: Choices) -> Bool {
  var has_closed = false
  for spares_basics in [true, false] {
    var spared = if spares_basics { @basic_edges(stage) } else { Set() }
    for _ in 0..max_proposals {
      reach = @reach_past(stage)
      if not reach.has_early_item(@pack, @network, stage) { return has_closed }

      edges = keepers.propose(
        @network,
        choices,
        @is_cut,
        reach,
        node => @is_later(node, stage),
        edge => edge.cut is not none and not spared.has(edge),
      )

      // If some of that would hold up a stage, the next proposal spares a way to what it needs.
      outcome = @try_cuts(edges, stage)
      if outcome.has_closed { has_closed = true }
      if outcome.ways_back.is_empty() { break }
      spared.extend(outcome.ways_back)
    }
  }

  has_closed
}

// The quickest ways to the items that are due before the next stage, and what takes nothing. That
// takes in this stage's own items, which a plan may put off but would sooner not.
fn Planner.basic_edges(self, stage: StageId) -> Set<EdgeId> {
  reach = @reach_past(stage)
  due = duties.due_before(@pack, StageId(Int(stage) + 1))
  items = due.filter(node => node.part is :thing(thing) and thing.kind is :item and reach.has(node))
  var edges = Set.of(reach.ways_in(@network, reach.route(@network, items)))
  for node in reach.order {
    if node.edges_in.is_empty() { edges.extend(node.edges_out) }
  }

  edges
}

// Cuts off a node that an early item can't do without, if it has an entrance that goes through the
// stage. Any single cut that would close an item without loss is of this kind.
fn Planner.close_bottlenecks(edit self, stage: StageId, can_keep: SideTable<EdgeId, Bool>) -> Bool {
  reach = @reach_past(stage)
  early = reach.order.filter(node => @is_later(node, stage))
  suspects = reach.route(@network, early).filter(node => {
    node.edges_in.any(edge => can_keep[edge] and not entrances.is_plain(@network, reach, edge))
  })

  var closures = Map<NodeId, List<EdgeId>>()
  for found in entrances.find(@network, reach, suspects, early) {
    has_spare = found.node.edges_in.any(edge => can_keep[edge] and not found.edges.has(edge))
    may_cut = found.edges.all(edge => edge.cut is not none)
    if found.is_vital and has_spare and may_cut { closures[found.node] = found.edges }
  }

  duties.retain_harmless(@network, @duties, @is_cut, edit closures)
  var has_closed = false
  for node in suspects {
    edges = closures.get(node) else continue
    if @try_cuts(edges, stage).has_closed { has_closed = true }
  }

  has_closed
}

// `ways_back` lead to what the cuts would have lost.
data Outcome { has_closed: Bool, ways_back: List<EdgeId> = [] }

// Makes those of the cuts that close an item past the stage, and that it can without loss.
fn Planner.try_cuts(edit self, edges: [EdgeId], stage: StageId) -> Outcome {
  for edge in edges { @is_cut[edge] = true }
  @put_back_needless(edges, [stage])
  needed = @still_cut(edges)
  if needed.is_empty() { return Outcome { has_closed: false } }

  var ways_back = List<EdgeId>()
  for duty in @duties {
    way = duty.way_back(@network, @is_cut, needed)
    for edge in way { @is_cut[edge] = false }
    ways_back += way
  }

  if not ways_back.is_empty() { @put_back_needless(@still_cut(needed), [stage]) }
  Outcome { has_closed: not @still_cut(needed).is_empty(), ways_back }
}

fn Planner.still_cut(self, edges: [EdgeId]) -> List<EdgeId> { edges.filter(edge => @is_cut[edge]) }

// Puts back, in order, each of these cuts that would reopen no item past these stages. Going
// through them once is enough, since putting one back never makes another needless.
fn Planner.put_back_needless(edit self, edges: [EdgeId], stages: [StageId]) {
  var reaches = parallel.map(stages, stage => @reach_past(stage))
  for edge in edges {
    if @is_needed(edge, stages, edit reaches) { continue }

    @is_cut[edge] = false
    for at, stage in stages {
      if @network.may_take(@pack, edge, stage) { reaches[at].open(@network, edge) }
    }
  }
}

fn Planner.is_needed(self, edge: EdgeId, stages: [StageId], edit reaches: [Reach]) -> Bool {
  for at, stage in stages {
    if not @network.may_take(@pack, edge, stage) { continue }
    gains = reaches[at].gains_by(@network, edge, node => @is_later(node, stage))
    if gains.any(node => @is_later(node, stage)) { return true }
  }

  false
}

fn Planner.fixes(self, stages: [StageId]) -> List<Fix> {
  edges = @cut_edges()
  by_stage = parallel.map(stages, stage => @reopened_past(stage, edges))
  List.filled_by(edges.size, at => Fix {
    cut: @network.edges[edges[at]].cut else panic("only an edge with a cut is cut"),
    reopens: Set.of(by_stage.flat_map(reopened => reopened[at])).keys(),
  })
}

// For each of the cuts, the items that putting it back would reopen past the stage.
fn Planner.reopened_past(self, stage: StageId, edges: [EdgeId]) -> List<List<ThingId>> {
  var reach = @reach_past(stage)
  edges.map(edge => {
    if not @network.may_take(@pack, edge, stage) { return [] }
    early = reach.gains_by(@network, edge, _ => false).filter(node => @is_later(node, stage))
    early.filter_map(node => @network.thing(node))
  })
}
