// The cuts that have been made so far, which each search adds to. Between calls, they lose nothing.
import parallel
import ../pack { Pack, StageId }
import ./duties { Duty }
import ./network { EdgeId, Network, NodeId, Reach }

pub type Draft {
  pub readonly pack: read Pack,
  pub readonly network: read Network,
  pub readonly duties: List<Duty>,
  pub readonly is_cut: SideTable<EdgeId, Bool>,
}

pub fn Draft.new(pack: read Pack, network: read Network) -> Draft {
  is_cut = SideTable<EdgeId, Bool>.filled(network.edges, false)
  Draft { pack, network, duties: duties.all(pack, network), is_cut }
}

pub fn Draft.cut_edges(self) -> List<EdgeId> { @network.edges_where(edge => @is_cut[edge]) }

fn Draft.still_cut(self, edges: [EdgeId]) -> List<EdgeId> { edges.filter(edge => @is_cut[edge]) }

pub fn Draft.reach_past(self, stage: StageId) -> Reach {
  Reach.past(@pack, @network, stage, @is_cut)
}

pub fn Draft.is_later(self, node: NodeId, stage: StageId) -> Bool {
  @network.is_later(@pack, node, stage)
}

// Makes those of the cuts that close an item past one of the stages, and would sooner put back the
// first than the last. It's for the caller to see that they lose nothing.
pub fn Draft.cut_needed(edit self, edges: [EdgeId], stages: [StageId]) {
  for edge in edges { @is_cut[edge] = true }
  @put_back_needless(edges, stages)
}

// `ways_back` lead to what the cuts would have lost.
pub data Outcome { has_closed: Bool, ways_back: List<EdgeId> = [] }

// Makes those of the cuts that close an item past the stage, and that it can without loss.
pub fn Draft.try_cuts(edit self, edges: [EdgeId], stage: StageId) -> Outcome {
  @cut_needed(edges, [stage])
  needed = @still_cut(edges)
  if needed.is_empty() { return Outcome { has_closed: false } }

  var ways_back = List<EdgeId>()
  for duty in @duties {
    way = duty.way_back(@network, @is_cut, needed)
    for edge in way { @is_cut[edge] = false }
    ways_back += way
  }

  if not ways_back.is_empty() { @put_back_needless(@still_cut(needed), [stage]) }
  Outcome { has_closed: not @still_cut(needed).is_empty(), ways_back }
}

// Puts back, in order, each of these cuts that would reopen no item past these stages. Going
// through them once is enough, since putting one back never makes another needless.
pub fn Draft.put_back_needless(edit self, edges: [EdgeId], stages: [StageId]) {
  var reaches = parallel.map(stages, stage => @reach_past(stage))
  for edge in edges {
    if @is_needed(edge, stages, edit reaches) { continue }

    @is_cut[edge] = false
    for at, stage in stages {
      if @network.may_take(@pack, edge, stage) { reaches[at].open(@network, edge) }
    }
  }
}

fn Draft.is_needed(self, edge: EdgeId, stages: [StageId], edit reaches: [Reach]) -> Bool {
  for at, stage in stages {
    if not @network.may_take(@pack, edge, stage) { continue }
    gains = reaches[at].gains_by(@network, edge, node => @is_later(node, stage))
    if gains.any(node => @is_later(node, stage)) { return true }
  }

  false
}
