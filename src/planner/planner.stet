// Searches for cuts that close early items and lose nothing.
//
// It starts with the few cuts that many shortcuts have in common, which are often enough. Then it
// closes what it can, puts back each cut that has become needless, and starts again, since a way
// that was put back may let it close more. Each time around leaves fewer items early, so it ends.
import parallel
import ../cuts { Cut }
import ../pack { Pack, StageId, ThingId }
import ./bottlenecks
import ./culprits
import ./draft { Draft }
import ./keepers { Choices }
import ./network { EdgeId, Network }

// `reopens` has the items that putting the cut back would reopen past some stage.
pub data Fix { cut: Cut, reopens: List<ThingId> }

// `stages` has each stage that some item can be had past, in order.
pub fn search(pack: Pack, stages: [StageId]) -> List<Fix> {
  network = Network.of(pack)
  var draft = Draft.new(pack, network)
  draft.cut_needed(culprits.find(pack, network, draft.duties, stages).reversed(), stages)
  if stages.any(stage => draft.reach_past(stage).has_early_item(pack, network, stage)) {
    // These are slow to find. They're for the pack with no cuts, since any cut may be put back.
    choices = Choices.of(pack, network)

    // A way that's put back may let it close more. Each time around leaves fewer items early.
    while close_more(edit draft, stages, choices) {
      draft.put_back_needless(draft.cut_edges(), stages)
    }
  }

  fixes_in(draft, stages)
}

// Returns whether it closed anything. Later stages go first, since the way that's left for one of
// them tends to go through the earlier ones too.
fn close_more(edit draft: Draft, stages: [StageId], choices: Choices) -> Bool {
  var has_closed = false
  for _, stage in reverse stages {
    if keepers.close(edit draft, stage, choices) { has_closed = true }
  }

  if has_closed { return true }

  for _, stage in reverse stages {
    if bottlenecks.close(edit draft, stage, choices.can_keep) { has_closed = true }
  }

  has_closed
}

fn fixes_in(draft: Draft, stages: [StageId]) -> List<Fix> {
  edges = draft.cut_edges()
  by_stage = parallel.map(stages, stage => reopened_past(draft, stage, edges))
  List.filled_by(edges.size, at => Fix {
    cut: draft.network.edges[edges[at]].cut else panic("only an edge with a cut is cut"),
    reopens: Set.of(by_stage.flat_map(reopened => reopened[at])).keys(),
  })
}

// For each of the cuts, the items that putting it back would reopen past the stage.
fn reopened_past(draft: Draft, stage: StageId, edges: [EdgeId]) -> List<List<ThingId>> {
  var reach = draft.reach_past(stage)
  edges.map(edge => {
    if not draft.network.may_take(draft.pack, edge, stage) { return [] }
    gains = reach.gains_by(draft.network, edge, _ => false)
    gains.filter(node => draft.is_later(node, stage)).filter_map(node => draft.network.thing(node))
  })
}
