// Searches for cuts that close early items and lose nothing. None of this folder is proved, so
// fixes.stet judges what it finds, by the rules in cuts.stet.
//
// Three searches run in turn. Each is there for a different promise that README.md makes of a plan.
//
// 1. culprits.stet keeps plans short. It finds the few cuts that many shortcuts have in common,
//    which are often enough. But it only does so much work, and may leave an item open.
// 2. keepers.stet closes the rest, even an item that takes many cuts together. By itself it could
//    cut thousands of sound recipes. It can also miss a cut, in a loop or where a stage would wait.
// 3. bottlenecks.stet sees to it that no single further cut would close an item. It's the slowest,
//    so it only runs when the second finds nothing.
//
// They stand on these:
//
// - network.stet has the pack as a graph, and what a player can reach in it. A cut is an edge.
// - entrances.stet finds the edges by which a node could be had for the first time.
// - duties.stet says what a plan has to leave within reach, and what it might put off.
// - draft.stet has the cuts so far, and puts back those that are needless or harmful.
//
// **Sparing the basics.** Any early item could be closed at its very first ingredient, if a later
// machine also makes that, but a curator would sooner hear of the faulty recipe. The first search
// ranks edges, so it ranks the basics lower (`recipe_weight`). The second has no ranks, and can
// only be told that an edge may be cut or not, so its first try rules them out (`basic_edges`).
//
// **Avoiding harm.** All three go by the same duties, but they meet harm at different times.
//
// - The first search chooses all of its cuts afresh each time, outside the draft. So it has to
//   remember the harmful ones, and gives up as few as it can, one at a time (`spare_harmful`).
// - The other two add to the draft through `Draft.try_cuts`, which puts back a whole way to what
//   was lost at once, since a proposal can have thousands of cuts.
// - That takes a play for each duty, and the third search has a separate try for each bottleneck.
//   So to save time it first sifts out the harmful ones, 64 to a play (`retain_harmless`).
import parallel
import ../cuts { Cut }
import ../pack { Pack, StageId, ThingId }
import ./bottlenecks
import ./culprits
import ./draft { Draft }
import ./keepers { Choices }
import ./network { EdgeId, Network }

// `reopens` has the items that putting the cut back would reopen past some stage.
pub data Fix { cut: Cut, reopens: List<ThingId> }

// `stages` has each stage that some item can be had past, in order.
pub fn search(pack: Pack, stages: [StageId]) -> List<Fix> {
  network = Network.of(pack)
  var draft = Draft.new(pack, network)
  draft.cut_needed(culprits.find(pack, network, draft.duties, stages).reversed(), stages)
  if stages.any(stage => draft.reach_past(stage).has_early_item(pack, network, stage)) {
    // These are slow to find. They're for the pack with no cuts, since any cut may be put back.
    choices = Choices.of(pack, network)

    // A way that's put back may let it close more. Each time around leaves fewer items early.
    while close_more(edit draft, stages, choices) {
      draft.put_back_needless(draft.cut_edges(), stages)
    }
  }

  fixes_in(draft, stages)
}

// Returns whether it closed anything. Later stages go first, since the way that's left for one of
// them tends to go through the earlier ones too.
fn close_more(edit draft: Draft, stages: [StageId], choices: Choices) -> Bool {
  var has_closed = false
  for _, stage in reverse stages {
    if keepers.close(edit draft, stage, choices) { has_closed = true }
  }

  if has_closed { return true }

  for _, stage in reverse stages {
    if bottlenecks.close(edit draft, stage, choices.can_keep) { has_closed = true }
  }

  has_closed
}

fn fixes_in(draft: Draft, stages: [StageId]) -> List<Fix> {
  edges = draft.cut_edges()
  by_stage = parallel.map(stages, stage => reopened_past(draft, stage, edges))
  List.filled_by(edges.size, at => Fix {
    cut: draft.network.edges[edges[at]].cut else panic("only an edge with a cut is cut"),
    reopens: Set.of(by_stage.flat_map(reopened => reopened[at])).keys(),
  })
}

// For each of the cuts, the items that putting it back would reopen past the stage.
fn reopened_past(draft: Draft, stage: StageId, edges: [EdgeId]) -> List<List<ThingId>> {
  var reach = draft.reach_past(stage)
  edges.map(edge => {
    if not draft.network.may_take(draft.pack, edge, stage) { return [] }
    gains = reach.gains_by(draft.network, edge, _ => false)
    gains.filter(node => draft.is_later(node, stage)).filter_map(node => draft.network.thing(node))
  })
}
