// Puts the program's cuts in the model's terms. The model can't, since it knows nothing of them.
import ./cuts { Cut }
import ./model { Snip }
import ./pack { Pack }
import ./planner/network { EdgeId, Network }

pub fn snips_of(pack: Pack, cuts: [Cut]) -> List<Snip> {
  cuts.map(cut => Snip { line: cut.line, name: cut.thing.name })
}

pub fn snips_along(pack: Pack, network: Network, edges: [EdgeId]) -> List<Snip> {
  snips_of(pack, edges.map(edge => edge.cut else panic("a plan may not cut this edge")))
}
