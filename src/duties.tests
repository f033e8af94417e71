import random
import ./load
import ./model { Snip, World }

fn is_lossy(world: World, pack: Pack, network: Network, is_cut: SideTable<EdgeId, Bool>) -> Bool {
  cuts = network.edges_where(edge => is_cut[edge]).filter_map(edge => network.edges[edge].cut)
  snips = cuts.map(cut => Snip { line: cut.line, name: pack.things[cut.thing].name })
  world.snipped(snips).loses(world)
}

test "cuts have a way back just if they lose something, and taking each ends the loss" (seed: u64) {
  world = World.layered(seed, has_loops: true)
  pack = load.read(world.file)
  network = Network.of(pack)
  var rng = random.new(seed)
  odds = 2 + rng.below(20)
  var is_cut = SideTable<EdgeId, Bool>.filled_by(network.edges, edge => {
    edge.cut is not none and rng.below(odds) == 0
  })

  latest = network.edges_where(edge => is_cut[edge])
  was_lossy = is_lossy(world, pack, network, is_cut)
  for duty in all(pack, network) {
    for edge in duty.way_back(network, is_cut, latest) { is_cut[edge] = false }
  }

  expect was_lossy == latest.any(edge => not is_cut[edge])
  expect not is_lossy(world, pack, network, is_cut)
}
