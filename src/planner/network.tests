import random
import ../load
import ../model { World, stage_count }

test "a reach has just what the model's player can get, whichever stage they skip" (seed: u64) {
  world = World.from_seed(seed)
  pack = load.read(world.file)
  network = Network.of(pack)
  expect network.edges.filter_map(edge => edge.cut).size == world.allowed_snips().size
  for stage in 0..stage_count {
    reach = Reach.of(network, edge => network.may_take(pack, edge, StageId(stage)))
    names = reach.order.filter_map(node => network.thing(node)).map(id => pack.things[id].name)
    expect names.sorted() == world.rounds(stage).keys().sorted()
  }
}

test "opening edges one by one is like starting again, and trying one changes nothing" (seed: u64) {
  network = Network.of(load.read(World.from_seed(seed).file))
  var rng = random.new(seed)
  var reach = Reach.of(network, _ => rng.below(4) > 0)
  for edge: EdgeId, _ in network.edges {
    if reach.is_open[edge] { continue }
    before = copy reach
    gains = reach.gains_by(network, edge, _ => false)
    expect reach == before

    enough = rng.choice(gains)
    some_gains = reach.gains_by(network, edge, node => node == enough)
    expect reach == before and some_gains == gains[..some_gains.size]
    if enough is some(node) { expect some_gains.has(node) }

    reach.open(network, edge)
    expect reach.order == before.order + gains
    expect Set.of(reach.order) == Set.of(Reach.of(network, other => reach.is_open[other]).order)
  }
}
