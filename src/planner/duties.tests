import random
import ../load
import ../model { World, stage_count }
import ../snips { snips_along }

fn is_lossy(world: World, pack: Pack, network: Network, is_cut: SideTable<EdgeId, Bool>) -> Bool {
  world.snipped(snips_along(pack, network, network.edges_where(edge => is_cut[edge]))).loses(world)
}

test "cuts have a way back just if they lose something, and taking each ends the loss" (seed: u64) {
  world = World.layered(seed, has_loops: true)
  pack = load.read(world.file)
  network = Network.of(pack)
  var rng = random.new(seed)
  odds = 2 + rng.below(20)
  var is_cut = SideTable<EdgeId, Bool>.filled_by(network.edges, edge => {
    edge.cut is not none and rng.below(odds) == 0
  })

  latest = network.edges_where(edge => is_cut[edge])
  was_lossy = is_lossy(world, pack, network, is_cut)
  for duty in all(pack, network) {
    for edge in duty.way_back(network, is_cut, latest) { is_cut[edge] = false }
  }

  expect was_lossy == latest.any(edge => not is_cut[edge])
  expect not is_lossy(world, pack, network, is_cut)
}

// The items that might be put off until the second stage has been played.
fn put_off_in(file: Str) -> List<Text> {
  pack = load.read(file)
  network = Network.of(pack)
  may_wait = may_be_put_off(pack, network, StageId(1))
  things = network.nodes_where(node => may_wait[node]).filter_map(node => network.thing(node))
  things.map(thing => pack.things[thing].name)
}

const planks = """
  stage: Stone
  stage: Bronze
    key: bronze
  gather: log, bronze
  recipe: saw
    makes: planks
    from: log
  recipe: sawmill
    makes: planks
    tools: bronze
  recipe: whittle
    makes: stick
    from: planks
  recipe: join
    makes: table
    from: planks
  """

test "only what follows from a way through the stage might be put off" {
  expect put_off_in(planks) == ["planks", "stick", "table"]
}

test "what an earlier stage can't do without isn't put off, nor is what's made of it" {
  expect put_off_in("{planks}\nquest: Sticks\n stage: Stone\n needs: stick").is_empty()
}

test "cuts that lose nothing only put off what's marked" (seed: u64) {
  var rng = random.new(seed)
  world = World.layered(seed, has_loops: rng.below(2) == 0, has_open_quest: rng.below(2) == 0)
  var snips = world.allowed_snips(), mended = copy world
  rng.shuffle(edit snips)
  for snip in snips {
    further = mended.snipped([snip])
    if not further.loses(world) { mended = further }
  }

  pack = load.read(world.file)
  network = Network.of(pack)
  for stage in 0..stage_count {
    may_wait = may_be_put_off(pack, network, StageId(stage))
    (before, after) = (world.rounds(stage), mended.rounds(stage))
    for id, thing in pack.things {
      if before.has(thing.name) and not after.has(thing.name) { expect may_wait[NodeId(id)] }
    }
  }
}
