import random
import ./load
import ./model { World }
import ./play { play_through }

fn named_steps(pack: Pack, route: Route) -> List<(Text, List<Text>)> {
  route.steps.map(step => (step.action.name, step.uses.map(used => used.name)))
}

test "a route has only the steps that it needs, each once, and the group member that came first" {
  pack = load.read("""
    recipe: tie
      makes: axe
      from: stick, any head
    group: head
      members: blade, flint
    recipe: knap
      makes: blade
      from: flint, stick
    recipe: split
      makes: stick
      from: log
    gather: sand, flint, log
    """)
  play = play_through(pack)
  var route = Route.new()
  route.reach(pack, play, ThingId(0))
  expect named_steps(pack, route)
    == [("log", []), ("split", ["log"]), ("flint", []), ("tie", ["stick", "flint"])]

  route.reach(pack, play, pack.actions[1].gives[0])
  expect named_steps(pack, route)[4..] == [("knap", ["flint", "stick"])]
}

test "the model can follow a route to anything that's obtainable" (seed: u64) {
  world = World.from_seed(seed)
  pack = load.read(world.file)
  play = play_through(pack)
  for id: ThingId, thing in pack.things {
    if not play.has(id) { continue }
    var route = Route.new()
    route.reach(pack, play, id)
    expect world.follow(named_steps(pack, route)) is some(held) and held.has(thing.name)
  }
}

test "the steps of a route, alone, get there in as few rounds as the whole pack" (seed: u64) {
  world = World.from_seed(seed)
  pack = load.read(world.file)
  play = play_through(pack)
  fewest = world.rounds()
  for id: ThingId, thing in pack.things {
    if not play.has(id) { continue }
    var route = Route.new()
    route.reach(pack, play, id)
    expect world.rounds_taken(named_steps(pack, route))[thing.name] == fewest[thing.name]
  }
}

test "gathering is brought forward just as the model does it, goal after goal" (seed: u64) {
  world = World.from_seed(seed)
  pack = load.read(world.file)
  play = play_through(pack)
  var goals = pack.things_of_kind(:item).filter(item => play.has(item)), rng = random.new(seed)
  rng.shuffle(edit goals)

  var route = Route.new(), unmoved = Route.new(), expected = List<(Text, List<Text>)>()
  for goal in goals {
    start = route.steps.size
    route.reach(pack, play, goal)
    route.gather_first(pack, start)
    unmoved.reach(pack, play, goal)
    expected = world.gathering_first(expected + named_steps(pack, unmoved)[start..], start)
    expect named_steps(pack, route) == expected
  }
}
