import ./load
import ./model { World, stage_count }

fn names_by_round(file: Str) -> List<Text> {
  pack = load.read(file)
  play_through(pack).rounds().map(things => things.map(id => pack.things[id].name).join(", "))
}

test "a recipe waits for all of its ingredients, tools and unlocks" {
  file = """
    stage: Stone
    recipe: smelt
      makes: iron
      from: ore
      tools: furnace
      requires: smelting
    recipe: build
      makes: furnace
      from: stone
    quest: Warmth
      stage: Stone
      needs: furnace
      unlocks: smelting
    gather: ore, stone
    """
  expect names_by_round(file) == ["ore, stone", "furnace", "Warmth, smelting", "iron"]
  expect names_by_round(file.replace("gather: ore, ", "gather: "))
    == ["stone", "furnace", "Warmth, smelting"]
  expect names_by_round(file.replace("tools: furnace", "tools: forge"))
    == ["ore, stone", "furnace", "Warmth, smelting"]
  expect names_by_round(file.replace("unlocks: smelting", ""))
    == ["ore, stone", "furnace", "Warmth"]
}

test "two recipes don't pool their ingredients" {
  expect names_by_round(
    "gather: a, b\nrecipe: r\n makes: c\n from: a, x\nrecipe: s\n makes: c\n from: y, b"
  ) == ["a, b"]
}

test "any one member meets a group, and nothing meets an empty one" {
  recipe = "gather: birch\nrecipe: r\n makes: stick\n from: any wood\ngroup: wood"
  expect names_by_round("{recipe}\n members: oak, birch") == ["birch", "stick"]
  expect names_by_round("{recipe}\n members: oak") == ["birch"]
  expect names_by_round(recipe) == ["birch"]
}

test "nothing comes from itself, or from an empty pack" {
  expect names_by_round("recipe: grow\n makes: seed\n from: seed").is_empty()
  expect play_through(Pack {}).rounds().is_empty()
}

test "a player who skips a stage can be handed its items, but can't use them" {
  pack = load.read("""
    stage: Bronze
    quest: Alloy
      stage: Bronze
      needs: bronze
    quest: Hello
      stage: Bronze
      rewards: cake
    recipe: sift
      makes: bronze, steel
    recipe: cast
      makes: bell
      from: bronze
    """)
  [things] = play_through(pack, StageId(0)).rounds() else panic("there's one round")
  expect things.map(thing => pack.things[thing].name) == ["bronze", "steel"]
}

test "everything is obtained in the round that the model says" (seed: u64) {
  world = World.from_seed(seed)
  pack = load.read(world.file)
  expect rounds_by_name(pack, none) == world.rounds()
  for stage in 0..stage_count {
    expect rounds_by_name(pack, StageId(stage)) == world.rounds(stage)
  }
}

fn rounds_by_name(pack: Pack, skipped: StageId?) -> Map<Text, Int> {
  var rounds = Map<Text, Int>()
  for index, things in play_through(pack, skipped).rounds() {
    for thing in things { rounds[thing.name] = index + 1 }
  }

  rounds
}
