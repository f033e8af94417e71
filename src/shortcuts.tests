import ./load
import ./model { World, sample }

// Writes each shortcut as its items, each with the stages that it skips.
fn shortcuts_in(file: Str) -> List<Text> {
  pack = load.read(file)
  find(pack).map(shortcut => shortcut.items.map(early => item_and_skips(pack, early)).join(", "))
}

fn item_and_skips(pack: Pack, early: EarlyItem) -> Text {
  "{early.item.name} skips {early.skips.map(stage => stage.name).join("+")}"
}

const ages = """
  stage: Wood
    items: log
  stage: Bronze
    items: bronze
  stage: Steel
    items: steel, rail
  gather: log, dirt
  recipe: alloy
    makes: bronze
    from: log
  recipe: blast
    makes: steel
    from: bronze
  recipe: roll
    makes: rail
    from: steel

  """

test "a pack that goes through every stage has no shortcuts" {
  expect shortcuts_in(ages).is_empty() and find(Pack {}).is_empty()
}

test "what follows from an early item is part of the same shortcut" {
  expect shortcuts_in("{ages}recipe: leak\n makes: steel\n from: log")
    == ["steel skips Bronze, rail skips Bronze"]
}

test "a route that skips two stages is shown once" {
  expect shortcuts_in("{ages}recipe: leak\n makes: rail\n from: dirt") == ["rail skips Wood+Bronze"]
}

// Each shortcut's steps, by name.
fn steps_in(file: Str) -> List<Text> {
  pack = load.read(file)
  find(pack).map(shortcut => shortcut.steps.map(step => pack.actions[step.action].name).join(", "))
}

test "a long route past two stages hides a short one past the second, until it's mended" {
  short = "{ages}recipe: short\n makes: rail\n from: log\n"
  long = "recipe: wet\n makes: mud\n from: dirt\nrecipe: dry\n makes: clay\n from: mud\n"
    + "recipe: long\n makes: rail\n from: clay\n"
  expect shortcuts_in(short + long) == ["rail skips Wood+Bronze"]
  expect steps_in(short + long) == ["dirt, wet, dry, long"]
  expect shortcuts_in(short) == ["rail skips Bronze"] and steps_in(short) == ["log, short"]
}

test "a route doesn't wait for a by-product that's quicker to get another way" {
  expect steps_in("""
    stage: Wood
      items: log
    stage: Steel
      items: rail
    gather: dirt, sand
    recipe: sift
      makes: grit, sand
      from: dirt
    recipe: melt
      makes: glass
      from: sand
    recipe: cast
      makes: rail
      from: grit, glass
    """)
    == ["dirt, sand, sift, melt, cast"]
}

const metals = """
  stage: Bronze
    items: bronze
  stage: Iron
    items: iron, gem
  gather: log, sand, flint

  """

test "a gathering stays behind the recipe or quest that it waits for, and holds up no other" {
  need = each("tools: pick", "requires: mining", "after: learn")
  file = "{metals}gather: ore\n {need}\ngather: coal\n tools: ore\n"
    + "recipe: smelt\n makes: iron\n from: coal, sand\n"
  quest = "quest: learn\n stage: Iron\n needs: flint\n rewards: pick\n unlocks: mining\n"
  expect steps_in("{file}{quest}common: flint") == ["flint, sand, learn, ore, coal, smelt"]
  if need == "after: learn" { return }

  recipe = "recipe: knap\n makes: pick\n unlocks: mining\n from: flint\n"
  expect steps_in(file + recipe) == ["flint, sand, knap, ore, coal, smelt"]
}

test "a gathering moves if its tool is gathered too, or comes from an earlier heading" {
  file = """
    {metals}
    gather: reed
      tools: flint
    gather: ore
      tools: pick
    recipe: carve
      makes: pick
      from: log
    recipe: smelt
      makes: iron
      from: pick, reed
    recipe: melt
      makes: glass
      from: sand
    recipe: polish
      makes: gem
      from: iron, glass, ore
    """
  expect steps_in(file) == ["log, flint, reed, carve, smelt, sand, ore, melt, polish"]
}

test "a gathering moves if its tool is a by-product from an earlier heading" {
  file = """
    {metals}
    recipe: saw
      makes: plank
      from: log
    recipe: smelt
      makes: iron, pick
      from: plank
    recipe: knap
      makes: pick
      from: flint
    gather: ore
      tools: pick
    recipe: polish
      makes: gem
      from: iron, ore
    """
  expect steps_in(file) == ["log, saw, smelt, flint, ore, knap, polish"]
}

test "a gathering waits for the group member that its step names, though another is at hand" {
  file = """
    {metals}
    group: blade
      members: knife, reed
    gather: reed
      tools: sand
    gather: hemp
      tools: any blade
    recipe: find
      makes: knife
    recipe: weave
      makes: iron
      from: reed, hemp
    """
  expect steps_in(file) == ["sand, reed, find, hemp, weave"]
}

test "two faulty recipes are two shortcuts" {
  expect shortcuts_in(
    "{ages}recipe: a\n makes: rail\n from: log\nrecipe: b\n makes: steel\n from: log"
  ) == ["steel skips Bronze", "rail skips Bronze"]
}

test "a shortcut is found even if it takes more rounds than the intended way" {
  detour = List.filled_by(9, n => "recipe: r\n makes: x{n + 1}\n from: x{n}\n").join("")
  expect shortcuts_in(
    "{ages}{detour}gather: x0\n tools: log\nrecipe: leak\n makes: rail\n from: x9"
  ) == ["rail skips Bronze"]
}

test "a reward, a by-product or one cheap member of a group can be a shortcut" {
  expect shortcuts_in("{ages}quest: Hi\n stage: Wood\n rewards: rail") == ["rail skips Bronze"]
  expect shortcuts_in("{ages}recipe: sift\n makes: bronze, rail\n from: log")
    == ["rail skips Bronze"]
  expect shortcuts_in(
    "{ages}group: metal\n members: bronze, log\nrecipe: bend\n makes: rail\n from: any metal"
  ) == ["rail skips Bronze"]
}

test "a stage with nothing in it can't be skipped" {
  expect shortcuts_in("stage: Empty\n{ages}").is_empty()
}

// Each early item, with each stage that it's shown to skip.
fn skips_in(file: Str) -> Set<(Text, Int)> {
  pack = load.read(file)
  var shown = Set<(Text, Int)>()
  for early in find(pack).flat_map(shortcut => shortcut.items) {
    expect not early.skips.is_empty()
    for stage in early.skips { shown.add((pack.things[early.item].name, Int(stage))) }
  }

  shown
}

test "the shortcuts show just the skips that the model finds" (seed: u64) {
  world = World.from_seed(seed)
  expect skips_in(world.file) == Set.of(world.skips())
}

test "making one of a stage's own items its key hides no early item" (seed: u64) {
  world = World.from_seed(seed)
  without_key = skips_in(world.file)
  for item in world.mentioned("item") {
    stage = world.stage_of(item) else continue
    if world.gates.has(stage) or world.keys.has(stage) { continue }
    heading = "\nstage: stage{stage}\n"
    with_key = skips_in(world.file.replace(heading, "{heading}  key: {item}\n"))
    expect without_key.difference(with_key).is_empty()
  }
}

test "calling an item common hides no other early item, and it's never early itself" (seed: u64) {
  world = World.from_seed(seed)
  before = skips_in(world.file)
  for item in world.mentioned("item") {
    if world.listed.any(placing => placing.0 == item) { continue }
    after = skips_in("{world.file}common: {item}\n")
    expect before.difference(after).all(skip => skip.0 == item)
    expect not after.any(skip => skip.0 == item)
  }
}

test "the model can follow every shortcut, without the stages that it skips" (seed: u64) {
  world = World.from_seed(seed)
  pack = load.read(world.file)
  for shortcut in find(pack) {
    for early in shortcut.items {
      steps = shortcut.steps[..early.step_count].map(step => {
        (pack.actions[step.action].name, step.uses.map(used => pack.things[used].name))
      })

      expect world.follow(steps) is some(held) and held.has(pack.things[early.item].name)
      for stage in early.skips {
        for (name, uses) in steps {
          expect not world.card_enters(name, Int(stage))
          expect not uses.any(used => world.item_enters(used, Int(stage)))
        }
      }
    }
  }
}

test "the random packs often have shortcuts of several steps" {
  expect sample(:mixed).count(world => {
    find(load.read(world.file)).any(shortcut => shortcut.steps.size >= 3)
  }) >= 20
}
