import ./load
import ./model { World, sample }
import ./outline { Mistake }
import ./printed { Printed, no_faults, section_of, spoken_name }

test "an impossible quest is traced through every way to get what it lacks" {
  file = """
    stage: Early
    stage: Late
    quest: Armor
      stage: Late
      needs: plate, any gem
      after: Metal
    quest: Metal
      stage: Early
      needs: log, any ingot
    group: ingot
      members: iron, tin
    group: gem
    gather: log
    gather: tin
      tools: pick
    recipe: smelt
      makes: iron
      from: log, ore
      requires: smelting
    recipe: recycle
      makes: iron
      from: plate
    recipe: press
      makes: plate
      from: iron
    """
  expect section_of(file, "IMPOSSIBLE QUESTS") == """
    "Metal" (Early, line 7) lacks any ingot
      any ingot: nobody can get iron or tin
      iron: the recipe "smelt" (line 16) lacks ore and the unlock "smelting"
      iron: the recipe "recycle" (line 20) lacks plate
      tin: gathering (line 14) lacks pick as a tool
      ore: nothing provides it
      the unlock "smelting": nothing provides it
      plate: the recipe "press" (line 23) lacks iron
      pick: nothing provides it
      Missing links: [1] pick, [2] ore, [3] the unlock "smelting"

    "Armor" (Late, line 3) lacks plate, any gem and the quest "Metal"
      plate: see "Metal" above
      any gem: the group is empty
      Missing links: [1] pick, [2] ore, [3] the unlock "smelting", [4] any gem
    """
}

test "a group member that nobody can make is listed, but isn't a fault" {
  file =
    "stage: s\ngather: oak\ngroup: log\n members: oak, elm\nquest: q\n stage: s\n needs: any log"
  expect section_of(file, "IMPOSSIBLE QUESTS") is none
  expect section_of(file, "ITEMS NOBODY CAN MAKE") == "elm (line 4)"
  expect not write(load.read(file), false).has_faults
}

test "a furnace that needs its own metal is a fault, even if no quest asks for it" {
  file = """
    recipe: unpack
      makes: steel
      from: steel block
    recipe: pack
      makes: steel block
      from: steel
    recipe: blast
      makes: steel
      from: iron
      tools: furnace
    recipe: build
      makes: furnace
      from: iron, steel
    gather: iron
    """
  expect section_of(file, "MISSING LINKS") == """
    [1] furnace needs its own product
      furnace: the recipe "build" (line 11) needs steel
      steel: the recipe "blast" (line 7) needs furnace as a tool
      Also in the loop: steel block.
      It stands behind 0 impossible quests.
    """
  expect write(load.read(file), false).has_faults
}

test "each kind of missing link is named, with those behind the most quests first" {
  file = """
    stage: s
    group: gem
    gather: ore
      tools: pick
    quest: Learn
      stage: s
      needs: potion
      unlocks: brewing
    quest: Boast
      stage: s
      needs: any gem
      after: Learn
    recipe: brew
      makes: potion
      requires: brewing
    """
  expect section_of(file, "MISSING LINKS") == """
    [1] potion needs itself
      potion: the recipe "brew" (line 13) needs the unlock "brewing"
      the unlock "brewing": the quest "Learn" (line 5) needs potion
      It stands behind 2 impossible quests.

    [2] any gem is an empty group (line 2)
      It stands behind 1 impossible quest.

    [3] nothing provides pick (line 4)
      It stands behind 0 impossible quests.
    """
}

test "a shortcut reads as instructions, and carries on to the items that follow from it" {
  file = """
    stage: Stone
    stage: Bronze
      items: bronze
    stage: Steel
      items: steel, slag, rail
    group: fuel
      members: coal, log
    gather: log
    gather: sand
      tools: spade
    quest: Timber
      stage: Stone
      needs: log
      rewards: spade
      unlocks: sifting
    recipe: sift
      makes: steel, slag
      from: sand, any fuel
      tools: spade
      requires: sifting
      after: Timber
    recipe: roll
      makes: rail
      from: steel
    """
  expect section_of(file, "SHORTCUTS") == """
    steel (Steel) can be had by skipping Bronze
        1. Gather log [line 8]
        2. Finish the quest "Timber" with log, to get spade and the unlock "sifting" [line 11]
        3. Gather sand using spade [line 9]
        4. Make steel and slag from sand and log (for any fuel) using spade, given the unlock "sifting" and the quest "Timber" [recipe "sift", line 16]
      Then slag (Steel) can be had by skipping Bronze
      Then rail (Steel) can be had by skipping Bronze
        5. Make rail from steel [recipe "roll", line 22]
    """
}

test "with a gate, it's a shortcut to get past a stage without finishing that quest" {
  file = """
    stage: Bronze
      gate: Alloy
    stage: Steel
      items: steel
    gather: bronze
    quest: Alloy
      stage: Bronze
      needs: bronze
      unlocks: steelmaking
    recipe: blast
      makes: steel
      from: bronze
      requires: steelmaking

    """
  leak = "recipe: leak\n makes: steel\n from: bronze"
  expect section_of(file, "SHORTCUTS") is none
  expect section_of(file.replace("gate: Alloy", "") + leak, "SHORTCUTS") is none
  expect section_of(file + leak, "SHORTCUTS") == """
    steel (Steel) can be had by skipping Bronze's gate "Alloy"
        1. Gather bronze [line 5]
        2. Make steel from bronze [recipe "leak", line 14]
    """
}

test "with a key, it's a shortcut to get a later item without using that one" {
  file = """
    stage: Bronze
      key: bronze
    stage: Iron
    gather: log, gravel, copper
    recipe: alloy
      makes: bronze
      from: copper
    gather: iron
      tools: bronze
    quest: Alloys
      stage: Bronze
      needs: bronze, log
    quest: Iron Vein
      stage: Iron
      needs: iron

    """
  leak = "recipe: sift\n  makes: iron\n  from: gravel, log\n"
  expect write(load.read(file), false) == Report {
    text: "In 4 rounds, a new player can obtain 5 of 5 items and finish 2 of 2 quests.\n{no_faults}\n",
    has_faults: false,
  }

  expect section_of(file.replace("key: bronze", "") + leak, "SHORTCUTS") is none
  expect section_of(file + leak, "SHORTCUTS") == """
    iron (Iron) can be had by skipping Bronze's key "bronze"
        1. Gather gravel [line 4]
        2. Gather log [line 4]
        3. Make iron from gravel and log [recipe "sift", line 16]
    """
}

test "a route past a key may finish the stage's quests and be handed the key, but not use it" {
  file = """
    stage: Stone
    stage: Bronze
      key: any bronze
    stage: Iron
    group: bronze
      members: cast bronze, forged bronze
    gather: log, copper
    gather: shell
      tools: log
    recipe: cast
      makes: cast bronze
      from: copper, log
    gather: iron, gold
      tools: any bronze
    quest: Wood
      stage: Stone
      needs: log
    quest: Beach Day
      stage: Bronze
      needs: shell
      rewards: forged bronze, iron
    quest: Metals
      stage: Iron
      needs: iron, gold
    """
  shortcut = """
    iron (Iron) can be had by skipping Bronze's key "any bronze"
        1. Gather log [line 7]
        2. Gather shell using log [line 8]
        3. Finish the quest "Beach Day" with shell, to get forged bronze and iron [line 18]
    """
  expect section_of(file, "SHORTCUTS") == shortcut
  expect section_of(file.replace("key: any bronze", "key: 3 ANY Bronze"), "SHORTCUTS") == shortcut
  expect section_of(file.replace("needs: shell", "needs: cast bronze"), "SHORTCUTS") is none
}

test "a key is spelled as it is in the rest of the report, without its quantity" {
  file = "gather: Bronze Ingot, iron\nstage: A\n key: 4 bronze  INGOT\nstage: B\n items: iron"
  expect section_of(file, "SHORTCUTS")
    == "iron (B) can be had by skipping A's key \"Bronze Ingot\"\n    1. Gather iron [line 1]"
}

test "a common item is never early, and using one doesn't count as playing a stage" {
  file = """
    stage: Bronze
    stage: Electric
    gather: water, copper, gravel
    recipe: alloy
      makes: bronze
      from: copper
    recipe: draw
      makes: wire
      from: copper
    gather: redstone
      tools: bronze
    recipe: solder
      makes: circuit
      from: wire, redstone
    quest: Alloys
      stage: Bronze
      needs: bronze
    quest: Power
      stage: Electric
      needs: water, wire, circuit
    common: water, wire

    """
  leak = "recipe: sift\n  makes: redstone\n  from: gravel\n"
  expect write(load.read(file), false, true) == Report {
    text: "In 5 rounds, a new player can obtain 7 of 7 items and finish 2 of 2 quests.\n{no_faults}\n",
    has_faults: false,
  }

  shortcut = """
    circuit (Electric) can be had by skipping Bronze
        1. Gather copper [line 3]
        2. Gather gravel [line 3]
        3. Make wire from copper [recipe "draw", line 7]
        4. Make redstone from gravel [recipe "sift", line 22]
        5. Make circuit from wire and redstone [recipe "solder", line 12]
    """
  expect section_of(file + leak, "SHORTCUTS") == shortcut

  cheap = file.replace("needs: bronze", "needs: bronze, gravel") + leak
  expect section_of(cheap, "SHORTCUTS") is none
  expect section_of("{cheap}common: gravel", "SHORTCUTS") == shortcut
}

test "a damaged pack is checked, or else refused at one of its lines" (
  seed: u64,
  position: u16,
  byte: u8?,
) {
  var file = copy World.from_seed(seed).file.bytes
  at = Int(position) % file.size
  if byte is some(replacement) { file[at] = replacement } else { file.truncate(at) }

  pack = load.read(file) catch Mistake { line, .. } {
    expect 1 <= line <= file.split('\n').count()
    return
  }

  expect write(pack, true, true).text.starts_with("In ")
}

test "a machine's loop is still shown when its other way in is the missing link" {
  file = """
    group: steel
      members: steel, other mod's steel
    recipe: build
      makes: furnace
      from: any steel
    recipe: blast
      makes: steel
      tools: furnace
    """
  title = "LOOPS WHOSE WAY IN IS BLOCKED"
  expect section_of(file, "MISSING LINKS") == """
    [1] nothing provides other mod's steel (line 2)
      It stands behind 0 impossible quests.
    """
  expect section_of(file, title) == """
    furnace needs its own product, until the missing links are mended
      furnace: the recipe "build" (line 3) needs any steel
      steel: the recipe "blast" (line 6) needs furnace as a tool
    """
  expect write(load.read(file), false).has_faults

  // It isn't shown if there's no machine in it, or if it's a missing link itself.
  expect section_of(file.replace("tools:", "from:"), title) is none
  expect section_of(file.replace(", other mod's steel", ""), title) is none
}

test "the summary, the rounds and the items nobody can make are the model's" (seed: u64) {
  world = World.from_seed(seed)
  printed = Printed.of(world.file)
  rounds = world.rounds()
  last_round = rounds.values().max() else 0
  items = world.mentioned("item")
  unobtainable = items.filter(item => not rounds.has(item))
  quests = world.cards.filter(card => card.stage is not none)
  expect printed.summary
    == "In {last_round.with_noun("round")}, a new player can obtain "
      + "{items.size - unobtainable.size} of {items.size} items and finish "
      + "{quests.count(quest => rounds.has(quest.name))} of {quests.size} quests."
  expect printed.lines("ITEMS NOBODY CAN MAKE")
    == unobtainable.map(item => "{item} (line {world.first_lines[item]})")

  expect printed.lines("ROUNDS").size == last_round
  for index, line in printed.lines("ROUNDS") {
    names = rounds.keys().filter(name => rounds[name] == index + 1).map(name => spoken_name(name))
    expect line.strip_prefix("Round {index + 1}: ") is some(listed)
      and listed.split_text(", ").map(name => "{name}").sorted() == names.sorted()
  }
}

test "but for its shortcuts, a report is the same as if each key were listed as items" (seed: u64) {
  world = World.from_seed(seed)
  var file = copy world.file
  for _, key in world.keys {
    file = file.replace("  key: {key.label}\n", "  items: {key.options.join(", ")}\n")
  }

  keyed = Printed.of(world.file)
  listed = Printed.of(file)
  expect keyed.summary == listed.summary
  for heading in keyed.sections.keys() + listed.sections.keys() {
    if heading != "SHORTCUTS" { expect keyed.blocks(heading) == listed.blocks(heading) }
  }
}

test "a pack has faults just if the report counts some" (seed: u64) {
  printed = Printed.of(World.from_seed(seed).file)
  expect printed.has_faults == (printed.verdict != no_faults)
}

test "some of the random packs have no faults" {
  expect sample(:mixed).count(world => not Printed.of(world.file).has_faults) >= 1
}

test "a line of quests that each lack something has a report in proportion to it" {
  var file = "stage: s\nquest: q0\n stage: s\n"
  for n in 1..=1000 {
    file.add("quest: q{n}\n stage: s\n needs: item{n}\n after: q{n - 1}\n")
  }

  expect write(load.read(file), false).text.size < 30 * file.size
}
