import ./load
import ./model { Snip, World, percent_of_worlds }
import ./outline { Mistake }
import ./printed { Printed, bare_name, between, spoken_card, spoken_list, spoken_name }

// The text under one of the report's titles, or none if that section is left out.
fn section_of(file: Str, title: Str) -> Text? {
  blocks = write(load.read(file), false, true).text.trim().split_text("\n\n").list()
  rest = blocks[1 + (try blocks.find(title))..]
  end = rest.find_where(block => block == block.upper_ascii()) else rest.size
  rest[..end].join("\n\n")
}

test "an impossible quest is traced through every way to get what it lacks" {
  file = """
    stage: Early
    stage: Late
    quest: Armor
      stage: Late
      needs: plate, any gem
      after: Metal
    quest: Metal
      stage: Early
      needs: log, any ingot
    group: ingot
      members: iron, tin
    group: gem
    gather: log
    gather: tin
      tools: pick
    recipe: smelt
      makes: iron
      from: log, ore
      requires: smelting
    recipe: recycle
      makes: iron
      from: plate
    recipe: press
      makes: plate
      from: iron
    """
  expect section_of(file, "IMPOSSIBLE QUESTS") == """
    "Metal" (Early, line 7) lacks any ingot
      any ingot: nobody can get iron or tin
      iron: the recipe "smelt" (line 16) lacks ore and the unlock "smelting"
      iron: the recipe "recycle" (line 20) lacks plate
      tin: gathering (line 14) lacks pick as a tool
      ore: nothing provides it
      the unlock "smelting": nothing provides it
      plate: the recipe "press" (line 23) lacks iron
      pick: nothing provides it
      Missing links: [1] pick, [2] ore, [3] the unlock "smelting"

    "Armor" (Late, line 3) lacks plate, any gem and the quest "Metal"
      plate: see "Metal" above
      any gem: the group is empty
      Missing links: [1] pick, [2] ore, [3] the unlock "smelting", [4] any gem
    """
}

test "a group member that nobody can make is listed, but isn't a fault" {
  file =
    "stage: s\ngather: oak\ngroup: log\n members: oak, elm\nquest: q\n stage: s\n needs: any log"
  expect section_of(file, "IMPOSSIBLE QUESTS") is none
  expect section_of(file, "ITEMS NOBODY CAN MAKE") == "elm (line 4)"
  expect not write(load.read(file), false).has_faults
}

test "a furnace that needs its own metal is a fault, even if no quest asks for it" {
  file = """
    recipe: unpack
      makes: steel
      from: steel block
    recipe: pack
      makes: steel block
      from: steel
    recipe: blast
      makes: steel
      from: iron
      tools: furnace
    recipe: build
      makes: furnace
      from: iron, steel
    gather: iron
    """
  expect section_of(file, "MISSING LINKS") == """
    [1] furnace needs its own product
      furnace: the recipe "build" (line 11) needs steel
      steel: the recipe "blast" (line 7) needs furnace as a tool
      Also in the loop: steel block.
      It stands behind 0 impossible quests.
    """
  expect write(load.read(file), false).has_faults
}

test "each kind of missing link is named, with those behind the most quests first" {
  file = """
    stage: s
    group: gem
    gather: ore
      tools: pick
    quest: Learn
      stage: s
      needs: potion
      unlocks: brewing
    quest: Boast
      stage: s
      needs: any gem
      after: Learn
    recipe: brew
      makes: potion
      requires: brewing
    """
  expect section_of(file, "MISSING LINKS") == """
    [1] potion needs itself
      potion: the recipe "brew" (line 13) needs the unlock "brewing"
      the unlock "brewing": the quest "Learn" (line 5) needs potion
      It stands behind 2 impossible quests.

    [2] any gem is an empty group (line 2)
      It stands behind 1 impossible quest.

    [3] nothing provides pick (line 4)
      It stands behind 0 impossible quests.
    """
}

test "a shortcut reads as instructions, and carries on to the items that follow from it" {
  file = """
    stage: Stone
    stage: Bronze
      items: bronze
    stage: Steel
      items: steel, slag, rail
    group: fuel
      members: coal, log
    gather: log
    gather: sand
      tools: spade
    quest: Timber
      stage: Stone
      needs: log
      rewards: spade
      unlocks: sifting
    recipe: sift
      makes: steel, slag
      from: sand, any fuel
      tools: spade
      requires: sifting
      after: Timber
    recipe: roll
      makes: rail
      from: steel
    """
  expect section_of(file, "SHORTCUTS") == """
    steel (Steel) can be had by skipping Bronze
        1. Gather log [line 8]
        2. Finish the quest "Timber" with log, to get spade and the unlock "sifting" [line 11]
        3. Gather sand using spade [line 9]
        4. Make steel and slag from sand and log (for any fuel) using spade, given the unlock "sifting" and the quest "Timber" [recipe "sift", line 16]
      Then slag (Steel) can be had by skipping Bronze
      Then rail (Steel) can be had by skipping Bronze
        5. Make rail from steel [recipe "roll", line 22]
    """
}

test "with a gate, it's a shortcut to get past a stage without finishing that quest" {
  file = """
    stage: Bronze
      gate: Alloy
    stage: Steel
      items: steel
    gather: bronze
    quest: Alloy
      stage: Bronze
      needs: bronze
      unlocks: steelmaking
    recipe: blast
      makes: steel
      from: bronze
      requires: steelmaking

    """
  leak = "recipe: leak\n makes: steel\n from: bronze"
  expect section_of(file, "SHORTCUTS") is none
  expect section_of(file.replace("gate: Alloy", "") + leak, "SHORTCUTS") is none
  expect section_of(file + leak, "SHORTCUTS") == """
    steel (Steel) can be had by skipping Bronze's gate "Alloy"
        1. Gather bronze [line 5]
        2. Make steel from bronze [recipe "leak", line 14]
    """
}

test "with a key, it's a shortcut to get a later item without using that one" {
  file = """
    stage: Bronze
      key: bronze
    stage: Iron
    gather: log, gravel, copper
    recipe: alloy
      makes: bronze
      from: copper
    gather: iron
      tools: bronze
    quest: Alloys
      stage: Bronze
      needs: bronze, log
    quest: Iron Vein
      stage: Iron
      needs: iron

    """
  leak = "recipe: sift\n  makes: iron\n  from: gravel, log\n"
  expect write(load.read(file), false) == Report {
    text: "In 4 rounds, a new player can obtain 5 of 5 items and finish 2 of 2 quests.\n{no_faults}\n",
    has_faults: false,
  }

  expect section_of(file.replace("key: bronze", "") + leak, "SHORTCUTS") is none
  expect section_of(file + leak, "SHORTCUTS") == """
    iron (Iron) can be had by skipping Bronze's key "bronze"
        1. Gather gravel [line 4]
        2. Gather log [line 4]
        3. Make iron from gravel and log [recipe "sift", line 16]
    """
}

test "a route past a key may finish the stage's quests and be handed the key, but not use it" {
  file = """
    stage: Stone
    stage: Bronze
      key: any bronze
    stage: Iron
    group: bronze
      members: cast bronze, forged bronze
    gather: log, copper
    gather: shell
      tools: log
    recipe: cast
      makes: cast bronze
      from: copper, log
    gather: iron, gold
      tools: any bronze
    quest: Wood
      stage: Stone
      needs: log
    quest: Beach Day
      stage: Bronze
      needs: shell
      rewards: forged bronze, iron
    quest: Metals
      stage: Iron
      needs: iron, gold
    """
  shortcut = """
    iron (Iron) can be had by skipping Bronze's key "any bronze"
        1. Gather log [line 7]
        2. Gather shell using log [line 8]
        3. Finish the quest "Beach Day" with shell, to get forged bronze and iron [line 18]
    """
  expect section_of(file, "SHORTCUTS") == shortcut
  expect section_of(file.replace("key: any bronze", "key: 3 ANY Bronze"), "SHORTCUTS") == shortcut
  expect section_of(file.replace("needs: shell", "needs: cast bronze"), "SHORTCUTS") is none
}

test "a key is spelled as it is in the rest of the report, without its quantity" {
  file = "gather: Bronze Ingot, iron\nstage: A\n key: 4 bronze  INGOT\nstage: B\n items: iron"
  expect section_of(file, "SHORTCUTS")
    == "iron (B) can be had by skipping A's key \"Bronze Ingot\"\n    1. Gather iron [line 1]"
}

test "a common item is never early, and using one doesn't count as playing a stage" {
  file = """
    stage: Bronze
    stage: Electric
    gather: water, copper, gravel
    recipe: alloy
      makes: bronze
      from: copper
    recipe: draw
      makes: wire
      from: copper
    gather: redstone
      tools: bronze
    recipe: solder
      makes: circuit
      from: wire, redstone
    quest: Alloys
      stage: Bronze
      needs: bronze
    quest: Power
      stage: Electric
      needs: water, wire, circuit
    common: water, wire

    """
  leak = "recipe: sift\n  makes: redstone\n  from: gravel\n"
  expect write(load.read(file), false, true) == Report {
    text: "In 5 rounds, a new player can obtain 7 of 7 items and finish 2 of 2 quests.\n{no_faults}\n",
    has_faults: false,
  }

  shortcut = """
    circuit (Electric) can be had by skipping Bronze
        1. Gather copper [line 3]
        2. Gather gravel [line 3]
        3. Make wire from copper [recipe "draw", line 7]
        4. Make redstone from gravel [recipe "sift", line 22]
        5. Make circuit from wire and redstone [recipe "solder", line 12]
    """
  expect section_of(file + leak, "SHORTCUTS") == shortcut

  cheap = file.replace("needs: bronze", "needs: bronze, gravel") + leak
  expect section_of(cheap, "SHORTCUTS") is none
  expect section_of("{cheap}common: gravel", "SHORTCUTS") == shortcut
}

test "a plan may cut a group's member, a gathering and a quest's unlock" {
  file = """
    stage: Stone
    stage: Bronze
      gate: Alloys
    stage: Iron
      items: iron, steel, gold
    group: ore
      members: rich ore, poor ore
    gather: log, poor ore
    gather: rich ore, gold
      after: Alloys
    gather: gold
      tools: log
    recipe: smelt
      makes: iron
      from: any ore
    recipe: temper
      makes: steel
      from: log
      requires: tempering
    quest: Wood
      stage: Stone
      needs: log
      unlocks: tempering
    quest: Alloys
      stage: Bronze
      after: Wood
      unlocks: tempering
    """
  expect section_of(file, "FIXES") == """
    Cut poor ore from the group "ore" (line 6), for iron
    Cut gold from gathering (line 11), for gold
    Cut the unlock "tempering" from the quest "Wood" (line 20), for steel
    No shortcuts would be left.
    """
}

test "an item that leaks in two ways gets two cuts, even if it's in a loop" {
  file = """
    stage: Stone
      items: pick
    stage: Bronze
      key: bronze
    stage: Iron
      items: iron, diamond, water
    gather: log, gravel, water
    recipe: carve
      makes: pick
      from: log
    gather: bronze
      tools: pick
    gather: ore, diamond
      tools: bronze
    recipe: smelt
      makes: iron
      from: ore
    recipe: pack
      makes: block
      from: 9 iron
    recipe: unpack
      makes: 9 iron
      from: block
    recipe: sift
      makes: ore, flint, diamond
      from: gravel
    recipe: pan
      makes: nugget
      from: flint
    recipe: lump
      makes: iron
      from: 9 nugget
    recipe: bottle
      makes: potion
      from: ghost
    """
  expect write(load.read(file), false, true).text.ends_with("""
    FIXES

    Cut diamond from the recipe "sift" (line 24), for diamond
    Cut ore from the recipe "sift" (line 24), for iron
    Cut iron from the recipe "lump" (line 30), for iron
    Still early: water (Iron), past Stone and Bronze

    ITEMS NOBODY CAN MAKE

    potion (line 34)
    ghost (line 35)

    """)
}

test "a plan cuts the faulty recipe, before a basic ingredient that a later machine also makes" {
  file = """
    stage: Stone
      items: pick
    stage: Bronze
      key: bronze
    stage: Iron
      items: iron
    gather: log, gravel
    recipe: split
      makes: plank
      from: log
    recipe: carve
      makes: pick
      from: log
    gather: bronze
      tools: pick
    gather: iron
      tools: bronze
    recipe: grind
      makes: plank, gravel
      tools: bronze
    recipe: sift
      makes: iron
      from: gravel, plank
    quest: Carpentry
      stage: Stone
      needs: plank
    """
  expect section_of(file, "FIXES")
    == "Cut iron from the recipe \"sift\" (line 21), for iron\nNo shortcuts would be left."

  // A basic is still cut if nothing else will do.
  only_sifted = file.replace("gather: iron", "gather: tin").replace("plank, gravel", "gravel")
  expect section_of(only_sifted, "FIXES")
    == "Cut gravel from gathering (line 7), for iron\nNo shortcuts would be left."
}

test "a cut is still found in a loop whose only way in is an early item" {
  file = """
    stage: A
      gate: Show
    stage: B
      items: gem, ring
    gather: gem, gold
    quest: Show
      stage: A
      needs: gem
    gather: gold
      after: Show
    recipe: trade
      makes: gem, ring
      from: gold
    """
  expect section_of(file, "FIXES")
    == "Cut gold from gathering (line 5), for ring\nStill early: gem (B), past A"
}

test "an item stays early if its only other source is a reward" {
  file = """
    stage: Bronze
    stage: Iron
    gather: copper, gravel
    recipe: alloy
      makes: bronze
      from: copper
    recipe: sift
      makes: iron
      from: gravel
    quest: Alloys
      stage: Bronze
      needs: bronze
      rewards: iron
    quest: Iron Vein
      stage: Iron
      needs: iron
    """
  expect section_of(file, "FIXES") == "Still early: iron (Iron), past Bronze"
}

test "a plan doesn't make an early stage's quest wait for a later stage's key" {
  file = """
    stage: Stone
    stage: Bronze
      key: bronze
    stage: Iron
      items: iron
    gather: log, copper
    recipe: saw
      makes: planks
      from: log
    recipe: alloy
      makes: bronze
      from: copper, log
    recipe: sawmill
      makes: planks
      from: log
      tools: bronze
    recipe: sift
      makes: iron
      from: planks
    quest: First Planks
      stage: Stone
      needs: planks, log
    """
  expect section_of(file, "FIXES") == "Still early: iron (Iron), past Bronze"

  // Planks that belong to no stage may be put off.
  expect section_of(file.replace("needs: planks, log", "needs: log"), "FIXES")
    == "Cut planks from the recipe \"saw\" (line 7), for iron\nNo shortcuts would be left."
}

test "a plan doesn't put off an unlock that an early stage's quest requires" {
  file = """
    stage: Stone
    stage: Bronze
      gate: Alloys
    stage: Iron
      items: iron, gold
    gather: log, gravel
    recipe: study
      makes: notes
      from: log
      unlocks: carving
    recipe: sift
      makes: iron
      from: gravel
      requires: carving
    recipe: pan
      makes: gold
      from: gravel
    gather: gold
      after: Alloys
    common: gravel
    quest: Whittling
      stage: Stone
      needs: log
      requires: carving
    quest: Alloys
      stage: Bronze
      needs: log
      unlocks: carving
    """
  expect section_of(file, "FIXES")
    == "Cut gold from the recipe \"pan\" (line 15), for gold\nStill early: iron (Iron), past Bronze"
}

test "a plan doesn't leave an early stage's item to a reward and a later stage" {
  file = """
    stage: Stone
      items: planks
      gate: Welcome
    stage: Bronze
      key: bronze
    stage: Iron
      items: iron
    gather: log
    gather: bronze
      after: Welcome
    recipe: saw
      makes: planks
      from: log
    recipe: sawmill
      makes: planks
      from: log
      tools: bronze
    recipe: sift
      makes: iron
      from: planks
    quest: Welcome
      stage: Stone
      needs: log
      rewards: planks
    """
  expect section_of(file, "FIXES") == "Still early: iron (Iron), past Stone and Bronze"
}

// Mining takes either pickaxe, which makes the iron one an item of the stage Stone.
const any_pickaxe = """
  stage: Stone
  stage: Bronze
    key: bronze
  stage: Iron
    items: iron
  group: pickaxe
    members: stone pickaxe, iron pickaxe
  gather: cobblestone
  recipe: knap
    makes: stone pickaxe
    from: cobblestone
  gather: bronze, gravel
    after: Mining
  gather: iron
    tools: bronze
  recipe: sift
    makes: iron
    from: gravel
  recipe: forge
    makes: iron pickaxe
    from: iron
  quest: Mining
    stage: Stone
    needs: any pickaxe
  """

test "a plan may put off an item that only has its stage by a group that a quest needs" {
  expect section_of(any_pickaxe, "FIXES")
    == "Cut iron from the recipe \"sift\" (line 16), for iron\nNo shortcuts would be left."
}

test "a plan cuts the faulty recipe, and doesn't take such an item out of another group" {
  file = """
    stage: Stone
    stage: Bronze
      key: bronze
    stage: Iron
      items: iron, circuit
    group: pickaxe
      members: stone pickaxe, iron pickaxe
    group: good pickaxe
      members: bronze pickaxe, iron pickaxe
    gather: stone pickaxe
    gather: bronze, gravel
      after: Mining
    recipe: cast
      makes: bronze pickaxe
      from: bronze
    gather: iron, redstone
      tools: any good pickaxe
    recipe: sift
      makes: iron, flint
      from: gravel
    recipe: forge
      makes: iron pickaxe
      from: iron
    recipe: solder
      makes: circuit
      from: redstone
    quest: Mining
      stage: Stone
      needs: any pickaxe
    """
  expect section_of(file, "FIXES") == """
    Cut iron from the recipe "sift" (line 18), for iron and circuit
    No shortcuts would be left.
    """
}

test "a plan doesn't put off a group's member that a stage lists, or that a quest names" {
  better_mining = """
    quest: Better Mining
      stage: Stone
      needs: iron pickaxe
      requires: smithing
    recipe: study
      unlocks: smithing
      from: bronze
    """
  file = each(
    any_pickaxe.replace("Stone\nstage", "Stone\n  items: iron pickaxe\nstage"),
    any_pickaxe.replace("Stone\nstage", "Stone\n  key: any pickaxe\nstage"),
    "{any_pickaxe}\n{better_mining}",
  )
  expect section_of(file, "FIXES") == "Still early: iron (Iron), past Bronze"
}

test "a quest that takes a group keeps a way to some member, even if that's a shortcut" {
  no_quest_first = any_pickaxe
    .replace("Stone\nstage", "Stone\n  items: cobblestone\nstage")
    .replace("after: Mining", "tools: cobblestone")
  stone_pickaxe = each(
    "recipe: knap\n  makes: stone pickaxe\n  from: bronze",
    "quest: Welcome\n  stage: Stone\n  rewards: stone pickaxe",
  )
  file = no_quest_first.replace(
    "recipe: knap\n  makes: stone pickaxe\n  from: cobblestone",
    stone_pickaxe,
  )
  expect section_of(file, "FIXES") == "Still early: iron (Iron), past Bronze"
}

test "several cuts are still found, where a single one would make a stage wait" {
  file = """
    stage: Stone
    stage: Bronze
      key: bronze
    stage: Iron
      items: iron
    gather: log
    gather: bronze
      after: Whittling
    recipe: mill
      makes: log, dust, nugget
      tools: bronze
    recipe: burn
      makes: dust, nugget
      from: log
    recipe: smelt
      makes: iron
      from: dust
    recipe: lump
      makes: iron
      from: nugget
    recipe: study
      unlocks: carving
      from: log
    quest: Whittling
      stage: Stone
      requires: carving
    recipe: cast
      makes: iron
      from: log
    """
  expect section_of(file, "FIXES") == """
    Cut dust from the recipe "burn" (line 12), for iron
    Cut nugget from the recipe "burn" (line 12), for iron
    Cut iron from the recipe "cast" (line 27), for iron
    No shortcuts would be left.
    """
}

test "one line's cuts are in order of name, whatever its case, and each is printed once" {
  file = """
    stage: A
      items: pick
    stage: B
      items: Zinc, tin, Gem, alloy, ring
    gather: pick, Zinc, tin, zinc
    recipe: leak
      makes: gem
      unlocks: gem, Alloying
    recipe: honest
      makes: zinc, tin, gem
      unlocks: gem, alloying
      tools: pick
    gather: alloy
      requires: alloying
    gather: ring
      requires: gem
    """
  expect section_of(file, "FIXES") == """
    Cut tin from gathering (line 5), for tin
    Cut Zinc from gathering (line 5), for Zinc
    Cut the unlock "Alloying" from the recipe "leak" (line 6), for alloy
    Cut Gem from the recipe "leak" (line 6), for Gem
    Cut the unlock "gem" from the recipe "leak" (line 6), for ring
    No shortcuts would be left.
    """
}

fn printed_snips(printed: Printed) -> List<Snip> {
  printed.lines("FIXES").filter(line => line.starts_with("Cut ")).map(line => Snip {
    line: between(line, "(line ", ")").to_int() else panic("a cut has a line: {line}"),
    name: bare_name(between(line, "Cut ", " from ")),
  })
}

// What FIXES should say of these cuts, with items in the order of `early`.
fn spoken_plan(world: World, snips: [Snip], early: [Text]) -> List<Text> {
  left = world.snipped(snips).skips()
  var lines = snips.sorted_by(snip => (snip.line, snip.name[..])).map(snip => {
    source = if world.groups.first_where(group => group.line == snip.line) is some(group) {
      "the group \"{group.label.trim_prefix("any ")}\" (line {group.line})"
    } else {
      spoken_card(world.card_at(snip.line))
    }

    skips = world.snipped(snips.filter(other => other != snip)).skips()
    reopened = early.filter(item => skips.any(skip => skip.0 == item and not left.has(skip)))
    "Cut {spoken_name(snip.name)} from {source}, for {spoken_list(reopened)}"
  })

  for item in early {
    stages = left.filter(skip => skip.0 == item).map(skip => "stage{skip.1}")
    if stages.is_empty() { continue }
    own_stage = world.stage_of(item) else panic("an early item has a stage")
    lines.push("Still early: {item} (stage{own_stage}), past {spoken_list(stages)}")
  }

  if left.is_empty() and not early.is_empty() { lines.push("No shortcuts would be left.") }
  lines
}

test "a printed plan is the model's, line for line, and nothing else changes" (seed: u64) {
  for world in [World.from_seed(seed), World.layered(seed, has_loops: true)] {
    var printed = Printed.of(world.file, shows_fixes: true)
    early = Set.of(printed.early_items().map(each => each.item)).keys()
    expect printed.lines("FIXES") == spoken_plan(world, printed_snips(printed), early)

    headings = printed.sections.keys()
    expect headings.find("FIXES") == headings.find("SHORTCUTS").map(at => at + 1)
    _ = printed.sections.swap_remove("FIXES")
    expect printed == Printed.of(world.file)
  }
}

// Returns how many cuts a second plan makes, once the first one's are made in the file.
fn check_mended_file(world: World) -> Int {
  before = Printed.of(world.file, shows_fixes: true)
  after = Printed.of(world.snipped_file(printed_snips(before)), shows_fixes: true)
  left = before.lines("FIXES").filter(line => line.starts_with("Still early: ")).sorted()
  expect as_still_early(after) == left
  expect obtained_in(after) == obtained_in(before)

  // With loops, a plan only promises that no single further cut would close more.
  further = printed_snips(after).size
  if further < 2 { expect after.lines("FIXES").sorted() == left }
  further
}

// What FIXES would say of the report's shortcuts, if it made no cut.
fn as_still_early(printed: Printed) -> List<Text> {
  var skips = Map<Text, Set<Text>>()
  for early in printed.early_items() {
    stages = early.skips.map(skip => "{skip[.."stage0".size]}")
    skips.get_or_insert("{early.item} ({early.stage})", Set()).extend(stages)
  }

  skips
    .map((item, stages) => "Still early: {item}, past {spoken_list(stages.keys().sorted())}")
    .sorted()
}

test "once a plan's cuts are made in the file, just what it calls still early is left" (seed: u64) {
  for world in [World.from_seed(seed), World.layered(seed, has_loops: true)] {
    _ = check_mended_file(world)
  }
}

// This is more than a plan promises, but it shows that several cuts are still looked for.
test "a second plan hardly ever finds more to cut, even in a pack with loops" {
  seeds = List.filled_by(200, seed => u64(seed))
  expect seeds.count(seed => check_mended_file(World.layered(seed, has_loops: true)) > 0) <= 1

  // This is one of the few where it has.
  _ = check_mended_file(World.from_seed(832))
}

fn obtained_in(printed: Printed) -> Set<Text> {
  Set.of(printed.lines("ROUNDS").flat_map(line => {
    between(line, ": ", "\n").split_text(", ").map(name => "{name}")
  }))
}

test "a damaged pack is checked, or else refused at one of its lines" (
  seed: u64,
  position: u16,
  byte: u8?,
) {
  var file = copy World.from_seed(seed).file.bytes
  at = Int(position) % file.size
  if byte is some(replacement) { file[at] = replacement } else { file.truncate(at) }

  pack = load.read(file) catch Mistake { line, .. } {
    expect 1 <= line <= file.split('\n').count()
    return
  }

  expect write(pack, true, true).text.starts_with("In ")
}

test "a machine's loop is still shown when its other way in is the missing link" {
  file = """
    group: steel
      members: steel, other mod's steel
    recipe: build
      makes: furnace
      from: any steel
    recipe: blast
      makes: steel
      tools: furnace
    """
  title = "LOOPS WHOSE WAY IN IS BLOCKED"
  expect section_of(file, "MISSING LINKS") == """
    [1] nothing provides other mod's steel (line 2)
      It stands behind 0 impossible quests.
    """
  expect section_of(file, title) == """
    furnace needs its own product, until the missing links are mended
      furnace: the recipe "build" (line 3) needs any steel
      steel: the recipe "blast" (line 6) needs furnace as a tool
    """
  expect write(load.read(file), false).has_faults

  // It isn't shown if there's no machine in it, or if it's a missing link itself.
  expect section_of(file.replace("tools:", "from:"), title) is none
  expect section_of(file.replace(", other mod's steel", ""), title) is none
}

test "the summary, the rounds and the items nobody can make are the model's" (seed: u64) {
  world = World.from_seed(seed)
  printed = Printed.of(world.file)
  rounds = world.rounds()
  last_round = rounds.values().max() else 0
  items = world.mentioned("item")
  unobtainable = items.filter(item => not rounds.has(item))
  quests = world.cards.filter(card => card.stage is not none)
  expect printed.summary
    == "In {last_round.with_noun("round")}, a new player can obtain "
      + "{items.size - unobtainable.size} of {items.size} items and finish "
      + "{quests.count(quest => rounds.has(quest.name))} of {quests.size} quests."
  expect printed.lines("ITEMS NOBODY CAN MAKE")
    == unobtainable.map(item => "{item} (line {world.first_lines[item]})")

  expect printed.lines("ROUNDS").size == last_round
  for index, line in printed.lines("ROUNDS") {
    names = rounds.keys().filter(name => rounds[name] == index + 1).map(name => spoken_name(name))
    expect line.strip_prefix("Round {index + 1}: ") is some(listed)
      and listed.split_text(", ").map(name => "{name}").sorted() == names.sorted()
  }
}

test "but for its shortcuts, a report is the same as if each key were listed as items" (seed: u64) {
  world = World.from_seed(seed)
  var file = copy world.file
  for _, key in world.keys {
    file = file.replace("  key: {key.label}\n", "  items: {key.options.join(", ")}\n")
  }

  keyed = Printed.of(world.file)
  listed = Printed.of(file)
  expect keyed.summary == listed.summary
  for heading in keyed.sections.keys() + listed.sections.keys() {
    if heading != "SHORTCUTS" { expect keyed.blocks(heading) == listed.blocks(heading) }
  }
}

const no_faults = "Found 0 impossible quests, 0 loops and 0 shortcuts."

test "a pack has faults just if the report counts some" (seed: u64) {
  printed = Printed.of(World.from_seed(seed).file)
  expect printed.has_faults == (printed.verdict != no_faults)
}

test "some of the random packs have no faults" {
  expect percent_of_worlds(world => not Printed.of(world.file).has_faults) >= 1
}

test "a line of quests that each lack something has a report in proportion to it" {
  var file = "stage: s\nquest: q0\n stage: s\n"
  for n in 1..=1000 {
    file.add("quest: q{n}\n stage: s\n needs: item{n}\n after: q{n - 1}\n")
  }

  expect write(load.read(file), false).text.size < 30 * file.size
}
