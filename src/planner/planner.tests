// The plans that some small packs get, as a curator would read them. fixes.tests holds plans for
// random packs to the model.
import ../load
import ../printed { section_of }
import ../report

test "a plan may cut a group's member, a gathering and a quest's unlock" {
  file = """
    stage: Stone
    stage: Bronze
      gate: Alloys
    stage: Iron
      items: iron, steel, gold
    group: ore
      members: rich ore, poor ore
    gather: log, poor ore
    gather: rich ore, gold
      after: Alloys
    gather: gold
      tools: log
    recipe: smelt
      makes: iron
      from: any ore
    recipe: temper
      makes: steel
      from: log
      requires: tempering
    quest: Wood
      stage: Stone
      needs: log
      unlocks: tempering
    quest: Alloys
      stage: Bronze
      after: Wood
      unlocks: tempering
    """
  expect section_of(file, "FIXES") == """
    Cut poor ore from the group "ore" (line 6), for iron
    Cut gold from gathering (line 11), for gold
    Cut the unlock "tempering" from the quest "Wood" (line 20), for steel
    No shortcuts would be left.
    """
}

test "an item that leaks in two ways gets two cuts, even if it's in a loop" {
  file = """
    stage: Stone
      items: pick
    stage: Bronze
      key: bronze
    stage: Iron
      items: iron, diamond, water
    gather: log, gravel, water
    recipe: carve
      makes: pick
      from: log
    gather: bronze
      tools: pick
    gather: ore, diamond
      tools: bronze
    recipe: smelt
      makes: iron
      from: ore
    recipe: pack
      makes: block
      from: 9 iron
    recipe: unpack
      makes: 9 iron
      from: block
    recipe: sift
      makes: ore, flint, diamond
      from: gravel
    recipe: pan
      makes: nugget
      from: flint
    recipe: lump
      makes: iron
      from: 9 nugget
    recipe: bottle
      makes: potion
      from: ghost
    """
  expect report.write(load.read(file), false, true).text.ends_with("""
    FIXES

    Cut diamond from the recipe "sift" (line 24), for diamond
    Cut ore from the recipe "sift" (line 24), for iron
    Cut iron from the recipe "lump" (line 30), for iron
    Still early: water (Iron), past Stone and Bronze

    ITEMS NOBODY CAN MAKE

    potion (line 34)
    ghost (line 35)

    """)
}

test "a plan cuts the faulty recipe, before a basic ingredient that a later machine also makes" {
  file = """
    stage: Stone
      items: pick
    stage: Bronze
      key: bronze
    stage: Iron
      items: iron
    gather: log, gravel
    recipe: split
      makes: plank
      from: log
    recipe: carve
      makes: pick
      from: log
    gather: bronze
      tools: pick
    gather: iron
      tools: bronze
    recipe: grind
      makes: plank, gravel
      tools: bronze
    recipe: sift
      makes: iron
      from: gravel, plank
    quest: Carpentry
      stage: Stone
      needs: plank
    """
  expect section_of(file, "FIXES")
    == "Cut iron from the recipe \"sift\" (line 21), for iron\nNo shortcuts would be left."

  // A basic is still cut if nothing else will do.
  only_sifted = file.replace("gather: iron", "gather: tin").replace("plank, gravel", "gravel")
  expect section_of(only_sifted, "FIXES")
    == "Cut gravel from gathering (line 7), for iron\nNo shortcuts would be left."
}

test "a cut is still found in a loop whose only way in is an early item" {
  file = """
    stage: A
      gate: Show
    stage: B
      items: gem, ring
    gather: gem, gold
    quest: Show
      stage: A
      needs: gem
    gather: gold
      after: Show
    recipe: trade
      makes: gem, ring
      from: gold
    """
  expect section_of(file, "FIXES")
    == "Cut gold from gathering (line 5), for ring\nStill early: gem (B), past A"
}

test "an item stays early if its only other source is a reward" {
  file = """
    stage: Bronze
    stage: Iron
    gather: copper, gravel
    recipe: alloy
      makes: bronze
      from: copper
    recipe: sift
      makes: iron
      from: gravel
    quest: Alloys
      stage: Bronze
      needs: bronze
      rewards: iron
    quest: Iron Vein
      stage: Iron
      needs: iron
    """
  expect section_of(file, "FIXES") == "Still early: iron (Iron), past Bronze"
}

test "a plan doesn't make an early stage's quest wait for a later stage's key" {
  file = """
    stage: Stone
    stage: Bronze
      key: bronze
    stage: Iron
      items: iron
    gather: log, copper
    recipe: saw
      makes: planks
      from: log
    recipe: alloy
      makes: bronze
      from: copper, log
    recipe: sawmill
      makes: planks
      from: log
      tools: bronze
    recipe: sift
      makes: iron
      from: planks
    quest: First Planks
      stage: Stone
      needs: planks, log
    """
  expect section_of(file, "FIXES") == "Still early: iron (Iron), past Bronze"

  // Planks that belong to no stage may be put off.
  expect section_of(file.replace("needs: planks, log", "needs: log"), "FIXES")
    == "Cut planks from the recipe \"saw\" (line 7), for iron\nNo shortcuts would be left."
}

test "a plan doesn't put off an unlock that an early stage's quest requires" {
  file = """
    stage: Stone
    stage: Bronze
      gate: Alloys
    stage: Iron
      items: iron, gold
    gather: log, gravel
    recipe: study
      makes: notes
      from: log
      unlocks: carving
    recipe: sift
      makes: iron
      from: gravel
      requires: carving
    recipe: pan
      makes: gold
      from: gravel
    gather: gold
      after: Alloys
    common: gravel
    quest: Whittling
      stage: Stone
      needs: log
      requires: carving
    quest: Alloys
      stage: Bronze
      needs: log
      unlocks: carving
    """
  expect section_of(file, "FIXES")
    == "Cut gold from the recipe \"pan\" (line 15), for gold\nStill early: iron (Iron), past Bronze"
}

test "a plan doesn't leave an early stage's item to a reward and a later stage" {
  file = """
    stage: Stone
      items: planks
      gate: Welcome
    stage: Bronze
      key: bronze
    stage: Iron
      items: iron
    gather: log
    gather: bronze
      after: Welcome
    recipe: saw
      makes: planks
      from: log
    recipe: sawmill
      makes: planks
      from: log
      tools: bronze
    recipe: sift
      makes: iron
      from: planks
    quest: Welcome
      stage: Stone
      needs: log
      rewards: planks
    """
  expect section_of(file, "FIXES") == "Still early: iron (Iron), past Stone and Bronze"
}

// Mining takes either pickaxe, which makes the iron one an item of the stage Stone.
fn any_pickaxe(
  stone_lists: Str = "",
  stone_pickaxe: Str = "recipe: knap\n  makes: stone pickaxe\n  from: cobblestone",
  digging_takes: Str = "after: Mining",
) -> Text {
  """
    stage: Stone
      {stone_lists}
    stage: Bronze
      key: bronze
    stage: Iron
      items: iron
    group: pickaxe
      members: stone pickaxe, iron pickaxe
    gather: cobblestone
    {stone_pickaxe}
    gather: bronze, gravel
      {digging_takes}
    gather: iron
      tools: bronze
    recipe: sift
      makes: iron
      from: gravel
    recipe: forge
      makes: iron pickaxe
      from: iron
    quest: Mining
      stage: Stone
      needs: any pickaxe
    """
}

test "a plan may put off an item that only has its stage by a group that a quest needs" {
  expect section_of(any_pickaxe(), "FIXES")
    == "Cut iron from the recipe \"sift\" (line 17), for iron\nNo shortcuts would be left."
}

test "a plan cuts the faulty recipe, and doesn't take such an item out of another group" {
  file = """
    stage: Stone
    stage: Bronze
      key: bronze
    stage: Iron
      items: iron, circuit
    group: pickaxe
      members: stone pickaxe, iron pickaxe
    group: good pickaxe
      members: bronze pickaxe, iron pickaxe
    gather: stone pickaxe
    gather: bronze, gravel
      after: Mining
    recipe: cast
      makes: bronze pickaxe
      from: bronze
    gather: iron, redstone
      tools: any good pickaxe
    recipe: sift
      makes: iron, flint
      from: gravel
    recipe: forge
      makes: iron pickaxe
      from: iron
    recipe: solder
      makes: circuit
      from: redstone
    quest: Mining
      stage: Stone
      needs: any pickaxe
    """
  expect section_of(file, "FIXES") == """
    Cut iron from the recipe "sift" (line 18), for iron and circuit
    No shortcuts would be left.
    """
}

test "a plan doesn't put off a group's member that a stage lists, or that a quest names" {
  better_mining = """
    quest: Better Mining
      stage: Stone
      needs: iron pickaxe
      requires: smithing
    recipe: study
      unlocks: smithing
      from: bronze
    """
  file = each(
    any_pickaxe(stone_lists: "items: iron pickaxe"),
    any_pickaxe(stone_lists: "key: any pickaxe"),
    "{any_pickaxe()}\n{better_mining}",
  )
  expect section_of(file, "FIXES") == "Still early: iron (Iron), past Bronze"
}

test "a quest that takes a group keeps a way to some member, even if that's a shortcut" {
  stone_pickaxe = each(
    "recipe: knap\n  makes: stone pickaxe\n  from: bronze",
    "quest: Welcome\n  stage: Stone\n  rewards: stone pickaxe",
  )
  file = any_pickaxe(
    stone_lists: "items: cobblestone",
    stone_pickaxe: stone_pickaxe,
    digging_takes: "tools: cobblestone",
  )
  expect section_of(file, "FIXES") == "Still early: iron (Iron), past Bronze"
}

test "several cuts are still found, where a single one would make a stage wait" {
  file = """
    stage: Stone
    stage: Bronze
      key: bronze
    stage: Iron
      items: iron
    gather: log
    gather: bronze
      after: Whittling
    recipe: mill
      makes: log, dust, nugget
      tools: bronze
    recipe: burn
      makes: dust, nugget
      from: log
    recipe: smelt
      makes: iron
      from: dust
    recipe: lump
      makes: iron
      from: nugget
    recipe: study
      unlocks: carving
      from: log
    quest: Whittling
      stage: Stone
      requires: carving
    recipe: cast
      makes: iron
      from: log
    """
  expect section_of(file, "FIXES") == """
    Cut dust from the recipe "burn" (line 12), for iron
    Cut nugget from the recipe "burn" (line 12), for iron
    Cut iron from the recipe "cast" (line 27), for iron
    No shortcuts would be left.
    """
}

test "one line's cuts are in order of name, whatever its case, and each is printed once" {
  file = """
    stage: A
      items: pick
    stage: B
      items: Zinc, tin, Gem, alloy, ring
    gather: pick, Zinc, tin, zinc
    recipe: leak
      makes: gem
      unlocks: gem, Alloying
    recipe: honest
      makes: zinc, tin, gem
      unlocks: gem, alloying
      tools: pick
    gather: alloy
      requires: alloying
    gather: ring
      requires: gem
    """
  expect section_of(file, "FIXES") == """
    Cut tin from gathering (line 5), for tin
    Cut Zinc from gathering (line 5), for Zinc
    Cut the unlock "Alloying" from the recipe "leak" (line 6), for alloy
    Cut Gem from the recipe "leak" (line 6), for Gem
    Cut the unlock "gem" from the recipe "leak" (line 6), for ring
    No shortcuts would be left.
    """
}
