import ./load

// The text under one of the report's titles, or none if that section is left out.
fn section_of(file: Str, title: Str) -> Text? {
  blocks = write(load.read(file), false).text.trim().split_text("\n\n").list()
  rest = blocks[1 + (try blocks.find(title))..]
  end = rest.find_where(block => block == block.upper_ascii()) else rest.size
  rest[..end].join("\n\n")
}

test "an impossible quest is traced through every way to get what it lacks" {
  file = """
    stage: Early
    stage: Late
    quest: Armor
      stage: Late
      needs: plate, any gem
      after: Metal
    quest: Metal
      stage: Early
      needs: log, any ingot
    group: ingot
      members: iron, tin
    group: gem
    gather: log
    gather: tin
      tools: pick
    recipe: smelt
      makes: iron
      from: log, ore
      requires: smelting
    recipe: recycle
      makes: iron
      from: plate
    recipe: press
      makes: plate
      from: iron
    """
  expect section_of(file, "IMPOSSIBLE QUESTS") == """
    "Metal" (Early, line 7) lacks any ingot
      any ingot: nobody can get iron or tin
      iron: the recipe "smelt" (line 16) lacks ore and the unlock "smelting"
      iron: the recipe "recycle" (line 20) lacks plate
      tin: gathering (line 14) lacks pick as a tool
      ore: nothing provides it
      the unlock "smelting": nothing provides it
      plate: the recipe "press" (line 23) lacks iron
      pick: nothing provides it

    "Armor" (Late, line 3) lacks plate, any gem and the quest "Metal"
      plate: see "Metal" above
      any gem: the group is empty
    """
}

test "a group member that nobody can make is listed, but isn't a fault" {
  file =
    "stage: s\ngather: oak\ngroup: log\n members: oak, elm\nquest: q\n stage: s\n needs: any log"
  expect section_of(file, "IMPOSSIBLE QUESTS") is none
  expect section_of(file, "ITEMS NOBODY CAN MAKE") == "elm (line 4)"
  expect not write(load.read(file), false).has_faults
}
