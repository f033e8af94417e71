// These tests run the real main on a simulated machine.
import server/scenarios { CommandResult, run_command, start_command }
import ./printed { no_faults }

const example_pack: [u8] = embed "../examples/ironworks.pack"
const example_report: [u8] = embed "../examples/ironworks.report"
const small_pack: [u8] = embed "../examples/small.pack"
const readme: [u8] = embed "../README.md"

fn with_pack(pack: Str, scene: fn()) {
  scenarios.run(main, autostart: false, files: [("my.pack", pack)], scene)
}

test "a pack is read from a file or from standard input" with scenarios {
  with_pack("gather: log, sand", () => {
    expect run_command("my.pack") == CommandResult {
      stdout: "In 1 round, a new player can obtain 2 of 2 items and finish 0 of 0 quests.\n{no_faults}\n",
    }

    expect run_command("-", input: "gather: log") == CommandResult {
      stdout: "In 1 round, a new player can obtain 1 of 1 item and finish 0 of 0 quests.\n{no_faults}\n",
    }
  })
}

test "a pack that can't be checked exits with 2" with scenarios {
  with_pack("\ngather log", () => {
    expect run_command("my.pack") == CommandResult {
      exit_code: 2,
      stderr: "packcheck: line 2: expected a word and a colon, as in \"gather: log\"\n",
    }

    expect run_command("other.pack") == CommandResult {
      exit_code: 2,
      stderr: "packcheck: \"other.pack\": no such file or folder\n",
    }

    expect run_command("").exit_code == 2
  })
}

test "an empty pack exits with 2" with scenarios {
  with_pack(each("", "# The export failed.\n\n"), () => {
    expect run_command("my.pack") == CommandResult {
      exit_code: 2,
      stderr: "packcheck: line 1: the pack is empty: it has no entries, such as \"gather: log\"\n",
    }
  })
}

test "two files that each start with a byte-order mark can be joined" with scenarios {
  pack = "\u{feff}gather: log\n\u{feff}# The second mod.\n"
    + "\u{feff}recipe: chest\n  makes: Chest #2\n  from: log\n"
  with_pack(pack, () => {
    expect run_command("my.pack") == CommandResult {
      stdout: "In 2 rounds, a new player can obtain 2 of 2 items and finish 0 of 0 quests.\n{no_faults}\n",
    }

    // Here the first file's last line has no end.
    expect run_command("-", input: "\u{feff}gather: log\u{feff}gather: sand") == CommandResult {
      exit_code: 2,
      stderr: "packcheck: line 1: this line has a byte-order mark (U+FEFF) after its start\n",
    }
  })
}

test "--rounds lists what each round adds" with scenarios {
  pack = """
    stage: Wood
    gather: log, sand
    quest: Timber
      stage: Wood
      needs: log
      unlocks: sawing
    recipe: melt
      makes: glass
      from: sand
      tools: kiln
    """
  expected = """
    In 2 rounds, a new player can obtain 2 of 4 items and finish 1 of 1 quest.
    Found 0 impossible quests, 0 loops and 0 shortcuts.

    ROUNDS

    Round 1: log, sand
    Round 2: the quest "Timber", the unlock "sawing"

    MISSING LINKS

    [1] nothing provides kiln (line 10)
      It stands behind 0 impossible quests.

    ITEMS NOBODY CAN MAKE

    glass (line 8)
    kiln (line 10)

    """
  with_pack(pack, () => {
    expect run_command("--rounds my.pack") == CommandResult { stdout: expected }
  })
}

test "--fixes adds a plan after the shortcuts, and leaves the exit code alone" with scenarios {
  pack = """
    stage: Bronze
    stage: Iron
    group: fuel
      members: coal
    gather: copper, gravel, coal
    recipe: alloy
      makes: bronze
      from: copper
    recipe: crush
      makes: gravel
      from: copper
      tools: bronze
    gather: iron
      tools: bronze
    recipe: sift
      makes: iron
      from: gravel, any fuel
    quest: Alloys
      stage: Bronze
      needs: bronze, any fuel
    quest: Iron Vein
      stage: Iron
      needs: iron
    common: any fuel
    common: gravel
    """
  expected = """
    In 3 rounds, a new player can obtain 5 of 5 items and finish 2 of 2 quests.
    Found 0 impossible quests, 0 loops and 1 shortcut.

    SHORTCUTS

    iron (Iron) can be had by skipping Bronze
        1. Gather gravel [line 5]
        2. Gather coal [line 5]
        3. Make iron from gravel and coal (for any fuel) [recipe "sift", line 15]

    FIXES

    Cut iron from the recipe "sift" (line 15), for iron
    No shortcuts would be left.

    """
  with_pack(pack, () => {
    expect run_command("--fixes my.pack") == CommandResult { exit_code: 1, stdout: expected }
    expect run_command("--fixes -", input: "{pack}, iron") == CommandResult {
      stdout: "In 3 rounds, a new player can obtain 5 of 5 items and finish 2 of 2 quests.\n{no_faults}\n",
    }
  })
}

test "a shortcut's gathering comes before its recipes" with scenarios {
  pack = """
    stage: Bronze
      key: bronze
    stage: Iron
      items: iron
    gather: bronze, log, string, gravel
    recipe: saw
      makes: 4 planks
      from: log
    recipe: sieve
      makes: sieve
      from: planks, string
    recipe: sift
      makes: iron
      from: gravel
      tools: sieve
    """
  expected = """
    In 4 rounds, a new player can obtain 7 of 7 items and finish 0 of 0 quests.
    Found 0 impossible quests, 0 loops and 1 shortcut.

    SHORTCUTS

    iron (Iron) can be had by skipping Bronze's key "bronze"
        1. Gather gravel [line 5]
        2. Gather log [line 5]
        3. Gather string [line 5]
        4. Make planks from log [recipe "saw", line 6]
        5. Make sieve from planks and string [recipe "sieve", line 9]
        6. Make iron from gravel using sieve [recipe "sift", line 12]

    """
  with_pack(pack, () => {
    expect run_command("my.pack") == CommandResult { exit_code: 1, stdout: expected }
  })
}

test "gathering keeps the order that it's wanted in, whatever its lines" with scenarios {
  pack = """
    stage: Bronze
      key: bronze
    stage: Iron
      items: iron
    gather: bronze, clay
    gather: sand
    gather: log
    recipe: char
      makes: charcoal
      from: log
    recipe: melt
      makes: glass
      from: charcoal, sand
    recipe: transmute
      makes: iron
      from: glass, clay
    """
  expected = """
    In 4 rounds, a new player can obtain 7 of 7 items and finish 0 of 0 quests.
    Found 0 impossible quests, 0 loops and 1 shortcut.

    SHORTCUTS

    iron (Iron) can be had by skipping Bronze's key "bronze"
        1. Gather log [line 7]
        2. Gather sand [line 6]
        3. Gather clay [line 5]
        4. Make charcoal from log [recipe "char", line 8]
        5. Make glass from charcoal and sand [recipe "melt", line 11]
        6. Make iron from glass and clay [recipe "transmute", line 14]

    """
  with_pack(pack, () => {
    expect run_command("my.pack") == CommandResult { exit_code: 1, stdout: expected }
  })
}

test "each heading keeps its own gathering" with scenarios {
  pack = """
    stage: Bronze
      key: bronze
    stage: Iron
      items: iron, anvil
    gather: bronze, gravel, log, clay, sand
    recipe: crush
      makes: dust
      from: gravel
    recipe: smelt
      makes: iron
      from: dust, log
    recipe: fire
      makes: brick
      from: clay, log
    recipe: cast
      makes: anvil
      from: iron, brick, sand
    """
  expected = """
    In 4 rounds, a new player can obtain 9 of 9 items and finish 0 of 0 quests.
    Found 0 impossible quests, 0 loops and 1 shortcut.

    SHORTCUTS

    iron (Iron) can be had by skipping Bronze's key "bronze"
        1. Gather gravel [line 5]
        2. Gather log [line 5]
        3. Make dust from gravel [recipe "crush", line 6]
        4. Make iron from dust and log [recipe "smelt", line 9]
      Then anvil (Iron) can be had by skipping Bronze's key "bronze"
        5. Gather clay [line 5]
        6. Gather sand [line 5]
        7. Make brick from clay and log [recipe "fire", line 12]
        8. Make anvil from iron, brick and sand [recipe "cast", line 15]

    """
  with_pack(pack, () => {
    expect run_command("my.pack") == CommandResult { exit_code: 1, stdout: expected }
  })
}

test "gathering comes before a quest too" with scenarios {
  pack = """
    stage: Stone
    stage: Bronze
      gate: Alloys
    stage: Iron
      items: steel
    group: fuel
      members: coal
    gather: log, coal
    quest: Wood
      stage: Stone
      needs: log
      rewards: scrap
    quest: Alloys
      stage: Bronze
      after: Wood
    recipe: melt
      makes: steel
      from: scrap, any fuel
    """
  expected = """
    In 3 rounds, a new player can obtain 4 of 4 items and finish 2 of 2 quests.
    Found 0 impossible quests, 0 loops and 1 shortcut.

    ROUNDS

    Round 1: coal, log
    Round 2: the quest "Wood", scrap
    Round 3: the quest "Alloys", steel

    SHORTCUTS

    steel (Iron) can be had by skipping Bronze's gate "Alloys"
        1. Gather log [line 8]
        2. Gather coal [line 8]
        3. Finish the quest "Wood" with log, to get scrap [line 9]
        4. Make steel from scrap and coal (for any fuel) [recipe "melt", line 16]

    """
  with_pack(pack, () => {
    expect run_command("--rounds my.pack") == CommandResult { exit_code: 1, stdout: expected }
  })
}

test "two shortcuts each have their own gathering" with scenarios {
  pack = """
    stage: Bronze
      key: bronze
    stage: Iron
      items: iron, gold
    gather: bronze, log, gravel, water
    recipe: carve
      makes: pan
      from: log
    recipe: sift
      makes: iron
      from: pan, gravel
    recipe: wash
      makes: gold
      from: pan, water
    """
  expected = """
    In 3 rounds, a new player can obtain 7 of 7 items and finish 0 of 0 quests.
    Found 0 impossible quests, 0 loops and 2 shortcuts.

    SHORTCUTS

    iron (Iron) can be had by skipping Bronze's key "bronze"
        1. Gather log [line 5]
        2. Gather gravel [line 5]
        3. Make pan from log [recipe "carve", line 6]
        4. Make iron from pan and gravel [recipe "sift", line 9]

    gold (Iron) can be had by skipping Bronze's key "bronze"
        1. Gather log [line 5]
        2. Gather water [line 5]
        3. Make pan from log [recipe "carve", line 6]
        4. Make gold from pan and water [recipe "wash", line 12]

    """
  with_pack(pack, () => {
    expect run_command("my.pack") == CommandResult { exit_code: 1, stdout: expected }
  })
}

test "a plan of cuts follows a shortcut whose gathering has moved" with scenarios {
  pack = """
    stage: Bronze
      key: bronze
    stage: Iron
      items: iron, steel
    gather: bronze, log, gravel
    recipe: research
      makes: iron
      from: bronze
      unlocks: quenching
    recipe: carve
      makes: pan
      from: log
    recipe: sift
      makes: steel, iron, flint
      from: pan, gravel
      unlocks: quenching
    recipe: temper
      makes: steel
      from: log
      requires: quenching
    """
  expected = """
    In 3 rounds, a new player can obtain 7 of 7 items and finish 0 of 0 quests.
    Found 0 impossible quests, 0 loops and 1 shortcut.

    SHORTCUTS

    iron (Iron) can be had by skipping Bronze's key "bronze"
        1. Gather log [line 5]
        2. Gather gravel [line 5]
        3. Make pan from log [recipe "carve", line 10]
        4. Make steel, iron, flint and the unlock "quenching" from pan and gravel [recipe "sift", line 13]
      Then steel (Iron) can be had by skipping Bronze's key "bronze"

    FIXES

    Cut iron from the recipe "sift" (line 13), for iron
    Cut the unlock "quenching" from the recipe "sift" (line 13), for steel
    Cut steel from the recipe "sift" (line 13), for steel
    No shortcuts would be left.

    """
  with_pack(pack, () => {
    expect run_command("--fixes my.pack") == CommandResult { exit_code: 1, stdout: expected }
  })
}

test "an impossible quest exits with 1" with scenarios {
  with_pack("stage: s\nquest: q\n stage: s\n needs: gem", () => {
    expect run_command("my.pack").exit_code == 1
  })
}

test "a shortcut exits with 1" with scenarios {
  with_pack("stage: a\n items: log\nstage: b\n items: gem\ngather: log, gem", () => {
    expect run_command("my.pack").exit_code == 1
  })
}

test "the example pack gives the example report" with scenarios {
  with_pack("", () => {
    expect run_command("-", input: example_pack)
      == CommandResult { exit_code: 1, stdout: example_report.utf8_lossy() }
  })
}

test "README.md shows the small pack and its report just as they are" with scenarios {
  with_pack(small_pack.utf8_lossy(), () => {
    run = run_command("my.pack")
    blocks = readme.utf8_lossy().split_text("```\n").map(block => "{block}")
    expect blocks.has(small_pack.utf8_lossy()) and blocks.has(run.stdout) and run.exit_code == 1
  })
}

test "a key shows the example's sieve, even once its stage has a cheap item" with scenarios {
  cheap = example_pack.utf8_lossy().replace("needs: bronze ingot", "needs: any fuel, bronze ingot")
  keyed = cheap.replace("\nstage: Bronze Age", "\nstage: Bronze Age\n key: bronze ingot")
  with_pack("", () => {
    expect run_command("-", input: cheap).stdout.contains("and 0 shortcuts.")
    expect run_command("-", input: keyed).stdout
      .contains("iron ore (Steel Age) can be had by skipping Bronze Age's key \"bronze ingot\"\n")
    mended = keyed.replace("makes: sieve", "makes: basket")
    expect run_command("-", input: mended).stdout.contains("and 0 shortcuts.")
  })
}

test "a loop exits with 1, and so does one whose way in is blocked" with scenarios {
  with_pack("recipe: grow\n makes: seed\n tools: seed", () => {
    expect run_command("my.pack").exit_code == 1
    stranded = "group: g\n members: seed, x\nrecipe: grow\n makes: seed\n tools: any g"
    expect run_command("-", input: stranded).exit_code == 1
  })
}

test "a sound pack doesn't exit with 0 if the pipe for its report is closed" with scenarios {
  with_pack("", () => {
    command = start_command("-")
    command.close_output()
    command.type_text("gather: log\n")
    command.close_input()
    expect command.wait_for_exit(5s) == 141 and command.stderr() == ""
  })
}

test "a pack may have Windows line ends, and a space in its file's name" with scenarios {
  pack = """
    stage: Stone
    group: log
      members: Oak Log, Elm Log
    gather: oak log
    recipe: saw
      makes: 4 Planks
      from: any LOG
    quest: First Planks
      stage: stone
      needs: 8 planks

    """
  expected = """
    In 3 rounds, a new player can obtain 2 of 3 items and finish 1 of 1 quest.
    Found 0 impossible quests, 0 loops and 0 shortcuts.

    ROUNDS

    Round 1: Oak Log
    Round 2: Planks
    Round 3: the quest "First Planks"

    MISSING LINKS

    [1] nothing provides Elm Log (line 3)
      It stands behind 0 impossible quests.

    ITEMS NOBODY CAN MAKE

    Elm Log (line 3)

    """
  scenarios.run(
    main,
    autostart: false,
    files: [("my pack.txt", pack.replace("\n", "\r\n"))],
    () => {
      expect run_command("--rounds 'my pack.txt'") == CommandResult { stdout: expected }
    },
  )
}

test "a later quest's trail points to an earlier one's, and names the links behind both"
    with scenarios {
  pack = """
    stage: Stone
    stage: Iron
    group: gem
    gather: log
    recipe: smelt
      makes: iron
      from: log, ore
    recipe: cut a ring
      makes: ring
      from: iron, any gem
    quest: Ironwork
      stage: Stone
      needs: iron
    quest: Jeweler
      stage: Iron
      needs: ring
    """
  expected = """
    In 1 round, a new player can obtain 1 of 4 items and finish 0 of 2 quests.
    Found 2 impossible quests, 0 loops and 0 shortcuts.

    MISSING LINKS

    [1] nothing provides ore (line 7)
      It stands behind 2 impossible quests.

    [2] any gem is an empty group (line 3)
      It stands behind 1 impossible quest.

    IMPOSSIBLE QUESTS

    "Ironwork" (Stone, line 11) lacks iron
      iron: the recipe "smelt" (line 5) lacks ore
      ore: nothing provides it
      Missing links: [1] ore

    "Jeweler" (Iron, line 14) lacks ring
      ring: the recipe "cut a ring" (line 8) lacks iron and any gem
      iron: see "Ironwork" above
      any gem: the group is empty
      Missing links: [1] ore, [2] any gem

    ITEMS NOBODY CAN MAKE

    iron (line 6)
    ore (line 7)
    ring (line 9)

    """
  with_pack(pack, () => {
    expect run_command("my.pack") == CommandResult { exit_code: 1, stdout: expected }
  })
}

test "a loop with no tool needs itself, and gets no plan" with scenarios {
  pack = """
    gather: water
    recipe: grow
      makes: 2 wheat
      from: seeds, water
    recipe: thresh
      makes: seeds
      from: wheat
    """
  expected = """
    In 1 round, a new player can obtain 1 of 3 items and finish 0 of 0 quests.
    Found 0 impossible quests, 1 loop and 0 shortcuts.

    MISSING LINKS

    [1] seeds needs itself
      seeds: the recipe "thresh" (line 5) needs wheat
      wheat: the recipe "grow" (line 2) needs seeds
      It stands behind 0 impossible quests.

    ITEMS NOBODY CAN MAKE

    wheat (line 3)
    seeds (line 4)

    """
  with_pack(pack, () => {
    expect run_command("--fixes my.pack") == CommandResult { exit_code: 1, stdout: expected }
  })
}

test "ingots and blocks that only lack their ore aren't a fault" with scenarios {
  pack = """
    gather: coal
    recipe: smelt
      makes: ingot
      from: ore, coal
    recipe: pack
      makes: block
      from: 9 ingot
    recipe: unpack
      makes: 9 ingot
      from: block
    """
  expected = """
    In 1 round, a new player can obtain 1 of 4 items and finish 0 of 0 quests.
    Found 0 impossible quests, 0 loops and 0 shortcuts.

    MISSING LINKS

    [1] nothing provides ore (line 4)
      It stands behind 0 impossible quests.

    ITEMS NOBODY CAN MAKE

    ingot (line 3)
    ore (line 4)
    block (line 6)

    """
  with_pack(pack, () => {
    expect run_command("my.pack") == CommandResult { stdout: expected }
  })
}

test "a slip in what a recipe makes is a new item, and can hide a shortcut" with scenarios {
  pack = """
    stage: Bronze
      key: bronze
    stage: Steel
      items: steel
    gather: log, bronze
    recipe: forge
      makes: 4 steel
      from: bronze
    recipe: leak
      makes: 4x steel
      from: log
    """
  expected = """
    In 2 rounds, a new player can obtain 4 of 4 items and finish 0 of 0 quests.
    Found 0 impossible quests, 0 loops and 0 shortcuts.

    """
  with_pack(pack, () => {
    expect run_command("my.pack") == CommandResult { stdout: expected }
  })
}

test "a plan may put off a common item that a quest needs by name" with scenarios {
  pack = """
    stage: Bronze
      key: bronze
    stage: Iron
      items: iron
    common: bucket
    gather: gravel, bronze
    gather: iron
      tools: bronze
    recipe: sift
      makes: iron, flint
      from: gravel
    recipe: bend
      makes: bucket
      from: 3 iron
    quest: Fetch Water
      stage: Iron
      needs: bucket
    """
  expected = """
    In 4 rounds, a new player can obtain 5 of 5 items and finish 1 of 1 quest.
    Found 0 impossible quests, 0 loops and 1 shortcut.

    SHORTCUTS

    iron (Iron) can be had by skipping Bronze's key "bronze"
        1. Gather gravel [line 6]
        2. Make iron and flint from gravel [recipe "sift", line 9]

    FIXES

    Cut iron from the recipe "sift" (line 9), for iron
    No shortcuts would be left.

    """
  with_pack(pack, () => {
    expect run_command("--fixes my.pack") == CommandResult { exit_code: 1, stdout: expected }
  })
}
