// These tests run the real main on a simulated machine.
import server/scenarios { CommandResult, run_command, start_command }

const example_pack: [u8] = embed "../examples/ironworks.pack"
const example_report: [u8] = embed "../examples/ironworks.report"
const no_faults = "Found 0 impossible quests, 0 loops and 0 shortcuts.\n"

fn with_pack(pack: Str, scene: fn()) {
  scenarios.run(main, autostart: false, files: [("my.pack", pack)], scene)
}

test "a pack is read from a file or from standard input" with scenarios {
  with_pack("gather: log, sand", () => {
    expect run_command("my.pack") == CommandResult {
      stdout: "In 1 round, a new player can obtain 2 of 2 items and finish 0 of 0 quests.\n{no_faults}",
    }

    expect run_command("-", input: "gather: log") == CommandResult {
      stdout: "In 1 round, a new player can obtain 1 of 1 item and finish 0 of 0 quests.\n{no_faults}",
    }
  })
}

test "a pack that can't be checked exits with 2" with scenarios {
  with_pack("\ngather log", () => {
    expect run_command("my.pack") == CommandResult {
      exit_code: 2,
      stderr: "packcheck: line 2: expected a word and a colon, as in \"gather: log\"\n",
    }

    expect run_command("other.pack") == CommandResult {
      exit_code: 2,
      stderr: "packcheck: \"other.pack\": no such file or folder\n",
    }

    expect run_command("").exit_code == 2
  })
}

test "an empty pack exits with 2" with scenarios {
  with_pack(each("", "# The export failed.\n\n"), () => {
    expect run_command("my.pack") == CommandResult {
      exit_code: 2,
      stderr: "packcheck: line 1: the pack is empty: it has no entries, such as \"gather: log\"\n",
    }
  })
}

test "two files that each start with a byte-order mark can be joined" with scenarios {
  pack = "\u{feff}gather: log\n\u{feff}# The second mod.\n"
    + "\u{feff}recipe: chest\n  makes: Chest #2\n  from: log\n"
  with_pack(pack, () => {
    expect run_command("my.pack") == CommandResult {
      stdout: "In 2 rounds, a new player can obtain 2 of 2 items and finish 0 of 0 quests.\n{no_faults}",
    }

    // Here the first file's last line has no end.
    expect run_command("-", input: "\u{feff}gather: log\u{feff}gather: sand") == CommandResult {
      exit_code: 2,
      stderr: "packcheck: line 1: this line has a byte-order mark (U+FEFF) after its start\n",
    }
  })
}

test "--rounds lists what each round adds" with scenarios {
  pack = """
    stage: Wood
    gather: log, sand
    quest: Timber
      stage: Wood
      needs: log
      unlocks: sawing
    recipe: melt
      makes: glass
      from: sand
      tools: kiln
    """
  expected = """
    In 2 rounds, a new player can obtain 2 of 4 items and finish 1 of 1 quest.
    Found 0 impossible quests, 0 loops and 0 shortcuts.

    ROUNDS

    Round 1: log, sand
    Round 2: the quest "Timber", the unlock "sawing"

    MISSING LINKS

    [1] nothing provides kiln (line 10)
      It stands behind 0 impossible quests.

    ITEMS NOBODY CAN MAKE

    glass (line 8)
    kiln (line 10)

    """
  with_pack(pack, () => {
    expect run_command("--rounds my.pack") == CommandResult { stdout: expected }
  })
}

test "--fixes adds a plan after the shortcuts, and leaves the exit code alone" with scenarios {
  pack = """
    stage: Bronze
    stage: Iron
    group: fuel
      members: coal
    gather: copper, gravel, coal
    recipe: alloy
      makes: bronze
      from: copper
    recipe: crush
      makes: gravel
      from: copper
      tools: bronze
    gather: iron
      tools: bronze
    recipe: sift
      makes: iron
      from: gravel, any fuel
    quest: Alloys
      stage: Bronze
      needs: bronze, any fuel
    quest: Iron Vein
      stage: Iron
      needs: iron
    common: any fuel
    common: gravel
    """
  expected = """
    In 3 rounds, a new player can obtain 5 of 5 items and finish 2 of 2 quests.
    Found 0 impossible quests, 0 loops and 1 shortcut.

    SHORTCUTS

    iron (Iron) can be had by skipping Bronze
        1. Gather gravel [line 5]
        2. Gather coal [line 5]
        3. Make iron from gravel and coal (for any fuel) [recipe "sift", line 15]

    FIXES

    Cut iron from the recipe "sift" (line 15), for iron
    No shortcuts would be left.

    """
  with_pack(pack, () => {
    expect run_command("--fixes my.pack") == CommandResult { exit_code: 1, stdout: expected }
    expect run_command("--fixes -", input: "{pack}, iron") == CommandResult {
      stdout: "In 3 rounds, a new player can obtain 5 of 5 items and finish 2 of 2 quests.\n{no_faults}",
    }
  })
}

test "an impossible quest exits with 1" with scenarios {
  with_pack("stage: s\nquest: q\n stage: s\n needs: gem", () => {
    expect run_command("my.pack").exit_code == 1
  })
}

test "a shortcut exits with 1" with scenarios {
  with_pack("stage: a\n items: log\nstage: b\n items: gem\ngather: log, gem", () => {
    expect run_command("my.pack").exit_code == 1
  })
}

test "the example pack gives the example report" with scenarios {
  with_pack("", () => {
    expect run_command("-", input: example_pack)
      == CommandResult { exit_code: 1, stdout: example_report.utf8_lossy() }
  })
}

test "a key shows the example's sieve, even once its stage has a cheap item" with scenarios {
  cheap = example_pack.utf8_lossy().replace("needs: bronze ingot", "needs: any fuel, bronze ingot")
  keyed = cheap.replace("\nstage: Bronze Age", "\nstage: Bronze Age\n key: bronze ingot")
  with_pack("", () => {
    expect run_command("-", input: cheap).stdout.contains("and 0 shortcuts.")
    expect run_command("-", input: keyed).stdout
      .contains("iron ore (Steel Age) can be had by skipping Bronze Age's key \"bronze ingot\"\n")
    mended = keyed.replace("makes: sieve", "makes: basket")
    expect run_command("-", input: mended).stdout.contains("and 0 shortcuts.")
  })
}

test "a loop exits with 1, and so does one whose way in is blocked" with scenarios {
  with_pack("recipe: grow\n makes: seed\n tools: seed", () => {
    expect run_command("my.pack").exit_code == 1
    stranded = "group: g\n members: seed, x\nrecipe: grow\n makes: seed\n tools: any g"
    expect run_command("-", input: stranded).exit_code == 1
  })
}

test "a sound pack doesn't exit with 0 if the pipe for its report is closed" with scenarios {
  with_pack("", () => {
    command = start_command("-")
    command.close_output()
    command.type_text("gather: log\n")
    command.close_input()
    expect command.wait_for_exit(5s) == 141 and command.stderr() == ""
  })
}
