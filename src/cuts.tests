import ./load
import ./model { World, sample, stage_count }
import ./snips { snips_of }

fn loses_by(file: Str, line: Int, name: Str) -> Bool {
  pack = load.read(file)
  cuts = allowed(pack).filter(cut => cut.line == line and pack.things[cut.thing].name == name)
  expect cuts.size == 1
  not loses_nothing(pack, made(pack, cuts))
}

test "a common item is never cut, nor is a group that's a key or that a quest needs" {
  pack = load.read("""
    group: key
      members: a
    group: wanted
      members: b
    group: other
      members: b, water
    gather: water, a
    stage: s
      key: any key
    quest: q
      stage: s
      needs: any wanted
      rewards: water, b
      unlocks: water
    common: water
    """)
  expect allowed(pack)
      .map(cut => "{pack.things[cut.thing].kind.name} {pack.things[cut.thing].name} {cut.line}")
    == ["item a 7", "item b 10", "unlock water 10", "item b 5"]
}

test "it's a loss to be left with only a reward for an item, but not for an unlock" {
  file =
    "gather: gem\nrecipe: r\n unlocks: u\nstage: s\nquest: q\n stage: s\n rewards: gem\n unlocks: u"
  expect loses_by(file, 1, "gem") and not loses_by(file, 5, "gem")
  expect not loses_by(file, 2, "u")
  expect loses_by(file.replace("gather: gem", "gather: log"), 5, "gem")
}

test "it's a loss to leave a group with no member that can be had, even if nothing needs it" {
  file = "group: g\n members: log, ghost\ngather: log"
  expect loses_by(file, 1, "log") and not loses_by(file, 1, "ghost")
}

test "one cut takes out an item that a line gathers twice" {
  expect loses_by("gather: log, log", 1, "log")
  expect not loses_by("gather: log, log\ngather: log", 1, "log")
}

test "the cuts that are allowed, and those that lose something, are the model's" (seed: u64) {
  world = World.from_seed(seed)
  pack = load.read(world.file)
  expect Set.of(snips_of(pack, allowed(pack).keys())) == Set.of(world.allowed_snips())
  for pair in allowed(pack).keys().chunks(2) {
    cuts = Set.of(pair)
    expect loses_nothing(pack, made(pack, cuts))
      == not world.snipped(snips_of(pack, pair)).loses(world)
  }
}

test "a cut that only puts off members of a quest's group is no loss, and packs often have one" {
  with_such_a_cut = sample(:with_open_quest, 50).count(world => {
    pack = load.read(world.file)
    harmless = allowed(pack).filter(cut => {
      mended = world.snipped(snips_of(pack, [cut]))
      puts_off_a_member(world, mended) and not mended.loses(world)
    })

    expect harmless.all(cut => loses_nothing(pack, made(pack, Set.of([cut]))))
    not harmless.is_empty()
  })

  expect with_such_a_cut >= 10
}

fn puts_off_a_member(world: World, mended: World) -> Bool {
  world.grouped.any(((item, _)) => {
    own = world.stage_of(item) else return false
    List.filled_by(stage_count, stage => stage).any(stage => {
      stage > own and world.rounds(stage).has(item) and not mended.rounds(stage).has(item)
    })
  })
}

test "the random packs often have something that only a reward gives" {
  expect sample(:mixed).count(world => {
    (all, lasting) = world.holdings()
    all != lasting
  }) >= 10
}
