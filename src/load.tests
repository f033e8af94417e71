fn mistake_in(file: Str) -> Text {
  _ = read(file) catch mistake { return "{mistake.line}: {mistake.message}" }
  "no mistake"
}

// Writes each action as "needs -> gives", with | between options and ! after a tool.
fn sketch(file: Str) -> List<Text> {
  pack = read(file)
  pack.actions.map(action => {
    needs = action.inputs.map(input => {
      options = pack.needs[input.need].options.map(thing => label(pack, thing)).join("|")
      if input.is_tool { "{options}!" } else { options }
    })

    "{needs.join(", ")} -> {action.gives.map(thing => label(pack, thing)).join(", ")}"
  })
}

fn label(pack: Pack, id: ThingId) -> Text {
  thing = pack.things[id]
  if thing.kind is :item { thing.name } else { "{thing.kind.name} {thing.name}" }
}

test "gathering, recipes and quests become actions, whatever order they're declared in" {
  file = """
    gather: tin, copper
      tools: any pick
    recipe: alloy
      makes: bronze, slag
      from: tin, copper
      tools: kiln
      requires: alloying
      after: Heat
      unlocks: casting
    quest: Heat
      stage: Stone
      needs: kiln, any pick
      rewards: coal
      unlocks: alloying
    group: pick
      members: flint pick, bronze pick
    stage: Stone
    """
  expect sketch(file) == [
    "flint pick|bronze pick! -> tin",
    "flint pick|bronze pick! -> copper",
    "tin, copper, kiln!, unlock alloying, quest Heat -> bronze, slag, unlock casting",
    "kiln, flint pick|bronze pick -> quest Heat, coal, unlock alloying",
  ]
}

test "quantities, case and repeats are ignored" {
  expect sketch("gather: Log\nrecipe: r\n makes: 4 plank, plank\n from: 2 LOG, log, 4x wire, 1 9 v")
    == [" -> Log", "Log, 4x wire, 9 v -> plank"]
  expect sketch("group: G\n members: a\nrecipe: r\n makes: b\n from: 8 Any g") == ["a -> b"]
}

test "an item, an unlock and a quest with one name are three things" {
  expect read("stage: s\nquest: x\n stage: s\n needs: x\n unlocks: x").things.size == 3
}

test "a name that's undeclared, or declared twice, is refused" {
  expect mistake_in("gather: a\n tools: any axe") == `2: there's no group named "axe"`
  expect mistake_in("gather: a\n after: Start") == `2: there's no quest named "Start"`
  expect mistake_in("quest: q\n stage: Iron") == `2: there's no stage named "Iron"`
  expect mistake_in("stage: s\nstage: S") == `2: the stage "S" is already on line 1`
  expect mistake_in("group: g\n\ngroup: g") == `3: the group "g" is already on line 1`
  expect mistake_in("quest: q\nquest: q") == `2: the quest "q" is already on line 1`
}

test "an entry that makes no sense is refused" {
  expect mistake_in("quest: q") == "1: a quest needs exactly one stage"
  expect mistake_in("stage: a\nstage: b\nquest: q\n stage: a, b")
    == "3: a quest needs exactly one stage"
  expect mistake_in("recipe: r\n from: a") == "1: this recipe makes nothing and unlocks nothing"
  expect mistake_in("recipe: r\n makes: 0 a") == "2: a quantity can't be 0"
  expect mistake_in("group: g\n members: any g")
    == `2: "any g" stands for a group, and only an item can go here`
  expect mistake_in("gather: a\n tools: #axes")
    == `2: for a group, write "any axes" and not "#axes"`
}

test "an item's stage is where it's listed, or else first named, or else first in a group" {
  pack = read("""
    stage: early
      items: sand
    stage: late
      items: gem
    group: pick
      members: stone pick, steel pick
    quest: Late
      stage: late
      needs: steel pick, log, sand, any pick
      requires: alloying
    quest: Early
      stage: early
      needs: any pick, log, gem
      rewards: cake
    """)
  placed = pack.things.filter_map(thing => "{thing.name}: {pack.stages[try thing.stage].name}")
  expect placed
    == ["sand: early", "gem: late", "stone pick: early", "steel pick: late", "log: early"]
  expect mistake_in("stage: a\n items: x\nstage: b\n items: X")
    == `4: "x" is already in the stage "a"`
}

test "a stage's gate is one quest of its own" {
  quest = "\nstage: b\nquest: q\n stage: b"
  expect mistake_in("stage: a\n gate: q{quest}") == `1: the gate "q" isn't a quest of this stage`
  expect mistake_in("stage: a\n gate: q, q{quest}") == "2: a stage can only have one gate"
  expect mistake_in("stage: a\n gate: r{quest}") == `2: there's no quest named "r"`
}
