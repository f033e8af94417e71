// A player has only the printed steps, so these tests read them back from the text.
import ./load
import ./model { Card, Want, World, sample }
import ./printed { Brought, Instruction, Printed, read_instruction, spoken_stage }

fn is_condition(need: Want) -> Bool {
  need.label.starts_with("unlock") or need.label.starts_with("quest")
}

fn expect_to_meet(brought: [Brought], needs: [Want]) {
  expect brought.map(each => each.label) == needs.map(need => need.label)
  for at, need in needs { expect need.options.has(brought[at].name) }
}

fn expect_to_describe(told: Instruction, card: Card) {
  is_recipe = card.name.starts_with("recipe")
  expect told.verb
    == if is_recipe { "Make" } else if card.stage is none { "Gather" } else { "Finish" }
  expect told.recipe == if is_recipe { some(card.name) } else { none }
  expect told.gains == card.gives
  expect_to_meet(
    told.ingredients,
    card.needs.filter(need => not need.is_tool and not is_condition(need)),
  )
  expect_to_meet(told.tools, card.needs.filter(need => need.is_tool))
  expect_to_meet(told.conditions, card.needs.filter(need => is_condition(need)))
}

test "each printed step names all that it needs, and a new player has it by then" (seed: u64) {
  world = World.from_seed(seed)
  for early in Printed.of(world.file).early_items() {
    var held = List<Text>()
    for at, told in early.steps {
      expect told.number == at + 1
      expect_to_describe(told, world.card_at(told.line))
      expect told.brought().all(each => held.has(each.name))
      held += told.gains
    }

    expect held.has(early.item)
  }
}

test "under each heading, only a gathering that has to wait is below other steps" (seed: u64) {
  for world in [World.from_seed(seed), World.layered(seed, has_loops: true)] {
    for early in Printed.of(world.file).early_items() {
      top = early.top_size()
      held = early.steps[..top].flat_map(told => told.gains)
      for told in early.steps[top..] {
        expect told.verb != "Gather" or told.brought().any(each => not held.has(each.name))
      }
    }
  }
}

fn enters(world: World, told: Instruction, stage: Int) -> Bool {
  world.card_enters(world.card_at(told.line).name, stage)
    or told.brought().any(each => world.item_enters(each.name, stage))
}

test "a printed shortcut names just the earlier stages that its steps keep out of" (seed: u64) {
  world = World.from_seed(seed)
  for early in Printed.of(world.file).early_items() {
    own_stage = world.stage_of(early.item) else panic("an early item has a stage")
    expect early.stage == "stage{own_stage}"
    skipped = world.stages_with_content().filter(stage => {
      stage < own_stage and not early.steps.any(told => enters(world, told, stage))
    })

    expect not skipped.is_empty()
    expect early.skips == skipped.map(stage => spoken_stage(world, stage))
  }
}

test "every skip that the model finds is printed, and each shortcut is counted" (seed: u64) {
  world = World.from_seed(seed)
  printed = Printed.of(world.file)
  shown = printed.early_items().flat_map(early => early.skips.map(stage => (early.item, stage)))
  expected = world.skips().map(((item, stage)) => (item, spoken_stage(world, stage)))
  expect Set.of(shown) == Set.of(expected)
  expect printed.verdict.ends_with(" and {printed.blocks("SHORTCUTS").size.with_noun("shortcut")}.")
}

test "a printed route is the quickest past the first stage that it's new for" (seed: u64) {
  world = World.from_seed(seed)
  var shown = Set<(Text, Text)>()
  for early in Printed.of(world.file).early_items() {
    newly_skipped = world.stages_with_content().filter(stage => {
      name = spoken_stage(world, stage)
      early.skips.has(name) and shown.add((early.item, name))
    })

    steps = early.steps.map(told => {
      (world.card_at(told.line).name, told.brought().map(each => each.name))
    })

    expect newly_skipped.first() is some(stage)
      and world.rounds_taken(steps)[early.item] == world.rounds(stage)[early.item]
    expect Set.of(steps.map(taken => taken.0)).size == steps.size
  }
}

// A step that waits for an unlock or a quest is seldom on a random shortcut, so word them all.
test "any action, as a step, names all that it needs" (seed: u64) {
  world = World.from_seed(seed)
  pack = load.read(world.file)
  for id: ActionId, taken in pack.actions {
    uses = taken.inputs.filter_map(wanted => pack.needs[wanted.need].options.last())
    if uses.size < taken.inputs.size { continue }  // Nobody can bring a member of an empty group.
    text = step(pack, Step { action: id, uses, round: 1 })
    expect_to_describe(read_instruction("1. {text}"), world.card_at(taken.line))
  }
}

test "a step of each kind names every need, in every role" {
  conditions = "\n requires: u, v\n after: P, Q\n"
  file = "stage: A\n items: z\nstage: B\n items: gem\nstage: C\ngroup: g\n members: z, c\n"
    + "gather: a, b, c\nquest: P\n stage: C\n unlocks: u\nquest: Q\n stage: C\n unlocks: v\n"
    + "gather: d\n tools: a, any g{conditions}"
    + "quest: R\n stage: C\n needs: d, any g\n rewards: e\n unlocks: w{conditions}"
    + "recipe: cut\n makes: gem\n unlocks: x\n from: e, any g\n tools: b, any g{conditions}"
  given = `given the unlock "u", the unlock "v", the quest "P" and the quest "Q"`
  expect Printed.of(file).lines("SHORTCUTS").filter(line => line.contains("given")) == [
    "5. Gather d using a and c (for any g), {given} [line 15]",
    "7. Finish the quest \"R\" with d and c (for any g), {given}, to get e and the unlock \"w\" [line 19]",
    "8. Make gem and the unlock \"x\" from e and c (for any g) using b and c (for any g), {given} [recipe \"cut\", line 26]",
  ]
}

test "the random shortcuts often have each kind of step" {
  verb = each("Gather", "Make", "Finish")
  expect sample(:mixed).count(world => {
    Printed.of(world.file).early_items().any(early => early.steps.any(told => told.verb == verb))
  }) >= 5
}

test "the random shortcuts often have a gathering with needs, both at the top and below it" {
  is_at_top = each(true, false)
  expect sample(:with_loops).count(world => {
    steps = Printed.of(world.file).early_items().flat_map(early => {
      top = early.top_size()
      if is_at_top { early.steps[early.start..top] } else { early.steps[top..] }
    })

    steps.any(told => told.verb == "Gather" and not told.brought().is_empty())
  }) >= 5
}

test "the random shortcuts often skip each kind of stage" {
  kind = each("'s gate ", "'s key \"item", "'s key \"any ")
  expect sample(:mixed).count(world => {
    Printed.of(world.file).early_items().any(early => early.skips.any(skip => skip.contains(kind)))
  }) >= 5
}
