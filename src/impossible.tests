import ./model { Card, Want, World, percent_of_worlds }
import ./printed { Printed, spoken_list, spoken_need }

fn lacking(world: World, card: Card) -> Text {
  spoken_list(world.unmet_needs(card).map(need => spoken_need(need)))
}

test "just the impossible quests are listed and counted, each with all that it lacks" (seed: u64) {
  world = World.from_seed(seed)
  printed = Printed.of(world.file)
  quests = world.impossible_quests()
  expect printed.blocks("IMPOSSIBLE QUESTS").map(block => block.title) == quests.map(quest => {
    stage = quest.stage else panic("a quest has a stage")
    "\"{quest.name}\" (stage{stage}, line {quest.line}) lacks {lacking(world, quest)}"
  })

  expect printed.verdict.starts_with("Found {quests.size.with_noun("impossible quest")},")
}

test "the random packs often have an impossible quest with many needs" {
  expect percent_of_worlds(world => world.impossible_quests().any(quest => quest.needs.size >= 4))
    >= 10
}
