import ./model { Card, Want, World, sample }
import ./printed { Printed, spoken_card, spoken_list, spoken_name, spoken_need }

fn lacking(world: World, card: Card) -> Text {
  spoken_list(world.unmet_needs(card).map(need => spoken_need(need)))
}

test "just the impossible quests are listed and counted, each with all that it lacks" (seed: u64) {
  world = World.from_seed(seed)
  printed = Printed.of(world.file)
  quests = world.impossible_quests()
  expect printed.blocks("IMPOSSIBLE QUESTS").map(block => block.title) == quests.map(quest => {
    stage = quest.stage else panic("a quest has a stage")
    "\"{quest.name}\" (stage{stage}, line {quest.line}) lacks {lacking(world, quest)}"
  })

  expect printed.verdict.starts_with("Found {quests.size.with_noun("impossible quest")},")
}

// Another quest is left out, since it has a trail of its own.
fn own_lacks(world: World, card: Card) -> List<Want> {
  world.unmet_needs(card).filter(need => not need.label.starts_with("quest"))
}

fn providers(world: World, lack: Want) -> List<Card> {
  world.cards.filter(card => card.gives.has(lack.label))
}

fn lacks_behind(world: World, lack: Want) -> List<Want> {
  if lack.is_group() {
    return lack.options.map(name => Want { label: name, options: [name] })
  }

  providers(world, lack).flat_map(card => own_lacks(world, card))
}

fn reasons(world: World, lack: Want) -> List<Text> {
  if lack.options.is_empty() { return ["the group is empty"] }
  if lack.is_group() { return ["nobody can get {lack.options.join(" or ")}"] }
  if providers(world, lack).is_empty() { return ["nothing provides it"] }
  providers(world, lack).map(card => "{spoken_card(card)} lacks {lacking(world, card)}")
}

test "each printed trail has every lack that it leads to, or points to where that is" (seed: u64) {
  world = World.from_seed(seed)
  blocks = Printed.of(world.file).blocks("IMPOSSIBLE QUESTS")
  var first_traced_for = Map<Text, Text>()
  for at, quest in world.impossible_quests() {
    var expected = List<Text>(), seen = Set<Text>(), pending = own_lacks(world, quest)
    while pending.pop() is some(lack) {
      name = spoken_name(lack.label)
      if not seen.add(name) { continue }
      if first_traced_for.get(name) is some(earlier) {
        expected.push("{name}: see \"{earlier}\" above")
      } else {
        first_traced_for[name] = quest.name
        expected += reasons(world, lack).map(reason => "{name}: {reason}")
        pending += lacks_behind(world, lack)
      }
    }

    trail = blocks[at].lines.filter(line => not line.starts_with("Missing links: "))
    expect trail.sorted() == expected.sorted()
  }
}

test "a member that's listed twice is named once" {
  printed = Printed.of("stage: s\ngroup: g\n members: a, A\nquest: q\n stage: s\n needs: any g")
  expect printed.lines("IMPOSSIBLE QUESTS").has("any g: nobody can get a")
}

test "the random packs often have impossible quests with many needs, and large groups" {
  worlds = sample(:mixed)
  expect worlds.count(world => {
    world.impossible_quests()
      .any(quest => own_lacks(world, quest).any(lack => lack.options.size >= 3))
  }) >= 5

  expect worlds.count(world => world.impossible_quests().any(quest => quest.needs.size >= 4)) >= 10
}
