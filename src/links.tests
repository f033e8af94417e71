import ./load
import ./model { Card, World }
import ./play { play_through }

// The names that a link says can't be had. An empty group has none.
fn names_in(pack: Pack, link: Link) -> List<Text> {
  match link.fault {
    :no_provider(thing) => [thing.name]
    :empty_group(_) => []
    :circular(cycle) => cycle.members.map(member => member.name)
  }
}

fn links_in(file: Str) -> List<Text> {
  pack = load.read(file)
  find(pack, play_through(pack)).map(link => names_in(pack, link).join("+"))
}

const ingots_and_blocks = """
  recipe: smelt
    makes: ingot
    from: ore
  recipe: pack
    makes: block
    from: ingot
  recipe: unpack
    makes: ingot
    from: block
  """

test "a loop isn't blamed when its way in is what's missing" {
  expect links_in(ingots_and_blocks) == ["ore"]
}

test "a loop is blamed when it would still be stuck" {
  file = """
    recipe: build
      makes: furnace
      from: steel, brick
    recipe: blast
      makes: steel
      tools: furnace
    """
  expect links_in(file) == ["furnace+steel", "brick"]
  expect links_in("{ingots_and_blocks}\nrecipe: breed\n makes: ore\n from: ore, block, feed")
    == ["ingot+ore+block", "feed"]
}

test "each of more than 64 quests gets its own link" {
  file = "stage: s\n" + List.filled_by(150, n => "quest: q{n}\n stage: s\n needs: i{n}\n").join("")
  pack = load.read(file)
  links = find(pack, play_through(pack))
  expect links.size == 150
  for n, link in links {
    expect names_in(pack, link) == ["i{n}"]
      and link.quests.map(quest => pack.actions[quest.action].name) == ["q{n}"]
  }
}

test "every missing link is real" (seed: u64) {
  world = World.from_seed(seed)
  pack = load.read(world.file)
  for link in find(pack, play_through(pack)) {
    // Whatever else a player is given, every way to one of these names needs another of them.
    names = names_in(pack, link)
    for card in world.cards.filter(card => card.gives.any(name => names.has(name))) {
      expect link.fault is :circular(_)
      expect card.needs.any(
        need => not need.options.is_empty() and need.options.all(name => names.has(name))
      )
    }

    if link.fault is :empty_group(need) { expect pack.needs[need].options.is_empty() }
    if link.fault is :circular(cycle) {
      for at, hop in cycle.hops {
        action = pack.actions[hop.action]
        next = cycle.hops[(at + 1) % cycle.hops.size]
        expect cycle.members.has(hop.thing) and action.gives.has(hop.thing)
        expect action.inputs.has(hop.input) and pack.needs[hop.input.need].options.has(next.thing)
      }
    }
  }
}

test "a quest has links just if it's impossible, and supplying them is enough" (seed: u64) {
  world = World.from_seed(seed)
  pack = load.read(world.file)
  links = find(pack, play_through(pack))
  for quest in pack.quests() {
    name = pack.actions[quest.action].name
    behind = links.filter(link => link.quests.has(quest))
    expect behind.is_empty() == world.rounds().has(name)

    var mended = copy world
    mended.cards.push(Card { name: "gift", gives: behind.flat_map(link => names_in(pack, link)) })
    if behind.any(link => link.fault is :empty_group(_)) {
      for edit card in mended.cards { card.needs.retain(need => not need.options.is_empty()) }
    }

    expect mended.rounds().has(name)
  }
}
