import random
import ./load
import ./model { Card, World, sample }
import ./play { play_through }
import ./printed { Block, Printed, bare_name, between, spoken_card, spoken_name, spoken_need }

// The names that a link says can't be had. An empty group has none.
fn names_in(pack: Pack, link: Link) -> List<Text> {
  match link.fault {
    :no_provider(thing) => [thing.name]
    :empty_group(_) => []
    :circular(cycle) => cycle.members.map(member => member.name)
  }
}

fn links_in(file: Str) -> List<Text> {
  pack = load.read(file)
  find(pack, play_through(pack), pack.quests()).map(link => names_in(pack, link).join("+"))
}

const ingots_and_blocks = """
  recipe: smelt
    makes: ingot
    from: ore
  recipe: pack
    makes: block
    from: ingot
  recipe: unpack
    makes: ingot
    from: block
  """

test "a loop isn't blamed when its way in is what's missing" {
  expect links_in(ingots_and_blocks) == ["ore"]
}

test "a loop is blamed when it would still be stuck" {
  file = """
    recipe: build
      makes: furnace
      from: steel, brick
    recipe: blast
      makes: steel
      tools: furnace
    """
  expect links_in(file) == ["furnace+steel", "brick"]
  expect links_in("{ingots_and_blocks}\nrecipe: breed\n makes: ore\n from: ore, block, feed")
    == ["ingot+ore+block", "feed"]
}

test "each of more than 64 quests gets its own link" {
  file = "stage: s\n" + List.filled_by(150, n => "quest: q{n}\n stage: s\n needs: i{n}\n").join("")
  pack = load.read(file)
  links = find(pack, play_through(pack), pack.quests())
  expect links.size == 150
  for n, link in links {
    expect names_in(pack, link) == ["i{n}"] and link.quests.list() == [n]
  }
}

test "every missing link is real" (seed: u64) {
  world = World.from_seed(seed)
  pack = load.read(world.file)
  for link in find(pack, play_through(pack), pack.quests()) {
    // Whatever else a player is given, every way to one of these names needs another of them.
    names = names_in(pack, link)
    for card in world.cards.filter(card => card.gives.any(name => names.has(name))) {
      expect link.fault is :circular(_)
      expect card.needs.any(
        need => not need.options.is_empty() and need.options.all(name => names.has(name))
      )
    }

    if link.fault is :empty_group(need) { expect pack.needs[need].options.is_empty() }
    if link.fault is :circular(cycle) {
      for at, hop in cycle.hops {
        action = pack.actions[hop.action]
        next = cycle.hops[(at + 1) % cycle.hops.size]
        expect cycle.members.has(hop.thing) and action.gives.has(hop.thing)
        expect action.inputs.has(hop.input) and pack.needs[hop.input.need].options.has(next.thing)
      }
    }
  }
}

test "a quest has links just if it's impossible, and supplying them is enough" (seed: u64) {
  world = World.from_seed(seed)
  pack = load.read(world.file)
  links = find(pack, play_through(pack), pack.quests())
  for place, quest in pack.quests() {
    name = pack.actions[quest.action].name
    behind = links.filter(link => link.quests.has(place))
    expect behind.is_empty() == world.rounds().has(name)

    var mended = copy world
    mended.cards.push(Card { name: "gift", gives: behind.flat_map(link => names_in(pack, link)) })
    if behind.any(link => link.fault is :empty_group(_)) {
      for edit card in mended.cards { card.needs.retain(need => not need.options.is_empty()) }
    }

    expect mended.rounds().has(name)
  }
}

// For each name that nobody can get, all that it waits for, in one hop or more. The search doesn't
// go on through a name in `ends`.
fn causes(world: World, ends: [Text] = []) -> Map<Text, Set<Text>> {
  obtainable = world.rounds().keys()
  var direct = Map<Text, List<Text>>()
  for card in world.cards {
    unmet = card.needs.filter(need => not need.is_met_by(obtainable))
    for name in card.gives.filter(name => not obtainable.has(name) and not ends.has(name)) {
      edit next = direct.get_or_insert(name, [])
      for need in unmet { next += need.options + [need.label] }
    }
  }

  var all = Map<Text, Set<Text>>()
  for name, first in direct {
    var reached = Set<Text>(), pending = copy first
    while pending.pop() is some(cause) {
      if reached.add(cause) { pending += direct.get(cause) else [] }
    }

    all[name] = reached
  }

  all
}

// The loops that have a tool in them, and none of the names in `linked`.
fn machine_loops(world: World, linked: [Text]) -> List<List<Text>> {
  behind = causes(world, linked)
  var loops = List<List<Text>>()
  for name, reached in behind {
    members = behind.keys().filter(other => reached.has(other) and behind[other].has(name))
    has_tool = world.cards.any(card => {
      card.gives.any(gain => members.has(gain))
        and world.unmet_needs(card).any(need => need.is_tool and need.is_met_by(members))
    })

    if has_tool { loops.push_unique(members.sorted()) }
  }

  loops
}

fn hop_lines(block: Block) -> List<Text> { block.lines.filter(line => line.contains(") needs ")) }

fn hop_names(block: Block) -> List<Text> {
  hop_lines(block).map(line => bare_name(line.cut_text(": ").0))
}

// Every name that a printed loop has in it. Other missing links have none.
fn loop_members(block: Block) -> List<Text> {
  var members = hop_names(block)
  if block.lines.first_where(line => line.starts_with("Also in the loop: ")) is some(line) {
    others = between(line, ": ", ".").replace(" and ", ", ")
    members += others.split_text(", ").map(other => bare_name(other))
  }

  members.sorted()
}

// Each line gives a way to one name that lacks the next, and the last comes back to the first.
fn expect_to_go_around(world: World, block: Block, is_machine: Bool) {
  names = hop_names(block)
  for at, line in hop_lines(block) {
    card = world.card_at(between(line, "(line ", ")").to_int() else 0)
    expect card.gives.has(names[at])
    expect world.unmet_needs(card).any(need => {
      need.options.has(names[(at + 1) % names.size])
        and line.ends_with(": {spoken_card(card)} needs {spoken_need(need)}")
    })
  }

  expect hop_lines(block)[names.size - 1].ends_with(" as a tool") == is_machine
}

const stranded_heading = "LOOPS WHOSE WAY IN IS BLOCKED"

test "every machine's loop that isn't a missing link is printed once, and counted" (seed: u64) {
  world = World.from_seed(seed)
  printed = Printed.of(world.file)
  linked = printed.blocks("MISSING LINKS").map(block => loop_members(block))
  stranded = printed.blocks(stranded_heading)
  expect stranded.map(block => loop_members(block)).sorted()
    == machine_loops(world, linked.join([])).sorted()

  for block in stranded {
    expect_to_go_around(world, block, is_machine: true)
    machine = block.lines[0].cut_text(": ").0
    expect block.title == "{machine} needs its own product, until the missing links are mended"
  }

  loop_count = linked.count(members => not members.is_empty()) + stranded.size
  expect printed.verdict.contains(", {loop_count.with_noun("loop")} and ")
}

fn unprovided(world: World) -> List<Text> {
  names = world.mentioned("item") + world.mentioned("unlock")
  names.filter(name => not world.cards.any(card => card.gives.has(name)))
}

// A printed link's title, without its number.
fn headline_of(block: Block) -> Text { block.title.cut(' ').1 else "" }

// What a printed link is called, where a quest names it.
fn link_name_of(block: Block) -> Text {
  headline = headline_of(block).trim_prefix("nothing provides ")
  headline.cut_text(" needs ").0.cut_text(" is an empty ").0.cut_text(" (line ").0
}

test "all that nothing provides, and every empty group, is a printed link" (seed: u64) {
  world = World.from_seed(seed)
  plain =
    Printed.of(world.file).blocks("MISSING LINKS").filter(block => hop_lines(block).is_empty())
  things = unprovided(world).map(name => {
    "nothing provides {spoken_name(name)} (line {world.first_lines[name]})"
  })

  groups =
    world.empty_groups.map(name => "{name} is an empty group (line {world.first_lines[name]})")
  expect plain.map(block => headline_of(block)).sorted() == (things + groups).sorted()
}

test "a printed link's loop is real, and no loop that would stay stuck is left out" (seed: u64) {
  world = World.from_seed(seed)
  behind = causes(world)
  var supplied = unprovided(world)
  for block in Printed.of(world.file).blocks("MISSING LINKS") {
    members = loop_members(block)
    if members.is_empty() { continue }
    expect members.all(name => not supplied.has(name) and behind[name].has_all(Set.of(members)))
    supplied += members

    inner_needs = world.cards
      .filter(card => card.gives.any(name => members.has(name)))
      .map(card => {
        card.needs.filter(
          need => need.is_met_by(members) and need.options.all(name => members.has(name))
        )
      })

    expect inner_needs.all(needs => not needs.is_empty())
    is_machine = inner_needs.any(needs => needs.any(need => need.is_tool))
    expect_to_go_around(world, block, is_machine)
    fault = if is_machine { "its own product" } else { "itself" }
    expect headline_of(block) == "{spoken_name(hop_names(block)[0])} needs {fault}"
  }

  var mended = copy world
  for edit card in mended.cards { card.needs.retain(need => not need.options.is_empty()) }
  mended.cards.push(Card { name: "gift", gives: supplied })
  obtainable = mended.rounds()
  expect world.cards.all(card => card.gives.all(name => obtainable.has(name)))
}

test "a printed quest names just the links behind it, and each link counts its quests" (seed: u64) {
  world = World.from_seed(seed)
  printed = Printed.of(world.file)
  behind = causes(world)
  quests = world.impossible_quests()
  var labels = quests.map(_ => List<Text>()), counts = List<Int>()
  for index, block in printed.blocks("MISSING LINKS") {
    expect block.title.starts_with("[{index + 1}] ")
    name = link_name_of(block)
    var count = 0
    for at, quest in quests {
      if not behind[quest.name].has(bare_name(name)) { continue }
      labels[at].push("[{index + 1}] {name}")
      count += 1
    }

    expect block.lines.last() == "It stands behind {count.with_noun("impossible quest")}."
    counts.push(count)
  }

  expect counts.reversed().is_sorted()
  for at, block in printed.blocks("IMPOSSIBLE QUESTS") {
    expect not labels[at].is_empty()
    expect block.lines.last() == "Missing links: {labels[at].join(", ")}"
  }
}

test "a machine's loop isn't hidden by a missing link that's tangled up with it" {
  printed = Printed.of("""
    group: steel
      members: steel, seed, other mod's steel
    recipe: build
      makes: furnace
      from: any steel
    recipe: blast
      makes: steel
      tools: furnace
    recipe: grow
      makes: seed
      from: seed, steel
    """)
  expect printed.blocks("MISSING LINKS").map(block => loop_members(block)) == [[], ["seed"]]
  expect printed.blocks(stranded_heading).map(block => loop_members(block))
    == [["furnace", "steel"]]
}

// The cards that would give a loop's members, each with just the needs that keep it in the loop.
// Another way into a link is no help, but any member of a group ties it into a stranded loop.
fn cards_within(world: World, members: [Text], is_link: Bool) -> List<Card> {
  world.cards.filter_map(card => {
    gives = card.gives.filter(name => members.has(name))
    needs = world.unmet_needs(card).filter(need => {
      need.is_met_by(members) and (not is_link or need.options.all(name => members.has(name)))
    })

    if gives.is_empty() or needs.is_empty() { none } else { Card { ..card, needs, gives } }
  })
}

// For each tool of a printed loop, how many members a player would have after being handed it.
fn openings(world: World, block: Block, is_link: Bool) -> Map<Text, Int> {
  members = loop_members(block)
  cards = cards_within(world, members, is_link)
  tools = members.filter(name => {
    cards.any(card => card.needs.any(need => need.is_tool and need.options.has(name)))
  })

  Map.of(tools, tool => {
    (tool, World { cards: cards + [Card { name: "gift", gives: [tool] }] }.rounds().size)
  })
}

test "no other tool would open more of a loop than the one that it's named for" (seed: u64) {
  world = World.from_seed(seed)
  printed = Printed.of(world.file)
  for heading in ["MISSING LINKS", stranded_heading] {
    for block in printed.blocks(heading) {
      opened = openings(world, block, is_link: heading != stranded_heading)
      if opened.values().max() is some(most) { expect opened[hop_names(block)[0]] == most }
    }
  }
}

// How many lines it takes to go from a loop's machine to each card that needs it as a tool.
fn ways_around(world: World, block: Block, is_link: Bool) -> List<Int> {
  members = loop_members(block)
  machine = hop_names(block)[0]
  var cards = cards_within(world, members, is_link), wanted: List<Text> = [machine]
  var lengths = List<Int>()
  for length in 1..=members.size {
    next = cards.filter(card => card.gives.any(name => wanted.has(name)))
    cards.retain(card => not next.has(card))
    for card in next {
      if card.needs.any(need => need.is_tool and need.options.has(machine)) { lengths.push(length) }
      wanted += card.needs.flat_map(need => need.options)
    }
  }

  lengths
}

test "a loop that's named for a machine is shown by a shortest way around" (seed: u64) {
  for world in [World.from_seed(seed), World.knotted(seed)] {
    printed = Printed.of(world.file)
    for heading in ["MISSING LINKS", stranded_heading] {
      for block in printed.blocks(heading) {
        if not block.title.contains("its own product") { continue }
        expect_to_go_around(world, block, is_machine: true)
        lengths = ways_around(world, block, is_link: heading != stranded_heading)
        expect lengths.min() == hop_lines(block).size
      }
    }
  }
}

test "the knotted packs often have a machine with ways around of different lengths" {
  heading = each("MISSING LINKS", stranded_heading)
  expect sample(:knotted).count(world => {
    Printed.of(world.file).blocks(heading).any(block => {
      block.title.contains("its own product")
        and Set.of(ways_around(world, block, is_link: heading != stranded_heading)).size > 1
    })
  }) >= 10
}

test "the random packs often have a loop whose tools aren't equally to blame" {
  heading = each("MISSING LINKS", stranded_heading)
  expect sample(:mixed).count(world => {
    Printed.of(world.file).blocks(heading).any(block => {
      Set.of(openings(world, block, is_link: heading != stranded_heading).values()).size > 1
    })
  }) >= 5
}

test "the furnace is blamed, and not a grinder that only recycles its steel" {
  file = """
    gather: iron
    recipe: build a grinder
      makes: grinder
      from: steel
    recipe: cut
      makes: gear
      from: steel
    recipe: recycle
      makes: steel
      from: gear
      tools: grinder
    recipe: build a furnace
      makes: furnace
      from: steel
    recipe: blast
      makes: steel
      from: iron
      tools: furnace

    """
  expect Printed.of(file).lines("MISSING LINKS") == [
    "[1] furnace needs its own product",
    `furnace: the recipe "build a furnace" (line 12) needs steel`,
    `steel: the recipe "blast" (line 15) needs furnace as a tool`,
    "Also in the loop: grinder and gear.",
    "It stands behind 0 impossible quests.",
  ]

  stranded = Printed.of("{file}recipe: buy\n makes: steel\n from: coin").blocks(stranded_heading)
  expect stranded.map(block => hop_names(block)) == [["furnace", "steel"]]
}

const furnace_with_a_detour = """
  gather: sand, ore
  recipe: melt
    makes: glass
    from: sand
    tools: furnace
  recipe: lamp
    makes: lamp
    from: glass, steel
  recipe: scrap a lamp
    makes: steel
    from: lamp
  recipe: furnace
    makes: furnace
    from: steel
  recipe: smelt
    makes: steel
    from: ore
    tools: furnace

  """

test "a furnace's loop goes by its steel, and not around by glass that also needs it" {
  way: List<Text> = [
    `furnace: the recipe "furnace" (line 12) needs steel`,
    `steel: the recipe "smelt" (line 15) needs furnace as a tool`,
    "Also in the loop: glass and lamp.",
  ]
  expect Printed.of(furnace_with_a_detour).blocks("MISSING LINKS") == [
    Block {
      title: "[1] furnace needs its own product",
      lines: way + ["It stands behind 0 impossible quests."],
    },
  ]

  imported = "{furnace_with_a_detour}recipe: import\n makes: steel\n from: alien ore"
  expect Printed.of(imported).blocks(stranded_heading) == [
    Block {
      title: "furnace needs its own product, until the missing links are mended",
      lines: way,
    },
  ]
}

test "of two ways around that are as short, the one to the machine's first use is shown" {
  printed = Printed.of("""
    recipe: brick furnace
      makes: furnace
      from: brick
    recipe: steel furnace
      makes: furnace
      from: steel
    recipe: smelt
      makes: steel
      tools: furnace
    recipe: fire
      makes: brick
      tools: furnace
    """)
  expect printed.blocks("MISSING LINKS").map(block => hop_names(block)) == [["furnace", "steel"]]
}

test "a loop keeps its place in the report when a shorter way around is shown" {
  file = """
    recipe: glass furnace
      makes: furnace
      from: glass
    recipe: melt
      makes: glass
      tools: furnace
    recipe: grow
      makes: seed
      tools: seed
    recipe: copy
      makes: furnace
      tools: furnace

    """
  expect Printed.of(file).blocks("MISSING LINKS").map(block => hop_names(block))
    == [["furnace"], ["seed"]]

  stranded = Printed.of("{file}recipe: buy\n makes: furnace, seed\n from: coin")
  expect stranded.blocks(stranded_heading).map(block => hop_names(block)) == [["furnace"], ["seed"]]
}

test "an anvil's loop goes by its steel, and not around by the hammers that are made on it" {
  printed = Printed.of("""
    group: hammer
      members: tin hammer, iron hammer
    gather: tin, iron
    recipe: tin hammer
      makes: tin hammer
      from: tin
      tools: anvil
    recipe: iron hammer
      makes: iron hammer
      from: iron
      tools: anvil
    recipe: flatten
      makes: plate
      from: iron
      tools: any hammer
    recipe: forge
      makes: steel
      from: plate
      tools: anvil
    recipe: anvil
      makes: anvil
      from: steel
    """)
  expect printed.lines("MISSING LINKS") == [
    "[1] anvil needs its own product",
    `anvil: the recipe "anvil" (line 20) needs steel`,
    `steel: the recipe "forge" (line 16) needs anvil as a tool`,
    "Also in the loop: tin hammer, iron hammer and plate.",
    "It stands behind 0 impossible quests.",
  ]
}

test "the random packs often have several loops of each kind" {
  expect sample(:mixed).count(world => {
    Printed.of(world.file).blocks("MISSING LINKS").count(block => hop_lines(block).size > 0) >= 2
  }) >= 5

  expect sample(:mixed).count(world => Printed.of(world.file).blocks(stranded_heading).size >= 2)
    >= 5
}

// A pack with no way to get any item, and the items that are behind each of its quests. A quest
// comes by them itself, through a group, through a recipe or through an earlier quest.
fn quests_that_share_links(seed: u64) -> (Text, List<Set<Text>>) {
  var rng = random.new(seed), file = "stage: s\n", behind = List<Set<Text>>()
  for n in 0..1 + rng.below(100) {
    items = List.filled_by(1 + rng.below(12), _ => "item{rng.below(200)}")
    list = items.join(", ")
    file.add("group: g{n}\n members: {list}\nrecipe: r\n makes: part{n}\n from: {list}\n")
    needs = [list, "any g{n}", "part{n}"][rng.below(3)]
    file.add("quest: q{n}\n stage: s\n needs: {needs}\n")

    var lacked = Set.of(items)
    for _ in 0..min(n, rng.below(3)) {
      earlier = rng.below(n)
      file.add(" after: q{earlier}\n")
      lacked.add_all(behind[earlier])
    }

    behind.push(lacked)
  }

  (file, behind)
}

test "however many links are behind a quest, it names 50 and counts the rest" (seed: u64) {
  (file, behind) = quests_that_share_links(seed)
  printed = Printed.of(file)
  links = printed.blocks("MISSING LINKS")
  names = links.map(block => link_name_of(block))
  for at, block in links {
    count = behind.count(lacked => lacked.has(names[at]))
    expect block.lines == ["It stands behind {count.with_noun("impossible quest")}."]
  }

  expect printed.blocks("IMPOSSIBLE QUESTS").size == behind.size
  for at, block in printed.blocks("IMPOSSIBLE QUESTS") {
    places = List.filled_by(names.size, n => n).filter(n => behind[at].has(names[n]))
    expect places.size == behind[at].size
    labels = places.first_items(50).map(n => "[{n + 1}] {names[n]}")
    rest = if places.size > 50 { " and {places.size - 50} more" } else { "" }
    expect block.lines.last() == "Missing links: {labels.join(", ")}{rest}"
  }
}
