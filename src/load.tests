import random
import ./model { World, stage_count }
import ./printed { mistake_in }
import ./report

// Writes each action as "needs -> gives", with | between options and ! after a tool.
fn actions_in(file: Str) -> List<Text> {
  pack = read(file)
  pack.actions.map(action => {
    needs = action.inputs.map(input => {
      options = pack.needs[input.need].options.map(thing => label(pack, thing)).join("|")
      if input.is_tool { "{options}!" } else { options }
    })

    "{needs.join(", ")} -> {action.gives.map(thing => label(pack, thing)).join(", ")}"
  })
}

fn label(pack: Pack, id: ThingId) -> Text {
  thing = pack.things[id]
  if thing.kind is :item { thing.name } else { "{thing.kind.name} {thing.name}" }
}

test "gathering, recipes and quests become actions, whatever order they're declared in" {
  file = """
    gather: tin, copper
      tools: any pick
    recipe: alloy
      makes: bronze, slag
      from: tin, copper
      tools: kiln
      requires: alloying
      after: Heat
      unlocks: casting
    quest: Heat
      stage: Stone
      needs: kiln, any pick
      rewards: coal
      unlocks: alloying
    group: pick
      members: flint pick, bronze pick
    stage: Stone
    """
  expect actions_in(file) == [
    "flint pick|bronze pick! -> tin",
    "flint pick|bronze pick! -> copper",
    "tin, copper, kiln!, unlock alloying, quest Heat -> bronze, slag, unlock casting",
    "kiln, flint pick|bronze pick -> quest Heat, coal, unlock alloying",
  ]
}

test "quantities, case and repeats are ignored" {
  expect actions_in(
    "gather: Log\nrecipe: r\n makes: 4 plank, plank\n from: 2 LOG, log, 4x wire, 1 9 v"
  ) == [" -> Log", "Log, 4x wire, 9 v -> plank"]
  expect actions_in("group: G\n members: a\nrecipe: r\n makes: b\n from: 8 Any g") == ["a -> b"]
}

test "a full-width comma separates nothing, and names that only look alike are different" {
  expect actions_in("recipe: r\n makes: 钢，矿渣") == [" -> 钢，矿渣"]
  names = each("smith's, smith’s", "steel, steel\u{200b}", "ışık, IŞIK", "inci, İnci")
  expect read("gather: {names}").things.size == 2
}

test "a quantity with a comma or a point in it doesn't become an item" {
  expect mistake_in("recipe: r\n makes: a\n from: 1,200 log")
    == "3: the quantity 1 has no item after it. A comma ends a name, so write 1200 and not 1,200"
  expect mistake_in("recipe: r\n makes: 0.5 steel")
    == `2: a quantity has to be a whole number. If "0.5 steel" is a name, write "1 0.5 steel"`
}

test "a name can start with a number, if it has a quantity before it" {
  expect actions_in("recipe: r\n makes: 1 7.62 ammo, 1 264\n from: tier1,2 log, 35:14, - x")
    == ["tier1, log, 35:14, - x -> 7.62 ammo, 264"]
}

test "a comment with no space after its # doesn't become a part of a name" {
  expect mistake_in("recipe: sift\n makes: steel #leak\n from: sand")
    == `2: "#leak" can't be in a name. A comment needs a space after its #, and one before it`
  expect mistake_in("recipe: sift #leaks, mend it\n makes: steel").starts_with(`1: "#leaks" can't`)
  expect mistake_in("recipe: sift\n makes: steel #, slag").starts_with(`2: "#" can't`)
  expect mistake_in("recipe: sift\n makes: steel,# slag").starts_with(`2: "#" can't`)
  expect actions_in("recipe: r #1\n makes: Chest #2, C#, mod:#ore")
    == [" -> Chest #2, C#, mod:#ore"]
}

test "an item, an unlock and a quest with one name are three things" {
  expect read("stage: s\nquest: x\n stage: s\n needs: x\n unlocks: x").things.size == 3
}

test "a name that's undeclared, or declared twice, is refused" {
  expect mistake_in("gather: a\n tools: any axe") == `2: there's no group named "axe"`
  expect mistake_in("gather: a\n after: Start") == `2: there's no quest named "Start"`
  expect mistake_in("quest: q\n stage: Iron") == `2: there's no stage named "Iron"`
  expect mistake_in("stage: s\nstage: S") == `2: the stage "S" is already on line 1`
  expect mistake_in("group: g\n\ngroup: g") == `3: the group "g" is already on line 1`
  expect mistake_in("quest: q\nquest: q") == `2: the quest "q" is already on line 1`
}

test "an entry that makes no sense is refused" {
  expect mistake_in("quest: q") == "1: a quest needs exactly one stage"
  expect mistake_in("recipe: r\n from: a") == "1: this recipe makes nothing and unlocks nothing"
  expect mistake_in("recipe: r\n makes: 0 a") == "2: a quantity can't be 0"
  expect mistake_in("group: g\n members: any g")
    == `2: "any g" stands for a group, and only an item can go here`
  expect mistake_in("gather: a\n tools: #axes")
    == `2: for a group, write "any axes" and not "#axes"`
}

test "a quest's second stage is refused at that field's line" {
  quest = "stage: a\nstage: b\nquest: q\n stage: a"
  expect mistake_in("{quest}, b") == "4: a quest needs exactly one stage"
  expect mistake_in("{quest}\n needs: log\n stage: {each("a", "b", "b\n stage: a")}")
    == "6: a quest needs exactly one stage"
}

test "an item's stage is where it's listed, or else first named, or else first in a group" {
  pack = read("""
    stage: early
      items: sand
    stage: late
      items: gem
    group: pick
      members: stone pick, steel pick
    quest: Late
      stage: late
      needs: steel pick, log, sand, any pick
      requires: alloying
    quest: Early
      stage: early
      needs: any pick, log, gem
      rewards: cake
    """)
  placed = pack.things.filter_map(thing => "{thing.name}: {pack.stages[try thing.stage].name}")
  expect placed
    == ["sand: early", "gem: late", "stone pick: early", "steel pick: late", "log: early"]
  expect mistake_in("stage: a\n items: x\nstage: b\n items: X")
    == `4: "x" is already in the stage "a"`
}

test "a stage's gate is one quest of its own" {
  quest = "\nstage: b\nquest: q\n stage: b"
  expect mistake_in("stage: a\n gate: q{quest}") == `2: the gate "q" isn't a quest of this stage`
  expect mistake_in("stage: a\n gate: q, q{quest}") == "2: a stage can only have one gate"
  expect mistake_in("stage: a\n gate: r{quest}") == `2: there's no quest named "r"`
}

test "a key, or each member of its group, belongs to its stage, whichever quests ask for it" {
  pack = read("""
    stage: early
    stage: middle
      key: 2 any Metal
      items: tin
    stage: late
      key: 64 gem
    group: metal
      members: tin, zinc
    quest: Greed
      stage: early
      needs: zinc, gem, log
    """)
  expect stages_by_item(pack)
    == Map.of_pairs([("tin", some(1)), ("zinc", some(1)), ("gem", some(2)), ("log", some(0))])
}

test "an item that two stages list, by key or not, is refused at the later line" {
  first = each("items: x", "key: x", "key: any g")
  second = each("items: X", "key: X", "key: any h")
  stages = "stage: a\n {first}\nstage: b\n {second}\n"
  groups = "group: g\n members: y, x\ngroup: h\n members: z, x\n"
  expect mistake_in(stages + groups).lower_ascii() == `4: "x" is already in the stage "a"`
  expect mistake_in(groups + stages) == `8: "x" is already in the stage "a"`
}

test "a stage has one key or one gate, and the later of two is refused" {
  quest = "\nquest: q\n stage: a"
  both = "3: a stage can't have both a key and a gate"
  expect mistake_in("stage: a\n key: x\n gate: q{quest}") == both
  expect mistake_in("stage: a\n gate: q\n key: x{quest}") == both
  expect mistake_in("stage: a\n key: x\n key: x") == "3: a stage can only have one key"
  expect mistake_in("stage: a\n key: x, y") == "2: a stage can only have one key"
}

test "a key's group has to be declared, and to have a member" {
  expect mistake_in("stage: a\n key: any g") == `2: there's no group named "g"`
  expect mistake_in("stage: a\n key: any g\ngroup: G")
    == `2: the group "G" is empty, so it can't be a key`
}

test "a common item, or each member of a common group, has no stage, whichever quests need it" {
  pack = read("""
    common: 2 Water, any fuel
    stage: s
    group: fuel
      members: coal, log
    group: drink
      members: water, milk
    group: nothing
    quest: q
      stage: s
      needs: water, log, any drink, sand, gem
    common: sand, water, any nothing
    """)
  expect pack.things.filter(thing => thing.is_common).map(thing => thing.name)
    == ["Water", "coal", "log", "sand"]
  expect stages_by_item(pack).filter_map((name, stage) => stage.map(_ => name)) == ["milk", "gem"]
}

test "an item that's common and that a stage lists is refused at the later line" {
  common = "common: y, {each("x", "any g")}\n"
  stage = "stage: a\n {each("items: x", "key: x", "key: any h", "key: x\n items: x")}\n"
  groups = "group: g\n members: y, x\ngroup: h\n members: z, x\n"
  message = `"x" can't be both common and in the stage "a"`
  expect mistake_in(common + stage + common + groups) == "3: {message}"
  expect mistake_in(groups + stage + common + common) == "{5 + stage.count("\n")}: {message}"
}

test "of several lines that clash over common items, the first is refused" {
  expect mistake_in("common: x\ncommon: y\nstage: a\n items: y\n items: x").starts_with(`4: "y"`)
}

fn stages_by_item(pack: Pack) -> Map<Text, Int?> {
  items = pack.things.filter(thing => thing.kind is :item)
  Map.of(items, item => (item.name, item.stage.map(stage => Int(stage))))
}

// The file's entries in a random order, but for the stages, which keep theirs.
fn shuffled(file: Str, edit rng: random.Rng) -> Text {
  var entries = List<Text>()
  for line in file.lines() {
    if not line.starts_with(" ") { entries.push("") }
    entries[entries.size - 1].add("{line}\n")
  }

  var stages = entries.filter(entry => entry.starts_with("stage:")).reversed()
  rng.shuffle(edit entries)
  for edit entry in entries {
    if entry.starts_with("stage:") { entry = stages.pop() else panic("there are as many") }
  }

  entries.join("")
}

test "the order of the entries changes no action, and no item's stage" (seed: u64) {
  world = World.from_seed(seed)
  var rng = random.new(seed)
  file = shuffled(world.file, edit rng)
  expect actions_in(file).sorted() == actions_in(world.file).sorted()
  expect stages_by_item(read(file))
    == Map.of(world.mentioned("item"), item => (item, world.stage_of(item)))
}

test "a list with commas is the same as a line for each name" (size: u8) {
  names = List.filled_by(Int(size) + 1, number => "item{number}")
  file = each("recipe: r\n makes: x\n from: *", "recipe: r\n makes: *", "gather: *")
  last_line = file.cut_last('\n').1 else file
  one_line = file.replace("*", names.join(", "))
  many_lines = file.replace(last_line, names.map(name => last_line.replace("*", name)).join("\n"))
  expect actions_in(one_line) == actions_in(many_lines)
}

fn one_of(edit rng: random.Rng, choices: [Text]) -> Text { choices[rng.below(choices.size)] }

// The same line, with any of the differences that are said to mean nothing.
fn respelled(line: Str, edit rng: random.Rng) -> Text {
  (word, some(name)) = line.trim().cut_text(": ") else panic("every line has a colon")
  indent = if line.starts_with(" ") { one_of(edit rng, [" ", "\t", "    "]) } else { "" }
  is_counted = name.starts_with("item") or name.starts_with("any ")
  quantity = if is_counted { one_of(edit rng, ["", "1 ", "064\t"]) } else { "" }
  spelling = one_of(edit rng, [name, name.upper_ascii(), name.replace(" ", " \t")])
  comment = one_of(edit rng, ["", " ", " # from: x, y", "\t# why", " #\twhy", " # "])
  "{indent}{one_of(edit rng, [word, word.upper_ascii()])}{one_of(edit rng, [":", " :  "])}"
    + "{quantity}{spelling}{comment}{one_of(edit rng, ["\n", "\r\n"])}"
}

test "case, spaces, quantities and comments change nothing in a report" (seed: u64) {
  file = World.from_seed(seed).file
  var rng = random.new(seed)
  other = file.lines().map(line => respelled(line, edit rng)).join("")
  expect report.write(read(other), true).text.lower_ascii()
    == report.write(read(file), true).text.lower_ascii()
}

// Each is a mistake on its last line, wherever it goes after the first entry.
const bad_lines: List<Text> = [
  "gather log",
  "smelt: ore",
  "  colour: red",
  "gather: a,",
  "gather: 0 log",
  "gather: any group0",
  "gather: #logs",
  "gather: a\u{7}",
  "recipe: a, b",
  "recipe: empty",
  "quest: stageless",
  "quest: q\n stage: nowhere",
  "quest: q\n stage: stage0\n needs: log\n stage: stage1",
  "gather: a\n tools: any nothing",
  "gather: a\n after: never",
  "group: g\n members: any group0",
  "group: GROUP0",
  "stage: s\nstage: S",
  "quest: q\n stage: stage0\nquest: Q",
  "stage: s\n gate: never",
  "stage: s\n gate: quest0",
  "stage: s\n items: x\nstage: t\n items: x",
  "group: g\n members: x\nstage: s\n key: any g\nstage: t\n items: x",
  "stage: s\n key: x\n key: y",
  "stage: s\n key: x\n gate: quest0",
  "stage: s\n key: any nothing",
  "group: g\nstage: s\n key: any g",
  "common: any nothing",
  "common: x\n items: y",
  "common: x\nstage: s\n key: x",
  "stage: s\n items: x\ncommon: x",
]

test "a mistake is refused at its own line, wherever in a pack it is" (seed: u64, position: u16) {
  lines = World.from_seed(seed).file.lines()
  boundaries = List
    .filled_by(lines.size, index => index + 1)
    .filter(index => { index == lines.size or not lines[index].starts_with(" ") })

  at = boundaries[Int(position) % boundaries.size]
  for bad in bad_lines {
    file = "{lines[..at].join("\n")}\n{bad}\n{lines[at..].join("\n")}"
    expect mistake_in(file).starts_with("{at + bad.lines().size}: ")
  }
}

test "a field that's added to a stage is refused at its own line, just if it's wrong" (seed: u64) {
  world = World.from_seed(seed)
  lines = world.file.lines()
  var rng = random.new(seed)
  for stage in 0..stage_count {
    end = lines.find("stage: stage{stage + 1}") else lines.size
    quest = "quest{rng.below(5)}"
    is_taken = world.gates.has(stage) or world.keys.has(stage)
    is_own = world.cards.any(card => card.name == quest and card.stage == stage)
    fields: List<(Text, Bool)> = [
      ("gate: {quest}", is_taken or not is_own),
      ("gate: never", true),
      ("key: fresh", is_taken),
      ("key: any nothing", true),
      ("items: any group0", true),
    ]

    for (field, is_wrong) in fields {
      mistake = mistake_in("{lines[..end].join("\n")}\n  {field}\n{lines[end..].join("\n")}")
      expect mistake.starts_with(if is_wrong { "{end + 1}: " } else { "no mistake" })
    }
  }
}

// A number as someone might write it: in groups, as a fraction or a range, or with a sign.
fn any_number(edit rng: random.Rng) -> Text {
  var number = "{one_of(edit rng, ["", "", "", "-", "+", "."])}{rng.below(20)}"
  for _ in 0..rng.below(3) {
    number.add("{one_of(edit rng, [",", ", ", ".", "/", "-", "'", "_"])}{rng.below(1000)}")
  }

  number + one_of(edit rng, ["", "", "", "%", ",", "."])
}

test "however a quantity is written, it changes nothing or is refused at its line" (seed: u64) {
  var rng = random.new(seed)
  file = World.from_seed(seed).file
  var lines: List<Text> = file.lines().map(line => "{line}")
  counted = List
    .filled_by(lines.size, index => index)
    .filter(index => lines[index].contains(": item") or lines[index].contains(": any "))

  at = counted[rng.below(counted.size)]
  lines[at] = lines[at].replace(": ", ": {any_number(edit rng)} ")
  pack = read(lines.join("\n")) catch mistake {
    expect mistake.line == at + 1
    return
  }

  expect report.write(pack, true) == report.write(read(file), true)
}

// Every heading and field, with a * wherever a name goes. Each one is sound if that's "x #2".
const places_for_items: List<Text> = [
  "gather: *",
  "common: *",
  "gather: a\n tools: *",
  "stage: s\n items: *",
  "stage: s\n key: *",
  "group: g\n members: a, *",
  "recipe: r\n makes: *",
  "recipe: r\n makes: a\n from: *",
  "stage: s\nquest: q\n stage: s\n needs: *",
  "stage: s\nquest: q\n stage: s\n rewards: *",
]

const places_for_other_names: List<Text> = [
  "stage: *",
  "group: *",
  "group: x #2\ngather: a\n tools: any *",
  "recipe: *\n makes: a",
  "recipe: r\n unlocks: *",
  "gather: a\n requires: *",
  "stage: s\nquest: *\n stage: s",
  "stage: x #2\nquest: q\n stage: *",
  "stage: s\nquest: x #2\n stage: s\n after: *",
  "quest: x #2\n stage: s\nstage: s\n gate: *",
]

fn line_of_star(place: Str) -> Int { place.cut('*').0.count("\n") + 1 }

test "after any name, a # is a comment, a number or a mistake on that line" (seed: u64) {
  var rng = random.new(seed)
  for place in places_for_items + places_for_other_names {
    space = one_of(edit rng, [" ", "\t", "\u{a0}", "  "])
    words = one_of(edit rng, ["why", "#", "-2", "é", "x2", "TODO:", ","])
      + one_of(edit rng, ["", " not", ", or not", ",", " # why"])

    name = "x{space}#2"
    expect read(place.replace("*", "{name}{space}# {words}")) == read(place.replace("*", "x #2"))
    mistake = mistake_in(place.replace("*", "{name}{space}#{words}"))
    expect mistake.starts_with("{line_of_star(place)}: ")
      and mistake.contains("A comment needs a space after its #")
  }
}

test "a name can't be a #tag, and where it's an item the advice is to use a group" {
  item = each("#ores", "3 #ores")
  for place in places_for_items {
    expect mistake_in(place.replace("*", item))
      == "{line_of_star(place)}: for a group, write \"any ores\" and not \"#ores\""
  }

  for place in places_for_other_names {
    expect mistake_in(place.replace("*", "#ores"))
      .starts_with("{line_of_star(place)}: \"#ores\" can't be in a name")
  }
}

const lines_without_entries: List<Text> = [
  "",
  "  ",
  "\t\u{a0}",
  "#",
  "#gather: log",
  "  # stage: s",
]

test "a pack is refused as empty just if it has no entry of any kind" (seed: u64) {
  var rng = random.new(seed), filler = one_of(edit rng, ["", "\u{feff}"])
  for _ in 0..rng.below(6) {
    filler.add(one_of(edit rng, lines_without_entries) + one_of(edit rng, ["\n", "\r\n"]))
  }

  ending = one_of(edit rng, lines_without_entries)
  expect mistake_in(filler + ending).starts_with("1: the pack is empty")
  for entry in ["stage: s", "group: g", "gather: log", "common: log", "recipe: r\n unlocks: u"] {
    expect mistake_in("{filler}{entry}\n{ending}") == "no mistake"
  }
}

// A random pack's lines, with a comment and a blank line among them.
fn lines_with_filler(seed: u64) -> List<Text> {
  file =
    World.from_seed(seed).file.replace("\nrecipe: recipe1\n", " # why\n\n# how\nrecipe: recipe1\n")
  file.lines().map(line => "{line}")
}

test "a byte-order mark at the start of any lines changes nothing" (seed: u64) {
  var rng = random.new(seed)
  lines = lines_with_filler(seed)
  marked = lines.map(line => one_of(edit rng, ["", "\u{feff}"]) + line)
  expect read(marked.join(one_of(edit rng, ["\n", "\r\n"]))) == read(lines.join("\n"))
}

test "any other byte-order mark is refused at its line, even in a comment" (seed: u64) {
  var rng = random.new(seed)
  lines = lines_with_filler(seed)
  comment = lines.find("# how") else panic("the filler has this line")
  for index in [0, comment - 2, comment - 1, comment, rng.below(lines.size)] {
    for at in 0..=lines[index].size {
      // A mark that's put first would be ignored, so it gets a second.
      var marked = copy lines
      marked[index].insert(at, if at == 0 { "\u{feff}\u{feff}" } else { "\u{feff}" })
      expect mistake_in(marked.join("\n"))
        .starts_with("{index + 1}: this line has a byte-order mark")
    }
  }
}
