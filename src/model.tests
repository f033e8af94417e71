// Small random packs, and a slow model of what they mean. The model works on names, and calls
// nothing of the program's.
import random

pub const stage_count = 4

const unlock_count = 2

// One kind of pack would hide whatever needs another: `wide` has long lists of needs and members,
// `deep` has long routes with by-products, and `tangled` has several separate loops.
table Shape | items: Int | gathered: Int | recipes: Int | groups: Int | longest_list: Int {
  small     | 12         | 3             | 14           | 3           | 3
  wide      | 14         | 7             | 14           | 3           | 6
  deep      | 20         | 3             | 30           | 2           | 2
  tangled   | 24         | 2             | 26           | 4           | 4
}

const quest_count = 5

// `label` is how the file names it. One of its options is enough.
pub data Want { label: Text, options: List<Text>, is_tool: Bool = false }

pub fn Want.is_group(self) -> Bool { @label.starts_with("any ") }

pub fn Want.is_met_by(self, held: [Text]) -> Bool { @options.any(option => held.has(option)) }

// A way to gather, a recipe or a quest. Every name starts with its kind, as in "unlock1", and a way
// to gather is named for its item.
pub data Card {
  name: Text,
  line: Int = 0,
  needs: List<Want> = [],
  gives: List<Text>,
  stage: Int? = none,  // Only a quest has one.
}

// `label` is how the file names it.
pub data Group { label: Text, line: Int, members: List<Text> }

pub data World {
  file: Text = "",
  cards: List<Card> = [],
  groups: List<Group> = [],
  first_lines: Map<Text, Int> = Map(),  // Where each item, unlock and group first comes up.
  empty_groups: List<Text> = [],
  gates: Map<Int, Text> = Map(),
  keys: Map<Int, Want> = Map(),
  common: List<Text> = [],
  listed: List<(Text, Int)> = [],   // Items that a stage lists, or has as its key.
  named: List<(Text, Int)> = [],    // Items that a stage's quests ask for by name.
  grouped: List<(Text, Int)> = [],  // Items in groups that a stage's quests ask for.
}

pub fn World.from_seed(seed: u64) -> World {
  var rng = random.new(seed)
  shape = Shape.all[rng.below(Shape.all.size)]
  var dealer = Dealer { rng, shape }
  for _ in 0..shape.groups { dealer.deal_group(shape.items) }
  for item in 0..shape.gathered { dealer.deal_gathering("item{item}") }
  for recipe in 0..shape.recipes { dealer.deal_recipe(recipe) }
  for quest in 0..quest_count { dealer.deal_quest("quest{quest}") }
  while dealer.one_in(3) { dealer.deal_common() }
  for stage in 0..stage_count { dealer.deal_stage(stage, dealer.any_item(), 3) }

  take dealer.world
}

// A pack with nothing to gather and many recipes for each item, so its loops have many ways around.
pub fn World.knotted(seed: u64) -> World {
  var dealer = Dealer { rng: random.new(seed), shape: :small }
  for _ in 0..dealer.shape.groups { dealer.deal_group(dealer.shape.items) }
  for recipe in 0..2 * dealer.shape.recipes { dealer.deal_recipe(recipe) }
  for quest in 0..quest_count { dealer.deal_quest("quest{quest}") }
  for stage in 0..stage_count { dealer.write("stage: stage{stage}") }

  take dealer.world
}

// A pack for planning cuts in: most things have several sources, and each of those needs only what
// was dealt before. So nothing helps to obtain itself, unless some needs may be for any item.
// An open quest is of the first stage and takes a group of early and late items, as "any pickaxe"
// is.
pub fn World.layered(seed: u64, has_loops: Bool, has_open_quest: Bool = false) -> World {
  var dealer = Dealer { rng: random.new(seed), shape: :small }
  for item in 0..dealer.shape.items {
    for _ in 0..=dealer.rng.below(3) { dealer.deal_source(item, has_loops) }
    if item % 3 == 2 and dealer.world.groups.size < dealer.shape.groups {
      dealer.deal_group(item + 1)
    }
  }

  if has_open_quest { dealer.deal_open_quest() }
  while dealer.one_in(3) { dealer.deal_common() }
  for stage in 0..stage_count {
    dealer.deal_stage(stage, (stage + 1) * dealer.shape.items / stage_count - 1, 1)
  }

  take dealer.world
}

// A `mixed` pack has any of the shapes. The last three are all layered.
pub type Kind = mixed | knotted | layered | with_loops | with_open_quest

// The first packs of a kind, for counting how many have something. A test of what's rare would show
// nothing.
pub fn sample(kind: Kind, count: Size = 100) -> List<World> {
  List.filled_by(count, seed => match kind {
    :mixed => World.from_seed(u64(seed))
    :knotted => World.knotted(u64(seed))
    :layered => World.layered(u64(seed), has_loops: false)
    :with_loops => World.layered(u64(seed), has_loops: true)
    :with_open_quest => World.layered(u64(seed), has_loops: false, has_open_quest: true)
  })
}

pub fn World.stage_of(self, item: Str) -> Int? {
  if @common.has(item) { return none }
  earliest(@listed, item) else earliest(@named, item) else earliest(@grouped, item)
}

fn earliest(placings: [(Text, Int)], item: Str) -> Int? {
  placings.filter(placing => placing.0 == item).map(placing => placing.1).min()
}

// Whether using this item means that a player hasn't skipped the stage.
pub fn World.item_enters(self, item: Str, stage: Int) -> Bool {
  if @keys.get(stage) is some(key) { return key.options.has(item) }
  not @gates.has(stage) and @stage_of(item) == stage
}

// The same, for playing this card.
pub fn World.card_enters(self, name: Str, stage: Int) -> Bool {
  if @gates.get(stage) is some(gate) { return name == gate }
  if @keys.has(stage) { return false }
  @cards.any(card => card.name == name and card.stage == stage)
}

// The round in which each name is first obtained, by a player who may be skipping a stage.
pub fn World.rounds(self, skipped: Int? = none) -> Map<Text, Int> {
  var rounds = Map<Text, Int>(), round = 0
  loop {
    round += 1
    had = rounds.keys()
    usable = had.filter(name => not (skipped is some(stage) and @item_enters(name, stage)))
    for card in @cards {
      if skipped is some(stage) and @card_enters(card.name, stage) { continue }
      if not card.needs.all(need => need.is_met_by(usable)) { continue }
      for name in card.gives { _ = rounds.get_or_insert(name, round) }
    }

    if rounds.size == had.size { return rounds }
  }
}

pub fn World.stages_with_content(self) -> List<Int> {
  List.filled_by(stage_count, stage => stage).filter(stage => {
    @cards.any(card => card.stage == stage) or @listed.any(placing => placing.1 == stage)
  })
}

// Each early item, with each stage that it can be had without.
pub fn World.skips(self) -> List<(Text, Int)> {
  var skips = List<(Text, Int)>()
  for skipped in @stages_with_content() {
    for name, _ in @rounds(skipped) {
      if @stage_of(name) is some(stage) and stage > skipped { skips.push((name, skipped)) }
    }
  }

  skips
}

pub fn World.mentioned(self, kind: Str) -> List<Text> {
  @first_lines.keys().filter(name => name.starts_with(kind))
}

pub fn World.card_at(self, line: Int) -> Card {
  @cards.first_where(card => card.line == line) else panic("no entry starts on line {line}")
}

pub fn World.unmet_needs(self, card: Card) -> List<Want> {
  obtainable = @rounds().keys()
  card.needs.filter(need => not need.is_met_by(obtainable))
}

// Whether something that can be had helps to obtain itself, as ingots do by way of blocks.
pub fn World.has_loop(self) -> Bool {
  var cards = @cards.filter(card => @unmet_needs(card).is_empty())
  loop {
    // A card is in no loop if it takes nothing from those that are left.
    given = cards.flat_map(card => card.gives)
    rest = cards.filter(card => card.needs.any(need => need.is_met_by(given)))
    if rest.size == cards.size { return not rest.is_empty() }
    cards = rest
  }
}

// Earlier stages come first.
pub fn World.impossible_quests(self) -> List<Card> {
  obtainable = @rounds()
  var quests = List<Card>()
  for stage in 0..stage_count {
    quests += @cards.filter(card => card.stage == stage and not obtainable.has(card.name))
  }

  quests
}

// Follows some steps with empty hands, and returns what's held at the end, or none if one of them
// can't be taken. A step is a card's name, and the names that it's said to use.
pub fn World.follow(self, steps: [(Text, List<Text>)]) -> List<Text>? {
  var held = List<Text>()
  for (name, uses) in steps {
    card = try @cards.first_where(card => card.name == name)
    if not uses.all(used => held.has(used)) { return none }
    if not card.needs.all(need => need.is_met_by(uses)) { return none }
    held.extend(card.gives)
  }

  held
}

// The round in which each name is had, by a player who takes each of these steps as soon as they
// can, wherever it is in the list.
pub fn World.rounds_taken(self, steps: [(Text, List<Text>)]) -> Map<Text, Int> {
  var rounds = Map<Text, Int>()
  for round in 1..=steps.size {
    for (name, _) in steps.filter(((_, uses)) => uses.all(used => rounds.has(used))) {
      card = @cards.first_where(card => card.name == name) else panic("there's no {name}")
      for gain in card.gives { _ = rounds.get_or_insert(gain, round) }
    }
  }

  rounds
}

// Moves each gathering from `start` on up to those that have moved, unless a player then couldn't
// follow the steps.
pub fn World.gathering_first(
  self,
  take steps: List<(Text, List<Text>)>,
  start: Int,
) -> List<(Text, List<Text>)> {
  var top = start
  for at in start..steps.size {
    var moved = copy steps
    step = moved.remove(at)
    moved.insert(top, step)
    if step.0.starts_with("item") and @follow(moved) is not none {
      steps = moved
      top += 1
    }
  }

  steps
}

// A cut, as the line where its entry starts and the name that it takes out.
pub data Snip { line: Int, name: Text }

pub fn World.allowed_snips(self) -> List<Snip> {
  var snips = List<Snip>()
  for card in @cards {
    snips += card.gives.map(name => Snip { line: card.line, name })
  }

  for group in @groups {
    is_key = @keys.values().any(key => key.label == group.label)
    is_needed = @cards.any(card => {
      card.stage is not none and card.needs.any(need => need.label == group.label)
    })

    if is_key or is_needed { continue }
    snips += group.members.map(name => Snip { line: group.line, name })
  }

  snips.filter(snip => not snip.name.starts_with("quest") and not @common.has(snip.name))
}

// The cards and groups with these cuts made. The file stays as it was.
pub fn World.snipped(self, snips: [Snip]) -> World {
  var groups = copy @groups, cards = copy @cards
  for edit group in groups {
    line = group.line
    group.members.retain(name => not snips.has(Snip { line, name }))
  }

  for edit card in cards {
    line = card.line
    card.gives.retain(name => not snips.has(Snip { line, name }))
    for edit need in card.needs {
      if groups.first_where(group => group.label == need.label) is some(group) {
        need.options = group.members
      }
    }
  }

  World { ..self, groups, cards }
}

// The file as a curator would leave it after these cuts. Each name has a line of its own, and an
// entry goes once it gives nothing.
pub fn World.snipped_file(self, snips: [Snip]) -> Text {
  emptied = @snipped(snips).cards.filter(card => card.gives.is_empty()).map(card => card.line)
  var file = "", start = 0
  for index, line in @file.lines() {
    if not line.starts_with(" ") { start = index + 1 }
    is_cut = line.trim().cut_text(": ") is ("makes" | "rewards" | "unlocks" | "members", some(name))
      and snips.has(Snip { line: start, name })
    file.add(if is_cut or emptied.has(start) { "\n" } else { "{line}\n" })
  }

  file
}

// Every item, unlock, quest and group that can be had, with item rewards and without them.
pub fn World.holdings(self) -> (Set<Text>, Set<Text>) {
  (@within_reach(), @unrewarded().within_reach())
}

fn World.unrewarded(self) -> World {
  var cards = copy @cards
  for edit card in cards {
    if card.stage is not none { card.gives.retain(name => not name.starts_with("item")) }
  }

  World { ..self, cards }
}

// A name, as a player would get it who skips a stage, and may do without item rewards.
pub data Errand { name: Text, skipped: Int, has_rewards: Bool = true }

pub fn World.allows(self, errand: Errand) -> Bool {
  rounds = if errand.has_rewards {
    @rounds(errand.skipped)
  } else {
    @unrewarded().rounds(errand.skipped)
  }

  rounds.has(errand.name)
}

// Each quest, and each item that a stage lists or a quest names, with each later stage that it can
// be had past.
pub fn World.timely(self) -> Set<Errand> {
  var errands = Set<Errand>()
  items = Set.of((@listed + @named).map(placing => placing.0))
  for has_rewards in [true, false] {
    world = if has_rewards { self } else { @unrewarded() }
    for skipped in 1..stage_count {
      for name, _ in world.rounds(skipped) {
        quest = @cards.first_where(card => card.name == name and card.stage is not none)
        if quest is none and not items.has(name) { continue }
        own = if quest is some(card) { card.stage } else { @stage_of(name) }
        if own is some(stage) and stage < skipped {
          errands.add(Errand { name, skipped, has_rewards })
        }
      }
    }
  }

  errands
}

// Whether a player loses something by the cuts that led here from `before`.
pub fn World.loses(self, before: World) -> Bool {
  @holdings() != before.holdings() or @timely() != before.timely()
}

fn World.within_reach(self) -> Set<Text> {
  names = @rounds().keys()
  groups = @groups.filter(group => group.members.any(member => names.has(member)))
  Set.of(names + groups.map(group => group.label))
}

// Writes each random choice twice: as a line of the file, and on a card.
type Dealer { rng: random.Rng, shape: Shape, world: World = World {}, line: Int = 0 }

fn Dealer.write(edit self, line: Str) {
  @world.file.add("{line}\n")
  @line += 1
}

fn Dealer.mention(edit self, name: Str) { _ = @world.first_lines.get_or_insert(name, @line) }

fn Dealer.one_in(edit self, odds: Int) -> Bool { @rng.below(odds) == 0 }

// Writes a name as a field of the latest entry.
fn Dealer.field(edit self, field: Str, prefix: Str, number: Int) -> Text {
  name = "{prefix}{number}"
  @write("  {field}: {name}")
  if prefix != "quest" { @mention(name) }
  name
}

fn Dealer.any_item(edit self) -> Int { @rng.below(@shape.items) }

// An item to go with the one that a recipe makes.
fn Dealer.item_near(edit self, item: Int) -> Int {
  match @shape {
    :small | :wide => @any_item()
    :deep => max(item - 1 - @rng.below(4), 0)
    :tangled => if @one_in(8) { @any_item() } else { item / 3 * 3 + @rng.below(3) }
  }
}

// Asks for this item, or sometimes for a group.
fn Dealer.item_or_group(edit self, field: Str, item: Int) -> Want {
  is_tool = field == "tools"
  if @one_in(4) {
    group = @rng.below(@shape.groups)
    label = @field(field, "any group", group)
    return Want { label, options: @world.groups[group].members, is_tool }
  }

  name = @field(field, "item", item)
  Want { label: name, options: [name], is_tool }
}

fn Dealer.any_item_or_group(edit self) -> Want {
  group = @rng.below(@shape.groups)
  item = "item{@any_item()}"
  if @one_in(2) {
    Want { label: "any group{group}", options: @world.groups[group].members }
  } else {
    Want { label: item, options: [item] }
  }
}

fn Dealer.deal_common(edit self) {
  common = @any_item_or_group()
  @write("common: {common.label}")
  @mention(common.label)
  @world.common += common.options
}

// It lists the item one time in `odds`, if nothing else has a claim on it.
fn Dealer.deal_stage(edit self, stage: Int, item: Int, odds: Int) {
  @write("stage: stage{stage}")
  is_free = earliest(@world.listed, "item{item}") is none and not @world.common.has("item{item}")
  if @one_in(odds) and is_free {
    name = @field("items", "item", item)
    @world.listed.push((name, stage))
  }

  if @one_in(4) and @world.cards.filter(card => card.stage == stage) is [gate, ..] {
    @write("  gate: {gate.name}")
    @world.gates[stage] = gate.name
  } else if @one_in(3) {
    @deal_key(stage)
  }
}

// The stage is left without a key if the one that's drawn would be refused.
fn Dealer.deal_key(edit self, stage: Int) {
  key = @any_item_or_group()
  is_taken = @world.listed.any(((name, other)) => other != stage and key.options.has(name))
    or key.options.any(name => @world.common.has(name))
  if is_taken or key.options.is_empty() { return }

  @write("  key: {key.label}")
  @mention(key.label)
  for name in key.options { @world.listed.push((name, stage)) }
  @world.keys[stage] = key
}

fn Dealer.deal_group(edit self, item_count: Int, fewest: Int = 0) {
  name = "group{@world.groups.size}"
  label = "any {name}"
  @write("group: {name}")
  @mention(label)
  line = @line
  var members = List<Text>()
  for _ in 0..fewest + @rng.below(@shape.longest_list + 1) {
    members.push_unique(@field("members", "item", @rng.below(item_count)))
  }

  if members.is_empty() { @world.empty_groups.push(label) }
  @world.groups.push(Group { label, line, members })
}

fn Dealer.deal_gathering(edit self, item: Str) {
  @write("gather: {item}")
  @mention(item)
  var card = Card { name: item, line: @line, gives: [item] }
  for _ in 0..2 {
    if @one_in(8) { card.needs.push_unique(@item_or_group("tools", @any_item())) }
  }

  @finish(card)
}

fn Dealer.deal_recipe(edit self, number: Int) {
  name = "recipe{number}"
  @write("recipe: {name}")
  item = if @shape is :deep { number % @shape.items } else { @any_item() }
  var card = Card { name, line: @line, gives: [] }
  card.gives.push(@field("makes", "item", item))
  for _ in 1..@shape.longest_list {
    if @one_in(if @shape is :deep { 2 } else { 8 }) {
      card.gives.push_unique(@field("makes", "item", @item_near(item)))
    }
  }

  if @one_in(12) { card.gives.push(@unlock("unlocks")) }
  for slot in 0..@shape.longest_list {
    if slot == 0 or @one_in(5) {
      card.needs.push_unique(@item_or_group("from", @item_near(item)))
    }
  }

  if @one_in(if @shape is :tangled { 2 } else { 4 }) {
    card.needs.push(@item_or_group("tools", @item_near(item)))
  }

  @finish(card)
}

fn Dealer.deal_quest(edit self, name: Str) {
  stage = @rng.below(stage_count)
  @write("quest: {name}")
  var card = Card { name, line: @line, gives: [name], stage }
  @write("  stage: stage{stage}")
  if @one_in(4) { card.gives.push(@field("rewards", "item", @any_item())) }
  if @one_in(2) { card.gives.push(@unlock("unlocks")) }
  for _ in 0..@rng.below(@shape.longest_list + 1) {
    need = @item_or_group("needs", @any_item())
    @note_need(need, stage)
    card.needs.push_unique(need)
  }

  @finish(card)
}

fn Dealer.deal_open_quest(edit self) {
  group = @world.groups.size
  @deal_group(@shape.items, fewest: 4)
  name = "quest{@world.cards.size}"
  @write("quest: {name}")
  line = @line
  @write("  stage: stage0")
  need = Want { label: @field("needs", "any group", group), options: @world.groups[group].members }
  @note_need(need, 0)
  @world.cards.push(Card { name, line, needs: [need], gives: [name], stage: 0 })
}

// A gathering, a recipe or a quest of a layered pack. It gives this item, or a later one, and only
// the first half of the pack grants unlocks, which only the second half asks for.
fn Dealer.deal_source(edit self, item: Int, has_loops: Bool) {
  is_gathered = item == 0 or @one_in(8)
  is_quest = not is_gathered and @one_in(3)
  is_early = item < @shape.items / 2
  var card = Card { name: "item{item}", line: @line + 1, gives: ["item{item}"] }
  if is_gathered {
    @write("gather: {card.name}")
    @mention(card.name)
  } else if is_quest {
    stage = item * stage_count / @shape.items
    name = "quest{@world.cards.size}"
    card = Card { ..card, name, gives: [name], stage }
    @write("quest: {name}")
    @write("  stage: stage{stage}")
    card.gives.push(@field("rewards", "item", item))
  } else {
    card.name = "recipe{@world.cards.size}"
    @write("recipe: {card.name}")
    _ = @field("makes", "item", item)
    if @one_in(4) {
      card.gives.push_unique(@field("makes", "item", item + @rng.below(@shape.items - item)))
    }
  }

  if not is_gathered and is_early and @one_in(4) { card.gives.push(@unlock("unlocks")) }
  field = if is_gathered { "tools" } else if is_quest { "needs" } else { "from" }
  for _ in 0..min(item, if @one_in(3) { 2 } else { 1 }) {
    need = @layered_need(field, if has_loops and @one_in(4) { @shape.items } else { item })
    if card.stage is some(stage) { @note_need(need, stage) }
    card.needs.push_unique(need)
  }

  if not is_early and @one_in(8) {
    name = @unlock("requires")
    card.needs.push(Want { label: name, options: [name] })
  }

  @world.cards.push(card)
}

// Asks for one of the first items, more often a recent one, or for a group that has been dealt.
fn Dealer.layered_need(edit self, field: Str, item_count: Int) -> Want {
  is_tool = field == "tools"
  if not @world.groups.is_empty() and @one_in(4) {
    group = @rng.below(@world.groups.size)
    label = @field(field, "any group", group)
    return Want { label, options: @world.groups[group].members, is_tool }
  }

  name = @field(field, "item", max(@rng.below(item_count), @rng.below(item_count)))
  Want { label: name, options: [name], is_tool }
}

fn Dealer.note_need(edit self, need: Want, stage: Int) {
  edit placings = if need.is_group() { @world.grouped } else { @world.named }
  for item in need.options { placings.push((item, stage)) }
}

fn Dealer.unlock(edit self, field: Str) -> Text {
  @field(field, "unlock", @rng.below(unlock_count))
}

fn Dealer.finish(edit self, take card: Card) {
  var conditions = List<Text>()
  if @one_in(8) { conditions.push(@unlock("requires")) }
  if @one_in(8) {
    conditions.push(@field("after", "quest", @rng.below(quest_count)))
  }

  for name in conditions { card.needs.push(Want { label: name, options: [name] }) }
  @world.cards.push(card)
}

test "the random packs often have long lists and long chains" {
  expect sample(:mixed).count(world => {
    world.cards.any(card => card.stage is not none and card.needs.size >= 5)
  }) >= 10

  expect sample(:mixed).count(world => {
    world.cards.any(card => card.needs.any(need => need.options.size >= 4))
  }) >= 10

  expect sample(:mixed).count(world => world.rounds().values().has(7)) >= 10
}
