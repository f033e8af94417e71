// Small random packs, and a slow model of what they mean. The model works on names, and calls
// nothing of the program's.
import random

pub const stage_count = 4

const item_count = 12
const unlock_count = 2
const group_count = 3
const recipe_count = 14
const quest_count = 5

// A way to gather, a recipe or a quest. One name from each of its needs is enough.
pub data Card {
  name: Text,
  needs: List<List<Text>> = [],
  gives: List<Text>,
  stage: Int? = none,  // Only a quest has one.
}

pub data World {
  file: Text = "",
  cards: List<Card> = [],
  gates: Map<Int, Text> = Map(),
  listed: List<(Text, Int)> = [],   // Items that a stage lists.
  named: List<(Text, Int)> = [],    // Items that a stage's quests ask for by name.
  grouped: List<(Text, Int)> = [],  // Items in groups that a stage's quests ask for.
}

pub fn World.from_seed(seed: u64) -> World {
  var dealer = Dealer { rng: random.new(seed) }
  for _ in 0..group_count { dealer.deal_group() }
  for item in 0..3 { dealer.deal_gathering("item{item}") }
  for recipe in 0..recipe_count { dealer.deal_recipe("recipe{recipe}") }
  for quest in 0..quest_count { dealer.deal_quest("quest{quest}") }
  for stage in 0..stage_count { dealer.deal_stage(stage) }

  take dealer.world
}

pub fn World.stage_of(self, item: Str) -> Int? {
  earliest(@listed, item) else earliest(@named, item) else earliest(@grouped, item)
}

fn earliest(placings: [(Text, Int)], item: Str) -> Int? {
  placings.filter(placing => placing.0 == item).map(placing => placing.1).min()
}

// Whether using this item means that a player hasn't skipped the stage.
pub fn World.item_enters(self, item: Str, stage: Int) -> Bool {
  not @gates.has(stage) and @stage_of(item) == stage
}

// The same, for playing this card.
pub fn World.card_enters(self, name: Str, stage: Int) -> Bool {
  if @gates.get(stage) is some(gate) { return name == gate }
  @cards.any(card => card.name == name and card.stage == stage)
}

// The round in which each name is first obtained, by a player who may be skipping a stage.
pub fn World.rounds(self, skipped: Int? = none) -> Map<Text, Int> {
  var rounds = Map<Text, Int>(), round = 0
  loop {
    round += 1
    had = rounds.keys()
    usable = had.filter(name => not (skipped is some(stage) and @item_enters(name, stage)))
    for card in @cards {
      if skipped is some(stage) and @card_enters(card.name, stage) { continue }
      if not card.needs.all(options => options.any(name => usable.has(name))) { continue }
      for name in card.gives { _ = rounds.get_or_insert(name, round) }
    }

    if rounds.size == had.size { return rounds }
  }
}

// Follows some steps with empty hands, and returns what's held at the end, or none if one of them
// can't be taken. A step is a card's name, and the names that it's said to use.
pub fn World.follow(self, steps: [(Text, List<Text>)]) -> List<Text>? {
  var held = List<Text>()
  for (name, uses) in steps {
    card = try @cards.first_where(card => card.name == name)
    if not uses.all(used => held.has(used)) { return none }
    if not card.needs.all(options => options.any(option => uses.has(option))) { return none }
    held.extend(card.gives)
  }

  held
}

// Writes each random choice twice: as a line of the file, and on a card.
type Dealer { rng: random.Rng, world: World = World {}, groups: List<List<Text>> = [] }

fn Dealer.write(edit self, line: Str) { @world.file.add("{line}\n") }

fn Dealer.one_in(edit self, odds: Int) -> Bool { @rng.below(odds) == 0 }

// Picks a name, and writes it as a field of the latest entry.
fn Dealer.field(edit self, field: Str, prefix: Str, count: Int) -> Text {
  name = "{prefix}{@rng.below(count)}"
  @write("  {field}: {name}")
  name
}

fn Dealer.item_or_group(edit self, field: Str) -> List<Text> {
  if @one_in(4) { @group(field) } else { [@field(field, "item", item_count)] }
}

fn Dealer.group(edit self, field: Str) -> List<Text> {
  group = @rng.below(group_count)
  @write("  {field}: any group{group}")
  @groups[group]
}

fn Dealer.deal_stage(edit self, stage: Int) {
  @write("stage: stage{stage}")
  item = "item{@rng.below(item_count)}"
  if @one_in(3) and earliest(@world.listed, item) is none {
    @write("  items: {item}")
    @world.listed.push((item, stage))
  }

  if @one_in(4) and @world.cards.filter(card => card.stage == stage) is [gate, ..] {
    @write("  gate: {gate.name}")
    @world.gates[stage] = gate.name
  }
}

fn Dealer.deal_group(edit self) {
  @write("group: group{@groups.size}")
  size = @rng.below(4)
  members = List.filled_by(size, _ => @field("members", "item", item_count))
  @groups.push(members)
}

fn Dealer.deal_gathering(edit self, item: Str) {
  @write("gather: {item}")
  var card = Card { name: item, gives: [item] }
  if @one_in(5) { card.needs.push(@item_or_group("tools")) }
  @finish(card)
}

fn Dealer.deal_recipe(edit self, name: Str) {
  @write("recipe: {name}")
  var card = Card { name, gives: [@field("makes", "item", item_count)] }
  if @one_in(4) { card.gives.push(@field("makes", "item", item_count)) }
  if @one_in(12) { card.gives.push(@field("unlocks", "unlock", unlock_count)) }
  card.needs.push(@item_or_group("from"))
  if @one_in(4) { card.needs.push(@item_or_group("from")) }
  if @one_in(4) { card.needs.push(@item_or_group("tools")) }
  @finish(card)
}

fn Dealer.deal_quest(edit self, name: Str) {
  stage = @rng.below(stage_count)
  @write("quest: {name}\n  stage: stage{stage}")
  var card = Card { name, gives: [name], stage }
  if @one_in(4) { card.gives.push(@field("rewards", "item", item_count)) }
  if @one_in(2) { card.gives.push(@field("unlocks", "unlock", unlock_count)) }
  for _ in 0..@rng.below(3) {
    is_group = @one_in(4)
    options = if is_group { @group("needs") } else { [@field("needs", "item", item_count)] }
    edit placings = if is_group { @world.grouped } else { @world.named }
    for item in options { placings.push((item, stage)) }
    card.needs.push(options)
  }

  @finish(card)
}

fn Dealer.finish(edit self, take card: Card) {
  if @one_in(8) {
    card.needs.push([@field("requires", "unlock", unlock_count)])
  }

  if @one_in(8) { card.needs.push([@field("after", "quest", quest_count)]) }
  @world.cards.push(card)
}
