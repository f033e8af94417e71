// Turns a pack file into a Pack, by resolving its names.
//
// Stages, groups and quests have to be declared, anywhere in the file. Items and unlocks exist by
// being mentioned, since one that nothing provides is just what the report is there to find.
import unicode
import ./outline { Entry, Heading, Mention, Mistake }
import ./pack {
  Action, ActionKind, Group, Input, Key, Need, NeedId, Pack, Stage, StageId, Thing, ThingId,
  ThingKind,
}

pub fn read(file: [u8]) -> Pack {
  entries = outline.read(file)
  if entries.is_empty() {
    fail Mistake {
      line: 1,
      message: "the pack is empty: it has no entries, such as \"gather: log\"",
    }
  }

  var loader = Loader {}
  for entry in entries { loader.declare(entry) }
  for entry in entries { loader.define(entry) }
  loader.place_keys()
  loader.mark_common_items()
  check_gates(loader.pack)
  place_quest_items(edit loader.pack)

  take loader.pack
}

fn check_gates(pack: Pack) {
  quests = pack.quests()
  for id: StageId, stage in pack.stages {
    some(:gate(gate, line)) = stage.checkpoint else continue
    if not quests.any(quest => quest.finished == gate and quest.stage == id) {
      fail Mistake { line, message: "the gate \"{gate.name}\" isn't a quest of this stage" }
    }
  }
}

// An item that no stage lists is meant for the earliest stage whose quests ask for it. Asking by
// name comes first, or an early quest for "any pickaxe" would make the best pickaxe an early item.
fn place_quest_items(edit pack: Pack) {
  for through_group in [false, true] {
    for quest in pack.quests() {
      for input in copy quest.action.inputs {
        if (input.need.group is not none) != through_group { continue }
        for id in copy input.need.options {
          edit thing = pack.things[id]
          if thing.kind is :item and thing.stage is none and not thing.is_common {
            thing.stage = quest.stage
          }
        }
      }
    }
  }
}

// The maps are keyed by `unicode.name_key`, so that case doesn't matter.
type Loader {
  pack: Pack = Pack {},
  stages: Map<Text, StageId> = Map(),
  groups: Map<Text, NeedId> = Map(),
  things: Map<(ThingKind, Text), ThingId> = Map(),
  single_needs: Map<ThingId, NeedId> = Map(),
  // The first line that put each listed item in its stage.
  listing_lines: Map<ThingId, Int> = Map(),
  common_lines: Map<NeedId, Int> = Map(),  // The first line that called each item or group common.
}

fn Loader.declare(edit self, entry: Entry) {
  key = unicode.name_key(entry.name)
  match entry.heading {
    :stage => {
      if @stages.get(key) is some(stage) { fail repeated(entry, @pack.stages[stage].line) }
      @stages[key] = StageId(@pack.stages.size)
      @pack.stages.push(Stage { name: entry.name, line: entry.line })
    }
    :group => {
      if @groups.get(key) is some(need) and @pack.needs[need].group is some(group) {
        fail repeated(entry, group.line)
      }

      @groups[key] = NeedId(@pack.needs.size)
      @pack.needs.push(Need { options: [], group: Group { name: entry.name, line: entry.line } })
    }
    :quest => {
      first_line = @pack.things[@thing(:quest, entry.name, entry.line)].line
      if first_line != entry.line { fail repeated(entry, first_line) }
    }
    :gather | :recipe | :common => {}
  }
}

fn repeated(entry: Entry, first_line: Int) -> Mistake {
  Mistake {
    line: entry.line,
    message: "the {entry.heading.name} \"{entry.name}\" is already on line {first_line}",
  }
}

fn undeclared(heading: Heading, name: Str, line: Int) -> Mistake {
  Mistake { line, message: "there's no {heading.name} named \"{name}\"" }
}

fn Loader.define(edit self, entry: Entry) {
  match entry.heading {
    :stage => {
      stage = @stage(entry.name, entry.line)
      for mention in entry.mentions {
        if mention.field is :items {
          item = @item(mention.name, mention.line)
          @place(item, stage, mention.line)
          @pack.stages[stage].items.push(item)
        } else {
          @set_checkpoint(mention, stage)
        }
      }
    }
    :group => {
      members = entry.mentions.map(mention => @item(mention.name, mention.line))
      @pack.needs[@group(entry.name, entry.line)].options = Set.of(members).keys()
    }
    :gather => {
      material = @item(entry.name, entry.line)
      @add_action(entry, :gather, [material])
    }
    :recipe => @add_action(entry, :recipe, [])
    :quest => {
      finished = @quest(entry.name, entry.line)
      @add_action(entry, :quest(@stage_of(entry), finished), [finished])
    }
    :common => {
      need = @item_or_group(entry.name, entry.line)
      _ = @common_lines.get_or_insert(need, entry.line)
    }
  }
}

fn Loader.add_action(edit self, entry: Entry, kind: ActionKind, take gives: List<ThingId>) {
  var inputs = List<Input>()
  for Mention { field, name, line } in entry.mentions {
    match field {
      :from | :needs => inputs.push(Input { need: @item_or_group(name, line) })
      :tools => inputs.push(Input { need: @item_or_group(name, line), is_tool: true })
      :requires => inputs.push(Input { need: @need_for(@thing(:unlock, name, line)) })
      :after => inputs.push(Input { need: @need_for(@quest(name, line)) })
      :makes | :rewards => gives.push(@item(name, line))
      :unlocks => gives.push(@thing(:unlock, name, line))
      :stage => {}  // This is already in `kind`.
      :items | :gate | :key | :members => panic("the outline gives an action no such field")
    }
  }

  if gives.is_empty() {
    fail Mistake { line: entry.line, message: "this recipe makes nothing and unlocks nothing" }
  }

  // A shaped recipe may list one ingredient for each slot that it fills.
  @pack.actions.push(Action {
    kind,
    name: entry.name,
    line: entry.line,
    inputs: Set.of(inputs).keys(),
    gives: Set.of(gives).keys(),
  })
}

fn Loader.stage_of(self, quest: Entry) -> StageId {
  stages = quest.mentions.filter(mention => mention.field is :stage)
  [stage] = stages else {
    line = stages.get(1)?.line else quest.line
    fail Mistake { line, message: "a quest needs exactly one stage" }
  }

  @stage(stage.name, stage.line)
}

fn Loader.set_checkpoint(edit self, mention: Mention, stage: StageId) {
  Mention { field, name, line } = mention
  if stage.checkpoint is some(earlier) {
    limit = match (earlier, field) {
      (:gate(_, _), :gate) | (:key(_), :key) => "can only have one {field.name}"
      else => "can't have both a key and a gate"
    }

    fail Mistake { line, message: "a stage {limit}" }
  }

  @pack.stages[stage].checkpoint = if field is :gate {
    :gate(@quest(name, line), line)
  } else {
    :key(Key { need: @item_or_group(name, line), line })
  }
}

// This waits until every entry is defined, since a key's group may be further down the file.
fn Loader.place_keys(edit self) {
  for stage in @stages.values() {
    some(:key(key)) = copy stage.checkpoint else continue
    Need { options, group } = copy @pack.needs[key.need]
    if group is some(Group { name, .. }) and options.is_empty() {
      fail Mistake {
        line: key.line,
        message: "the group \"{name}\" is empty, so it can't be a key",
      }
    }

    for item in options { @place(item, stage, key.line) }
    @pack.stages[stage].checkpoint = :key(Key { ..key, items: Set.of(options) })
  }
}

// This waits for the groups too, and for every item that a stage lists.
fn Loader.mark_common_items(edit self) {
  var clashes = List<Mistake>()
  for need, line in @common_lines {
    for item in copy @pack.needs[need].options {
      @pack.things[item].is_common = true
      stage = item.stage else continue
      clashes.push(Mistake {
        line: max(line, @listing_lines[item]),
        message: "\"{item.name}\" can't be both common and in the stage \"{stage.name}\"",
      })
    }
  }

  if clashes.min_by(clash => clash.line) is some(first) { fail first }
}

fn Loader.place(edit self, item: ThingId, stage: StageId, line: Int) {
  // Keys are placed last, so the other stage may be the later of the two, and the one at fault.
  if item.stage is some(other) and other != stage {
    first = if other < stage { other } else { stage }
    fail Mistake {
      line: max(line, @listing_lines[item]),
      message: "\"{item.name}\" is already in the stage \"{first.name}\"",
    }
  }

  @pack.things[item].stage = stage
  edit first_line = @listing_lines.get_or_insert(item, line)
  first_line = min(first_line, line)
}

fn Loader.stage(self, name: Str, line: Int) -> StageId {
  @stages.get(unicode.name_key(name)) else fail undeclared(:stage, name, line)
}

fn Loader.quest(self, name: Str, line: Int) -> ThingId {
  @things.get((:quest, unicode.name_key(name))) else fail undeclared(:quest, name, line)
}

fn Loader.group(self, name: Str, line: Int) -> NeedId {
  @groups.get(unicode.name_key(name)) else fail undeclared(:group, name, line)
}

// Finds a thing, or adds it with the spelling and the line of this first mention.
fn Loader.thing(edit self, kind: ThingKind, name: Str, line: Int) -> ThingId {
  key = (kind, unicode.name_key(name))
  if @things.get(key) is some(known) { return known }

  added = ThingId(@pack.things.size)
  @pack.things.push(Thing { kind, name, line })
  @things[key] = added
  added
}

fn Loader.need_for(edit self, thing: ThingId) -> NeedId {
  if @single_needs.get(thing) is some(known) { return known }

  added = NeedId(@pack.needs.size)
  @pack.needs.push(Need { options: [thing] })
  @single_needs[thing] = added
  added
}

fn Loader.item(edit self, written: Str, line: Int) -> ThingId {
  name = without_quantity(written, line)
  if group_name(name) is not none {
    fail Mistake { line, message: "\"{name}\" stands for a group, and only an item can go here" }
  }

  if name.starts_with("#") {
    fail Mistake { line, message: "for a group, write \"any {name[1..]}\" and not \"{name}\"" }
  }

  @thing(:item, name, line)
}

fn Loader.item_or_group(edit self, written: Str, line: Int) -> NeedId {
  if group_name(without_quantity(written, line)) is some(name) { return @group(name, line) }
  @need_for(@item(written, line))
}

fn group_name(name: Str) -> Str? {
  (word, rest) = name.cut(' ')
  if word.equals_no_case_ascii("any") { rest } else { none }
}

const number_characters = ascii_set("0123456789.+-/%'_")

// "4x" isn't one, since "4x copper wire" is an item of its own in some mods.
fn is_number(word: Str) -> Bool {
  word.bytes.any(byte => byte.is_digit()) and word.bytes.all(byte => number_characters.has(byte))
}

fn without_quantity(written: Str, line: Int) -> Str {
  (word, rest) = written.cut(' ')
  if not is_number(word) { return written }

  // "0.5 water" is some water, but "7.62 ammo" isn't "5.56 ammo", and nothing tells the two apart.
  if not word.bytes.all(byte => byte.is_digit()) {
    advice = "If \"{written}\" is a name, write \"1 {written}\""
    fail Mistake { line, message: "a quantity has to be a whole number. {advice}" }
  }

  name = rest else {
    advice = "A comma ends a name, so write 1200 and not 1,200"
    fail Mistake { line, message: "the quantity {word} has no item after it. {advice}" }
  }

  // Ignoring this one would count something that isn't there.
  if word.bytes.all(byte => byte == '0') { fail Mistake { line, message: "a quantity can't be 0" } }
  name
}
