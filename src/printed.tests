// Reads a report back from its text, and says how it should name the parts of a random pack. The
// proofs stop before the text, so this is how tests hold what a curator sees to the model.
import ./load
import ./model { Card, Want, World }
import ./report

// A paragraph's first line, and the others without their indent.
pub data Block { title: Text, lines: List<Text> }

pub data Printed {
  summary: Text,
  verdict: Text,
  sections: Map<Text, List<Block>>,
  has_faults: Bool,
}

pub fn Printed.of(file: Str, shows_fixes: Bool = false) -> Printed {
  written = report.write(load.read(file), true, shows_fixes)
  blocks = written.text.trim().split_text("\n\n").map(paragraph => {
    lines: List<Text> = paragraph.lines().map(line => "{line.trim()}")
    Block { title: lines[0], lines: lines[1..] }
  })

  var sections = Map<Text, List<Block>>(), heading = ""
  for block in blocks[1..] {
    if block.title == block.title.upper_ascii() {
      heading = block.title
    } else {
      sections.get_or_insert(heading, []).push(block)
    }
  }

  [verdict] = blocks[0].lines else panic("a report starts with two lines")
  Printed { summary: blocks[0].title, verdict, sections, has_faults: written.has_faults }
}

pub fn Printed.blocks(self, heading: Str) -> List<Block> { @sections.get(heading) else [] }

pub fn Printed.lines(self, heading: Str) -> List<Text> {
  @blocks(heading).flat_map(block => block.all_lines())
}

pub fn Block.all_lines(self) -> List<Text> { [@title] + @lines }

pub const no_faults = "Found 0 impossible quests, 0 loops and 0 shortcuts."

// What a curator is told of a file that's refused.
pub fn mistake_in(file: [u8]) -> Text {
  _ = load.read(file) catch mistake { return "{mistake.line}: {mistake.message}" }
  "no mistake"
}

// The text under one of the report's titles, or none if that section is left out.
pub fn section_of(file: Str, title: Str) -> Text? {
  blocks = report.write(load.read(file), false, true).text.trim().split_text("\n\n").list()
  rest = blocks[1 + (try blocks.find(title))..]
  end = rest.find_where(block => block == block.upper_ascii()) else rest.size
  rest[..end].join("\n\n")
}

// The text from `opening` to the next `closing`.
pub fn between(text: Str, opening: Str, closing: Str) -> Text {
  rest = text.cut_text(opening).1 else panic("there's no \"{opening}\" in: {text}")
  rest.cut_text(closing).0
}

pub fn spoken_name(name: Str) -> Text {
  if name.starts_with("unlock") { return "the unlock \"{name}\"" }
  if name.starts_with("quest") { "the quest \"{name}\"" } else { name }
}

pub fn spoken_need(need: Want) -> Text {
  spoken_name(need.label) + if need.is_tool { " as a tool" } else { "" }
}

pub fn spoken_card(card: Card) -> Text {
  if card.name.starts_with("item") { return "gathering (line {card.line})" }
  kind = if card.stage is none { "recipe" } else { "quest" }
  "the {kind} \"{card.name}\" (line {card.line})"
}

pub fn spoken_stage(world: World, stage: Int) -> Text {
  if world.gates.get(stage) is some(gate) {
    "stage{stage}'s gate \"{gate}\""
  } else if world.keys.get(stage) is some(key) {
    "stage{stage}'s key \"{key.label}\""
  } else {
    "stage{stage}"
  }
}

pub fn spoken_list(phrases: [Text]) -> Text {
  var list = ""
  for at, phrase in phrases {
    if at > 0 {
      list.add(if at == phrases.size - 1 { " and " } else { ", " })
    }

    list.add(phrase)
  }

  list
}

// What a step says to bring, and the need that it's said to meet.
pub data Brought { name: Text, label: Text }

// One numbered step of a shortcut, taken apart.
pub data Instruction {
  number: Int,
  verb: Text,
  gains: List<Text>,
  ingredients: List<Brought>,
  tools: List<Brought>,
  conditions: List<Brought>,
  recipe: Text?,
  line: Int,
}

pub fn Instruction.brought(self) -> List<Brought> { @ingredients + @tools + @conditions }

// An early item, with all of its shortcut's steps down to the next early item. Those from
// `start` on are under its own heading.
pub data Early { item: Text, stage: Text, skips: List<Text>, start: Int, steps: List<Instruction> }

// How many steps come before the first recipe or quest under its heading.
pub fn Early.top_size(self) -> Int {
  own = @steps[@start..]
  @start + (own.find_where(told => told.verb != "Gather") else own.size)
}

pub fn Printed.early_items(self) -> List<Early> {
  var items = List<Early>()
  for block in @blocks("SHORTCUTS") {
    items.push(read_early(block.title, []))
    for line in block.lines {
      last = items.size - 1
      if line.strip_prefix("Then ") is some(title) {
        items.push(read_early(title, items[last].steps))
      } else {
        items[last].steps.push(read_instruction(line))
      }
    }
  }

  items
}

fn read_early(title: Str, take steps: List<Instruction>) -> Early {
  (subject, skips) = split_clause(title, " can be had by skipping ")
  Early {
    item: subject.cut(' ').0,
    stage: between(subject, "(", ")"),
    skips,
    start: steps.size,
    steps,
  }
}

pub fn read_instruction(text: Str) -> Instruction {
  (number, some(rest)) = text.cut_text(". ") else panic("a step has a number: {text}")
  (sentence, some(source)) = rest.cut_text(" [") else panic("a step has a source: {text}")
  verb = sentence.cut(' ').0
  (before_rewards, rewards) = split_clause(sentence, ", to get ")
  (before_conditions, conditions) = split_clause(before_rewards, ", given ")
  (before_tools, tools) = split_clause(before_conditions, " using ")
  (opening, ingredients) =
    split_clause(before_tools, if verb == "Finish" { " with " } else { " from " })

  Instruction {
    number: number.to_int() else panic("a step has a number: {text}"),
    verb,
    gains: (split_clause(opening, " ").1 + rewards).map(gain => bare_name(gain)),
    ingredients: ingredients.map(phrase => read_brought(phrase)),
    tools: tools.map(phrase => read_brought(phrase)),
    conditions: conditions.map(phrase => read_brought(phrase)),
    recipe: if source.starts_with("recipe ") { between(source, "\"", "\"") } else { none },
    line: between(source, "line ", "]").to_int() else panic("a step has a line: {text}"),
  }
}

// The text before `opening`, and the phrases that are listed after it.
fn split_clause(text: Str, opening: Str) -> (Text, List<Text>) {
  (before, some(list)) = text.cut_text(opening) else return (text, [])
  (before, list.replace(" and ", ", ").split_text(", ").map(phrase => "{phrase}"))
}

fn read_brought(phrase: Str) -> Brought {
  (thing, group) = phrase.cut_text(" (for ")
  name = bare_name(thing)
  Brought { name, label: if group is some(label) { label.trim_suffix(")") } else { name } }
}

pub fn bare_name(spoken: Str) -> Text {
  name: Text = if spoken.starts_with("the ") { between(spoken, "\"", "\"") } else { spoken }
  if spoken_name(name) != spoken { panic("{name} is called the wrong kind of thing: {spoken}") }
  name
}
