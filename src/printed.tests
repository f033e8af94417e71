// Reads a report back from its text, and says how it should name the parts of a random pack. The
// proofs stop before the text, so this is how tests hold what a curator sees to the model.
import ./load
import ./model { Card, Want }
import ./report

// A paragraph's first line, and the others without their indent.
pub data Block { title: Text, lines: List<Text> }

pub data Printed {
  summary: Text,
  verdict: Text,
  sections: Map<Text, List<Block>>,
  has_faults: Bool,
}

pub fn Printed.of(file: Str) -> Printed {
  written = report.write(load.read(file), true)
  blocks = written.text.trim().split_text("\n\n").map(paragraph => {
    lines: List<Text> = paragraph.lines().map(line => "{line.trim()}")
    Block { title: lines[0], lines: lines[1..] }
  })

  var sections = Map<Text, List<Block>>(), heading = ""
  for block in blocks[1..] {
    if block.title == block.title.upper_ascii() {
      heading = block.title
    } else {
      sections.get_or_insert(heading, []).push(block)
    }
  }

  [verdict] = blocks[0].lines else panic("a report starts with two lines")
  Printed { summary: blocks[0].title, verdict, sections, has_faults: written.has_faults }
}

pub fn Printed.blocks(self, heading: Str) -> List<Block> { @sections.get(heading) else [] }

pub fn Printed.lines(self, heading: Str) -> List<Text> {
  @blocks(heading).flat_map(block => block.all_lines())
}

pub fn Block.all_lines(self) -> List<Text> { [@title] + @lines }

// The text from `opening` to the next `closing`.
pub fn between(text: Str, opening: Str, closing: Str) -> Text {
  rest = text.cut_text(opening).1 else panic("there's no \"{opening}\" in: {text}")
  rest.cut_text(closing).0
}

pub fn spoken_name(name: Str) -> Text {
  if name.starts_with("unlock") { return "the unlock \"{name}\"" }
  if name.starts_with("quest") { "the quest \"{name}\"" } else { name }
}

pub fn spoken_need(need: Want) -> Text {
  spoken_name(need.label) + if need.is_tool { " as a tool" } else { "" }
}

pub fn spoken_card(card: Card) -> Text {
  if card.name.starts_with("item") { return "gathering (line {card.line})" }
  kind = if card.stage is none { "recipe" } else { "quest" }
  "the {kind} \"{card.name}\" (line {card.line})"
}

pub fn spoken_list(phrases: [Text]) -> Text {
  var list = ""
  for at, phrase in phrases {
    if at > 0 {
      list.add(if at == phrases.size - 1 { " and " } else { ", " })
    }

    list.add(phrase)
  }

  list
}
