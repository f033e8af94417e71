// Writes what was found, for a curator to read.
import ./pack { Pack, ThingId, ThingKind }
import ./play { Play, play_through }
import ./wording

pub fn write(pack: Pack, shows_rounds: Bool) -> Text {
  play = play_through(pack)
  var sections: List<Text> = [summary(pack, play)]
  if shows_rounds { sections.push(section("ROUNDS", round_lines(pack, play))) }
  sections.push(section("ITEMS NOBODY CAN MAKE", unobtainable_lines(pack, play)))

  sections.filter(text => not text.is_empty()).join("\n")
}

// A section with nothing in it is left out.
fn section(title: Str, lines: [Text]) -> Text {
  if lines.is_empty() { "" } else { "{title}\n\n{lines.join("\n")}\n" }
}

fn summary(pack: Pack, play: Play) -> Text {
  rounds = play.rounds().size.with_noun("round")
  items = share_obtained(pack, play, :item)
  quests = share_obtained(pack, play, :quest)
  "In {rounds}, a new player can obtain {items} and finish {quests}.\n"
}

fn share_obtained(pack: Pack, play: Play, kind: ThingKind) -> Text {
  things = pack.things_of_kind(kind)
  "{things.count(thing => play.has(thing)).with_commas()} of {things.size.with_noun(kind.name)}"
}

fn round_lines(pack: Pack, play: Play) -> List<Text> {
  var lines = List<Text>()
  for index, things in play.rounds() {
    lines.push("Round {index + 1}: {things.map(thing => wording.thing(pack, thing)).join(", ")}")
  }

  lines
}

fn unobtainable_lines(pack: Pack, play: Play) -> List<Text> {
  items = pack.things_of_kind(:item).filter(item => not play.has(item))
  items.map(item => "{item.name} (line {item.line})")
}
