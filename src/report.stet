// Writes what was found, for a curator to read.
import ./impossible { Clue, Impossible }
import ./pack { ActionId, Pack, ThingKind }
import ./play { Play, play_through }
import ./wording

pub data Report { text: Text, has_faults: Bool }

pub fn write(pack: Pack, shows_rounds: Bool) -> Report {
  play = play_through(pack)
  quests = impossible.find(pack, play)

  var blocks: List<Text> = [summary(pack, play)]
  if shows_rounds {
    blocks += section("ROUNDS", [lines(round_lines(pack, play))])
  }

  blocks += section("IMPOSSIBLE QUESTS", quests.map(quest => quest_block(pack, play, quest)))
  blocks += section("ITEMS NOBODY CAN MAKE", [lines(unobtainable_lines(pack, play))])

  Report { text: blocks.join("\n"), has_faults: not quests.is_empty() }
}

// A section with nothing in it is left out.
fn section(title: Str, take blocks: List<Text>) -> List<Text> {
  if blocks.all(block => block.is_empty()) { return [] }
  blocks.insert(0, "{title}\n")
  blocks
}

fn lines(texts: [Text], indent: Str = "") -> Text { texts.map(text => "{indent}{text}\n").join("") }

fn summary(pack: Pack, play: Play) -> Text {
  rounds = play.rounds().size.with_noun("round")
  items = share_obtained(pack, play, :item)
  quests = share_obtained(pack, play, :quest)
  "In {rounds}, a new player can obtain {items} and finish {quests}.\n"
}

fn share_obtained(pack: Pack, play: Play, kind: ThingKind) -> Text {
  things = pack.things_of_kind(kind)
  "{things.count(thing => play.has(thing)).with_commas()} of {things.size.with_noun(kind.name)}"
}

fn round_lines(pack: Pack, play: Play) -> List<Text> {
  var lines = List<Text>()
  for index, things in play.rounds() {
    lines.push("Round {index + 1}: {things.map(thing => wording.thing(pack, thing)).join(", ")}")
  }

  lines
}

fn unobtainable_lines(pack: Pack, play: Play) -> List<Text> {
  items = pack.things_of_kind(:item).filter(item => not play.has(item))
  items.map(item => "{item.name} (line {item.line})")
}

fn quest_block(pack: Pack, play: Play, found: Impossible) -> Text {
  quest = found.quest
  title = "\"{quest.action.name}\" ({quest.stage.name}, line {quest.action.line})"
  trail = found.trail.map(clue => clue_line(pack, play, clue))
  "{title} lacks {lacking(pack, play, quest.action)}\n{lines(trail, "  ")}"
}

fn lacking(pack: Pack, play: Play, action: ActionId) -> Text {
  wording.list(play.unmet_inputs(pack, action).map(input => wording.input(pack, input)))
}

fn clue_line(pack: Pack, play: Play, clue: Clue) -> Text {
  match clue {
    :no_provider(thing) => "{wording.thing(pack, thing)}: nothing provides it"
    :blocked_provider(thing, action) => {
      provider = wording.action(pack, action)
      "{wording.thing(pack, thing)}: {provider} lacks {lacking(pack, play, action)}"
    }
    :no_member(group) => {
      members = group.options.map(member => member.name).join(" or ")
      reason = if members.is_empty() { "the group is empty" } else { "nobody can get {members}" }
      "{wording.need(pack, group)}: {reason}"
    }
    :traced_above(lack, quest) => {
      name = match lack {
        :thing(thing) => wording.thing(pack, thing)
        :group(group) => wording.need(pack, group)
      }

      "{name}: see \"{quest.action.name}\" above"
    }
  }
}
