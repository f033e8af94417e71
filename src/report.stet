// Writes what was found, for a curator to read.
import ./fixes { Plan }
import ./impossible { Clue, Impossible }
import ./links { Fault, Link }
import ./loops { Loop }
import ./meaning { has_early_item, is_impossible }
import ./pack { ActionId, Pack, Quest, ThingId, ThingKind }
import ./play { Play, play_through }
import ./shortcuts { EarlyItem, Shortcut }
import ./wording

pub data Report { text: Text, has_faults: Bool }

pub fn write(pack: Pack, shows_rounds: Bool, shows_fixes: Bool = false) -> Report {
  // A pack with an impossible quest or an early item is never passed as sound.
  claim if any quest: Quest { is_impossible(pack, quest) } { result.has_faults }
  claim if has_early_item(pack) { result.has_faults }

  play = play_through(pack)
  quests = impossible.find(pack, play)
  missing = links.find(pack, play, quests.map(each => each.quest))
  stranded = links.stranded_machines(pack, play, missing)
  leaks = shortcuts.find(pack)
  loop_count = missing.count(link => link.fault is :circular(_)) + stranded.size

  var blocks: List<Text> = [summary(pack, play) + verdict(quests.size, loop_count, leaks.size)]
  if shows_rounds {
    blocks += section("ROUNDS", [lines(round_lines(pack, play))])
  }

  blocks += section("MISSING LINKS", link_blocks(pack, missing))
  blocks += section(
    "LOOPS WHOSE WAY IN IS BLOCKED",
    stranded.map(cycle => stranded_block(pack, cycle)),
  )
  blocks += section("IMPOSSIBLE QUESTS", quest_blocks(pack, play, quests, missing))
  blocks += section("SHORTCUTS", leaks.map(shortcut => shortcut_block(pack, shortcut)))
  if shows_fixes and not leaks.is_empty() {
    blocks += section("FIXES", [lines(plan_lines(pack, fixes.find(pack, leaks)))])
  }

  blocks += section("ITEMS NOBODY CAN MAKE", [lines(unobtainable_lines(pack, play))])

  Report { text: blocks.join("\n"), has_faults: quests.size + loop_count + leaks.size > 0 }
}

// A section with nothing in it is left out.
fn section(title: Str, take blocks: List<Text>) -> List<Text> {
  if blocks.all(block => block.is_empty()) { return [] }
  blocks.insert(0, "{title}\n")
  blocks
}

fn lines(texts: [Text], indent: Str = "") -> Text { texts.map(text => "{indent}{text}\n").join("") }

fn summary(pack: Pack, play: Play) -> Text {
  rounds = play.rounds().size.with_noun("round")
  items = share_obtained(pack, play, :item)
  quests = share_obtained(pack, play, :quest)
  "In {rounds}, a new player can obtain {items} and finish {quests}.\n"
}

fn verdict(quest_count: Int, loop_count: Int, shortcut_count: Int) -> Text {
  quests = quest_count.with_noun("impossible quest")
  "Found {quests}, {loop_count.with_noun("loop")} and {shortcut_count.with_noun("shortcut")}.\n"
}

fn share_obtained(pack: Pack, play: Play, kind: ThingKind) -> Text {
  things = pack.things_of_kind(kind)
  "{things.count(thing => play.has(thing)).with_commas()} of {things.size.with_noun(kind.name)}"
}

fn round_lines(pack: Pack, play: Play) -> List<Text> {
  var lines = List<Text>()
  for index, things in play.rounds() {
    lines.push("Round {index + 1}: {things.map(thing => wording.thing(pack, thing)).join(", ")}")
  }

  lines
}

fn unobtainable_lines(pack: Pack, play: Play) -> List<Text> {
  items = pack.things_of_kind(:item).filter(item => not play.has(item))
  items.map(item => "{item.name} (line {item.line})")
}

fn link_blocks(pack: Pack, missing: [Link]) -> List<Text> {
  List.filled_by(missing.size, index => {
    link = missing[index]
    var details = if link.fault is :circular(cycle) { loop_lines(pack, cycle) } else { [] }
    details.push("It stands behind {link.quests.count().with_noun("impossible quest")}.")
    "[{index + 1}] {headline(pack, link.fault)}\n{lines(details, "  ")}"
  })
}

fn headline(pack: Pack, fault: Fault) -> Text {
  name = link_name(pack, fault)
  match fault {
    :no_provider(_) => "nothing provides {name} (line {fault.line(pack)})"
    :empty_group(_) => "{name} is an empty group (line {fault.line(pack)})"
    :circular(cycle) if cycle.starts_with_tool() => "{name} needs its own product"
    :circular(_) => "{name} needs itself"
  }
}

fn link_name(pack: Pack, fault: Fault) -> Text {
  match fault {
    :no_provider(thing) => wording.thing(pack, thing)
    :empty_group(group) => wording.need(pack, group)
    :circular(cycle) => wording.thing(pack, cycle.hops[0].thing)
  }
}

fn stranded_block(pack: Pack, cycle: Loop) -> Text {
  title = "{headline(pack, :circular(cycle))}, until the missing links are mended"
  "{title}\n{lines(loop_lines(pack, cycle), "  ")}"
}

fn loop_lines(pack: Pack, cycle: Loop) -> List<Text> {
  var texts = cycle.hops.map(hop => {
    provider = wording.action(pack, hop.action)
    "{wording.thing(pack, hop.thing)}: {provider} needs {wording.input(pack, hop.input)}"
  })

  shown = Set.of(cycle.hops.map(hop => hop.thing))
  others = cycle.members.filter(member => not shown.has(member))
  if not others.is_empty() {
    texts.push("Also in the loop: {wording.list(others.map(other => wording.thing(pack, other)))}.")
  }

  texts
}

fn quest_blocks(pack: Pack, play: Play, quests: [Impossible], missing: [Link]) -> List<Text> {
  labels = List.filled_by(missing.size, at => "[{at + 1}] {link_name(pack, missing[at].fault)}")
  List.filled_by(quests.size, place => {
    Impossible { quest, trail } = quests[place]
    title = "\"{quest.action.name}\" ({quest.stage.name}, line {quest.action.line})"
    var details = trail.map(clue => clue_line(pack, play, clue))
    details.push(links_line(missing, labels, place))
    "{title} lacks {lacking(pack, play, quest.action)}\n{lines(details, "  ")}"
  })
}

// One early fault can put every link behind every quest. The trails lead to those that aren't
// named.
const max_links_named = 50

fn links_line(missing: [Link], labels: [Text], place: Int) -> Text {
  var named = List<Text>(), others = 0
  for at, link in missing {
    if not link.quests.has(place) { continue }
    if named.size < max_links_named { named.push(labels[at]) } else { others += 1 }
  }

  if named.is_empty() { panic("every impossible quest has a missing link behind it") }
  rest = if others == 0 { "" } else { " and {others.with_commas()} more" }
  "Missing links: {named.join(", ")}{rest}"
}

fn lacking(pack: Pack, play: Play, action: ActionId) -> Text {
  wording.list(play.unmet_inputs(pack, action).map(input => wording.input(pack, input)))
}

fn clue_line(pack: Pack, play: Play, clue: Clue) -> Text {
  match clue {
    :no_provider(thing) => "{wording.thing(pack, thing)}: nothing provides it"
    :blocked_provider(thing, action) => {
      provider = wording.action(pack, action)
      "{wording.thing(pack, thing)}: {provider} lacks {lacking(pack, play, action)}"
    }
    :no_member(group) => {
      members = group.options.map(member => member.name).join(" or ")
      reason = if members.is_empty() { "the group is empty" } else { "nobody can get {members}" }
      "{wording.need(pack, group)}: {reason}"
    }
    :traced_above(lack, quest) => {
      name = match lack {
        :thing(thing) => wording.thing(pack, thing)
        :group(group) => wording.need(pack, group)
      }

      "{name}: see \"{quest.action.name}\" above"
    }
  }
}

// The steps are numbered straight through, and each early item heads the ones that it adds.
fn shortcut_block(pack: Pack, shortcut: Shortcut) -> Text {
  var block = "", done = 0
  for early in shortcut.items {
    block.add(if done == 0 { "" } else { "  Then " })
    block.add(early_line(pack, early))
    for index in done..early.step_count {
      block.add("    {index + 1}. {wording.step(pack, shortcut.steps[index])}\n")
    }

    done = early.step_count
  }

  block
}

fn early_line(pack: Pack, early: EarlyItem) -> Text {
  skips = wording.list(early.skips.map(skipped => wording.skipped_stage(pack, skipped)))
  "{staged_name(pack, early.item)} can be had by skipping {skips}\n"
}

fn staged_name(pack: Pack, item: ThingId) -> Text {
  stage = item.stage else panic("only an item with a stage can be early")
  "{item.name} ({stage.name})"
}

fn plan_lines(pack: Pack, plan: Plan) -> List<Text> {
  cut_lines = plan.fixes.map(fix => {
    "{wording.cut(pack, fix.cut)}, for {wording.list(fix.reopens.map(item => item.name))}"
  })

  early_lines = plan.still_early.map(early => {
    stages = wording.list(early.stages.map(stage => stage.name))
    "Still early: {staged_name(pack, early.item)}, past {stages}"
  })

  cut_lines + if early_lines.is_empty() { ["No shortcuts would be left."] } else { early_lines }
}
