// How the report names the parts of a pack.
import ./cuts { Cut }
import ./pack { ActionId, Input, NeedId, Pack, StageId, ThingId }
import ./route { Step }

pub fn thing(pack: Pack, id: ThingId) -> Text {
  match id.kind {
    :item => id.name
    :unlock => "the unlock \"{id.name}\""
    :quest => "the quest \"{id.name}\""
  }
}

pub fn need(pack: Pack, id: NeedId) -> Text {
  if id.group is some(group) { "any {group.name}" } else { thing(pack, id.options[0]) }
}

pub fn input(pack: Pack, wanted: Input) -> Text {
  if wanted.is_tool { "{need(pack, wanted.need)} as a tool" } else { need(pack, wanted.need) }
}

pub fn action(pack: Pack, id: ActionId) -> Text {
  match id.kind {
    :gather => "gathering (line {id.line})"
    :recipe => "the recipe \"{id.name}\" (line {id.line})"
    :quest(_, _) => "the quest \"{id.name}\" (line {id.line})"
  }
}

pub fn cut(pack: Pack, made: Cut) -> Text {
  "Cut {thing(pack, made.thing)} from {entry_at(pack, made.line)}"
}

// Actions are in the order of the file.
fn entry_at(pack: Pack, line: Int) -> Text {
  at = pack.actions.partition_point(each => each.line < line)
  if pack.actions.get(at)?.line == line { return action(pack, ActionId(at)) }

  name = pack.needs.first_where(each => each.group?.line == line)?.group?.name
    else panic("a cut is from an action or a group")
  "the group \"{name}\" (line {line})"
}

pub fn skipped_stage(pack: Pack, id: StageId) -> Text {
  match id.checkpoint {
    none => id.name
    some(:gate(quest, _)) => "{id.name}'s gate \"{quest.name}\""
    some(:key(key)) => "{id.name}'s key \"{need(pack, key.need)}\""
  }
}

// An instruction that a player could follow, with where the curator can find it.
pub fn step(pack: Pack, taken: Step) -> Text {
  var ingredients = List<Text>(), tools = List<Text>(), conditions = List<Text>()
  for index, wanted in taken.action.inputs {
    used = taken.uses[index]
    edit role = if used.kind is not :item {
      conditions
    } else if wanted.is_tool {
      tools
    } else {
      ingredients
    }

    group = if wanted.need.group is none { "" } else { " (for {need(pack, wanted.need)})" }
    role.push("{thing(pack, used)}{group}")
  }

  id = taken.action
  means = clause(" using ", tools) + clause(", given ", conditions)
  gains = id.gives.filter(gain => gain.kind is not :quest).map(gain => thing(pack, gain))
  match id.kind {
    :gather => "Gather {list(gains)}{means} [line {id.line}]"
    :recipe => {
      source = clause(" from ", ingredients)
      "Make {list(gains)}{source}{means} [recipe \"{id.name}\", line {id.line}]"
    }
    :quest(_, _) => {
      price = clause(" with ", ingredients)
      "Finish the quest \"{id.name}\"{price}{means}{clause(", to get ", gains)} [line {id.line}]"
    }
  }
}

fn clause(opening: Str, phrases: [Text]) -> Text {
  if phrases.is_empty() { "" } else { "{opening}{list(phrases)}" }
}

// Joins phrases as in "a, b and c".
pub fn list(phrases: [Text]) -> Text {
  if phrases.size < 2 { return phrases.join("") }
  last = phrases.size - 1
  "{phrases[..last].join(", ")} and {phrases[last]}"
}

expect list([]) == "" and list(["a"]) == "a" and list(["a", "b", "c"]) == "a, b and c"
