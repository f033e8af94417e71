// How the report names the parts of a pack.
import ./pack { ActionId, Input, NeedId, Pack, ThingId }

pub fn thing(pack: Pack, id: ThingId) -> Text {
  match id.kind {
    :item => id.name
    :unlock => "the unlock \"{id.name}\""
    :quest => "the quest \"{id.name}\""
  }
}

pub fn need(pack: Pack, id: NeedId) -> Text {
  if id.group is some(group) { "any {group.name}" } else { thing(pack, id.options[0]) }
}

pub fn input(pack: Pack, wanted: Input) -> Text {
  if wanted.is_tool { "{need(pack, wanted.need)} as a tool" } else { need(pack, wanted.need) }
}

pub fn action(pack: Pack, id: ActionId) -> Text {
  match id.kind {
    :gather => "gathering (line {id.line})"
    :recipe => "the recipe \"{id.name}\" (line {id.line})"
    :quest(_, _) => "the quest \"{id.name}\" (line {id.line})"
  }
}

// Joins phrases as in "a, b and c".
pub fn list(phrases: [Text]) -> Text {
  if phrases.size < 2 { return phrases.join("") }
  last = phrases.size - 1
  "{phrases[..last].join(", ")} and {phrases[last]}"
}

expect list([]) == "" and list(["a"]) == "a" and list(["a", "b", "c"]) == "a, b and c"
