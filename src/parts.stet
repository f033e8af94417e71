// Numbers a pack's things, needs and actions together, so that they can be the nodes of one graph.
// The things come first, then the needs, and then the actions, each in the pack's own order.
import ./pack { ActionId, NeedId, Pack, ThingId }

// An action takes all of its needs. A need takes one of its things, and a thing one of its actions.
pub type Part = thing(ThingId) | need(NeedId) | action(ActionId)

pub fn Part.count(pack: Pack) -> Size { pack.things.size + pack.needs.size + pack.actions.size }

pub fn Part.number(self, pack: Pack) -> Int {
  match self {
    :thing(thing) => Int(thing)
    :need(need) => pack.things.size + Int(need)
    :action(action) => pack.things.size + pack.needs.size + Int(action)
  }
}

pub fn Part.at(pack: Pack, number: Int) -> Part {
  past_things = number - pack.things.size
  past_needs = past_things - pack.needs.size
  if past_things < 0 { return :thing(ThingId(number)) }
  if past_needs < 0 { :need(NeedId(past_things)) } else { :action(ActionId(past_needs)) }
}
