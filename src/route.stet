// Picks out of a play just the steps that lead to some things, in an order that can be followed.
import ./pack { ActionId, Pack, ThingId }
import ./play { Play }

// `uses` has what the player brings for each of the action's inputs.
pub data Step { action: ActionId, uses: List<ThingId> }

// A route starts with empty hands.
pub type Route { pub readonly steps: List<Step> = [], obtained: Set<ThingId> = Set() }

pub fn Route.new() -> Route { Route {} }

// Adds the steps that are still needed for `goal`, which the play has to have obtained. The steps
// for each ingredient stay together. It keeps its own stack, since a chain can be of any length.
pub fn Route.reach(edit self, pack: Pack, play: Play, goal: ThingId) {
  var wanted: List<ThingId> = [goal]
  while wanted.last() is some(thing) {
    if @obtained.has(thing) {
      _ = wanted.pop()
      continue
    }

    step = step_to(pack, play, thing)
    missing = step.uses.filter(used => not @obtained.has(used))
    if missing.is_empty() {
      @obtained.extend(step.action.gives)
      @steps.push(step)
    } else {
      // These all came in earlier rounds than `thing`, so the search can't go around in a circle.
      wanted.extend(missing.reversed())
    }
  }
}

// The step by which the play first obtained a thing.
pub fn step_to(pack: Pack, play: Play, thing: ThingId) -> Step {
  action = play.sources[thing]?.action else panic("a route only wants what the play obtained")
  uses = action.inputs.map(input => play.picks[input.need] else panic("the action was taken"))
  Step { action, uses }
}
