// Picks out of a play just the steps that lead to some things, in an order that can be followed.
import ./meaning { gives, inputs, is_allowed, is_usable, options }
import ./pack { ActionId, Pack, StageId, ThingId }
import ./play { Play }

// `uses` has what the player brings for each of the action's inputs.
pub data Step { action: ActionId, uses: List<ThingId> }

// A player with empty hands can take these steps in order: each one brings something that meets
// each of its needs, and got it from an earlier step.
pub spec fn can_follow(pack: Pack, steps: [Step]) -> Bool {
  every at, step in steps {
    meets_its_needs(pack, step)
      and every used in step.uses { is_given_within(pack, steps, at, used) }
  }
}

spec fn meets_its_needs(pack: Pack, step: Step) -> Bool {
  step.uses.size == inputs(pack, step.action).size
    and every at, input in inputs(pack, step.action) {
      options(pack, input.need).has(step.uses[at])
    }
}

// One of the first `count` steps gives the thing.
pub spec fn is_given_within(pack: Pack, steps: [Step], count: Int, thing: ThingId) -> Bool {
  any at, step in steps { at < count and gives(pack, step.action).has(thing) }
}

pub spec fn stays_out(pack: Pack, step: Step, skipped: StageId?) -> Bool {
  is_allowed(pack, skipped, step.action)
    and every used in step.uses { is_usable(pack, skipped, used) }
}

// A route starts with empty hands.
pub type Route { pub readonly steps: List<Step> = [], obtained: Set<ThingId> = Set() }

pub fn Route.new() -> Route { Route {} }

pub spec fn Route.is_sound(self, pack: Pack, skipped: StageId?) -> Bool {
  can_follow(pack, @steps)
    and (every step in @steps { stays_out(pack, step, skipped) })
    and every thing in @obtained { is_given_within(pack, @steps, @steps.size, thing) }
}

// Adds the steps that are still needed for `goal`, which the play has to have obtained. The steps
// for each ingredient stay together. It keeps its own stack, since a chain can be of any length.
pub fn Route.reach(edit self, pack: Pack, play: Play, goal: ThingId) {
  proved require play.is_fair(pack) and @is_sound(pack, play.skipped)
  claim @is_sound(pack, play.skipped) and is_given_within(pack, @steps, @steps.size, goal)
  claim (old @steps).is_prefix_of(@steps)

  var wanted: List<ThingId> = [goal]
  while wanted.last() is some(thing) {
    invariant @is_sound(pack, play.skipped) and (old @steps).is_prefix_of(@steps)
    invariant @obtained.has(goal) or (wanted.size > 0 and wanted[0] == goal)

    if @obtained.has(thing) {
      _ = wanted.pop()
      continue
    }

    step = step_to(pack, play, thing)
    missing = step.uses.filter(used => not @obtained.has(used))
    if missing.is_empty() {
      @obtained.extend(step.action.gives)
      @steps.push(step)
    } else {
      // These all came in earlier rounds than `thing`, so the search can't go around in a circle.
      wanted.extend(missing.reversed())
    }
  }
}

// The step by which the play first obtained a thing.
pub fn step_to(pack: Pack, play: Play, thing: ThingId) -> Step {
  claim if play.is_fair(pack) {
    meets_its_needs(pack, result) and stays_out(pack, result, play.skipped)
  }

  action = play.sources[thing]?.action else panic("a route only wants what the play obtained")
  uses = action.inputs.map(input => play.picks[input.need] else panic("the action was taken"))
  Step { action, uses }
}
