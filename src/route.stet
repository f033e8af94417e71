// Picks out of a play just the steps that lead to some things, in an order that can be followed.
import ./meaning { gives, inputs, is_allowed, is_usable, options }
import ./pack { ActionId, Pack, StageId, ThingId }
import ./play { Play, Source, entry }

// `uses` has what the player brings for each of the action's inputs. Steps that don't wait for each
// other can share a round.
pub data Step { action: ActionId, uses: List<ThingId>, round: Int }

// A player with empty hands can take these steps in order: each one brings something that meets
// each of its needs, and got it from an earlier step.
pub spec fn can_follow(pack: Pack, steps: [Step]) -> Bool {
  every at, step in steps {
    meets_its_needs(pack, step)
      and every used in step.uses { is_given_within(pack, steps, at, used) }
  }
}

spec fn meets_its_needs(pack: Pack, step: Step) -> Bool {
  step.uses.size == inputs(pack, step.action).size
    and every at, input in inputs(pack, step.action) {
      options(pack, input.need).has(step.uses[at])
    }
}

// One of the first `count` steps gives the thing.
pub spec fn is_given_within(pack: Pack, steps: [Step], count: Int, thing: ThingId) -> Bool {
  any at, step in steps { at < count and gives(pack, step.action).has(thing) }
}

// Each of the first `count` steps can be taken in its round, since they give all that it brings in
// an earlier one.
pub spec fn keeps_time(pack: Pack, steps: [Step], count: Int) -> Bool {
  every at, step in steps {
    if at < count {
      step.round >= 1
        and every used in step.uses { is_given_by(pack, steps, count, used, step.round - 1) }
    }
  }
}

// One of the first `count` steps gives the thing, in that round or sooner.
pub spec fn is_given_by(pack: Pack, steps: [Step], count: Int, thing: ThingId, round: Int) -> Bool {
  any at, step in steps {
    at < count and step.round <= round and gives(pack, step.action).has(thing)
  }
}

pub spec fn stays_out(pack: Pack, step: Step, skipped: StageId?) -> Bool {
  is_allowed(pack, skipped, step.action)
    and every used in step.uses { is_usable(pack, skipped, used) }
}

// A route starts with empty hands.
pub type Route {
  pub readonly steps: List<Step> = [],
  obtained: Set<ThingId> = Set(),
  held: Set<ThingId> = Set(),  // All that the first `noted` steps give, with every by-product.
  pub readonly noted: Size = 0,
}

pub fn Route.new() -> Route { Route {} }

pub spec fn Route.is_sound(self, pack: Pack, play: Play) -> Bool {
  can_follow(pack, @steps)
    and @has_true_notes(pack)
    and keeps_time(pack, @steps, @steps.size)
    and (every step in @steps { stays_out(pack, step, play.skipped) })
    and every thing in @obtained { @keeps_up(pack, play, thing) }
}

spec fn Route.has_true_notes(self, pack: Pack) -> Bool {
  @noted <= @steps.size and every thing in @held { is_given_within(pack, @steps, @noted, thing) }
}

// The route gets the thing as soon as the play did.
pub spec fn Route.keeps_up(self, pack: Pack, play: Play, thing: ThingId) -> Bool {
  entry(play.sources, thing) is some(source)
    and is_given_by(pack, @steps, @steps.size, thing, source.round)
}

// Adds the steps that are still needed for `goal`, which the play has to have obtained. The steps
// for each ingredient stay together. It keeps its own stack, since a chain can be of any length.
pub fn Route.reach(edit self, pack: Pack, play: Play, goal: ThingId) {
  proved require play.is_fair(pack) and play.is_in_order(pack) and @is_sound(pack, play)
  claim @is_sound(pack, play) and @keeps_up(pack, play, goal)
  claim (old @steps).is_prefix_of(@steps)

  var wanted: List<ThingId> = [goal]
  while wanted.last() is some(thing) {
    invariant @is_sound(pack, play) and (old @steps).is_prefix_of(@steps)
    invariant @obtained.has(goal) or (wanted.size > 0 and wanted[0] == goal)

    if @obtained.has(thing) {
      _ = wanted.pop()
      continue
    }

    step = step_to(pack, play, thing)
    missing = step.uses.filter(used => not @obtained.has(used))
    if missing.is_empty() {
      spec before = @obtained

      // A by-product that the play had sooner doesn't count, or later steps would wait for it.
      for gain in step.action.gives {
        invariant every had in @obtained {
          before.has(had)
            or (gives(pack, step.action).has(had) and entry(play.sources, had)?.round == step.round)
        }

        if play.sources[gain]?.round == step.round { @obtained.add(gain) }
      }

      @steps.push(step)
    } else {
      // These all came in earlier rounds than `thing`, so the search can't go around in a circle.
      for used in reverse missing { wanted.push(used) }
    }
  }
}

// Brings the gathering to the top of the steps from `start` on. But one that needs something that
// the player wouldn't have up there stays among the recipes and quests.
pub fn Route.gather_first(edit self, pack: Pack, start: Size) {
  proved require @noted <= start <= @steps.size
  proved require can_follow(pack, @steps) and @has_true_notes(pack)
  claim can_follow(pack, @steps) and @has_true_notes(pack)
  claim is_reordered(old @steps, @steps, start)

  added = @steps.split_off(start)
  var staying = List<Step>()
  staying.reserve(added.size)
  for at, step in take added {
    // What has moved needs nothing from the steps that stay.
    invariant @has_true_notes(pack) and can_follow(pack, @steps)

    // With those that stay put after them, they're the steps so far, and can still be followed.
    invariant is_permutation(@steps + staying, (old @steps)[..start + at])
    invariant can_follow(pack, @steps + staying)

    goes_first = step.action.kind is :gather
      and (staying.is_empty() or step.uses.all(used => @gives(pack, used)))
    if goes_first { @steps.push(step) } else { staying.push(step) }
  }

  @steps.append(staying)
}

// The first `start` steps are as they were, and no other is added, lost or repeated.
pub spec fn is_reordered(before: [Step], after: [Step], start: Size) -> Bool {
  start <= before.size and before[..start].is_prefix_of(after) and is_permutation(before, after)
}

// The same steps in another order give the same things, in the same rounds.
pub proof fn reordering_keeps_up(pack: Pack, play: Play, before: Route, after: Route, start: Size) {
  require before.is_sound(pack, play) and is_reordered(before.steps, after.steps, start)
  require can_follow(pack, after.steps) and after.has_true_notes(pack)
  require identical(before.obtained, after.obtained)

  claim after.is_sound(pack, play)
  claim every thing: ThingId {
    if before.keeps_up(pack, play, thing) { after.keeps_up(pack, play, thing) }
  }
}

// Most gathering needs nothing, so what the steps give is only noted once it's asked for.
fn Route.gives(edit self, pack: Pack, thing: ThingId) -> Bool {
  proved require @has_true_notes(pack)
  claim @has_true_notes(pack)
  claim if result { is_given_within(pack, @steps, @steps.size, thing) }

  for step in @steps[@noted..] { @held.extend(step.action.gives) }
  @noted = @steps.size
  @held.has(thing)
}

// The step by which the play first obtained a thing.
pub fn step_to(pack: Pack, play: Play, thing: ThingId) -> Step {
  claim if play.is_fair(pack) {
    meets_its_needs(pack, result) and stays_out(pack, result, play.skipped)
  }

  claim if play.is_in_order(pack) {
    result.round >= 1 and every used in result.uses { play.has_by(used, result.round - 1) }
  }

  Source { action, round } =
    play.sources[thing] else panic("a route only wants what the play obtained")
  uses = action.inputs.map(input => play.picks[input.need] else panic("the action was taken"))
  Step { action, uses, round }
}
