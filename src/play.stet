// Expands everything that a new player could obtain, round by round. In each round, the player
// takes every action whose needs were met by the end of the round before.
import ./meaning {
  ends_when_nothing_is_new, gives, inputs, is_allowed, is_met, is_never_met, is_obtainable,
  is_out_of_reach, listed, would_meet,
}
import ./pack { ActionId, Input, NeedId, Pack, StageId, ThingId }

// How a thing was first obtained. Rounds count from 1.
pub data Source { action: ActionId, round: Int }

pub data Play {
  skipped: StageId?,  // The stage that this player keeps out of, if any.
  sources: SideTable<ThingId, Source?>,
  picks: SideTable<NeedId, ThingId?>,  // The first thing that met each need.
}

pub fn Play.has(self, thing: ThingId) -> Bool { @sources[thing] is not none }

pub fn Play.meets(self, need: NeedId) -> Bool { @picks[need] is not none }

pub fn Play.unmet_inputs(self, pack: Pack, action: ActionId) -> List<Input> {
  action.inputs.filter(input => not @meets(input.need))
}

// What's new in each round, up to the last one that has anything.
pub fn Play.rounds(self) -> List<List<ThingId>> {
  claim every thing: ThingId {
    if entry(@sources, thing) is some(source) { listed_in(result, source.round - 1, thing) }
  }

  var rounds = List<List<ThingId>>()
  for index, source in @sources.items {
    round = source?.round else continue
    rounds.grow_to(round, [])
    rounds[round - 1].push(ThingId(index))
  }

  rounds
}

pub spec fn listed_in(rounds: [List<ThingId>], index: Int, thing: ThingId) -> Bool {
  0 <= index < rounds.size and rounds[index].has(thing)
}

// Every action that the play took and every option that it picked was within the rules.
pub spec fn Play.is_fair(self, pack: Pack) -> Bool {
  (every thing: ThingId {
    if entry(@sources, thing) is some(source) {
      gives(pack, source.action).has(thing) and is_allowed(pack, @skipped, source.action)
    }
  })
    and (every need: NeedId {
      if entry(@picks, need) is some(thing) { would_meet(pack, @skipped, thing, need) }
    })
}

pub spec fn Play.has_by(self, thing: ThingId, round: Int) -> Bool {
  entry(@sources, thing) is some(source) and source.round <= round
}

// What the play picked for an action was all obtained in earlier rounds.
pub spec fn Play.is_in_order(self, pack: Pack) -> Bool { are_in_order(pack, @sources, @picks) }

spec fn are_in_order(
  pack: Pack,
  sources: SideTable<ThingId, Source?>,
  picks: SideTable<NeedId, ThingId?>,
) -> Bool {
  every thing: ThingId {
    if entry(sources, thing) is some(source) {
      source.round >= 1 and every input in inputs(pack, source.action) {
        entry(picks, input.need) is some(used)
          and entry(sources, used) is some(earlier)
          and earlier.round < source.round
      }
    }
  }
}

// No player could have had anything a round sooner.
pub spec fn Play.is_quickest(self, pack: Pack) -> Bool {
  every thing: ThingId {
    if entry(@sources, thing) is some(source) {
      not is_obtainable(pack, @skipped, thing, source.round - 1)
    }
  }
}

// The play has just what a player who skips nothing could get.
pub spec fn Play.is_complete(self, pack: Pack) -> Bool {
  (every thing: ThingId {
    (entry(@sources, thing) is none) == is_out_of_reach(pack, thing)
  }) and every need: NeedId { (entry(@picks, need) is none) == is_never_met(pack, need) }
}

// The table's entry, or none if it has no room for one.
pub spec fn entry<I: Index, T: Copy + Owned>(table: SideTable<I, T?>, id: I) -> T? {
  if Int(id) < table.items.size { table.items[Int(id)] } else { none }
}

// An action that can't be taken yet waits on one of its unmet needs, and is only looked at again
// once that's met. So a pack with many rounds takes no longer than one with a few.
pub fn play_through(pack: Pack, skipped: StageId? = none) -> Play {
  // The play has a thing by some round exactly when a player could.
  claim every thing: ThingId {
    every rounds: Int {
      is_obtainable(pack, skipped, thing, rounds)
        == (entry(result.sources, thing) is some(source) and source.round <= rounds)
    }
  }

  claim result.skipped == skipped and result.is_fair(pack)
  claim result.is_in_order(pack) and result.is_quickest(pack)
  claim if skipped is none { result.is_complete(pack) }

  needs_met_by = needs_by_option(pack, skipped)
  var sources = SideTable<ThingId, Source?>.filled(pack.things, none)
  var picks = SideTable<NeedId, ThingId?>.filled(pack.needs, none)
  var waiting = SideTable<NeedId, List<ActionId>>.filled(pack.needs, [])
  var due = allowed_actions(pack, skipped), round = 0

  while not due.is_empty() {
    // The tables hold just what's obtainable in the rounds so far, and when it first was.
    invariant round >= 0
    invariant every thing: ThingId {
      (entry(sources, thing) is not none) == is_obtainable(pack, skipped, thing, round)
    }

    invariant every thing: ThingId {
      if entry(sources, thing) is some(source) {
        is_obtainable(pack, skipped, thing, source.round)
          and not is_obtainable(pack, skipped, thing, source.round - 1)
      }
    }

    invariant every need: NeedId {
      (entry(picks, need) is not none) == is_met(pack, skipped, need, round)
    }

    // A round's actions only use what was picked in the rounds before it.
    invariant are_in_order(pack, sources, picks)
    invariant every need: NeedId {
      if entry(picks, need) is some(used) {
        entry(sources, used) is some(source) and source.round <= round
      }
    }

    // Nothing of the skipped stage is lined up.
    invariant every action in due { is_allowed(pack, skipped, action) }
    invariant every need: NeedId {
      every action in listed(waiting, need) { is_allowed(pack, skipped, action) }
    }

    // No action is forgotten.
    invariant every action: ActionId {
      if is_allowed(pack, skipped, action) {
        is_done(pack, sources, action)
          or due.has(action)
          or is_waiting(pack, picks, waiting, action)
      }
    }

    round += 1
    ready = find_ready(pack, due, picks, edit waiting)
    new_things = obtain(pack, ready, round, edit sources)
    new_needs = meet(new_things, needs_met_by, edit picks)
    due = new_needs.flat_map(need => waiting[need])

    // What was obtainable a round ago still is.
    prove every thing: ThingId {
      if is_obtainable(pack, skipped, thing, round - 1) {
        is_obtainable(pack, skipped, thing, round)
      }
    }

    prove every thing in new_things { is_obtainable(pack, skipped, thing, round) }
    prove every thing: ThingId {
      if is_obtainable(pack, skipped, thing, round) { entry(sources, thing) is not none }
    }

    prove every need in new_needs {
      every action in listed(waiting, need) { due.has(action) }
    }
  }

  prove every rounds: Int {
    every thing: ThingId {
      if is_obtainable(pack, skipped, thing, rounds) { is_obtainable(pack, skipped, thing, round) }
    }
  } by {
    ends_when_nothing_is_new(pack, skipped, round, rounds)
  }

  Play { skipped, sources, picks }
}

fn allowed_actions(pack: Pack, skipped: StageId?) -> List<ActionId> {
  claim every action: ActionId {
    result.has(action) == (Int(action) < pack.actions.size and is_allowed(pack, skipped, action))
  }

  var allowed = List<ActionId>()
  for id: ActionId, _ in pack.actions {
    if pack.may_take(id, skipped) { allowed.push(id) }
  }

  allowed
}

// The needs that each thing would meet.
fn needs_by_option(pack: Pack, skipped: StageId?) -> SideTable<ThingId, List<NeedId>> {
  claim every thing: ThingId {
    every need: NeedId {
      listed(result, thing).has(need) == would_meet(pack, skipped, thing, need)
    }
  }

  var needs = SideTable<ThingId, List<NeedId>>.filled(pack.things, [])
  for id: NeedId, need in pack.needs {
    for at, option in need.options {
      invariant every thing: ThingId {
        every other: NeedId {
          listed(needs, thing).has(other)
            == ((other < id or (other == id and need.options[..at].has(thing)))
              and would_meet(pack, skipped, thing, other))
        }
      }

      if pack.may_use(option, skipped) { needs[option].push(id) }
    }
  }

  needs
}

spec fn is_done(pack: Pack, sources: SideTable<ThingId, Source?>, action: ActionId) -> Bool {
  every thing in gives(pack, action) { entry(sources, thing) is not none }
}

spec fn is_ready(pack: Pack, picks: SideTable<NeedId, ThingId?>, action: ActionId) -> Bool {
  every input in inputs(pack, action) { entry(picks, input.need) is not none }
}

spec fn is_waiting(
  pack: Pack,
  picks: SideTable<NeedId, ThingId?>,
  waiting: SideTable<NeedId, List<ActionId>>,
  action: ActionId,
) -> Bool {
  any input in inputs(pack, action) {
    entry(picks, input.need) is none and listed(waiting, input.need).has(action)
  }
}

// Returns the actions whose needs are all met, and leaves the others waiting.
fn find_ready(
  pack: Pack,
  due: [ActionId],
  picks: SideTable<NeedId, ThingId?>,
  edit waiting: SideTable<NeedId, List<ActionId>>,
) -> List<ActionId> {
  claim every action in result { due.has(action) and is_ready(pack, picks, action) }
  claim every action in due {
    result.has(action) or is_waiting(pack, picks, waiting, action)
  }

  claim every need: NeedId {
    every action in listed(old waiting, need) { listed(waiting, need).has(action) }
  }

  claim every need: NeedId {
    every action in listed(waiting, need) {
      listed(old waiting, need).has(action) or due.has(action)
    }
  }

  var ready = List<ActionId>()
  for action in due {
    if pack.actions[action].inputs.first_where(input => picks[input.need] is none) is some(unmet) {
      waiting[unmet.need].push(action)
    } else {
      ready.push(action)
    }
  }

  ready
}

// Takes the actions, and returns the things that are new.
fn obtain(
  pack: Pack,
  ready: [ActionId],
  round: Int,
  edit sources: SideTable<ThingId, Source?>,
) -> List<ThingId> {
  claim every action in ready { is_done(pack, sources, action) }

  claim every thing: ThingId {
    if result.has(thing) {
      entry(old sources, thing) is none
        and entry(sources, thing) is some(source)
        and source.round == round
        and ready.has(source.action)
        and gives(pack, source.action).has(thing)
    } else {
      entry(sources, thing) == entry(old sources, thing)
    }
  }

  var new_things = List<ThingId>()
  for action in ready {
    for thing in pack.actions[action].gives {
      if sources[thing] is none {
        sources[thing] = Source { action, round }
        new_things.push(thing)
      }
    }
  }

  new_things
}

// Returns the needs that these things are the first to meet.
fn meet(
  new_things: [ThingId],
  needs_met_by: SideTable<ThingId, List<NeedId>>,
  edit picks: SideTable<NeedId, ThingId?>,
) -> List<NeedId> {
  claim every thing in new_things {
    every need in listed(needs_met_by, thing) { entry(picks, need) is not none }
  }

  claim every need: NeedId {
    if result.has(need) {
      entry(old picks, need) is none
        and entry(picks, need) is some(thing)
        and new_things.has(thing)
        and listed(needs_met_by, thing).has(need)
    } else {
      entry(picks, need) == entry(old picks, need)
    }
  }

  var new_needs = List<NeedId>()
  for thing in new_things {
    for need in needs_met_by[thing] {
      if picks[need] is none {
        picks[need] = thing
        new_needs.push(need)
      }
    }
  }

  new_needs
}
