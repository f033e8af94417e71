// Expands everything that a new player could obtain, round by round. In each round, the player
// takes every action whose needs were met by the end of the round before.
import ./pack { ActionId, Input, NeedId, Pack, StageId, ThingId }

// How a thing was first obtained. Rounds count from 1.
pub data Source { action: ActionId, round: Int }

pub data Play {
  skipped: StageId?,  // The stage that this player keeps out of, if any.
  sources: SideTable<ThingId, Source?>,
  picks: SideTable<NeedId, ThingId?>,  // The first thing that met each need.
}

pub fn Play.has(self, thing: ThingId) -> Bool { @sources[thing] is not none }

pub fn Play.meets(self, need: NeedId) -> Bool { @picks[need] is not none }

pub fn Play.unmet_inputs(self, pack: Pack, action: ActionId) -> List<Input> {
  action.inputs.filter(input => not @meets(input.need))
}

// What's new in each round, up to the last one that has anything.
pub fn Play.rounds(self) -> List<List<ThingId>> {
  var rounds = List<List<ThingId>>()
  for index, source in @sources.items {
    round = source?.round else continue
    rounds.grow_to(round, [])
    rounds[round - 1].push(ThingId(index))
  }

  rounds
}

// An action that can't be taken yet waits on one of its unmet needs, and is only looked at again
// once that's met. So a pack with many rounds takes no longer than one with a few.
pub fn play_through(pack: Pack, skipped: StageId? = none) -> Play {
  needs_met_by = needs_by_option(pack, skipped)
  var sources = SideTable<ThingId, Source?>.filled(pack.things, none)
  var picks = SideTable<NeedId, ThingId?>.filled(pack.needs, none)
  var waiting = SideTable<NeedId, List<ActionId>>.filled(pack.needs, [])
  var due = List.filled_by(pack.actions.size, index => ActionId(index)), round = 0
  due.retain(action => pack.may_take(action, skipped))

  while not due.is_empty() {
    round += 1
    ready = find_ready(pack, due, picks, edit waiting)
    new_things = obtain(pack, ready, round, edit sources)
    new_needs = meet(new_things, needs_met_by, edit picks)
    due = new_needs.flat_map(need => waiting[need])
  }

  Play { skipped, sources, picks }
}

// The needs that each thing would meet.
fn needs_by_option(pack: Pack, skipped: StageId?) -> SideTable<ThingId, List<NeedId>> {
  var needs = SideTable<ThingId, List<NeedId>>.filled(pack.things, [])
  for id: NeedId, need in pack.needs {
    for option in need.options {
      if pack.may_use(option, skipped) { needs[option].push(id) }
    }
  }

  needs
}

// Returns the actions whose needs are all met, and leaves the others waiting.
fn find_ready(
  pack: Pack,
  due: [ActionId],
  picks: SideTable<NeedId, ThingId?>,
  edit waiting: SideTable<NeedId, List<ActionId>>,
) -> List<ActionId> {
  var ready = List<ActionId>()
  for action in due {
    if pack.actions[action].inputs.first_where(input => picks[input.need] is none) is some(unmet) {
      waiting[unmet.need].push(action)
    } else {
      ready.push(action)
    }
  }

  ready
}

// Takes the actions, and returns the things that are new.
fn obtain(
  pack: Pack,
  ready: [ActionId],
  round: Int,
  edit sources: SideTable<ThingId, Source?>,
) -> List<ThingId> {
  var new_things = List<ThingId>()
  for action in ready {
    for thing in pack.actions[action].gives {
      if sources[thing] is none {
        sources[thing] = Source { action, round }
        new_things.push(thing)
      }
    }
  }

  new_things
}

// Returns the needs that these things are the first to meet.
fn meet(
  new_things: [ThingId],
  needs_met_by: SideTable<ThingId, List<NeedId>>,
  edit picks: SideTable<NeedId, ThingId?>,
) -> List<NeedId> {
  var new_needs = List<NeedId>()
  for thing in new_things {
    for need in needs_met_by[thing] {
      if picks[need] is none {
        picks[need] = thing
        new_needs.push(need)
      }
    }
  }

  new_needs
}
