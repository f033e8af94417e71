// What a pack means, in the words of SPEC.md. Claims are stated in these terms, and the program
// runs none of it.
import ./pack { Action, ActionId, Checkpoint, Input, NeedId, Pack, Quest, Stage, StageId, ThingId }

// A thing is obtainable within some rounds if one action gives it, and all that the action needs
// is obtainable in fewer.
pub spec fn is_obtainable(pack: Pack, skipped: StageId?, thing: ThingId, rounds: Int) -> Bool {
  decreases (rounds, 1)

  rounds > 0 and any action: ActionId {
    gives(pack, action).has(thing)
      and is_allowed(pack, skipped, action)
      and every input in inputs(pack, action) { is_met(pack, skipped, input.need, rounds - 1) }
  }
}

// Any one option meets a need.
pub spec fn is_met(pack: Pack, skipped: StageId?, need: NeedId, rounds: Int) -> Bool {
  decreases (rounds, 2)

  any option in options(pack, need) {
    is_usable(pack, skipped, option) and is_obtainable(pack, skipped, option, rounds)
  }
}

pub spec fn would_meet(pack: Pack, skipped: StageId?, thing: ThingId, need: NeedId) -> Bool {
  options(pack, need).has(thing) and is_usable(pack, skipped, thing)
}

// Skipping a stage rules out its gate, or all of its quests if it has neither a gate nor a key.
pub spec fn is_allowed(pack: Pack, skipped: StageId?, action: ActionId) -> Bool {
  not (skipped is some(stage)
    and pack.actions.get(Int(action))?.kind is some(:quest(quest_stage, quest))
    and (is_gate(pack, stage, quest) or (checkpoint(pack, stage) is none and quest_stage == stage)))
}

// Skipping a stage rules out using its key, or any of its items if it has neither a gate nor a key.
pub spec fn is_usable(pack: Pack, skipped: StageId?, thing: ThingId) -> Bool {
  not (skipped is some(stage)
    and (is_key(pack, stage, thing)
      or (checkpoint(pack, stage) is none and intended_stage(pack, thing) == stage)))
}

spec fn is_gate(pack: Pack, stage: StageId, quest: ThingId) -> Bool {
  checkpoint(pack, stage) is some(:gate(gate, _)) and gate == quest
}

// The thing is the stage's key, or a member of the group that is.
spec fn is_key(pack: Pack, stage: StageId, thing: ThingId) -> Bool {
  checkpoint(pack, stage) is some(:key(key)) and key.items.has(thing)
}

pub spec fn is_later(pack: Pack, thing: ThingId, stage: StageId) -> Bool {
  intended_stage(pack, thing) is some(intended) and Int(stage) < Int(intended)
}

pub spec fn is_quest(pack: Pack, quest: Quest) -> Bool {
  pack.actions.get(Int(quest.action))?.kind is some(:quest(stage, finished))
    and stage == quest.stage
    and finished == quest.finished
}

// No number of rounds is enough, even for a player who skips nothing.
pub spec fn is_out_of_reach(pack: Pack, thing: ThingId) -> Bool {
  every rounds: Int { not is_obtainable(pack, none, thing, rounds) }
}

pub spec fn is_never_met(pack: Pack, need: NeedId) -> Bool {
  every option in options(pack, need) { is_out_of_reach(pack, option) }
}

pub spec fn is_provided(pack: Pack, thing: ThingId) -> Bool {
  any action: ActionId { gives(pack, action).has(thing) }
}

pub spec fn is_impossible(pack: Pack, quest: Quest) -> Bool {
  is_quest(pack, quest) and is_out_of_reach(pack, quest.finished)
}

// The stage has an item or a quest.
pub spec fn has_content(pack: Pack, stage: StageId) -> Bool {
  Int(stage) < pack.stages.size
    and ((any thing in pack.things { thing.stage == stage })
      or (any action in pack.actions {
        action.kind is :quest(quest_stage, _) and quest_stage == stage
      }))
}

// The item can be had by skipping that earlier stage.
pub spec fn is_early(pack: Pack, item: ThingId, stage: StageId) -> Bool {
  has_content(pack, stage)
    and is_later(pack, item, stage)
    and any rounds: Int { is_obtainable(pack, stage, item, rounds) }
}

// Every item, unlock, quest and group that can be had in the first pack can be in the second.
pub spec fn keeps_everything(pack: Pack, mended: Pack) -> Bool {
  (every thing: ThingId {
    if is_out_of_reach(mended, thing) { is_out_of_reach(pack, thing) }
  })
    and every need: NeedId {
      if is_never_met(mended, need) { is_never_met(pack, need) }
    }
}

// A stage lists the thing, under `items` or as its key, or a quest needs it by name.
pub spec fn is_named(pack: Pack, thing: ThingId) -> Bool {
  (any stage in pack.stages { is_listed_by(stage, thing) })
    or any action in pack.actions { is_needed_by_name(pack, action, thing) }
}

pub spec fn is_listed_by(stage: Stage, thing: ThingId) -> Bool {
  stage.items.has(thing) or (stage.checkpoint is some(:key(key)) and key.items.has(thing))
}

pub spec fn is_needed_by_name(pack: Pack, action: Action, thing: ThingId) -> Bool {
  action.kind is :quest(_, _) and any input in action.inputs {
    options(pack, input.need).has(thing) and pack.needs[input.need].group is none
  }
}

// The thing is a quest or a named item of a stage before this one.
pub spec fn is_earlier(pack: Pack, thing: ThingId, stage: StageId) -> Bool {
  (is_named(pack, thing)
      and intended_stage(pack, thing) is some(intended)
      and Int(intended) < Int(stage))
    or any quest: Quest {
      is_quest(pack, quest) and quest.finished == thing and Int(quest.stage) < Int(stage)
    }
}

pub spec fn can_be_had_past(pack: Pack, thing: ThingId, stage: StageId) -> Bool {
  any rounds: Int { is_obtainable(pack, stage, thing, rounds) }
}

// A quest or a named item that can be had past a later stage in the first pack can be in the
// second.
pub spec fn delays_no_stage(pack: Pack, mended: Pack) -> Bool {
  every stage: StageId {
    if Int(stage) < pack.stages.size { keeps_what_is_earlier(pack, mended, stage) }
  }
}

pub spec fn keeps_what_is_earlier(pack: Pack, mended: Pack, stage: StageId) -> Bool {
  every thing: ThingId {
    if is_earlier(pack, thing, stage) and can_be_had_past(pack, thing, stage) {
      can_be_had_past(mended, thing, stage)
    }
  }
}

pub spec fn has_early_item(pack: Pack) -> Bool {
  any stage: StageId {
    has_content(pack, stage) and any item: ThingId {
      is_later(pack, item, stage) and any rounds: Int { is_obtainable(pack, stage, item, rounds) }
    }
  }
}

// Nothing is ever lost by playing on.
proof fn stays_obtainable(pack: Pack, skipped: StageId?, thing: ThingId, fewer: Int, more: Int) {
  about is_obtainable(pack, skipped, thing, fewer), is_obtainable(pack, skipped, thing, more)
  claim if fewer <= more and is_obtainable(pack, skipped, thing, fewer) {
    is_obtainable(pack, skipped, thing, more)
  }
}

// Once a round adds nothing, no number of rounds does.
pub proof fn ends_when_nothing_is_new(pack: Pack, skipped: StageId?, last: Int, rounds: Int) {
  require last >= 0
  require every thing: ThingId {
    if is_obtainable(pack, skipped, thing, last + 1) { is_obtainable(pack, skipped, thing, last) }
  }

  claim every thing: ThingId {
    if is_obtainable(pack, skipped, thing, rounds) { is_obtainable(pack, skipped, thing, last) }
  }

  decreases rounds

  if rounds > 0 { ends_when_nothing_is_new(pack, skipped, last, rounds - 1) }
}

// The packs are the same, but that `keyed` has made some of one stage's own items its key, where
// `plain` has no key or gate.
pub spec fn adds_own_key(plain: Pack, keyed: Pack, stage: StageId) -> Bool {
  keyed.things == plain.things
    and keyed.needs == plain.needs
    and keyed.actions == plain.actions
    and keyed.stages.size == plain.stages.size
    and checkpoint(plain, stage) is none
    and checkpoint(keyed, stage) is some(:key(_))
    and (every item: ThingId {
      if is_key(keyed, stage, item) { intended_stage(plain, item) == stage }
    })
    and every other: StageId {
      other == stage or checkpoint(keyed, other) == checkpoint(plain, other)
    }
}

// Such a key closes no way past any stage.
pub proof fn own_key_closes_nothing(
  plain: Pack,
  keyed: Pack,
  stage: StageId,
  skipped: StageId,
  rounds: Int,
) {
  require adds_own_key(plain, keyed, stage)

  claim every thing: ThingId {
    if is_obtainable(plain, skipped, thing, rounds) { is_obtainable(keyed, skipped, thing, rounds) }
  }

  decreases rounds

  if rounds > 0 {
    own_key_closes_nothing(plain, keyed, stage, skipped, rounds - 1)
  }
}

// The packs are the same, but that `shared` has made some items common, which takes them out of
// their stages. Only a quest can have put them there, since a stage can't list a common item.
pub spec fn adds_common_items(plain: Pack, shared: Pack) -> Bool {
  shared.stages == plain.stages
    and shared.needs == plain.needs
    and shared.actions == plain.actions
    and shared.things.size == plain.things.size
    and every at, thing in plain.things {
      if shared.things[at].is_common {
        shared.things[at].stage is none
          and if thing.stage is some(stage) { has_quest(plain, stage) }
      } else {
        shared.things[at].stage == thing.stage
      }
    }
}

pub spec fn is_common(pack: Pack, thing: ThingId) -> Bool {
  Int(thing) < pack.things.size and pack.things[thing].is_common
}

spec fn has_quest(pack: Pack, stage: StageId) -> Bool {
  any action in pack.actions {
    action.kind is :quest(quest_stage, _) and quest_stage == stage
  }
}

// Common items close no way past any stage.
pub proof fn common_items_close_nothing(plain: Pack, shared: Pack, skipped: StageId, rounds: Int) {
  require adds_common_items(plain, shared)

  claim if has_content(plain, skipped) { has_content(shared, skipped) }
  claim every thing: ThingId {
    if is_obtainable(plain, skipped, thing, rounds) {
      is_obtainable(shared, skipped, thing, rounds)
    }
  }

  decreases rounds

  if rounds > 0 {
    common_items_close_nothing(plain, shared, skipped, rounds - 1)
  }
}

// These lookups have an answer for any id, so that a claim doesn't have to say that it's in range.

pub spec fn gives(pack: Pack, action: ActionId) -> [ThingId] {
  if Int(action) < pack.actions.size { pack.actions[action].gives } else { [] }
}

pub spec fn inputs(pack: Pack, action: ActionId) -> [Input] {
  if Int(action) < pack.actions.size { pack.actions[action].inputs } else { [] }
}

pub spec fn options(pack: Pack, need: NeedId) -> [ThingId] {
  if Int(need) < pack.needs.size { pack.needs[need].options } else { [] }
}

pub spec fn listed<I: Index, T: Copy + Owned>(table: SideTable<I, List<T>>, id: I) -> [T] {
  if Int(id) < table.items.size { table.items[Int(id)] } else { [] }
}

spec fn intended_stage(pack: Pack, thing: ThingId) -> StageId? {
  if Int(thing) < pack.things.size { pack.things[thing].stage } else { none }
}

spec fn checkpoint(pack: Pack, stage: StageId) -> Checkpoint? {
  if Int(stage) < pack.stages.size { pack.stages[stage].checkpoint } else { none }
}
