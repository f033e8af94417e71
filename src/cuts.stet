// What a cut is, which cuts a plan may make, and what it would mean for a player to lose by them.
import ./meaning { delays_no_stage, gives, keeps_everything, keeps_what_is_earlier, options }
import ./pack { Action, ActionId, Need, NeedId, Pack, StageId, ThingId }
import ./play { play_through }

// Takes a thing out of what the entry that starts on this line gives, or out of its members. It
// goes by the line, since `gather: log, log` is two actions and one cut.
pub data Cut { line: Int, thing: ThingId }

// The pack as it would be with the cuts made. All of its ids stay as they were.
pub fn made(pack: Pack, cuts: Set<Cut>) -> Pack {
  claim has_same_entries(pack, result)
  claim every action: ActionId {
    every thing: ThingId {
      gives(result, action).has(thing)
        == (gives(pack, action).has(thing)
          and not cuts.has(Cut { line: pack.actions[action].line, thing }))
    }
  }

  claim every need: NeedId {
    every thing: ThingId {
      options(result, need).has(thing)
        == (options(pack, need).has(thing)
          and not (pack.needs[need].group is some(group)
            and cuts.has(Cut { line: group.line, thing })))
    }
  }

  Pack {
    ..pack,
    needs: pack.needs.map(need => Need {
      ..need,
      options: need.options.filter(thing => {
        not (need.group is some(group) and cuts.has(Cut { line: group.line, thing }))
      }),
    }),
    actions: pack.actions.map(action => Action {
      ..action,
      gives: action.gives.filter(thing => not cuts.has(Cut { line: action.line, thing })),
    }),
  }
}

// The packs can only differ in what their actions give, and in their needs' options.
spec fn has_same_entries(pack: Pack, other: Pack) -> Bool {
  other.stages == pack.stages
    and other.things == pack.things
    and other.needs.size == pack.needs.size
    and other.actions.size == pack.actions.size
    and every at, action in pack.actions {
      other.actions[at].kind == action.kind and other.actions[at].inputs == action.inputs
    }
}

// Every cut that a plan may make.
pub fn allowed(pack: Pack) -> Set<Cut> {
  var cuts = Set<Cut>()
  for action in pack.actions {
    for thing in action.gives {
      if thing.kind is not :quest and not thing.is_common {
        cuts.add(Cut { line: action.line, thing })
      }
    }
  }

  protected = staged_needs(pack)
  for id: NeedId, need in pack.needs {
    group = need.group else continue
    if protected.has(id) { continue }
    for thing in need.options {
      if not thing.is_common { cuts.add(Cut { line: group.line, thing }) }
    }
  }

  cuts
}

// The keys, and what quests need. Taking a member out of one could change that item's stage.
fn staged_needs(pack: Pack) -> Set<NeedId> {
  var needs = Set<NeedId>()
  for stage in pack.stages {
    if stage.checkpoint is some(:key(key)) { needs.add(key.need) }
  }

  for quest in pack.quests() { needs.extend(quest.action.inputs.map(input => input.need)) }
  needs
}

// A reward comes only once, so a player can't rely on it for an item. An unlock lasts.
pub fn is_item_reward(pack: Pack, action: Action, thing: ThingId) -> Bool {
  action.kind is :quest(_, _) and thing.kind is :item
}

pub fn without_item_rewards(pack: Pack) -> Pack {
  claim has_same_entries(pack, result) and result.needs == pack.needs
  claim every action: ActionId {
    every thing: ThingId {
      gives(result, action).has(thing)
        == (gives(pack, action).has(thing)
          and not (pack.actions[action].kind is :quest(_, _)
            and pack.things.get(Int(thing))?.kind is some(:item)))
    }
  }

  actions = pack.actions.map(action => Action {
    ..action,
    gives: action.gives.filter(thing => not is_item_reward(pack, action, thing)),
  })

  Pack { ..pack, actions }
}

// Whatever could be had before the cuts still can, and no stage has to wait for a later one that it
// could do without. The same goes without item rewards.
pub fn loses_nothing(pack: Pack, mended: Pack) -> Bool {
  claim if result {
    keeps_everything(pack, mended)
      and keeps_everything(without_item_rewards(pack), without_item_rewards(mended))
      and delays_no_stage(pack, mended)
      and delays_no_stage(without_item_rewards(pack), without_item_rewards(mended))
  }

  unrewarded = without_item_rewards(pack)
  mended_unrewarded = without_item_rewards(mended)
  keeps_all(pack, mended)
    and keeps_all(unrewarded, mended_unrewarded)
    and keeps_stages(pack, mended)
    and keeps_stages(unrewarded, mended_unrewarded)
}

fn keeps_all(pack: Pack, mended: Pack) -> Bool {
  claim if result { keeps_everything(pack, mended) }

  before = play_through(pack)
  after = play_through(mended)
  for at, source in before.sources.items {
    if source is not none and not after.has(ThingId(at)) { return false }
  }

  for at, pick in before.picks.items {
    if pick is not none and not after.meets(NeedId(at)) { return false }
  }

  true
}

fn keeps_stages(pack: Pack, mended: Pack) -> Bool {
  claim if result { delays_no_stage(pack, mended) }

  for stage: StageId, _ in pack.stages {
    if not keeps_earlier(pack, mended, stage) { return false }
  }

  true
}

fn keeps_earlier(pack: Pack, mended: Pack, stage: StageId) -> Bool {
  claim if result { keeps_what_is_earlier(pack, mended, stage) }

  before = play_through(pack, stage)
  after = play_through(mended, stage)
  pack.things_before(stage).all(thing => after.has(thing) or not before.has(thing))
}
