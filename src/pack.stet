// A mod pack, with every name resolved. Gathering, recipes and quests all have one shape here: an
// action that has some needs and gives some things.
import ./meaning {
  gives, has_content, is_allowed, is_earlier, is_later, is_listed_by, is_named, is_needed_by_name,
  is_quest, is_usable, listed,
}

pub type StageId = index of Pack.stages
pub type ThingId = index of Pack.things
pub type NeedId = index of Pack.needs
pub type ActionId = index of Pack.actions

// Stages are in the order that they're meant to be played.
pub data Pack {
  stages: List<Stage> = [],
  things: List<Thing> = [],
  needs: List<Need> = [],
  actions: List<Action> = [],
}

pub data Stage {
  name: Text,
  line: Int,
  items: List<ThingId> = [],  // Just those that it lists under `items`.
  checkpoint: Checkpoint? = none,
}

// The one part of a stage that every later stage's items are meant to need. A gate is one of its
// quests, and a key is one of its items or a group of them.
pub type Checkpoint = gate(quest: ThingId, line: Int) | key(Key)

// `items` has the need's options again, so that a large group is quick to look in.
pub data Key { need: NeedId, line: Int, items: Set<ThingId> = Set() }

// What a player can come to have. Having a quest means having finished it.
pub data Thing {
  kind: ThingKind,
  name: Text,
  line: Int,
  stage: StageId? = none,   // The stage that an item is meant for, if the pack says.
  is_common: Bool = false,  // A common item has no stage, and is never cut.
}

pub type ThingKind = item | unlock | quest

// Any one of its options meets a need. Unless it's an ingredient group, it has exactly one.
pub data Need { options: List<ThingId>, group: Group? = none }

pub data Group { name: Text, line: Int }

pub data Action {
  kind: ActionKind,
  name: Text,
  line: Int,
  inputs: List<Input>,
  gives: List<ThingId>,
}

pub type ActionKind = gather | recipe | quest(stage: StageId, finished: ThingId)

// Nothing is used up, since quantities are ignored. So a tool differs from an ingredient only in
// how it's reported.
pub data Input { need: NeedId, is_tool: Bool = false }

pub fn Pack.things_of_kind(self, kind: ThingKind) -> List<ThingId> {
  List.filled_by(@things.size, index => ThingId(index)).filter(thing => thing.kind == kind)
}

pub spec fn lists_providers(pack: Pack, providers: SideTable<ThingId, List<ActionId>>) -> Bool {
  every thing: ThingId {
    every action: ActionId {
      listed(providers, thing).has(action) == gives(pack, action).has(thing)
    }
  }
}

// The actions that give each thing.
pub fn Pack.providers(self) -> SideTable<ThingId, List<ActionId>> {
  claim lists_providers(self, result)

  var providers = SideTable<ThingId, List<ActionId>>.filled(@things, [])
  for id: ActionId, action in @actions {
    for at, thing in action.gives {
      invariant every given: ThingId {
        every other: ActionId {
          listed(providers, given).has(other)
            == ((other < id and gives(self, other).has(given))
              or (other == id and action.gives[..at].has(given)))
        }
      }

      providers[thing].push(id)
    }
  }

  providers
}

pub data Quest { action: ActionId, stage: StageId, finished: ThingId }

// Earlier stages come first, and each one's quests are in the order of the file.
pub fn Pack.quests(self) -> List<Quest> {
  claim every quest: Quest { result.count_of(quest) == Int(is_quest(self, quest)) }

  var quests = List<Quest>()
  for id: ActionId, action in @actions {
    if action.kind is :quest(stage, finished) { quests.push(Quest { action: id, stage, finished }) }
  }

  quests.sorted_by(quest => Int(quest.stage))
}

// A player who skips a stage finishes none of its quests, and uses none of its items. Being handed
// one, as a by-product or a reward, doesn't count as using it. But if the stage has a gate,
// leaving that one quest unfinished is enough to skip it, and if it has a key, leaving that unused.
pub fn Pack.may_take(self, action: ActionId, skipped: StageId?) -> Bool {
  claim result == is_allowed(self, skipped, action)

  stage = skipped else return true
  :quest(own_stage, finished) = @actions[action].kind else return true
  match @stages[stage].checkpoint {
    none => own_stage != stage
    some(:gate(gate, _)) => finished != gate
    some(:key(_)) => true
  }
}

pub fn Pack.may_use(self, thing: ThingId, skipped: StageId?) -> Bool {
  claim result == is_usable(self, skipped, thing)

  stage = skipped else return true
  match @stages[stage].checkpoint {
    none => @things[thing].stage != stage
    some(:gate(_, _)) => true
    some(:key(key)) => not key.items.has(thing)
  }
}

// Whether a thing is meant for a later stage than this one.
pub fn Pack.comes_after(self, thing: ThingId, stage: StageId) -> Bool {
  claim result == is_later(self, thing, stage)

  @things[thing].stage is some(own) and own > stage
}

// What the stages list, and what the quests need by name. Any other item that has a stage only has
// it by a group that a quest needs, and another member may do as well.
fn Pack.named_things(self) -> Set<ThingId> {
  claim every thing: ThingId { result.has(thing) == is_named(self, thing) }

  Set.of(
    @stages.flat_map(stage => stage.listed()) + @actions.flat_map(action => @needed_by_name(action))
  )
}

fn Stage.listed(self) -> List<ThingId> {
  claim every thing: ThingId { result.has(thing) == is_listed_by(self, thing) }

  if @checkpoint is some(:key(key)) { @items + key.items.keys() } else { @items }
}

fn Pack.needed_by_name(self, action: Action) -> List<ThingId> {
  claim every thing: ThingId { result.has(thing) == is_needed_by_name(self, action, thing) }

  if action.kind is not :quest(_, _) { return [] }
  inputs = action.inputs.filter(input => @needs[input.need].group is none)
  inputs.flat_map(input => @needs[input.need].options)
}

// The quests and the named items of the stages before this one, which a plan can't make wait for
// it.
pub fn Pack.things_before(self, stage: StageId) -> List<ThingId> {
  claim every thing: ThingId { result.has(thing) == is_earlier(self, thing, stage) }

  items = @named_things().keys().filter(thing => @things[thing].stage is some(own) and own < stage)
  items + @quests().filter(quest => quest.stage < stage).map(quest => quest.finished)
}

// A stage with no quests and no items has nothing in it to skip.
pub fn Pack.skippable_stages(self) -> List<StageId> {
  claim every stage: StageId { result.has(stage) == has_content(self, stage) }

  List.filled_by(@stages.size, index => StageId(index)).filter(stage => {
    @things.any(thing => thing.stage == stage)
      or @actions.any(action => action.kind is :quest(own_stage, _) and own_stage == stage)
  })
}
