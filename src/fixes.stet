// A plan of cuts for a pack's shortcuts. The planner proposes the cuts, and they're then judged by
// playing through the pack as they would leave it.
import unicode
import ./cuts { loses_nothing, without_item_rewards }
import ./meaning { delays_no_stage, has_content, is_early, keeps_everything, listed }
import ./pack { Pack, StageId, ThingId }
import ./planner/planner { Fix }
import ./play { play_through }
import ./shortcuts { Shortcut }

pub data Plan { fixes: List<Fix>, still_early: List<StillEarly> }

pub data StillEarly { item: ThingId, stages: List<StageId> }

// `leaks` has all of the pack's shortcuts, and items are in the order that those first name them.
pub fn find(pack: Pack, leaks: [Shortcut]) -> Plan {
  // With all of the cuts made, a player loses nothing, and just what's called still early is early.
  claim keeps_everything(pack, mend(pack, result.fixes))
  claim keeps_everything(without_item_rewards(pack), without_item_rewards(mend(pack, result.fixes)))
  claim names_what_is_early(mend(pack, result.fixes), result.still_early)

  // No stage has to wait for a later one that it could do without.
  claim delays_no_stage(pack, mend(pack, result.fixes))
  claim delays_no_stage(without_item_rewards(pack), without_item_rewards(mend(pack, result.fixes)))

  var places = Map<ThingId, Int>(), skipped = Set<StageId>()
  for shortcut in leaks {
    for early in shortcut.items {
      _ = places.get_or_insert(early.item, places.size)
      skipped.extend(early.skips)
    }
  }

  var fixes = planner.search(pack, skipped.keys().sorted())
  for edit fix in fixes { fix.reopens.sort_by(item => places[item]) }
  fixes.sort_by(fix => {
    thing = pack.things[fix.cut.thing]
    (fix.cut.line, unicode.name_key(thing.name), thing.kind is :unlock)
  })

  mended = mend(pack, fixes)
  if not loses_nothing(pack, mended) { panic("the planner's cuts lose nothing") }

  Plan { fixes, still_early: early_items(mended).sorted_by(early => places[early.item]) }
}

fn mend(pack: Pack, fixes: [Fix]) -> Pack { cuts.made(pack, Set.of(fixes.map(fix => fix.cut))) }

spec fn names_what_is_early(pack: Pack, named: [StillEarly]) -> Bool {
  (every early in named {
    early.stages.size > 0 and every stage in early.stages { is_early(pack, early.item, stage) }
  })
    and every item: ThingId {
      every stage: StageId {
        if is_early(pack, item, stage) {
          any early in named { early.item == item and early.stages.has(stage) }
        }
      }
    }
}

fn early_items(pack: Pack) -> List<StillEarly> {
  claim names_what_is_early(pack, result)

  var items = List<StillEarly>()
  skips = skips_by_item(pack)
  for at, stages in skips.items {
    invariant every early in items {
      early.stages.size > 0 and early.stages == listed(skips, early.item)
    }

    invariant every item: ThingId {
      if Int(item) < at and listed(skips, item).size > 0 {
        any early in items { early.item == item }
      }
    }

    if not stages.is_empty() { items.push(StillEarly { item: ThingId(at), stages }) }
  }

  items
}

fn skips_by_item(pack: Pack) -> SideTable<ThingId, List<StageId>> {
  claim every item: ThingId {
    every stage: StageId {
      listed(result, item).has(stage) == is_early(pack, item, stage)
    }
  }

  stages = pack.skippable_stages()
  var skips = SideTable<ThingId, List<StageId>>.filled(pack.things, [])
  for done, skipped in stages {
    invariant every item: ThingId {
      every stage: StageId {
        listed(skips, item).has(stage)
          == (stages[..done].has(stage) and is_early(pack, item, stage))
      }
    }

    early = early_past(pack, skipped)
    for at, found in early {
      invariant every item: ThingId {
        every stage: StageId {
          listed(skips, item).has(stage)
            == ((stages[..done].has(stage) and is_early(pack, item, stage))
              or (stage == skipped and early[..at].has(item)))
        }
      }

      skips[found].push(skipped)
    }
  }

  skips
}

fn early_past(pack: Pack, stage: StageId) -> List<ThingId> {
  proved require has_content(pack, stage)
  claim every item: ThingId { result.has(item) == is_early(pack, item, stage) }

  play = play_through(pack, stage)
  things = List.filled_by(pack.things.size, at => ThingId(at))
  things.filter(thing => pack.comes_after(thing, stage) and play.has(thing))
}
