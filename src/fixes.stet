// A plan of cuts for a pack's shortcuts. The planner proposes the cuts, and they're then judged by
// playing through the pack as they would leave it.
import unicode
import ./cuts { loses_nothing }
import ./pack { Pack, StageId, ThingId }
import ./planner { Fix }
import ./play { play_through }
import ./shortcuts { Shortcut }

pub data Plan { fixes: List<Fix>, still_early: List<StillEarly> }

pub data StillEarly { item: ThingId, stages: List<StageId> }

// `leaks` has all of the pack's shortcuts, and items are in the order that those first name them.
pub fn find(pack: Pack, leaks: [Shortcut]) -> Plan {
  var places = Map<ThingId, Int>(), skipped = Set<StageId>()
  for shortcut in leaks {
    for early in shortcut.items {
      _ = places.get_or_insert(early.item, places.size)
      skipped.extend(early.skips)
    }
  }

  var fixes = planner.search(pack, skipped.keys().sorted())
  for edit fix in fixes { fix.reopens.sort_by(item => places[item]) }
  fixes.sort_by(fix => {
    thing = pack.things[fix.cut.thing]
    (fix.cut.line, unicode.name_key(thing.name), thing.kind is :unlock)
  })

  mended = cuts.made(pack, Set.of(fixes.map(fix => fix.cut)))
  if not loses_nothing(pack, mended) { panic("the planner's cuts lose nothing") }

  Plan { fixes, still_early: early_items(mended).sorted_by(early => places[early.item]) }
}

fn early_items(pack: Pack) -> List<StillEarly> {
  var items = List.filled_by(pack.things.size, at => StillEarly { item: ThingId(at), stages: [] })
  for stage in pack.skippable_stages() {
    play = play_through(pack, stage)
    for edit early in items {
      if pack.comes_after(early.item, stage) and play.has(early.item) { early.stages.push(stage) }
    }
  }

  items.filter(early => not early.stages.is_empty())
}
