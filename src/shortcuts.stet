// Finds the items that can be had by skipping an earlier stage than their own.
import ./pack { ActionId, Pack, StageId, ThingId }
import ./play { Play, play_through }
import ./route { Route, Step, step_to }

// One faulty recipe can make many items early, so a shortcut carries on past its first item to
// those that follow from it.
pub data Shortcut { steps: List<Step>, items: List<EarlyItem> }

// The shortcut's first `step_count` steps obtain `item`, and keep out of every stage in `skips`.
pub data EarlyItem { item: ThingId, step_count: Size, skips: List<StageId> }

pub fn find(pack: Pack) -> List<Shortcut> {
  stages = pack.skippable_stages()
  var shortcuts = List<Shortcut>(), shown = Set<(ThingId, StageId)>()
  for stage in stages {
    play = play_through(pack, stage)
    for family in early_families(pack, play, stage) {
      // A route that was found for an earlier stage may have skipped this one too.
      items = family.filter(item => not shown.has((item, stage)))
      if items.is_empty() { continue }

      shortcut = shortcut_to(pack, play, items, stages)
      for early in shortcut.items {
        for skipped in early.skips { shown.add((early.item, skipped)) }
      }

      shortcuts.push(shortcut)
    }
  }

  shortcuts
}

// Groups the play's early items by the action that made the first early item on the way to each.
// A family is in the order that its items were obtained.
fn early_families(pack: Pack, play: Play, skipped: StageId) -> List<List<ThingId>> {
  var origins = SideTable<ThingId, ActionId?>.filled(pack.things, none)
  var families = Map<ActionId, List<ThingId>>()
  for things in play.rounds() {
    for thing in things {
      step = step_to(pack, play, thing)
      origins[thing] = step.uses.filter_map(used => origins[used]).first()
      if pack.comes_after(thing, skipped) {
        origin = origins[thing] else step.action
        origins[thing] = origin
        families.get_or_insert(origin, []).push(thing)
      }
    }
  }

  families.values()
}

fn shortcut_to(pack: Pack, play: Play, goals: [ThingId], stages: [StageId]) -> Shortcut {
  var route = Route.new(), items = List<EarlyItem>(), avoided = copy stages
  for item in goals {
    start = route.steps.size
    route.reach(pack, play, item)
    avoided.retain(stage => route.steps[start..].all(step => keeps_out(pack, step, stage)))
    skips = avoided.filter(stage => pack.comes_after(item, stage))
    items.push(EarlyItem { item, step_count: route.steps.size, skips })
  }

  Shortcut { steps: route.steps, items }
}

fn keeps_out(pack: Pack, step: Step, stage: StageId) -> Bool {
  pack.may_take(step.action, stage) and step.uses.all(used => pack.may_use(used, stage))
}
