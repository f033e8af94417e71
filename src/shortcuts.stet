// Finds the items that can be had by skipping an earlier stage than their own.
import ./meaning { is_later }
import ./pack { ActionId, Pack, StageId, ThingId }
import ./play { Play, play_through }
import ./route { Route, Step, can_follow, is_given_within, stays_out, step_to }

// One faulty recipe can make many items early, so a shortcut carries on past its first item to
// those that follow from it.
pub data Shortcut { steps: List<Step>, items: List<EarlyItem> }

// The shortcut's first `step_count` steps obtain `item`, and keep out of every stage in `skips`.
pub data EarlyItem { item: ThingId, step_count: Size, skips: List<StageId> }

// A new player can follow the shortcut, and what it says of each item is true.
spec fn is_real(pack: Pack, shortcut: Shortcut) -> Bool {
  can_follow(pack, shortcut.steps)
    and every early in shortcut.items { is_shown_by(pack, shortcut.steps, early) }
}

spec fn is_shown_by(pack: Pack, steps: [Step], early: EarlyItem) -> Bool {
  early.step_count <= steps.size
    and is_given_within(pack, steps, early.step_count, early.item)
    and every stage in early.skips {
      is_later(pack, early.item, stage)
        and every at in 0..early.step_count { stays_out(pack, steps[at], stage) }
    }
}

pub fn find(pack: Pack) -> List<Shortcut> {
  claim every shortcut in result { is_real(pack, shortcut) }

  stages = pack.skippable_stages()
  var shortcuts = List<Shortcut>(), shown = Set<(ThingId, StageId)>()
  for stage in stages {
    play = play_through(pack, stage)
    for family in early_families(pack, play, stage) {
      // A route that was found for an earlier stage may have skipped this one too.
      items = family.filter(item => not shown.has((item, stage)))
      if items.is_empty() { continue }

      shortcut = shortcut_to(pack, play, items, stages)
      for early in shortcut.items {
        for skipped in early.skips { shown.add((early.item, skipped)) }
      }

      shortcuts.push(shortcut)
    }
  }

  shortcuts
}

// Groups the play's early items by the action that made the first early item on the way to each.
// A family is in the order that its items were obtained.
fn early_families(pack: Pack, play: Play, skipped: StageId) -> List<List<ThingId>> {
  var origins = SideTable<ThingId, ActionId?>.filled(pack.things, none)
  var families = Map<ActionId, List<ThingId>>()
  for things in play.rounds() {
    for thing in things {
      step = step_to(pack, play, thing)
      origins[thing] = step.uses.filter_map(used => origins[used]).first()
      if pack.comes_after(thing, skipped) {
        origin = origins[thing] else step.action
        origins[thing] = origin
        families.get_or_insert(origin, []).push(thing)
      }
    }
  }

  families.values()
}

fn shortcut_to(pack: Pack, play: Play, goals: [ThingId], stages: [StageId]) -> Shortcut {
  proved require play.is_fair(pack)
  claim is_real(pack, result)

  var route = Route.new(), items = List<EarlyItem>(), avoided = copy stages
  for item in goals {
    invariant route.is_sound(pack, play.skipped)
    invariant every early in items { is_shown_by(pack, route.steps, early) }
    invariant every stage in avoided {
      every step in route.steps { stays_out(pack, step, stage) }
    }

    start = route.steps.size
    route.reach(pack, play, item)
    avoided.retain(stage => route.steps[start..].all(step => keeps_out(pack, step, stage)))
    skips = avoided.filter(stage => pack.comes_after(item, stage))
    items.push(EarlyItem { item, step_count: route.steps.size, skips })
  }

  Shortcut { steps: route.steps, items }
}

fn keeps_out(pack: Pack, step: Step, stage: StageId) -> Bool {
  claim result == stays_out(pack, step, stage)

  pack.may_take(step.action, stage) and step.uses.all(used => pack.may_use(used, stage))
}
