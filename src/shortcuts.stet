// Finds the items that can be had by skipping an earlier stage than their own.
import ./meaning {
  adds_common_items, adds_own_key, common_items_close_nothing, has_content, is_common, is_later,
  is_obtainable, own_key_closes_nothing,
}
import ./pack { ActionId, Pack, StageId, ThingId }
import ./play { Play, entry, play_through }
import ./route {
  Route, Step, can_follow, is_given_by, is_given_within, keeps_time, reordering_keeps_up, stays_out,
  step_to,
}

// One faulty recipe can make many items early, so a shortcut carries on past its first item to
// those that follow from it.
pub data Shortcut { steps: List<Step>, items: List<EarlyItem> }

// The shortcut's first `step_count` steps obtain `item`, and keep out of every stage in `skips`.
pub data EarlyItem { item: ThingId, step_count: Size, skips: List<StageId> }

// A new player can follow the shortcut, and what it says of each item is true.
spec fn is_real(pack: Pack, shortcut: Shortcut) -> Bool {
  can_follow(pack, shortcut.steps)
    and shortcut.items.last()?.step_count == shortcut.steps.size
    and are_in_order(shortcut.items)
    and every early in shortcut.items { is_shown_by(pack, shortcut.steps, early) }
}

// The report prints each item above the steps that it adds.
spec fn are_in_order(items: [EarlyItem]) -> Bool {
  every at in 1..items.size { items[at - 1].step_count <= items[at].step_count }
}

spec fn is_shown_by(pack: Pack, steps: [Step], early: EarlyItem) -> Bool {
  early.step_count <= steps.size
    and keeps_time(pack, steps, early.step_count)
    and is_given_within(pack, steps, early.step_count, early.item)
    and (any stage in early.skips { is_quickest_past(pack, steps, early, stage) })
    and every stage in early.skips {
      has_content(pack, stage)
        and is_later(pack, early.item, stage)
        and every at in 0..early.step_count { stays_out(pack, steps[at], stage) }
    }
}

// The steps get the item by some round, and no player who skips the stage gets it sooner.
spec fn is_quickest_past(pack: Pack, steps: [Step], early: EarlyItem, stage: StageId) -> Bool {
  any round: Int {
    is_given_by(pack, steps, early.step_count, early.item, round)
      and not is_obtainable(pack, stage, early.item, round - 1)
  }
}

spec fn is_reported(shortcuts: [Shortcut], item: ThingId, skipped: StageId) -> Bool {
  any shortcut in shortcuts { shows(shortcut.items, item, skipped) }
}

spec fn shows(items: [EarlyItem], item: ThingId, skipped: StageId) -> Bool {
  any early in items { early.item == item and early.skips.has(skipped) }
}

// Every later item that can be had without the stage, in however many rounds, is reported.
spec fn misses_nothing(pack: Pack, shortcuts: [Shortcut], skipped: StageId) -> Bool {
  every item: ThingId {
    every rounds: Int {
      if is_later(pack, item, skipped) and is_obtainable(pack, skipped, item, rounds) {
        is_reported(shortcuts, item, skipped)
      }
    }
  }
}

pub fn find(pack: Pack) -> List<Shortcut> {
  claim every shortcut in result { is_real(pack, shortcut) }
  claim every stage: StageId {
    if has_content(pack, stage) { misses_nothing(pack, result, stage) }
  }

  stages = pack.skippable_stages()
  var shortcuts = List<Shortcut>(), shown = Set<(ThingId, StageId)>()
  for done, stage in stages {
    invariant every pair in shown { is_reported(shortcuts, pair.0, pair.1) }

    play = play_through(pack, stage)
    families = early_families(pack, play, stage)
    for at, family in families {
      invariant every earlier in stages[..done] { misses_nothing(pack, shortcuts, earlier) }
      invariant every seen in families[..at] {
        every item in seen {
          if is_later(pack, item, stage) { is_reported(shortcuts, item, stage) }
        }
      }

      // A route that was found for an earlier stage may have skipped this one too.
      items = family.filter(item => not shown.has((item, stage)))
      if items.is_empty() { continue }

      shortcut = shortcut_to(pack, play, items, stages)
      note_shown(shortcut.items, edit shown)
      shortcuts.push(shortcut)
    }
  }

  shortcuts
}

// What's early without a key is still reported once some of the stage's own items are its key.
pub proof fn own_key_hides_nothing(
  plain: Pack,
  keyed: Pack,
  stage: StageId,
  item: ThingId,
  skipped: StageId,
  rounds: Int,
) {
  require adds_own_key(plain, keyed, stage)
  require has_content(plain, skipped) and is_later(plain, item, skipped)
  require is_obtainable(plain, skipped, item, rounds)

  claim if find(keyed) returns shortcuts { is_reported(shortcuts, item, skipped) }

  own_key_closes_nothing(plain, keyed, stage, skipped, rounds)
}

// What's early is still reported once other items are common.
pub proof fn common_items_hide_nothing(
  plain: Pack,
  shared: Pack,
  item: ThingId,
  skipped: StageId,
  rounds: Int,
) {
  require adds_common_items(plain, shared) and not is_common(shared, item)
  require has_content(plain, skipped) and is_later(plain, item, skipped)
  require is_obtainable(plain, skipped, item, rounds)

  claim if find(shared) returns shortcuts { is_reported(shortcuts, item, skipped) }

  common_items_close_nothing(plain, shared, skipped, rounds)
}

fn note_shown(items: [EarlyItem], edit shown: Set<(ThingId, StageId)>) {
  claim every pair in shown { (old shown).has(pair) or shows(items, pair.0, pair.1) }

  for early in items {
    for skipped in early.skips { shown.add((early.item, skipped)) }
  }
}

// Groups the play's early items by the action that made the first early item on the way to each.
// A family is in the order that its items were obtained.
fn early_families(pack: Pack, play: Play, skipped: StageId) -> List<List<ThingId>> {
  claim every item: ThingId {
    if entry(play.sources, item) is not none and is_later(pack, item, skipped) {
      any family in result { family.has(item) }
    }
  }

  claim every family in result {
    every item in family { is_later(pack, item, skipped) }
  }

  var origins = SideTable<ThingId, ActionId?>.filled(pack.things, none)
  var families = Map<ActionId, List<ThingId>>()
  rounds = play.rounds()
  for round, things in rounds {
    invariant every earlier in rounds[..round] { are_grouped(pack, skipped, earlier, families) }
    invariant every _, family in families {
      every item in family { is_later(pack, item, skipped) }
    }

    for at, thing in things {
      invariant every earlier in rounds[..round] { are_grouped(pack, skipped, earlier, families) }
      invariant are_grouped(pack, skipped, things[..at], families)

      step = step_to(pack, play, thing)
      origins[thing] = step.uses.filter_map(used => origins[used]).first()
      if pack.comes_after(thing, skipped) {
        origin = origins[thing] else step.action
        origins[thing] = origin
        families.get_or_insert(origin, []).push(thing)
      }
    }
  }

  families.values()
}

spec fn are_grouped(
  pack: Pack,
  skipped: StageId,
  things: [ThingId],
  families: Map<ActionId, List<ThingId>>,
) -> Bool {
  every thing in things {
    if is_later(pack, thing, skipped) {
      any origin: ActionId { families.get(origin) is some(family) and family.has(thing) }
    }
  }
}

fn shortcut_to(pack: Pack, play: Play, goals: [ThingId], stages: [StageId]) -> Shortcut {
  proved require play.is_fair(pack) and play.is_in_order(pack) and play.is_quickest(pack)
  proved require not goals.is_empty() and every stage in stages { has_content(pack, stage) }
  proved require play.skipped is some(skipped)
    and stages.has(skipped)
    and every goal in goals { is_later(pack, goal, skipped) }

  claim is_real(pack, result)
  claim play.skipped is some(skipped) and every goal in goals { shows(result.items, goal, skipped) }

  var route = Route.new(), items = List<EarlyItem>(), avoided = copy stages
  for at, item in goals {
    // The route so far can be followed.
    invariant route.is_sound(pack, play)

    // It ends at the latest item.
    invariant are_in_order(items) and (at == 0 or items.last()?.step_count == route.steps.size)
    invariant play.skipped is some(skipped)
      and avoided.has(skipped)
      and every goal in goals[..at] { shows(items, goal, skipped) }

    invariant every early in items { is_shown_by(pack, route.steps, early) }
    invariant every stage in avoided {
      has_content(pack, stage) and every step in route.steps { stays_out(pack, step, stage) }
    }

    start = route.steps.size
    route.reach(pack, play, item)
    spec unmoved = route
    route.gather_first(pack, start)

    // The new order spoils nothing that was said of the route, or of the earlier items.
    proof reordering_keeps_up(pack, play, unmoved, route, start)
    prove route.steps[..start] == unmoved.steps[..start]
    prove every early in items { is_shown_by(pack, route.steps, early) }

    avoided.retain(stage => route.steps[start..].all(step => keeps_out(pack, step, stage)))
    skips = avoided.filter(stage => pack.comes_after(item, stage))

    // What's said of the new item is true too.
    prove every stage in avoided {
      every step in route.steps { stays_out(pack, step, stage) }
    }

    prove play.skipped is some(skipped)
      and skips.has(skipped)
      and entry(play.sources, item) is some(source)
      and is_given_by(pack, route.steps, route.steps.size, item, source.round)
      and not is_obtainable(pack, skipped, item, source.round - 1)
    prove is_shown_by(pack, route.steps, EarlyItem { item, step_count: route.steps.size, skips })

    items.push(EarlyItem { item, step_count: route.steps.size, skips })
  }

  Shortcut { steps: route.steps, items }
}

fn keeps_out(pack: Pack, step: Step, stage: StageId) -> Bool {
  claim result == stays_out(pack, step, stage)

  pack.may_take(step.action, stage) and step.uses.all(used => pack.may_use(used, stage))
}
