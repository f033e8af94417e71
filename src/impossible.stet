// Finds the quests that nobody can finish, and traces each back through all that it lacks.
import ./meaning {
  gives, inputs, is_impossible, is_never_met, is_out_of_reach, is_provided, options,
}
import ./pack { ActionId, Pack, Quest, ThingId, NeedId, lists_providers }
import ./play { Play }

pub type Lack = thing(ThingId) | group(NeedId)

// `trail` has what the quest lacks, then what those lack, and so on. One fault can block most of a
// pack, so each lack is only followed for the first quest that leads to it.
pub data Impossible { quest: Quest, trail: List<Clue> }

pub type Clue =
  | no_provider(ThingId)
  | blocked_provider(ThingId, ActionId)
  | no_member(group: NeedId)
  | traced_above(Lack, Quest)

// The action needs this, and nobody can get it.
spec fn is_lacked_by(pack: Pack, action: ActionId, lack: Lack) -> Bool {
  any input in inputs(pack, action) {
    is_never_met(pack, input.need) and stands_for(pack, lack, input.need)
  }
}

// No lack stands for another quest, since that has a trail of its own.
spec fn stands_for(pack: Pack, lack: Lack, need: NeedId) -> Bool {
  is_group = pack.needs.get(Int(need)) is some(entry) and entry.group is not none
  match lack {
    :group(group) => is_group and group == need
    :thing(thing) => not is_group
      and options(pack, need).first() == thing
      and pack.things.get(Int(thing))?.kind is not some(:quest)
  }
}

// After this clue, a reader would ask about that lack.
spec fn raises(pack: Pack, clue: Clue, lack: Lack) -> Bool {
  match clue {
    :blocked_provider(_, action) => is_lacked_by(pack, action, lack)
    :no_member(group) => lack is :thing(member) and options(pack, group).has(member)
    :no_provider(_) | :traced_above(_, _) => false
  }
}

// The trail has every way to get the lack, or says that there's none.
spec fn explains(pack: Pack, trail: [Clue], lack: Lack) -> Bool {
  match lack {
    :group(group) => trail.has(:no_member(group))
    :thing(thing) => (trail.has(:no_provider(thing)) or is_provided(pack, thing))
      and every action: ActionId {
        if gives(pack, action).has(thing) { trail.has(:blocked_provider(thing, action)) }
      }
  }
}

spec fn is_raised(pack: Pack, quest: Quest, trail: [Clue], lack: Lack) -> Bool {
  is_lacked_by(pack, quest.action, lack) or any clue in trail { raises(pack, clue, lack) }
}

// No lack is left hanging: the trail explains it, or points to an earlier one that does.
spec fn is_whole(pack: Pack, earlier: [Impossible], quest: Quest, trail: [Clue]) -> Bool {
  every lack: Lack {
    if is_raised(pack, quest, trail, lack) {
      explains(pack, trail, lack) or any other in earlier {
        trail.has(:traced_above(lack, other.quest)) and explains(pack, other.trail, lack)
      }
    }
  }
}

spec fn is_unobtainable(pack: Pack, lack: Lack) -> Bool {
  match lack {
    :group(group) => is_never_met(pack, group)
    :thing(thing) => is_out_of_reach(pack, thing)
  }
}

spec fn is_true(pack: Pack, clue: Clue) -> Bool {
  match clue {
    :no_provider(thing) => not is_provided(pack, thing)
    :blocked_provider(thing, action) =>
      gives(pack, action).has(thing) and is_out_of_reach(pack, thing)
    :no_member(group) => is_never_met(pack, group)
    :traced_above(lack, _) => is_unobtainable(pack, lack)
  }
}

pub fn find(pack: Pack, play: Play) -> List<Impossible> {
  proved require play.is_complete(pack)

  // Each impossible quest is listed once, and no other is.
  claim every quest: Quest {
    result.map(each => each.quest).count_of(quest) == Int(is_impossible(pack, quest))
  }

  claim every at, each in result { is_whole(pack, result[..at], each.quest, each.trail) }
  claim every each in result {
    every clue in each.trail { is_true(pack, clue) }
  }

  var tracer = Tracer { providers: pack.providers() }
  var found = List<Impossible>()
  quests = unfinished_quests(pack, play)
  for at, quest in quests {
    invariant found.map(each => each.quest) == quests[..at]

    // The trails so far are whole, and a later one can point to any lack that they've traced.
    invariant every index, each in found { is_whole(pack, found[..index], each.quest, each.trail) }
    invariant every lack: Lack {
      if tracer.traced_for.get(lack) is some(first) {
        any other in found { other.quest == first and explains(pack, other.trail, lack) }
      }
    }

    trail = tracer.trace(pack, play, quest)
    found.push(Impossible { quest, trail })
  }

  found
}

fn unfinished_quests(pack: Pack, play: Play) -> List<Quest> {
  proved require play.is_complete(pack)
  claim every quest: Quest { result.count_of(quest) == Int(is_impossible(pack, quest)) }

  pack.quests().filter(quest => not play.has(quest.finished))
}

type Tracer { providers: SideTable<ThingId, List<ActionId>>, traced_for: Map<Lack, Quest> = Map() }

spec fn is_answered(pack: Pack, traced_for: Map<Lack, Quest>, trail: [Clue], lack: Lack) -> Bool {
  if traced_for.get(lack) is some(earlier) {
    trail.has(:traced_above(lack, earlier))
  } else {
    explains(pack, trail, lack)
  }
}

fn Tracer.trace(edit self, pack: Pack, play: Play, quest: Quest) -> List<Clue> {
  proved require play.is_complete(pack) and lists_providers(pack, @providers)
  claim @providers == old @providers
  claim every clue in result { is_true(pack, clue) }
  claim every lack: Lack {
    if is_raised(pack, quest, result, lack) { is_answered(pack, old @traced_for, result, lack) }
  }

  claim every lack: Lack {
    @traced_for.get(lack) == (old @traced_for).get(lack)
      or (@traced_for.get(lack) == quest and explains(pack, result, lack))
  }

  var trail = List<Clue>(), seen = Set<Lack>()
  var queue = Deque.of(lacks_of(pack, play, quest.action))
  while queue.pop_front() is some(lack) {
    invariant every clue in trail { is_true(pack, clue) }
    invariant every other in queue.items() { is_unobtainable(pack, other) }
    invariant every other: Lack {
      if is_raised(pack, quest, trail, other) { seen.has(other) or queue.items().has(other) }
    }

    invariant every other: Lack {
      if seen.has(other) { is_answered(pack, old @traced_for, trail, other) }
    }

    invariant every other: Lack {
      @traced_for.get(other) == (old @traced_for).get(other)
        or (seen.has(other)
          and (old @traced_for).get(other) is none
          and @traced_for.get(other) == quest)
    }

    if not seen.add(lack) { continue }
    if @traced_for.get(lack) is some(earlier) {
      trail.push(:traced_above(lack, earlier))
      continue
    }

    @traced_for[lack] = quest
    clues = clues_to(pack, @providers, lack)
    queue_lacks(pack, play, clues, edit queue)
    trail += clues
  }

  trail
}

fn clues_to(pack: Pack, providers: SideTable<ThingId, List<ActionId>>, lack: Lack) -> List<Clue> {
  proved require lists_providers(pack, providers) and is_unobtainable(pack, lack)
  claim explains(pack, result, lack) and every clue in result { is_true(pack, clue) }

  match lack {
    :group(need) => [:no_member(need)]
    :thing(thing) if providers[thing].is_empty() => [:no_provider(thing)]
    :thing(thing) => providers[thing].map(action => Clue.blocked_provider(thing, action))
  }
}

fn queue_lacks(pack: Pack, play: Play, clues: [Clue], edit queue: Deque<Lack>) {
  proved require play.is_complete(pack)
  claim every lack: Lack {
    queue.items().has(lack)
      == ((old queue).items().has(lack) or any clue in clues { raises(pack, clue, lack) })
  }

  for clue in clues {
    spec before = queue.items()
    lacks = lacks_raised(pack, play, clue)
    for at, lack in lacks {
      invariant queue.items() == before + lacks[..at]

      queue.push_back(lack)
    }
  }
}

fn lacks_raised(pack: Pack, play: Play, clue: Clue) -> List<Lack> {
  proved require play.is_complete(pack)
  claim every lack: Lack { result.has(lack) == raises(pack, clue, lack) }

  match clue {
    :blocked_provider(_, action) => lacks_of(pack, play, action)
    :no_member(group) => group.options.map(member => Lack.thing(member))
    :no_provider(_) | :traced_above(_, _) => []
  }
}

// Another unfinished quest is left out, since it has a trail of its own.
fn lacks_of(pack: Pack, play: Play, action: ActionId) -> List<Lack> {
  proved require play.is_complete(pack)
  claim every lack: Lack { result.has(lack) == is_lacked_by(pack, action, lack) }

  play.unmet_inputs(pack, action).filter_map(input => {
    if input.need.group is not none { return Lack.group(input.need) }
    thing = input.need.options[0]
    if thing.kind is :quest { none } else { Lack.thing(thing) }
  })
}
