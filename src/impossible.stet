// Finds the quests that nobody can finish, and traces each back through all that it lacks.
import ./meaning { is_impossible }
import ./pack { ActionId, Pack, Quest, ThingId, NeedId }
import ./play { Play }

pub type Lack = thing(ThingId) | group(NeedId)

// `trail` has what the quest lacks, then what those lack, and so on. One fault can block most of a
// pack, so each lack is only followed for the first quest that leads to it.
pub data Impossible { quest: Quest, trail: List<Clue> }

pub type Clue =
  | no_provider(ThingId)
  | blocked_provider(ThingId, ActionId)
  | no_member(group: NeedId)
  | traced_above(Lack, Quest)

pub fn find(pack: Pack, play: Play) -> List<Impossible> {
  proved require play.is_complete(pack)

  // Each impossible quest is listed once, and no other is.
  claim every quest: Quest {
    result.map(each => each.quest).count_of(quest) == Int(is_impossible(pack, quest))
  }

  var tracer = Tracer { providers: pack.providers() }
  var found = List<Impossible>()
  quests = unfinished_quests(pack, play)
  for at, quest in quests {
    invariant found.map(each => each.quest) == quests[..at]

    found.push(Impossible { quest, trail: tracer.trace(pack, play, quest) })
  }

  found
}

fn unfinished_quests(pack: Pack, play: Play) -> List<Quest> {
  proved require play.is_complete(pack)
  claim every quest: Quest { result.count_of(quest) == Int(is_impossible(pack, quest)) }

  pack.quests().filter(quest => not play.has(quest.finished))
}

type Tracer { providers: SideTable<ThingId, List<ActionId>>, traced_for: Map<Lack, Quest> = Map() }

fn Tracer.trace(edit self, pack: Pack, play: Play, quest: Quest) -> List<Clue> {
  var trail = List<Clue>(), seen = Set<Lack>(), queue = Deque<Lack>()
  for lack in lacks_of(pack, play, quest.action) { queue.push_back(lack) }

  while queue.pop_front() is some(lack) {
    if not seen.add(lack) { continue }
    if @traced_for.get(lack) is some(earlier) {
      trail.push(:traced_above(lack, earlier))
      continue
    }

    @traced_for[lack] = quest
    match lack {
      :group(need) => {
        trail.push(:no_member(need))
        for member in need.options { queue.push_back(:thing(member)) }
      }
      :thing(thing) => {
        if @providers[thing].is_empty() { trail.push(:no_provider(thing)) }
        for action in @providers[thing] {
          trail.push(:blocked_provider(thing, action))
          for next in lacks_of(pack, play, action) { queue.push_back(next) }
        }
      }
    }
  }

  trail
}

// Another unfinished quest is left out, since it has a trail of its own.
fn lacks_of(pack: Pack, play: Play, action: ActionId) -> List<Lack> {
  play.unmet_inputs(pack, action).filter_map(input => {
    if input.need.group is not none { return Lack.group(input.need) }
    thing = input.need.options[0]
    if thing.kind is :quest { none } else { Lack.thing(thing) }
  })
}
