// Finds the missing links: the few faults from which everything else that's unobtainable follows.
//
// It works on a graph of what's blocked. A thing points to each action that would give it, an
// action to each of its unmet needs, and a need to each of its options. A strongly connected
// component that points to nothing else can't blame anything else, so it's a missing link.
import bitset { BitSet }
import graph { Components, Graph }
import ./loops { Loop }
import ./pack { NeedId, Pack, Quest, ThingId }
import ./parts { Part }
import ./play { Play }

// `quests` has the place of each quest that it stands behind, in the list that `find` was given.
// Each takes just a bit, since thousands of links can be behind thousands of quests.
pub data Link { fault: Fault, quests: BitSet = BitSet.new() }

pub type Fault = no_provider(ThingId) | empty_group(NeedId) | circular(Loop)

// The links behind the most quests come first.
pub fn find(pack: Pack, play: Play, quests: [Quest]) -> List<Link> {
  blocked = blocked_graph(pack, play)
  var is_stuck = List.filled_by(blocked.node_count, node => is_blocked(pack, play, node))
  var remaining = copy blocked, links = List<Link>()

  // A loop that also lacks something else may be harmless, as ingots and blocks are when their ore
  // is missing. So supply what it lacks from outside, and look again at what's still stuck.
  while is_stuck.has(true) {
    components = remaining.strongly_connected_components()
    for members in components.to_lists() {
      if not is_stuck[members[0]] or members.any(node => leads_out(remaining, components, node)) {
        continue
      }

      links.push(Link { fault: fault_of(pack, remaining, members) })
      for node in members { is_stuck[node] = false }
    }

    supply_from_outside(pack, remaining, components, edit is_stuck)
    remaining = remaining.filter_edges((node, edge) => {
      is_stuck[node]
        and is_stuck[edge.target]
        and components.labels[node] == components.labels[edge.target]
    })
  }

  add_quests(pack, blocked, quests, edit links)
  links.sorted_by(link => (-link.quests.count(), link.fault.line(pack)))
}

pub fn Fault.line(self, pack: Pack) -> Int {
  match self {
    :no_provider(thing) => thing.line
    :empty_group(need) => need.group?.line else panic("only a group can have no options")
    :circular(cycle) => cycle.line
  }
}

// Finds the machines that need their own product only because their other way in is blocked too,
// as when the one other steel that would do comes from a mod that isn't installed. These aren't
// missing links, but the curator may have counted on the loop and not on the other way.
pub fn stranded_machines(pack: Pack, play: Play, links: [Link]) -> List<Loop> {
  // A link's own loop is cut out first, since it may be tangled up with one that would open.
  var linked = Set<Part>()
  for link in links {
    :circular(cycle) = link.fault else continue
    for member in cycle.members { linked.add(:thing(member)) }
  }

  blocked = blocked_graph(pack, play).filter_edges((node, _) => not linked.has(Part.at(pack, node)))
  components = blocked.strongly_connected_components()
  within_components =
    blocked.filter_edges((node, edge) => components.labels[node] == components.labels[edge.target])

  var stranded = List<Loop>()
  for members in components.to_lists() {
    if members.size == 1 { continue }
    cycle = Loop.of(pack, within_components, parts_at(pack, members))
    if cycle.starts_with_tool() { stranded.push(cycle) }
  }

  stranded.sorted_by(cycle => cycle.line)
}

// They're sorted, so that the report follows the order of the file.
fn parts_at(pack: Pack, numbers: [Int]) -> List<Part> {
  numbers.sorted().map(number => Part.at(pack, number))
}

fn is_blocked(pack: Pack, play: Play, node: Int) -> Bool {
  match Part.at(pack, node) {
    :thing(thing) => not play.has(thing)
    :need(need) => not play.meets(need)
    :action(action) => action.inputs.any(input => not play.meets(input.need))
  }
}

fn blocked_graph(pack: Pack, play: Play) -> Graph {
  providers = pack.providers()
  Graph.filled_by(Part.count(pack), (edges, node) => {
    if not is_blocked(pack, play, node) { return }
    causes = match Part.at(pack, node) {
      :thing(thing) => providers[thing].map(action => Part.action(action))
      :need(need) => need.options.map(option => Part.thing(option))
      :action(action) => play.unmet_inputs(pack, action).map(input => Part.need(input.need))
    }

    for cause in causes { edges.add(cause.number(pack)) }
  })
}

fn leads_out(blocked: Graph, components: Components, node: Int) -> Bool {
  blocked.successors(node).any(cause => components.labels[cause] != components.labels[node])
}

// How many of a node's causes have to be freed before it is.
fn causes_to_free(pack: Pack, blocked: Graph, node: Int) -> Int {
  if Part.at(pack, node) is :action(_) { blocked.successors(node).size } else { 1 }
}

// Frees the nodes that would be fine if all that's outside their own component were.
fn supply_from_outside(
  pack: Pack,
  blocked: Graph,
  components: Components,
  edit is_stuck: List<Bool>,
) {
  var wanted = List.filled_by(blocked.node_count, node => causes_to_free(pack, blocked, node))
  var relieved = List<Int>()  // A node is pushed each time that one of its causes is freed.
  for node in 0..blocked.node_count {
    for cause in blocked.successors(node) {
      if components.labels[cause] != components.labels[node] { relieved.push(node) }
    }
  }

  effects = blocked.reversed()
  while relieved.pop() is some(node) {
    wanted[node] -= 1
    if wanted[node] != 0 { continue }
    is_stuck[node] = false
    for effect in effects.successors(node) {
      if components.labels[effect] == components.labels[node] { relieved.push(effect) }
    }
  }
}

fn fault_of(pack: Pack, blocked: Graph, members: [Int]) -> Fault {
  match parts_at(pack, members) {
    [:thing(thing)] => :no_provider(thing)
    [:need(need)] => :empty_group(need)
    parts => :circular(Loop.of(pack, blocked, parts))
  }
}

// Follows 64 quests at a time, with a bit for each, since thousands can be blocked at once.
fn add_quests(pack: Pack, blocked: Graph, quests: [Quest], edit links: List<Link>) {
  effects = blocked.reversed()
  components = effects.strongly_connected_components()
  var words = links.map(_ => List<u64>())
  for batch in quests.chunks(64) {
    var own_bits = List.filled(blocked.node_count, u64(0))
    for bit, quest in batch {
      own_bits[Part.thing(quest.finished).number(pack)] = u64(1) << bit
    }

    quest_bits = effects.gather_bits(components, own_bits)
    for at, link in links { words[at].push(quest_bits[link.fault.part().number(pack)]) }
  }

  for at, edit link in links { link.quests = BitSet.of_words(words[at]) }
}

// Whatever leads to one member of a loop leads to them all.
fn Fault.part(self) -> Part {
  match self {
    :no_provider(thing) => :thing(thing)
    :empty_group(need) => :need(need)
    :circular(cycle) => :thing(cycle.members[0])
  }
}
