// Finds the missing links: the few faults from which everything else that's unobtainable follows.
//
// It works on a graph of what's blocked. A thing points to each action that would give it, an
// action to each of its unmet needs, and a need to each of its options. A strongly connected
// component that points to nothing else can't blame anything else, so it's a missing link.
import bitset { BitSet }
import graph { Components, Graph }
import random
import ./blame
import ./pack { ActionId, Input, NeedId, Pack, Quest, ThingId }
import ./parts { Part }
import ./play { Play }

// `quests` has the place of each quest that it stands behind, in the list that `find` was given.
// Each takes just a bit, since thousands of links can be behind thousands of quests.
pub data Link { fault: Fault, quests: BitSet = BitSet.new() }

pub type Fault = no_provider(ThingId) | empty_group(NeedId) | circular(Loop)

// Every way to get one of `members` needs one of them. `hops` is one way around, and loops are
// listed in order of `line`.
pub data Loop { members: List<ThingId>, hops: List<Hop>, line: Int }

// `action` would give `thing`, but wants `input`, which the next hop's thing would meet.
pub data Hop { thing: ThingId, action: ActionId, input: Input }

// The links behind the most quests come first.
pub fn find(pack: Pack, play: Play, quests: [Quest]) -> List<Link> {
  blocked = blocked_graph(pack, play)
  var is_stuck = List.filled_by(blocked.node_count, node => is_blocked(pack, play, node))
  var remaining = copy blocked, links = List<Link>()

  // A loop that also lacks something else may be harmless, as ingots and blocks are when their ore
  // is missing. So supply what it lacks from outside, and look again at what's still stuck.
  while is_stuck.has(true) {
    components = remaining.strongly_connected_components()
    for members in components.to_lists() {
      if not is_stuck[members[0]] or members.any(node => leads_out(remaining, components, node)) {
        continue
      }

      links.push(Link { fault: fault_of(pack, remaining, members) })
      for node in members { is_stuck[node] = false }
    }

    supply_from_outside(pack, remaining, components, edit is_stuck)
    remaining = remaining.filter_edges((node, edge) => {
      is_stuck[node]
        and is_stuck[edge.target]
        and components.labels[node] == components.labels[edge.target]
    })
  }

  add_quests(pack, blocked, quests, edit links)
  links.sorted_by(link => (-link.quests.count(), link.fault.line(pack)))
}

pub fn Fault.line(self, pack: Pack) -> Int {
  match self {
    :no_provider(thing) => thing.line
    :empty_group(need) => need.group?.line else panic("only a group can have no options")
    :circular(cycle) => cycle.line
  }
}

// Finds the machines that need their own product only because their other way in is blocked too,
// as when the one other steel that would do comes from a mod that isn't installed. These aren't
// missing links, but the curator may have counted on the loop and not on the other way.
pub fn stranded_machines(pack: Pack, play: Play, links: [Link]) -> List<Loop> {
  // A link's own loop is cut out first, since it may be tangled up with one that would open.
  var linked = Set<Part>()
  for link in links {
    :circular(cycle) = link.fault else continue
    for member in cycle.members { linked.add(:thing(member)) }
  }

  blocked = blocked_graph(pack, play).filter_edges((node, _) => not linked.has(Part.at(pack, node)))
  components = blocked.strongly_connected_components()
  within_components =
    blocked.filter_edges((node, edge) => components.labels[node] == components.labels[edge.target])

  var loops = List<Loop>()
  for members in components.to_lists() {
    if members.size == 1 { continue }
    cycle = loop_of(pack, within_components, parts_at(pack, members))
    if cycle.starts_with_tool() { loops.push(cycle) }
  }

  loops.sorted_by(cycle => cycle.line)
}

// Whether the first hop's thing is a tool that's needed to come back around to it.
pub fn Loop.starts_with_tool(self) -> Bool { @hops[@hops.size - 1].input.is_tool }

// They're sorted, so that the report follows the order of the file.
fn parts_at(pack: Pack, numbers: [Int]) -> List<Part> {
  numbers.sorted().map(number => Part.at(pack, number))
}

fn is_blocked(pack: Pack, play: Play, node: Int) -> Bool {
  match Part.at(pack, node) {
    :thing(thing) => not play.has(thing)
    :need(need) => not play.meets(need)
    :action(action) => action.inputs.any(input => not play.meets(input.need))
  }
}

fn blocked_graph(pack: Pack, play: Play) -> Graph {
  providers = pack.providers()
  Graph.filled_by(Part.count(pack), (edges, node) => {
    if not is_blocked(pack, play, node) { return }
    causes = match Part.at(pack, node) {
      :thing(thing) => providers[thing].map(action => Part.action(action))
      :need(need) => need.options.map(option => Part.thing(option))
      :action(action) => play.unmet_inputs(pack, action).map(input => Part.need(input.need))
    }

    for cause in causes { edges.add(cause.number(pack)) }
  })
}

fn leads_out(blocked: Graph, components: Components, node: Int) -> Bool {
  blocked.successors(node).any(cause => components.labels[cause] != components.labels[node])
}

// How many of a node's causes have to be freed before it is.
fn causes_to_free(pack: Pack, blocked: Graph, node: Int) -> Int {
  if Part.at(pack, node) is :action(_) { blocked.successors(node).size } else { 1 }
}

// Frees the nodes that would be fine if all that's outside their own component were.
fn supply_from_outside(
  pack: Pack,
  blocked: Graph,
  components: Components,
  edit is_stuck: List<Bool>,
) {
  var wanted = List.filled_by(blocked.node_count, node => causes_to_free(pack, blocked, node))
  var relieved = List<Int>()  // A node is pushed each time that one of its causes is freed.
  for node in 0..blocked.node_count {
    for cause in blocked.successors(node) {
      if components.labels[cause] != components.labels[node] { relieved.push(node) }
    }
  }

  effects = blocked.reversed()
  while relieved.pop() is some(node) {
    wanted[node] -= 1
    if wanted[node] != 0 { continue }
    is_stuck[node] = false
    for effect in effects.successors(node) {
      if components.labels[effect] == components.labels[node] { relieved.push(effect) }
    }
  }
}

fn fault_of(pack: Pack, blocked: Graph, members: [Int]) -> Fault {
  match parts_at(pack, members) {
    [:thing(thing)] => :no_provider(thing)
    [:need(need)] => :empty_group(need)
    nodes => :circular(loop_of(pack, blocked, nodes))
  }
}

// Starts from a tool if there is one, since a machine that needs its own product is what a curator
// is looking for, and not an ingot that can be made from its own block.
fn loop_of(pack: Pack, blocked: Graph, nodes: [Part]) -> Loop {
  inside = Set.of(nodes)
  actions = nodes.filter_map(node => if node is :action(action) { action } else { none })
  wants = actions.flat_map(action => {
    action.inputs.filter(input => inside.has(:need(input.need))).map(input => (action, input))
  })

  tool_needs = Set.of(wants.filter(((_, input)) => input.is_tool).map(((_, input)) => input.need))
  tools = tool_needs.keys().flat_map(need => need.options.filter(tool => inside.has(:thing(tool))))
  members = nodes.filter_map(node => if node is :thing(thing) { thing } else { none })
  machine = most_to_blame(pack, blocked, nodes, tools) else {
    start = wants[0].1.need.options.first_where(option => inside.has(:thing(option)))
      else panic("a need in a loop has an option in it")
    hops = way_around(pack, blocked, start, wants[..1])
    return Loop { members, hops, line: hops[0].action.line }
  }

  // The way to the machine's first use gives the loop its place, even if a shorter one is shown.
  machine_needs = tool_needs.filter(need => pack.needs[need].options.has(machine))
  uses = wants.filter(((_, input)) => input.is_tool and machine_needs.has(input.need))
  first = way_around(pack, blocked, machine, uses[..1])
  shortest = way_around(pack, blocked, machine, uses)
  line = first[0].action.line
  Loop { members, hops: if shortest.size < first.size { shortest } else { first }, line }
}

// The fewest hops from `start` to one of `uses`, each of which is an action's want for it.
fn way_around(pack: Pack, blocked: Graph, start: ThingId, uses: [(ActionId, Input)]) -> List<Hop> {
  var last_inputs = Map<Part, Input>()
  for (action, input) in uses { _ = last_inputs.get_or_insert(:action(action), input) }
  path = blocked.shortest_path(
    Part.thing(start).number(pack),
    node => last_inputs.has(Part.at(pack, node)),
  ) else panic("a loop is strongly connected")
  around = path.map(node => Part.at(pack, node))

  var hops = List<Hop>()
  for at in 0..around.size by 3 {
    (:thing(thing), :action(action)) =
      (around[at], around[at + 1]) else panic("a need points to a thing, and a thing to an action")
    input = last_inputs.get(:action(action))
      else action.inputs.first_where(input => around[at + 2] == :need(input.need))
      else panic("an action points to its own needs")
    hops.push(Hop { thing, action, input })
  }

  hops
}

// The tool that would open the most of a loop, which is the first unless another would open more.
// Recycling can draw a machine into a loop that it can do nothing about.
fn most_to_blame(pack: Pack, blocked: Graph, nodes: [Part], take tools: List<ThingId>) -> ThingId? {
  if tools.size < 2 { return tools.first() }

  // In the file's order, a chain of tools that's listed backwards would be walked once for each.
  var rng = random.new(0)
  rng.shuffle(edit tools[1..])

  var places = Map<Int, Int>()
  for place, node in nodes { places[node.number(pack)] = place }
  causes = Graph.of(nodes, (edges, node) => {
    for cause in blocked.successors(node.number(pack)) { edges.add(places[Int(cause)]) }
  })

  tools[blame.most_opening(causes, nodes, tools.map(tool => places[Part.thing(tool).number(pack)]))]
}

// Follows 64 quests at a time, with a bit for each, since thousands can be blocked at once.
fn add_quests(pack: Pack, blocked: Graph, quests: [Quest], edit links: List<Link>) {
  effects = blocked.reversed()
  components = effects.strongly_connected_components()
  var words = links.map(_ => List<u64>())
  for batch in quests.chunks(64) {
    var own_bits = List.filled(blocked.node_count, u64(0))
    for bit, quest in batch {
      own_bits[Part.thing(quest.finished).number(pack)] = u64(1) << bit
    }

    quest_bits = effects.gather_bits(components, own_bits)
    for at, link in links { words[at].push(quest_bits[link.fault.part().number(pack)]) }
  }

  for at, edit link in links { link.quests = BitSet.of_words(words[at]) }
}

// Whatever leads to one member of a loop leads to them all.
fn Fault.part(self) -> Part {
  match self {
    :no_provider(thing) => :thing(thing)
    :empty_group(need) => :need(need)
    :circular(cycle) => :thing(cycle.members[0])
  }
}
