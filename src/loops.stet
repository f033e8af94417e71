// Works out how to show a loop: which thing it starts from, and one way around.
//
// A loop comes as the parts of one strongly connected component, in order of their numbers, and a
// graph that leads from each of them to those that it waits for, and never out of the component.
import graph { Graph }
import ./machines
import ./pack { ActionId, Input, Pack, ThingId }
import ./parts { Part }

// Every way to get one of `members` needs one of them. `hops` is one way around, and loops are
// listed in order of `line`.
pub data Loop { members: List<ThingId>, hops: List<Hop>, line: Int }

// `action` would give `thing`, but wants `input`, which the next hop's thing would meet.
pub data Hop { thing: ThingId, action: ActionId, input: Input }

// Whether the first hop's thing is a tool that's needed to come back around to it.
pub fn Loop.starts_with_tool(self) -> Bool { @hops[@hops.size - 1].input.is_tool }

// Starts from a tool if there is one, since a machine that needs its own product is what a curator
// is looking for, and not an ingot that can be made from its own block.
pub fn Loop.of(pack: Pack, blocked: Graph, parts: [Part]) -> Loop {
  inside = Set.of(parts)
  actions = parts.filter_map(part => if part is :action(action) { action } else { none })
  wants = actions.flat_map(action => {
    action.inputs.filter(input => inside.has(:need(input.need))).map(input => (action, input))
  })

  tool_needs = Set.of(wants.filter(((_, input)) => input.is_tool).map(((_, input)) => input.need))
  tools = tool_needs.keys().flat_map(need => need.options.filter(tool => inside.has(:thing(tool))))
  members = parts.filter_map(part => if part is :thing(thing) { thing } else { none })
  machine = machines.choose(pack, blocked, parts, tools) else {
    start = wants[0].1.need.options.first_where(option => inside.has(:thing(option)))
      else panic("a need in a loop has an option in it")
    hops = way_around(pack, blocked, start, wants[..1])
    return Loop { members, hops, line: hops[0].action.line }
  }

  // The way to the machine's first use gives the loop its place, even if a shorter one is shown.
  machine_needs = tool_needs.filter(need => pack.needs[need].options.has(machine))
  uses = wants.filter(((_, input)) => input.is_tool and machine_needs.has(input.need))
  first = way_around(pack, blocked, machine, uses[..1])
  shortest = way_around(pack, blocked, machine, uses)
  line = first[0].action.line
  Loop { members, hops: if shortest.size < first.size { shortest } else { first }, line }
}

// The fewest hops from `start` to one of `uses`, each of which is an action's want for it.
fn way_around(pack: Pack, blocked: Graph, start: ThingId, uses: [(ActionId, Input)]) -> List<Hop> {
  var last_inputs = Map<Part, Input>()
  for (action, input) in uses { _ = last_inputs.get_or_insert(:action(action), input) }
  path = blocked.shortest_path(
    Part.thing(start).number(pack),
    node => last_inputs.has(Part.at(pack, node)),
  ) else panic("a loop is strongly connected")
  around = path.map(node => Part.at(pack, node))

  var hops = List<Hop>()
  for at in 0..around.size by 3 {
    (:thing(thing), :action(action)) =
      (around[at], around[at + 1]) else panic("a need points to a thing, and a thing to an action")
    input = last_inputs.get(:action(action))
      else action.inputs.first_where(input => around[at + 2] == :need(input.need))
      else panic("an action points to its own needs")
    hops.push(Hop { thing, action, input })
  }

  hops
}
