// Works out how to show a loop: which thing it starts from, and one way around.
//
// A loop comes as the parts of one strongly connected component, in order of their numbers, and a
// graph that leads from each of them to those that it waits for, and never out of the component.
import graph { Graph }
import ./machines
import ./pack { ActionId, Input, Pack, ThingId }
import ./parts { Part }

// Every way to get one of `members` needs one of them. `hops` is one way around, and loops are
// listed in order of `line`.
pub data Loop { members: List<ThingId>, hops: List<Hop>, line: Int }

// `action` would give `thing`, but wants `input`, which the next hop's thing would meet.
pub data Hop { thing: ThingId, action: ActionId, input: Input }

// Whether the first hop's thing is a tool that's needed to come back around to it.
pub fn Loop.starts_with_tool(self) -> Bool { @hops[@hops.size - 1].input.is_tool }

// An action of the loop, and one of its inputs that the loop would meet.
data Use { action: ActionId, input: Input }

// The way to the first use gives the loop its place in the report, and is shown if it's a shortest.
pub fn Loop.of(pack: Pack, blocked: Graph, parts: [Part]) -> Loop {
  (start, uses) = start_and_uses(pack, blocked, parts)
  ways = ways_around(pack, blocked, start, uses)
  Loop {
    members: parts.filter_map(part => if part is :thing(thing) { thing } else { none }),
    hops: ways.min_by(way => way.size) else panic("a loop has a way around"),
    line: ways[0][0].action.line,
  }
}

// The thing to start from, and the uses of it that a way around may end at, in the file's order.
// It's a tool if there is one, since a machine that needs its own product is what a curator is
// looking for, and not an ingot that can be made from its own block.
fn start_and_uses(pack: Pack, blocked: Graph, parts: [Part]) -> (ThingId, List<Use>) {
  inside = Set.of(parts)
  actions = parts.filter_map(part => if part is :action(action) { action } else { none })
  uses = actions.flat_map(action => {
    action.inputs.filter(input => inside.has(:need(input.need))).map(input => Use { action, input })
  })

  tool_needs = Set.of(uses.filter(use => use.input.is_tool).map(use => use.input.need))
  tools = tool_needs.keys().flat_map(need => need.options.filter(tool => inside.has(:thing(tool))))
  if machines.choose(pack, blocked, parts, tools) is some(machine) {
    machine_needs = tool_needs.filter(need => pack.needs[need].options.has(machine))
    return (machine, uses.filter(use => use.input.is_tool and machine_needs.has(use.input.need)))
  }

  ingredient = uses[0].input.need.options.first_where(option => inside.has(:thing(option)))
    else panic("a need in a loop has an option in it")
  (ingredient, [uses[0]])
}

// A shortest way to the first use, and then one to the nearest, if there's a choice.
fn ways_around(pack: Pack, blocked: Graph, start: ThingId, uses: [Use]) -> List<List<Hop>> {
  var ways: List<List<Hop>> = [shortest_way(pack, blocked, start, uses[..1])]
  if uses.size > 1 { ways.push(shortest_way(pack, blocked, start, uses)) }
  ways
}

// The fewest hops from `start` to one of `uses`.
fn shortest_way(pack: Pack, blocked: Graph, start: ThingId, uses: [Use]) -> List<Hop> {
  var last_inputs = Map<Part, Input>()
  for Use { action, input } in uses { _ = last_inputs.get_or_insert(:action(action), input) }
  path = blocked.shortest_path(
    Part.thing(start).number(pack),
    node => last_inputs.has(Part.at(pack, node)),
  ) else panic("a loop is strongly connected")
  around = path.map(node => Part.at(pack, node))

  var hops = List<Hop>()
  for at in 0..around.size by 3 {
    (:thing(thing), :action(action)) =
      (around[at], around[at + 1]) else panic("a need points to a thing, and a thing to an action")
    input = last_inputs.get(:action(action))
      else action.inputs.first_where(input => around[at + 2] == :need(input.need))
      else panic("an action points to its own needs")
    hops.push(Hop { thing, action, input })
  }

  hops
}
